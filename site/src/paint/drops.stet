// Water that drips from the dress, or is splashed up by what falls from it.
import browser
import random { Rng }
import ../cell { Cells }
import ../grid { cell_size, columns, place_at, rows }
import ./pen { Pen }

const gravity = 1500.0
const seconds_to_dry = 4.0

// This many cells are looked at in a second, and each that's solid and still wet lets a drop go.
const drip_tries = 4000.0

// `y` is measured down from the surface.
type Drop { x: F64, y: F64, dx: F64 = 0.0, dy: F64 = 0.0 }

// `wetness` has a number for each row, which runs down from 1 once the row is out of the water.
pub type Drops { drops: List<Drop>, wetness: List<F64>, rng: Rng }

pub fn Drops.new() -> Drops {
  Drops { drops: [], wetness: List.filled(rows, 0.0), rng: random.new(1) }
}

pub fn Drops.advance(edit self, seconds: F64, cells: Cells, waterline: Int) {
  for row in 0..rows {
    @wetness[row] = if row >= waterline {
      1.0
    } else {
      max(@wetness[row] - seconds / seconds_to_dry, 0.0)
    }
  }

  for edit drop in @drops {
    drop.dy += gravity * seconds
    drop.x += drop.dx * seconds
    drop.y += drop.dy * seconds
  }

  @drops.retain(drop => drop.y < 0.0)
  for _ in 0..(drip_tries * seconds).to_int_clamped(0, 1000) { @try_to_drip(cells, waterline) }
}

fn Drops.try_to_drip(edit self, cells: Cells, waterline: Int) {
  (column, row) = (@rng.below(columns), @rng.below(rows))
  place = place_at(column, row) else return
  if row < waterline and cells[place].is_solid() and @rng.chance(@wetness[row] * @wetness[row]) {
    @drops.push(Drop { x: F64(column * cell_size), y: F64((row - waterline) * cell_size) })
  }
}

pub fn Drops.splash(edit self, middle: F64, width: F64) {
  for _ in 0..(width / 5.0).to_int_clamped(8, 160) {
    offset = @rng.float() - 0.5
    dy = -200.0 - 450.0 * @rng.float()
    @drops.push(Drop { x: middle + offset * width, y: -1.0, dx: offset * 420.0, dy })
  }
}

pub fn Drops.paint(self, pen: Pen, surface: F64) {
  pen.stroke_style = "rgb(175 240 240 / 0.7)"
  pen.line_width = 3.5
  pen.line_cap = :round
  pen.begin_path()
  for drop in @drops {
    pen.move_to(drop.x, surface + drop.y)
    pen.line_to(drop.x - drop.dx * 0.025, surface + drop.y - drop.dy * 0.025 - 2.0)
  }

  pen.stroke()
}
