// The glints on dry salt.
import browser
import math { pi }
import ../cell { Cells }
import ../grid { Place, cell_count, center_of, row_of }
import ./pen { Pen, fill_circle, scatter }

// Each glint flares at a random cell and then moves on. It only shows if that cell is dry salt.
const glints = 340

pub fn paint_glitter(pen: Pen, cells: Cells, waterline: Int, time: F64) {
  for glint in 0..glints {
    flares = time * 0.8 + scatter(glint, 0)
    flare = (flares % 1000.0).floor().to_int_clamped(0, 1000)
    place: Place = (scatter(glint, flare + 2) * F64(cell_count)).to_int_clamped(0, cell_count - 1)
    if row_of(place) >= waterline or not cells[place].is_salt() { continue }
    brightness = ((flares % 1.0) * pi).sin()
    center = center_of(place)
    paint_star(
      pen,
      F64(center.x),
      F64(center.y),
      brightness * brightness * (16.0 + 30.0 * scatter(glint, 1)),
    )
  }
}

fn paint_star(pen: Pen, x: F64, y: F64, size: F64) {
  pen.fill_style = "rgb(255 250 235 / 0.1)"
  fill_circle(pen, x, y, size * 0.5)
  pen.fill_style = "white"
  pen.begin_path()
  pen.move_to(x, y - size)
  for (across, down) in [(size, 0.0), (0.0, size), (-size, 0.0), (0.0, -size)] {
    pen.quadratic_curve_to(x, y, x + across, y + down)
  }

  pen.fill()
}
