// Salt is painted a speck at a time. Each speck shows its own part of a picture of a whole crystal,
// so a crystal takes shape just as far as it has really grown.
import browser
import ../cell { Cells, Crystal, touches_salt }
import ../grid { Place, cell_size, column_of, row_of }
import ../growth { largest_crystal }
import ./layer { Layer }
import ./pen { Pen }

// The hue and saturation of each tint that a crystal may have.
const tints = [(195, 55), (215, 60), (180, 35), (335, 35), (250, 50), (200, 20)]

// A sheet with a crystal of each size across it, and of each tint down it.
pub type Stamps { sheet: Layer, pub readonly detail: Int }

pub fn Stamps.new(detail: Int) -> Stamps {
  sheet = Layer(largest_crystal * largest_crystal, largest_crystal * tints.size, detail)
  spacing = largest_crystal * cell_size
  for row, (hue, saturation) in tints {
    for size in 1..=largest_crystal {
      sheet.pen.save()
      sheet.pen.translate((size - 1) * spacing, row * spacing)
      paint_crystal(sheet.pen, F64(size * cell_size), "{hue} {saturation}%")
      sheet.pen.restore()
    }
  }

  Stamps { sheet, detail }
}

pub fn Stamps.were_lost(self) -> Bool { @sheet.was_lost() }

// Paints whatever salt shows in one cell. A thread that's beside salt shows through a frosting.
pub fn Stamps.paint(self, pen: Pen, cells: Cells, place: Place) {
  if cells[place] is :salt(crystal, _) { return @paint_speck(pen, place, crystal) }
  if cells[place].is_thread() and touches_salt(cells, place) {
    pen.fill_style = "rgb(238 240 252 / 0.72)"
    pen.fill_rect(column_of(place) * cell_size, row_of(place) * cell_size, cell_size, cell_size)
  }
}

fn Stamps.paint_speck(self, pen: Pen, place: Place, crystal: Crystal) {
  (column, row) = (column_of(place), row_of(place))
  tint = (crystal.left * 7 + crystal.top * 5 + crystal.size).floor_mod(tints.size)
  x = ((crystal.size - 1) * largest_crystal + column - crystal.left) * @detail
  y = (tint * largest_crystal + row - crystal.top) * @detail
  (left, top) = (column * cell_size, row * cell_size)
  pen.draw_image(@sheet.canvas(), x, y, @detail, @detail, left, top, cell_size, cell_size)
}

// Rock salt grows fastest at its edges, which leaves a square hollow in a large crystal's face.
fn paint_crystal(pen: Pen, width: F64, tint: Str) {
  paint_bevel(pen, 0.0, width, "hsl({tint} 99%)", "hsl({tint} 66%)")
  paint_bevel(pen, 3.0, width - 3.0, "hsl({tint} 93%)", "hsl({tint} 88%)")
  if width < 32.0 { return }
  paint_bevel(pen, 9.0, width - 9.0, "hsl({tint} 78%)", "white")
  paint_bevel(pen, 12.0, width - 12.0, "hsl({tint} 86%)", "hsl({tint} 90%)")
}

// A square whose upper left half is one color, and whose lower right half is another.
fn paint_bevel(pen: Pen, near: F64, far: F64, upper: Str, lower: Str) {
  pen.fill_style = lower
  pen.fill_rect(near, near, far - near, far - near)
  pen.fill_style = upper
  pen.begin_path()
  pen.move_to(near, near)
  pen.line_to(far, near)
  pen.line_to(near, far)
  pen.fill()
}
