// A picture of the dress, which is kept from frame to frame and only repainted where it changes.
import browser
import ../cell { Cell, Cells }
import ../grid {
  Place, cell_count, cell_size, column_of, row_of, columns, frame_height, frame_width, neighbors,
  places_where, rows,
}
import ./crystals { Stamps }
import ./threads { paint_threads }
import ./tools { Pen, new_layer }

pub type Garment { pub readonly detail: Int, stamps: Stamps, threads: Pen, salt: Pen, shown: Cells }

pub fn Garment.new(detail: Int) -> Garment {
  Garment {
    detail,
    stamps: Stamps(detail),
    salt: new_layer(columns, rows, detail),
    threads: new_layer(columns, rows, detail),
    shown: List.filled(cell_count, Cell.empty),
  }
}

pub fn Garment.update(edit self, cells: Cells) {
  var changed = List<Place>()
  var threads_changed = false
  for place, cell in cells {
    if cell == @shown[place] { continue }
    if cell.is_thread() or @shown[place].is_thread() { threads_changed = true }
    @shown[place] = cell
    changed.push(place)
  }

  for place in changed {
    @repaint_salt(place)
    for other in neighbors(place) {
      if @shown[other].is_thread() { @repaint_salt(other) }
    }
  }

  if threads_changed { @repaint_threads() }
}

fn Garment.repaint_salt(self, place: Place) {
  @salt.clear_rect(column_of(place) * cell_size, row_of(place) * cell_size, cell_size, cell_size)
  @stamps.paint(@salt, @shown, place)
}

fn Garment.repaint_threads(self) {
  @threads.clear_rect(0, 0, frame_width, frame_height)
  paint_threads(@threads, @shown, places_where(place => @shown[place].is_thread()))
}

pub fn Garment.paint(self, pen: Pen) {
  for layer in [@threads, @salt] {
    pen.draw_image(layer.canvas, 0, 0, frame_width, frame_height)
  }
}
