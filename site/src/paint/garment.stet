// A picture of the dress, which is kept from frame to frame and only repainted where it changes.
import browser
import ../cell { Cell, Cells }
import ../grid { Place, cell_count, columns, frame_height, frame_width, places_where, rows }
import ./threads { paint_threads }
import ./tools { Pen, new_layer }

pub type Garment { pub readonly detail: Int, threads: Pen, shown: Cells }

pub fn Garment.new(detail: Int) -> Garment {
  Garment {
    detail,
    threads: new_layer(columns, rows, detail),
    shown: List.filled(cell_count, Cell.empty),
  }
}

pub fn Garment.update(edit self, cells: Cells) {
  var threads_changed = false
  for place, cell in cells {
    if cell == @shown[place] { continue }
    if cell.is_thread() or @shown[place].is_thread() { threads_changed = true }
    @shown[place] = cell
  }

  if threads_changed { @repaint_threads() }
}

fn Garment.repaint_threads(self) {
  @threads.clear_rect(0, 0, frame_width, frame_height)
  paint_threads(@threads, @shown, places_where(place => @shown[place].is_thread()))
}

pub fn Garment.paint(self, pen: Pen) {
  pen.draw_image(@threads.canvas, 0, 0, frame_width, frame_height)
}
