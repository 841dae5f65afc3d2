// A picture of the dress, which is kept from frame to frame and only repainted where it changes.
import browser
import ../cell { Cell, Cells }
import ../grid {
  Place, cell_count, cell_size, column_of, columns, frame_height, frame_width, neighbors,
  places_where, row_of, rows,
}
import ./crystals { Stamps }
import ./layer { Layer }
import ./pen { Pen }
import ./threads { paint_loose_threads, paint_threads }

pub type Garment {
  pub readonly stamps: Stamps,
  threads: Layer,
  salt: Layer,
  // What those two layers show.
  cells: Cells,
  doomed: List<Bool>,
}

pub fn Garment.new(detail: Int) -> Garment {
  Garment {
    stamps: Stamps(detail),
    threads: Layer(columns, rows, detail),
    salt: Layer(columns, rows, detail),
    cells: List.filled(cell_count, Cell.empty),
    doomed: List.filled(cell_count, false),
  }
}

pub fn Garment.was_lost(self) -> Bool {
  @threads.was_lost() or @salt.was_lost() or @stamps.were_lost()
}

pub fn Garment.update(edit self, cells: Cells, doomed: [Bool]) {
  changed = places_where(at => cells[at] != @cells[at] or doomed[at] != @doomed[at])
  threads_changed = changed.any(at => cells[at].is_thread() or @cells[at].is_thread())
  for place in changed {
    @cells[place] = cells[place]
    @doomed[place] = doomed[place]
  }

  if threads_changed { @repaint_threads() }
  for place in changed {
    @repaint_salt(place)
    for other in neighbors(place) {
      if @cells[other].is_thread() { @repaint_salt(other) }
    }
  }
}

fn Garment.repaint_salt(self, place: Place) {
  (x, y) = (column_of(place) * cell_size, row_of(place) * cell_size)
  @salt.pen.clear_rect(x, y, cell_size, cell_size)
  @stamps.paint(@salt.pen, @cells, place)
  if @doomed[place] and @cells[place].is_salt() {
    @salt.pen.fill_style = "rgb(255 110 40 / 0.62)"
    @salt.pen.fill_rect(x, y, cell_size, cell_size)
  }
}

fn Garment.repaint_threads(self) {
  threads = places_where(place => @cells[place].is_thread())
  @threads.pen.clear_rect(0, 0, frame_width, frame_height)
  paint_loose_threads(@threads.pen, @cells, threads.filter(place => @doomed[place]))
  paint_threads(@threads.pen, @cells, threads.filter(place => not @doomed[place]))
}

pub fn Garment.paint(self, pen: Pen) {
  for layer in [@threads, @salt] {
    pen.draw_image(layer.canvas(), 0, 0, frame_width, frame_height)
  }
}
