// A piece that has come off the dress, on its way to the bottom. The lake has already counted it as
// fallen, so this is only for show.
import browser
import ../cell { Cell, Cells }
import ../dress { Scrap }
import ../grid { Place, cell_count, cell_size, column_of, frame_height, pieces, row_of }
import ./crystals { Stamps }
import ./threads { paint_threads }
import ./pen { Pen, new_layer, scatter }

const gravity = 900.0
const sinking_speed = 120.0
const seconds_to_fade = 3.5

pub type Debris {
  scraps: List<Scrap>,
  picture: Pen,
  pub readonly width: F64,
  height: F64,
  // Its middle, across the frame and down from the surface.
  pub readonly x: F64,
  y: F64,
  spin: F64,
  speed: F64 = 0.0,
  age: F64 = 0.0,
  seconds_wet: F64 = 0.0,
}

pub fn from_scraps(scraps: [Scrap], stamps: Stamps) -> List<Debris> {
  var cells: Cells = List.filled(cell_count, Cell.empty)
  for scrap in scraps { cells[scrap.place] = scrap.cell }

  pieces(cells.map(cell => cell.is_solid())).map(places => Debris(cells, places, stamps))
}

fn Debris.new(cells: Cells, places: [Place], stamps: Stamps) -> Debris {
  (left, columns) = extent(places.map(column_of))
  (top, rows) = extent(places.map(row_of))
  (width, height) = (F64(columns * cell_size), F64(rows * cell_size))
  Debris {
    scraps: places.map(place => Scrap { place, cell: cells[place] }),
    picture: picture_of(cells, places, stamps),
    width,
    height,
    x: F64(left * cell_size) + width / 2.0,
    y: F64(top * cell_size - frame_height) + height / 2.0,
    spin: (scatter(left, top) - 0.5) * 500.0 / (200.0 + width + height),
  }
}

fn picture_of(cells: Cells, places: [Place], stamps: Stamps) -> Pen {
  (left, columns) = extent(places.map(column_of))
  (top, rows) = extent(places.map(row_of))
  picture = new_layer(columns, rows, stamps.detail)
  picture.translate(-left * cell_size, -top * cell_size)
  paint_threads(picture, cells, places)
  for place in places { stamps.paint(picture, cells, place) }

  picture
}

pub fn repaint(edit falling: List<Debris>, stamps: Stamps) {
  var cells: Cells = List.filled(cell_count, Cell.empty)
  for edit piece in falling {
    for scrap in piece.scraps { cells[scrap.place] = scrap.cell }
    piece.picture = picture_of(cells, piece.scraps.map(scrap => scrap.place), stamps)
    for scrap in piece.scraps { cells[scrap.place] = :empty }
  }
}

// Where some columns or rows start, and how many they span, with one to spare at each end.
fn extent(lines: [Int]) -> (Int, Int) {
  first = lines.min() else 0
  (first - 1, (lines.max() else 0) - first + 3)
}

// Returns true at the moment when it hits the water.
pub fn Debris.fall(edit self, seconds: F64) -> Bool {
  @age += seconds
  @y += @speed * seconds
  if @y + @height / 4.0 < 0.0 {
    @speed += gravity * seconds
    return false
  }

  was_dry = @seconds_wet == 0.0
  @seconds_wet += seconds
  @speed += (sinking_speed + @height / 4.0 - @speed) * min(1.0, 6.0 * seconds)
  was_dry
}

pub fn Debris.is_gone(self) -> Bool { @seconds_wet >= seconds_to_fade }

pub fn Debris.paint(self, pen: Pen, surface: F64) {
  pen.save()
  pen.global_alpha = (seconds_to_fade - @seconds_wet).clamp(0.0, 1.0)
  pen.translate(@x, surface + @y)
  pen.rotate(@spin * @age)
  pen.draw_image(@picture.canvas, -@width / 2.0, -@height / 2.0, @width, @height)
  pen.restore()
}
