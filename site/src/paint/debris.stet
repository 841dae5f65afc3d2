// A piece that has come off the dress, on its way to the bottom. The lake has already counted it as
// fallen, so this is only for show.
import browser
import ../cell { Cell, Cells }
import ../dress { Scrap }
import ../grid { Place, cell_count, cell_size, column_of, frame_height, pieces, row_of }
import ./crystals { Stamps }
import ./layer { Layer }
import ./pen { Pen, scatter }
import ./threads { paint_threads }

const gravity = 900.0
const sinking_speed = 120.0
const seconds_to_fade = 3.5

// What a piece's picture shows. Pieces that fell together share their `cells`, and the rest is this
// one's places among those, and the box around them.
data Shape {
  cells: Frozen<Cells>,
  places: List<Place>,
  left: Int,
  top: Int,
  columns: Int,
  rows: Int,
}

pub type Debris {
  shape: Shape,
  picture: Layer,
  pub readonly width: F64,
  height: F64,
  // Its middle, across the frame and down from the surface.
  pub readonly x: F64,
  y: F64,
  spin: F64,
  speed: F64 = 0.0,
  age: F64 = 0.0,
  seconds_wet: F64 = 0.0,
}

pub fn from_scraps(scraps: [Scrap], stamps: Stamps) -> List<Debris> {
  var cells: Cells = List.filled(cell_count, Cell.empty)
  for scrap in scraps { cells[scrap.place] = scrap.cell }

  groups = pieces(cells.map(cell => cell.is_solid()))
  fallen = Frozen.of(cells)
  groups.map(places => Debris(Shape.of(fallen, places), stamps))
}

fn Shape.of(cells: Frozen<Cells>, places: [Place]) -> Shape {
  (left, columns) = extent(places.map(column_of))
  (top, rows) = extent(places.map(row_of))
  Shape { cells, places, left, top, columns, rows }
}

// Where some columns or rows start, and how many they span, with one to spare at each end.
fn extent(lines: [Int]) -> (Int, Int) {
  first = lines.min() else 0
  (first - 1, (lines.max() else 0) - first + 3)
}

fn Shape.picture(self, stamps: Stamps) -> Layer {
  picture = Layer(@columns, @rows, stamps.detail)
  picture.pen.translate(-@left * cell_size, -@top * cell_size)
  paint_threads(picture.pen, @cells.value, @places)
  for place in @places { stamps.paint(picture.pen, @cells.value, place) }

  picture
}

fn Debris.new(take shape: Shape, stamps: Stamps) -> Debris {
  (width, height) = (F64(shape.columns * cell_size), F64(shape.rows * cell_size))
  Debris {
    picture: shape.picture(stamps),
    width,
    height,
    x: F64(shape.left * cell_size) + width / 2.0,
    y: F64(shape.top * cell_size - frame_height) + height / 2.0,
    spin: (scatter(shape.left, shape.top) - 0.5) * 500.0 / (200.0 + width + height),
    shape,
  }
}

pub fn Debris.repaint(edit self, stamps: Stamps) { @picture = @shape.picture(stamps) }

// Returns true at the moment when it hits the water.
pub fn Debris.fall(edit self, seconds: F64) -> Bool {
  @age += seconds
  @y += @speed * seconds
  if @y + @height / 4.0 < 0.0 {
    @speed += gravity * seconds
    return false
  }

  was_dry = @seconds_wet == 0.0
  @seconds_wet += seconds
  @speed += (sinking_speed + @height / 4.0 - @speed) * min(1.0, 6.0 * seconds)
  was_dry
}

pub fn Debris.is_gone(self) -> Bool { @seconds_wet >= seconds_to_fade }

pub fn Debris.paint(self, pen: Pen, surface: F64) {
  pen.save()
  pen.global_alpha = (seconds_to_fade - @seconds_wet).clamp(0.0, 1.0)
  pen.translate(@x, surface + @y)
  pen.rotate(@spin * @age)
  pen.draw_image(@picture.canvas(), -@width / 2.0, -@height / 2.0, @width, @height)
  pen.restore()
}
