// The frame that a dress hangs in is a grid of square cells, each of which has room for one speck.

pub const columns = 160
pub const rows = 200
pub const cell_count = columns * rows

// Pens and specks move more finely than cells do. Their unit is the dot, and a cell is this many
// dots wide.
pub const cell_size = 8
pub const frame_width = columns * cell_size
pub const frame_height = rows * cell_size

// Cells are numbered row by row, from the top left.
pub type Place = Int where 0 <= it < cell_count

// A position in dots from the frame's top left corner. It may be outside the frame.
pub data Point { x: Int, y: Int }

pub fn column_of(place: Place) -> Int { place % columns }

pub fn row_of(place: Place) -> Int { place / columns }

pub fn place_at(column: Int, row: Int) -> Place? {
  claim (result is none) == not (0 <= column < columns and 0 <= row < rows)
  claim if result is some(place) { column_of(place) == column and row_of(place) == row }

  if 0 <= column < columns and 0 <= row < rows { row * columns + column } else { none }
}

pub fn Point.place(self) -> Place? { place_at(@x.floor_div(cell_size), @y.floor_div(cell_size)) }

pub fn center_of(place: Place) -> Point {
  half = cell_size / 2
  Point { x: column_of(place) * cell_size + half, y: row_of(place) * cell_size + half }
}

// Two cells touch if they share a side. A corner isn't enough.
pub spec fn touches(a: Place, b: Place) -> Bool {
  opaque

  (column_of(a) - column_of(b)).abs() + (row_of(a) - row_of(b)).abs() == 1
}

// At the frame's edge, a cell stands in for its own missing neighbor.
pub fn neighbors(place: Place) -> [Place; 4] {
  claim every other in result { other == place or touches(place, other) }
  claim every other: Place {
    if touches(place, other) or touches(other, place) { result.has(other) }
  }

  [
    if row_of(place) > 0 { place - columns } else { place },
    if column_of(place) > 0 { place - 1 } else { place },
    if column_of(place) < columns - 1 { place + 1 } else { place },
    if row_of(place) < rows - 1 { place + columns } else { place },
  ]
}

pub fn places_where(is_chosen: fn(Place) -> Bool) -> List<Place> {
  var chosen = List<Place>()
  for place in 0..cell_count {
    if is_chosen(place) { chosen.push(place) }
  }

  chosen
}

// Sorts the chosen cells into groups that touch.
pub fn pieces(is_chosen: fn(Place) -> Bool) -> List<List<Place>> {
  var is_left = List.filled_by(cell_count, place => is_chosen(place))
  var found = List<List<Place>>()
  for start in 0..cell_count {
    if is_left[start] { found.push(take_piece(edit is_left, start)) }
  }

  found
}

fn take_piece(edit is_left: List<Bool>, start: Place) -> List<Place> {
  var piece = List<Place>()
  var waiting: List<Place> = [start]
  while waiting.pop() is some(place) {
    if not is_left[place] { continue }
    is_left[place] = false
    piece.push(place)
    waiting.extend(neighbors(place))
  }

  piece
}

expect pieces(place => place is 158 | 159 | 160 | 319) == [[158, 159, 319], [160]]
expect Point { x: 17, y: 8 }.place() == 162
expect Point { x: -1, y: 8 }.place() is none
expect neighbors(160) == [0, 160, 161, 320]
