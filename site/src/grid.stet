// The frame that a dress hangs in is a grid of square cells, each of which has room for one speck.

pub const columns = 160
pub const rows = 200
pub const cell_count = columns * rows

// Pens and specks move more finely than cells do. Their unit is the dot, and a cell is this many
// dots wide.
pub const cell_size = 8
pub const frame_width = columns * cell_size
pub const frame_height = rows * cell_size

// Cells are numbered row by row, from the top left.
pub type Place = Int where 0 <= it < cell_count

// A position in dots from the frame's top left corner. It may be outside the frame.
pub data Point { x: Int, y: Int }

pub fn column_of(place: Place) -> Int { place % columns }

pub fn row_of(place: Place) -> Int { place / columns }

pub fn place_at(column: Int, row: Int) -> Place? {
  claim (result is none) == not (0 <= column < columns and 0 <= row < rows)
  claim if result is some(place) { column_of(place) == column and row_of(place) == row }

  if 0 <= column < columns and 0 <= row < rows { row * columns + column } else { none }
}

pub fn Point.place(self) -> Place? { place_at(@x.floor_div(cell_size), @y.floor_div(cell_size)) }

pub fn center_of(place: Place) -> Point {
  half = cell_size / 2
  Point { x: column_of(place) * cell_size + half, y: row_of(place) * cell_size + half }
}

// Two cells touch if they share a side. A corner isn't enough.
pub spec fn touches(a: Place, b: Place) -> Bool {
  opaque

  (column_of(a) - column_of(b)).abs() + (row_of(a) - row_of(b)).abs() == 1
}

// At the frame's edge, a cell stands in for its own missing neighbor.
pub fn neighbors(place: Place) -> [Place; 4] {
  claim every other in result { other == place or touches(place, other) }
  claim every other: Place {
    if touches(place, other) or touches(other, place) { result.has(other) }
  }

  [
    if row_of(place) > 0 { place - columns } else { place },
    if column_of(place) > 0 { place - 1 } else { place },
    if column_of(place) < columns - 1 { place + 1 } else { place },
    if row_of(place) < rows - 1 { place + columns } else { place },
  ]
}

pub fn places_where(is_chosen: fn(Place) -> Bool) -> List<Place> {
  var chosen = List<Place>()
  for place in 0..cell_count {
    if is_chosen(place) { chosen.push(place) }
  }

  chosen
}

// Any choice of cells.
pub spec data Region { places: [Int] }

// The region's edge never runs between two chosen cells.
pub spec fn Region.splits_nothing(self, is_chosen: [Bool]) -> Bool {
  is_chosen.size == cell_count and every a: Place {
    every b: Place {
      if touches(a, b) and is_chosen[a] and is_chosen[b] { @places.has(a) == @places.has(b) }
    }
  }
}

// These two can't be parted without parting two chosen cells that touch.
pub spec fn are_joined(is_chosen: [Bool], a: Place, b: Place) -> Bool {
  opaque

  every region: Region {
    if region.splits_nothing(is_chosen) { region.places.has(a) == region.places.has(b) }
  }
}

// Its cells are chosen and joined, and none is listed twice.
pub spec fn is_piece(is_chosen: [Bool], piece: [Place]) -> Bool {
  is_chosen.size == cell_count and every i, at in piece {
    is_chosen[at] and are_joined(is_chosen, piece[0], at) and not piece[..i].has(at)
  }
}

// Sorts the chosen cells into groups that touch.
pub fn pieces(is_chosen: [Bool]) -> List<List<Place>> {
  require is_chosen.size == cell_count
  claim every piece in result { is_piece(is_chosen, piece) }
  claim every at: Place { result.count(piece => piece.has(at)) == Int(is_chosen[at]) }

  var is_left: List<Bool> = copy is_chosen
  var found = List<List<Place>>()
  for start in 0..cell_count {
    invariant every at in 0..start { not is_left[at] }
    invariant is_left.size == cell_count and every at: Place {
      found.count(piece => piece.has(at)) + Int(is_left[at]) == Int(is_chosen[at])
    }

    if is_left[start] {
      found.push(take_piece(edit is_left, start, proof_only(is_chosen)))
    }
  }

  found
}

fn take_piece(
  edit is_left: List<Bool>,
  start: Place,
  is_chosen: ProofOnly<List<Bool>>,
) -> List<Place> {
  proved require is_left.size == cell_count and is_chosen.size == cell_count
  proved require every at: Place { is_chosen[at] or not is_left[at] }
  claim is_piece(is_chosen, result) and not is_left[start]
  claim is_left.size == cell_count and every at: Place {
    Int(result.has(at)) + Int(is_left[at]) == Int(old is_left[at])
  }

  var piece = List<Place>()
  var waiting: List<Place> = [start]
  while waiting.pop() is some(place) {
    invariant is_piece(is_chosen, piece) and (waiting.has(start) or not is_left[start])
    invariant if piece.is_empty() {
      every at in waiting { at == start }
    } else {
      piece[0] == start
    }

    invariant every at in waiting {
      if is_chosen[at] { are_joined(is_chosen, start, at) }
    }

    invariant every at: Place {
      Int(piece.has(at)) + Int(is_left[at]) == Int(old is_left[at])
    }

    if not is_left[place] { continue }
    is_left[place] = false
    piece.push(place)
    waiting.extend(neighbors(place))
  }

  piece
}

expect pieces(List.filled_by(cell_count, place => place is 158 | 159 | 160 | 319))
  == [[158, 159, 319], [160]]

expect Point { x: 17, y: 8 }.place() == 162
expect Point { x: -1, y: 8 }.place() is none
expect neighbors(160) == [0, 160, 161, 320]
