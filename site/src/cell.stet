// What one cell of the frame can hold.
import ./grid { Place, Point, cell_count, neighbors, touches }

// The square of cells that a crystal will fill, if it gets enough salt and nothing is in its way.
pub data Crystal { left: Int, top: Int, size: Int }

// A thread keeps the exact point that it passes through, so that it can be drawn as a smooth line.
// One that's drawn across salt passes `behind` it, and comes to light when the salt is dissolved.
pub type Cell =
  | empty
  | hanger
  | thread(Point)
  | waxed(Point)
  | salt(crystal: Crystal, behind: Point?)

pub type Cells = List<Cell> where it.size == cell_count

pub fn Cell.is_solid(self) -> Bool { self is not :empty }

pub fn Cell.is_salt(self) -> Bool { self is :salt(_, _) }

pub fn Cell.is_waxed(self) -> Bool { self is :waxed(_) }

// Whether this is thread of either kind, bare or waxed.
pub fn Cell.is_thread(self) -> Bool { self is :thread(_) | :waxed(_) }

// Whether a speck could take hold of this.
pub fn Cell.is_rough(self) -> Bool { self is :thread(_) | :salt(_, _) }

pub fn Cell.thread_point(self) -> Point? {
  match self {
    :thread(point) | :waxed(point) => point
    :empty | :hanger | :salt(_, _) => none
  }
}

// What's left here once the salt is dissolved.
pub fn Cell.rinsed(self) -> Cell {
  match self {
    :salt(_, some(point)) => :thread(point)
    :salt(_, none) => :empty
    else => self
  }
}

// Whether salt has set against this cell.
pub spec fn is_salted(cells: Cells, place: Place) -> Bool {
  any other: Place { touches(place, other) and cells[other].is_salt() }
}

pub fn touches_salt(cells: Cells, place: Place) -> Bool {
  claim if not cells[place].is_salt() { result == is_salted(cells, place) }

  neighbors(place).any(other => cells[other].is_salt())
}
