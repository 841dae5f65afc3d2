// The other side of the dress, for each kind of thing that Mirror has to put there.
import ./grid { Place, Point, center_of, column_of, columns, frame_width, row_of }

// For the cells that a brush takes in, and those that a knot may be tied to.
pub fn twin_cell(place: Place) -> Place {
  claim row_of(result) == row_of(place) and column_of(result) == 159 - column_of(place)

  row_of(place) * columns + (columns - 1 - column_of(place))
}

// For thread. A stitch fills its dot, as a speck fills its cell, so the frame's first dot is
// opposite its last. That keeps twin stitches in twin cells.
pub fn twin_stitch(dot: Point) -> Point { Point { x: frame_width - 1 - dot.x, y: dot.y } }

// For painting a ring. Its middle has no width, so the frame's left edge is opposite its right,
// which is one dot further than for a stitch. That puts the ring around the twin cells.
pub fn twin_ring(middle: Point) -> Point { Point { x: frame_width - middle.x, y: middle.y } }

test "a stitch or a ring in the middle of a cell has its twin at the twin cell" (place: Place) {
  expect twin_stitch(center_of(place)).place() == twin_cell(place)
  expect twin_ring(center_of(place)) == center_of(twin_cell(place))
}
