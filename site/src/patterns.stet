// Ready-made garments. Each lists the curves of its right half, and the left half mirrors them.
import ./grid { Point, cell_size, frame_width }
import ./mirror { twin_stitch }
import ./sketch { Sketch }
import ./stroke

pub table Pattern | label: Str {
  gown            | "Ball gown"
  flapper         | "Flapper"
  kimono          | "Kimono"
  blank           | "Bare hanger"
}

pub fn Pattern.sketch(self) -> Sketch {
  match self {
    :gown => gown()
    :flapper => flapper()
    :kimono => kimono()
    :blank => Sketch {}
  }
}

// In cells, out from the middle of the frame and down from its top.
type Spot = (Int, Int)

// Where a curve starts, what it bends toward, and where it ends.
type Curve = (Spot, Spot, Spot)

fn gown() -> Sketch {
  bodice = both_sides([
    ((25, 19), (20, 30), (21, 42)),
    ((13, 15), (13, 28), (15, 40)),
    ((15, 40), (16, 60), (9, 77)),
    ((21, 42), (8, 34), (0, 48)),
    ((21, 42), (24, 54), (13, 76)),
    ((13, 76), (6, 79), (0, 83)),
  ])
  skirt = both_sides([
    ((13, 76), (56, 92), (66, 152)),
    ((9, 77), (34, 104), (40, 158)),
    ((3, 80), (12, 116), (13, 161)),
  ])
  hem = both_sides([
    ((66, 152), (56, 166), (40, 158)),
    ((40, 158), (28, 171), (13, 161)),
    ((13, 161), (7, 166), (0, 166)),
  ])
  swags = both_sides([
    ((54, 112), (46, 128), (32, 120)),
    ((32, 120), (22, 134), (10, 123)),
    ((10, 123), (5, 129), (0, 129)),
  ])
  lacing = both_sides([
    ((0, 48), (4, 52), (7, 56)), ((7, 56), (0, 64), (-6, 72)), ((6, 72), (3, 77), (0, 82)),
  ])

  // The crescent hangs by one waxed thread, so a good soak makes it too heavy. The drops are small
  // enough to stay.
  crescent = both_sides([((42, 180), (20, 185), (0, 185)), ((42, 180), (24, 192), (0, 192))])
  drops = both_sides([((66, 170), (66, 172), (66, 174))])
  cords =
    both_sides([((66, 152), (66, 162), (66, 170))]) + right_side([((0, 166), (0, 175), (0, 184))])

  Sketch { bare: bodice + skirt + hem + swags + crescent + drops, waxed: lacing + cords }
}

fn flapper() -> Sketch {
  shift = both_sides([
    ((19, 17), (16, 38), (0, 56)),
    ((19, 17), (20, 40), (28, 48)),
    ((28, 48), (22, 80), (32, 116)),
    ((25, 66), (12, 74), (0, 84)),
    ((26, 90), (12, 98), (0, 108)),
    ((32, 116), (16, 122), (0, 122)),
  ])
  fringe = both_sides([
    ((32, 116), (42, 140), (45, 166)),
    ((19, 119), (26, 146), (27, 176)),
    ((6, 121), (9, 152), (9, 186)),
  ])
  necklace = both_sides([((9, 14), (8, 30), (0, 33))])

  Sketch { bare: shift + fringe, waxed: necklace }
}

fn kimono() -> Sketch {
  robe = both_sides([
    ((11, 14), (10, 44), (-10, 78)),
    ((27, 19), (27, 32), (26, 46)),
    ((26, 46), (23, 62), (22, 78)),
    ((22, 78), (10, 79), (0, 79)),
    ((22, 78), (22, 86), (22, 96)),
    ((22, 96), (10, 97), (0, 97)),
    ((22, 96), (22, 150), (36, 180)),
    ((36, 180), (18, 186), (0, 186)),
    ((5, 97), (5, 150), (12, 185)),
  ])
  sleeves = both_sides([
    ((28, 20), (50, 26), (70, 40)),
    ((70, 40), (72, 84), (66, 124)),
    ((66, 124), (52, 132), (42, 120)),
    ((42, 120), (44, 70), (26, 46)),
    ((69, 98), (56, 108), (41, 98)),
  ])
  knot = both_sides([
    ((0, 88), (22, 76), (13, 92)), ((0, 88), (6, 94), (13, 92)), ((0, 80), (0, 84), (0, 88)),
  ])

  Sketch { bare: robe + sleeves, waxed: knot }
}

fn right_side(curves: [Curve]) -> List<Point> {
  curves.flat_map(((from, pull, to)) => stroke.curve(dot(from), dot(pull), dot(to)))
}

fn both_sides(curves: [Curve]) -> List<Point> {
  right = right_side(curves)
  right + right.map(twin_stitch)
}

fn dot(spot: Spot) -> Point {
  half = cell_size / 2
  Point { x: frame_width / 2 + spot.0 * cell_size + half, y: spot.1 * cell_size + half }
}

test "every thread of a pattern is tied on" {
  for pattern in Pattern.all {
    var dress = pattern.sketch().to_dress()
    expect dress.shed() == []
  }
}

test "a dress can be made again from its sketch" {
  dress = gown().to_dress()
  expect Sketch.of(dress).to_dress() == dress
}
