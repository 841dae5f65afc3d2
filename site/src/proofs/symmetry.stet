// What it means for a dress to be symmetric, and why a mirrored stroke leaves it so.
part of handwork

// They hold the same kind of thing. Opposite the lopsided hook, there may be anything but salt.
spec fn are_alike(a: Cell, b: Cell) -> Bool {
  match (a, b) {
    (:hanger, other) | (other, :hanger) => not other.is_salt()
    (:empty, :empty) | (:thread(_), :thread(_)) | (:waxed(_), :waxed(_)) => true
    (:salt(_, behind_a), :salt(_, behind_b)) => (behind_a is none) == (behind_b is none)
    else => false
  }
}

spec fn is_symmetric(cells: Cells) -> Bool {
  every at: Place { are_alike(cells[at], cells[twin_cell(at)]) }
}

pub proof fn a_bare_hanger_is_symmetric() { claim is_symmetric(Dress().cells) }

spec fn Gesture.keeps_symmetry(self, before: Lake, after: Lake) -> Bool {
  if @is_mirrored and is_symmetric(before.dress.cells) {
    is_symmetric(after.dress.cells)
  } else {
    true
  }
}

// The dress was symmetric at the press, and the hook's lopsided rows are out of this end's reach.
// The lowest of those is row 6, whose middle is 52 dots down. A knot reaches 36, which makes 88.
spec fn Gesture.knots_alike(self, end: Point) -> Bool {
  is_symmetric(@before.dress.cells) and end.y > 88
}

spec fn is_brushed(tool: Tool, places: [Place], before: Cells, after: Cells) -> Bool {
  every at: Place {
    after[at] == match before[at] {
      :thread(point) if tool == :wax and places.has(at) and not is_salted(before, at) =>
        :waxed(point)
      :thread(_) | :waxed(_) if tool == :snip and places.has(at) => :empty
      :salt(_, _) if tool == :sponge and places.has(at) => before[at].rinsed()
      else => before[at]
    }
  }
}

proof fn twins_are_salted_alike(cells: Cells) {
  claim if is_symmetric(cells) {
    every at: Place { is_salted(cells, at) == is_salted(cells, twin_cell(at)) }
  }

  prove every a: Place {
    every b: Place { touches(a, b) == touches(twin_cell(a), twin_cell(b)) }
  }
}

// Each dot's mirror image is there too.
spec fn are_paired(dots: [Point]) -> Bool {
  every dot in dots { dots.has(twin_stitch(dot)) }
}

spec fn is_sewn_along(dots: [Point], before: Cells, after: Cells) -> Bool {
  every at: Place {
    if dots.any(dot => dot.place() == at) {
      match before[at] {
        :empty => after[at] is :thread(_)
        :salt(_, _) => after[at] is :salt(_, some(_))
        else => after[at] == before[at]
      }
    } else {
      after[at] == before[at]
    }
  }
}

proof fn pairs_cross_twins(dots: [Point]) {
  claim if are_paired(dots) {
    every at: Place {
      dots.any(dot => dot.place() == at) == dots.any(dot => dot.place() == twin_cell(at))
    }
  }
}

proof fn same_knot(a: Cells, b: Cells, end: Point) {
  require every at: Place {
    if stroke.is_within(end, tying_reach, at) {
      a[at].is_solid() == b[at].is_solid()
        and (a[at].rinsed() is :empty) == (b[at].rinsed() is :empty)
    }
  }

  claim knot(a, end) == knot(b, end)
}
