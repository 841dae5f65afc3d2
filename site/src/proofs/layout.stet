// What it means for a network to stand for a dress.
part of strain

spec fn is_rigid(cells: Cells, at: Place) -> Bool {
  cells[at].is_salt() or (cells[at].is_thread() and not can_snap(cells, at))
}

// Whichever threads snap, either both of these cells hang or neither does.
spec fn fall_together(cells: Cells, a: Place, b: Place) -> Bool {
  opaque

  every after: Cells {
    if only_snaps(cells, after) { hangs(after, a) == hangs(after, b) }
  }
}

spec fn is_lump(cells: Cells, lump: [Place]) -> Bool {
  every i, a in lump {
    is_rigid(cells, a) and not lump[..i].has(a) and every b in lump { fall_together(cells, a, b) }
  }
}

spec fn Joint.has(self, node: Int) -> Bool { @entry == node or @exit == node }

// Each joint suits its cell, and two cells share a node only if nothing could part them.
spec fn are_sound(cells: Cells, joints: Joints) -> Bool {
  every a: Place {
    if joints[a] is some(joint) {
      (joint.entry != joint.exit) == can_snap(cells, a)
        and joint.has(anchor) == (cells[a] is :hanger)
        and every b: Place {
          if a != b
              and joints[b] is some(other)
              and (other.has(joint.entry) or other.has(joint.exit)) {
            not can_snap(cells, a) and (cells[a] is :hanger or fall_together(cells, a, b))
          }
        }
    }
  }
}

spec fn is_layout(cells: Cells, joints: Joints) -> Bool {
  are_sound(cells, joints) and every at: Place { (joints[at] is none) == (cells[at] is :empty) }
}

spec fn weighs_on(part: Part, cells: Cells, joints: Joints, at: Place) -> Bool {
  cells[at].is_salt() and joints[at] is some(joint) and part.has(joint.entry)
}

spec fn holds_up(part: Part, joints: Joints, at: Place) -> Bool {
  joints[at] is some(joint) and part.is_left_by(joint.entry, joint.exit)
}

spec fn share(cells: Cells, joints: Joints, part: Part, at: Place, strength: Strength) -> Int {
  Int(weighs_on(part, cells, joints, at)) - strength * Int(holds_up(part, joints, at))
}

// The salt in a part, less the strength of the threads that hold it up.
spec fn balance(cells: Cells, joints: Joints, part: Part, strength: Strength) -> Int {
  opaque

  range_list(0, cell_count).sum(at => share(cells, joints, part, at, strength))
}

// The network has the weights and the threads of these joints, and nothing else.
spec fn is_built_from(web: Network, cells: Cells, joints: Joints, strength: Strength) -> Bool {
  are_sound(cells, joints)
    and (every part: Part { web.excess(part) == balance(cells, joints, part, strength) })
    and every at: Place {
      if joints[at] is some(joint) { joint.entry < web.size() and joint.exit < web.size() }
    }
}

spec fn adds_just(places: [Place], before: Joints, after: Joints) -> Bool {
  every at: Place {
    (after[at] is not none) == (before[at] is not none or places.has(at))
  }
}

// The part's edge runs between these two cells, and not through a thread.
spec fn tears(part: Part, joints: Joints, a: Place, b: Place) -> Bool {
  joints[a] is some(from)
    and joints[b] is some(to)
    and from != to
    and part.is_left_by(from.exit, to.entry)
}

spec fn tears_at(part: Part, joints: Joints, at: Place) -> Bool {
  any other: Place { touches(at, other) and tears(part, joints, at, other) }
}

// The links between neighbors hold back a part that would tear them, and leave any other alone.
spec fn is_held_back(part: Part, is_torn: Bool, before: Network, after: Network) -> Bool {
  if is_torn {
    after.excess(part) <= before.excess(part) - unbreakable
  } else {
    after.excess(part) == before.excess(part)
  }
}

spec fn is_linked_up_to(end: Int, joints: Joints, before: Network, after: Network) -> Bool {
  every part: Part {
    is_held_back(part, any at: Place { at < end and tears_at(part, joints, at) }, before, after)
  }
}

spec fn is_cut_around(part: Part, joints: Joints, before: Cells, after: Cells) -> Bool {
  every at: Place {
    after[at] == if holds_up(part, joints, at) { :empty } else { before[at] }
  }
}

proof fn one_joint_is_added(
  cells: Cells,
  before: Joints,
  after: Joints,
  place: Place,
  strength: Strength,
) {
  require before[place] is none and every at: Place { at == place or after[at] == before[at] }
  claim every part: Part {
    balance(cells, after, part, strength)
      == balance(cells, before, part, strength) + share(cells, after, part, place, strength)
  } by {
    sum_differs_at(
      range_list(0, cell_count),
      place,
      at => share(cells, before, part, at, strength),
      at => share(cells, after, part, at, strength),
    )
  }
}

proof fn stiff_piece_is_a_lump(cells: Cells, stiff: [Bool], piece: [Place]) {
  require is_piece(stiff, piece) and every at: Place { stiff[at] == is_rigid(cells, at) }
  claim is_lump(cells, piece)

  prove every after: Cells {
    if only_snaps(cells, after) {
      every at in piece { hangs(after, at) == hangs(after, piece[0]) }
    }
  } by {
    hanging_splits_nothing_stiff(cells, stiff, after)
  }
}

spec fn hanging(cells: Cells) -> Region {
  opaque

  claim every at: Place { result.places.has(at) == hangs(cells, at) }

  Region { places: range_list(0, cell_count).filter(at => hangs(cells, at)) }
}

proof fn hanging_splits_nothing_stiff(cells: Cells, stiff: [Bool], after: Cells) {
  require stiff.size == cell_count and every at: Place { stiff[at] == is_rigid(cells, at) }
  require only_snaps(cells, after)
  claim hanging(after).splits_nothing(stiff)

  chains.solid_neighbors_hang_together(after)
}
