// Why the network's worst part gives the most overloaded threads. Any choice of threads lets some
// part fall, whose excess is just their overload. And cutting around the worst part lets at least
// that part fall.
part of strain

spec fn is_torn(part: Part, joints: Joints) -> Bool {
  any at: Place { tears_at(part, joints, at) }
}

spec fn stands_for(web: Network, cells: Cells, joints: Joints, strength: Strength) -> Bool {
  is_layout(cells, joints) and every part: Part {
    if is_torn(part, joints) {
      web.excess(part) <= balance(cells, joints, part, strength) - unbreakable
    } else {
      web.excess(part) == balance(cells, joints, part, strength)
    }
  }
}

proof fn worst_part_gives_worst_snaps(
  web: Network,
  worst: Part,
  joints: Joints,
  before: Cells,
  after: Cells,
  strength: Strength,
) {
  require stands_for(web, before, joints, strength) and web.is_worst(worst)
  require is_cut_around(worst, joints, before, after)
  claim snaps_the_most_overloaded(before, after, strength)

  worst_part_is_not_torn(web, worst, joints, before, strength)
  salt_in_a_cut_part_is_loose(worst, joints, before, after)
  balance_is_salt_less_threads(before, joints, worst, strength)
  prove every other: Cells {
    if only_snaps(before, other) { is_no_worse(before, other, after, strength) }
  } by {
    part = falling_part(joints, other)
    falling_part_matches_its_snaps(joints, before, other)
    balance_is_salt_less_threads(before, joints, part, strength)
    if worst.is_within(part) { larger_part_has_more_salt(before, joints, worst, part) }
  }
}

spec fn salt_in(part: Part, cells: Cells, joints: Joints) -> Int {
  opaque

  range_list(0, cell_count).count(at => weighs_on(part, cells, joints, at))
}

spec fn threads_holding(part: Part, joints: Joints) -> Int {
  opaque

  range_list(0, cell_count).count(at => holds_up(part, joints, at))
}

proof fn balance_is_salt_less_threads(
  cells: Cells,
  joints: Joints,
  part: Part,
  strength: Strength,
) {
  claim balance(cells, joints, part, strength)
    == salt_in(part, cells, joints) - strength * threads_holding(part, joints)
  claim balance(cells, joints, part, strength) <= cell_count

  shares_add_up(cell_count, cells, joints, part, strength)
}

proof fn shares_add_up(end: Int, cells: Cells, joints: Joints, part: Part, strength: Strength) {
  require 0 <= end <= cell_count
  claim range_list(0, end).sum(at => share(cells, joints, part, at, strength))
    == range_list(0, end).count(at => weighs_on(part, cells, joints, at))
      - strength * range_list(0, end).count(at => holds_up(part, joints, at))

  if end > 0 { shares_add_up(end - 1, cells, joints, part, strength) }
}

proof fn count_is_no_more(end: Int, is_few: fn(Place) -> Bool, is_many: fn(Place) -> Bool) {
  require 0 <= end <= cell_count and every at: Place { is_many(at) or not is_few(at) }
  claim range_list(0, end).count(at => is_few(at)) <= range_list(0, end).count(at => is_many(at))

  if end > 0 { count_is_no_more(end - 1, is_few, is_many) }
}

proof fn larger_part_has_more_salt(cells: Cells, joints: Joints, small: Part, large: Part) {
  require small.is_within(large)
  claim salt_in(small, cells, joints) <= salt_in(large, cells, joints)
}

// There's too little salt to outweigh an unbreakable link.
proof fn worst_part_is_not_torn(
  web: Network,
  worst: Part,
  joints: Joints,
  cells: Cells,
  strength: Strength,
) {
  require stands_for(web, cells, joints, strength) and web.is_worst(worst)
  claim not is_torn(worst, joints)

  nothing = Part { is_in: [] }
  prove balance(cells, joints, nothing, strength) == 0
}

proof fn salt_in_a_cut_part_is_loose(part: Part, joints: Joints, before: Cells, after: Cells) {
  require is_layout(before, joints) and is_cut_around(part, joints, before, after)
  require not is_torn(part, joints) and not part.has(anchor)
  claim salt_in(part, before, joints) <= loose_salt(after)
  claim threads_holding(part, joints) == snap_count(before, after)

  outside =
    range_list(0, cell_count).map(at => joints[at] is some(joint) and not part.has(joint.entry))
  prove every a: Place {
    every b: Place {
      if outside[a] and touches(a, b) and after[b].is_solid() { outside[b] }
    }
  }

  count_is_no_more(
    cell_count,
    at => weighs_on(part, before, joints, at),
    at => after[at].is_salt() and not hangs(after, at),
  )
}

// A snapped thread's entry goes with what falls, and its exit stays behind.
spec fn lets_fall(joints: Joints, after: Cells, at: Place, node: Int) -> Bool {
  joints[at] is some(joint)
    and not hangs(after, at)
    and (node == joint.entry or (node == joint.exit and after[at].is_solid()))
}

spec fn falls(joints: Joints, after: Cells, node: Int) -> Bool {
  any at: Place { lets_fall(joints, after, at, node) }
}

spec fn falling_part(joints: Joints, after: Cells) -> Part {
  opaque

  claim every node: Size { result.has(node) == falls(joints, after, node) }

  Part { is_in: range_list(0, Int.max_value()).map(node => falls(joints, after, node)) }
}

proof fn falling_part_matches_its_snaps(joints: Joints, before: Cells, after: Cells) {
  require is_layout(before, joints) and only_snaps(before, after)

  spec part = falling_part(joints, after)
  claim not part.has(anchor) and not is_torn(part, joints)
  claim salt_in(part, before, joints) == loose_salt(after)
  claim threads_holding(part, joints) == snap_count(before, after)

  chains.hanger_hangs_and_air_does_not(after)
  chains.solid_neighbors_hang_together(after)
  prove every at: Place {
    if joints[at] is some(joint) {
      part.has(joint.entry) == not hangs(after, at)
        and part.has(joint.exit) == (after[at].is_solid() and not hangs(after, at))
    }
  }
}

proof fn nothing_snaps_needlessly(before: Dress, after: Dress, strength: Strength) {
  require only_snaps(before.cells, after.cells) and after.salt == before.salt
  require snaps_the_most_overloaded(before.cells, after.cells, strength)
  claim after == before
    or (drops_more_each_than(before.cells, after.cells, strength) and before.salt > strength)

  // Snapping nothing was one of the choices.
  prove is_no_worse(before.cells, before.cells, after.cells, strength)

  loose_salt_is_some_of_the_salt(after.cells)
}

proof fn loose_salt_is_some_of_the_salt(cells: Cells) {
  claim 0 <= loose_salt(cells) <= cells.count(cell => cell.is_salt())
}

// Snapping any others as well was one of the choices too.
proof fn what_is_left_bears_its_weight(before: Cells, after: Cells, strength: Strength) {
  require only_snaps(before, after) and snaps_the_most_overloaded(before, after, strength)
  claim carries_at_most(after, strength)

  prove every later: Cells {
    if only_snaps(after, later) { not drops_more_each_than(after, later, strength) }
  } by {
    snaps_add_up(before, after, later)
  }
}

proof fn snaps_add_up(before: Cells, after: Cells, later: Cells) {
  require only_snaps(before, after) and only_snaps(after, later)
  claim snap_count(before, later) == snap_count(before, after) + snap_count(after, later)
}

// Sparing an untied thread was a choice too, and leaves the same salt loose.
proof fn no_untied_thread_snaps(before: Cells, after: Cells, strength: Strength) {
  require only_snaps(before, after) and snaps_the_most_overloaded(before, after, strength)
  claim every at: Place { hangs(before, at) or after[at] == before[at] } by {
    if not hangs(before, at) and after[at] != before[at] {
      sparing_is_worse(before, after, after.with_item_at(at, before[at]), at, strength)
    }
  }
}

proof fn sparing_is_worse(
  before: Cells,
  after: Cells,
  spared: Cells,
  place: Place,
  strength: Strength,
) {
  require only_snaps(before, after) and not hangs(before, place) and after[place] != before[place]
  require every at: Place {
    spared[at] == if at == place { before[at] } else { after[at] }
  }

  claim only_snaps(before, spared) and not is_no_worse(before, spared, after, strength)

  // The spared thread still doesn't hang, so no chain runs through it.
  chains.chains_carry_over(spared, before)
  chains.chains_carry_over(spared, after)
  count_differs_at(
    range_list(0, cell_count),
    place,
    at => after[at] != before[at],
    at => spared[at] != before[at],
  )
}
