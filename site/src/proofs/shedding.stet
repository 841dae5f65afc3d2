// Why a dress that bears its weight still does once some loose pieces have fallen from it. They
// weighed on no thread, and no chain from the hanger ran through them.
part of strain

// Every cell is as it was, or is gone and wasn't hanging.
pub spec fn only_sheds(before: Cells, after: Cells) -> Bool {
  every at: Place {
    after[at] == before[at] or (after[at] is :empty and not hangs(before, at))
  }
}

pub proof fn what_hung_still_hangs(before: Cells, after: Cells) {
  require only_sheds(before, after)
  claim every at: Place { hangs(after, at) == hangs(before, at) }

  chains.hanger_hangs_and_air_does_not(before)
  chains.chains_carry_over(before, after)
}

pub proof fn shedding_overloads_nothing(before: Cells, after: Cells, strength: Strength) {
  require only_sheds(before, after) and carries_at_most(before, strength)
  require every at: Place { can_snap(before, at) or not can_snap(after, at) }
  claim carries_at_most(after, strength)

  prove every later: Cells {
    if only_snaps(after, later) { not drops_more_each_than(after, later, strength) }
  } by {
    unshed = range_list(0, cell_count)
      .map(at => if after[at] == before[at] { later[at] } else { before[at] })
    same_snaps_drop_as_much(before, after, unshed, later)
  }
}

// `unshed` and `later` have the same threads snapped, with and without the loose pieces.
proof fn same_snaps_drop_as_much(before: Cells, after: Cells, unshed: Cells, later: Cells) {
  require only_sheds(before, after) and only_snaps(after, later)
  require every at: Place { can_snap(before, at) or not can_snap(after, at) }
  require every at: Place {
    unshed[at] == if after[at] == before[at] { later[at] } else { before[at] }
  }

  claim only_snaps(before, unshed) and snap_count(before, unshed) == snap_count(after, later)
  claim loose_salt(unshed) - loose_salt(before) == loose_salt(later) - loose_salt(after)

  chains.chains_carry_over(unshed, before)
  what_hung_still_hangs(before, after)
  what_hung_still_hangs(unshed, later)
  loose_salt_adds_up(cell_count, before, after, unshed, later)
}

spec fn is_loose_salt(cells: Cells, at: Place) -> Bool {
  cells[at].is_salt() and not hangs(cells, at)
}

proof fn loose_salt_adds_up(end: Int, a: Cells, b: Cells, c: Cells, d: Cells) {
  require 0 <= end <= cell_count and every at: Place {
    Int(is_loose_salt(c, at)) - Int(is_loose_salt(a, at))
      == Int(is_loose_salt(d, at)) - Int(is_loose_salt(b, at))
  }

  claim range_list(0, end).count(at => is_loose_salt(c, at))
      - range_list(0, end).count(at => is_loose_salt(a, at))
    == range_list(0, end).count(at => is_loose_salt(d, at))
      - range_list(0, end).count(at => is_loose_salt(b, at))

  if end > 0 { loose_salt_adds_up(end - 1, a, b, c, d) }
}
