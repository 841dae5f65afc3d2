// Why a dress that isn't heavy can take 100 more specks, wherever they stick. A new speck adds at
// most one to any threads' load, and never makes a thread able to snap.
part of strain

// It's all tied on, and no threads hold up more than 300 each of its first `salt` specks.
pub spec fn was_light_with(dress: Dress, salt: Int) -> Bool {
  opaque

  is_all_tied_on(dress.cells) and every after: Cells {
    if only_snaps(dress.cells, after) {
      loose_salt(after) <= easy_load * snap_count(dress.cells, after) + (dress.salt - salt)
    }
  }
}

pub proof fn starts_light(dress: Dress) {
  require is_all_tied_on(dress.cells) and carries_at_most(dress.cells, easy_load)
  claim was_light_with(dress, dress.salt)
}

pub spec fn gains_a_speck(before: Cells, after: Cells, place: Place) -> Bool {
  before[place] is :empty
    and after[place].is_salt()
    and (every at: Place { at == place or after[at] == before[at] })
}

pub proof fn a_speck_adds_one_at_most(before: Dress, after: Dress, place: Place) {
  require gains_a_speck(before.cells, after.cells, place) and after.salt == before.salt + 1
  require any other: Place { touches(place, other) and before.cells[other].is_solid() }
  claim every salt: Int {
    if was_light_with(before, salt) { was_light_with(after, salt) }
  } by {
    chains.chains_carry_over(before.cells, after.cells)
    chains.solid_neighbors_hang_together(after.cells)
    prove every snapped: Cells {
      if only_snaps(after.cells, snapped) {
        loose_salt(snapped) <= easy_load * snap_count(after.cells, snapped) + (after.salt - salt)
      }
    } by {
      without = snapped.with_item_at(place, :empty)
      same_threads_could_snap_before(before.cells, after.cells, without, snapped, place)
    }
  }
}

proof fn same_threads_could_snap_before(
  before: Cells,
  after: Cells,
  snapped_before: Cells,
  snapped_after: Cells,
  place: Place,
) {
  require gains_a_speck(before, after, place) and only_snaps(after, snapped_after)
  require gains_a_speck(snapped_before, snapped_after, place)
  claim only_snaps(before, snapped_before)
  claim snap_count(before, snapped_before) == snap_count(after, snapped_after)
  claim loose_salt(snapped_after) <= loose_salt(snapped_before) + 1

  chains.chains_carry_over(snapped_before, snapped_after)
  count_differs_at(
    range_list(0, cell_count),
    place,
    at => snapped_after[at].is_salt() and not hangs(snapped_before, at),
    at => snapped_before[at].is_salt() and not hangs(snapped_before, at),
  )
}

pub proof fn a_few_more_specks_are_borne(dress: Dress, salt: Int) {
  require was_light_with(dress, salt) and dress.salt - salt <= thread_strength - easy_load
  claim is_all_tied_on(dress.cells) and carries_at_most(dress.cells, thread_strength)

  prove every after: Cells {
    not (only_snaps(dress.cells, after)
      and drops_more_each_than(dress.cells, after, thread_strength))
  }
}
