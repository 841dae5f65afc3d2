// Finds what is connected to the hanger.
import ./cell { Cells }
import ./grid { Place, cell_count, neighbors, touches }

// A chain starts at the hanger, and each of its links is solid and touches the one before.
spec data Chain { links: [Place] }

spec fn reaches(cells: Cells, links: [Place], end: Place) -> Bool {
  links.size > 0
    and cells[links[0]] is :hanger
    and links[links.size - 1] == end
    and every i in 1..links.size {
      cells[links[i]].is_solid() and touches(links[i - 1], links[i])
    }
}

// Whether intact thread or crystal connects this cell to the hanger.
pub spec fn hangs(cells: Cells, place: Place) -> Bool {
  opaque

  any chain: Chain { reaches(cells, chain.links, place) }
}

pub spec fn is_all_tied_on(cells: Cells) -> Bool {
  every at: Place { hangs(cells, at) or not cells[at].is_solid() }
}

// Everything solid that touches this cell is held.
pub spec fn holds_its_neighbors(cells: Cells, held: [Bool], place: Place) -> Bool {
  held.size == cell_count and every other: Place {
    if touches(place, other) and cells[other].is_solid() { held[other] }
  }
}

// Says of each cell whether it hangs.
pub fn find_held(cells: Cells) -> List<Bool> {
  claim result.size == cell_count
  claim every at: Place { result[at] == hangs(cells, at) }
  claim every at: Place {
    if cells[at] is :hanger { result[at] }
  }

  claim every at: Place {
    if result[at] { holds_its_neighbors(cells, result, at) }
  }

  var held = List.filled(cell_count, false)
  var waiting = List<Place>()
  for place in 0..cell_count {
    invariant every at: Place { held[at] == (at < place and cells[at] is :hanger) }
    invariant every at: Place { held[at] == waiting.has(at) }

    if cells[place] is :hanger {
      held[place] = true
      waiting.push(place)
    }
  }

  prove every at: Place {
    if held[at] { hangs(cells, at) }
  } by {
    hanger_hangs(cells, at)
  }

  while waiting.pop() is some(place) {
    invariant every at: Place {
      if cells[at] is :hanger or waiting.has(at) { held[at] }
    }

    invariant every at: Place {
      if held[at] { hangs(cells, at) }
    }

    invariant every at: Place {
      if held[at] { waiting.has(at) or holds_its_neighbors(cells, held, at) }
    }

    hold_neighbors(cells, place, edit held, edit waiting)
  }

  prove every at: Place {
    if hangs(cells, at) { held[at] }
  } by {
    none_is_missed(cells, held, at)
  }

  held
}

fn hold_neighbors(cells: Cells, place: Place, edit held: List<Bool>, edit waiting: List<Place>) {
  proved require held.size == cell_count and held[place] and hangs(cells, place)
  claim holds_its_neighbors(cells, held, place)
  claim only_adds_what_hangs(cells, old held, old waiting, held, waiting)

  for other in neighbors(place) {
    invariant only_adds_what_hangs(cells, old held, old waiting, held, waiting)

    if held[other] or not cells[other].is_solid() { continue }
    proof neighbor_hangs(cells, place, other)
    held[other] = true
    waiting.push(other)
  }
}

// Each cell is either as it was, or hangs and has been added to both lists.
spec fn only_adds_what_hangs(
  cells: Cells,
  was_held: [Bool],
  was_waiting: [Place],
  held: [Bool],
  waiting: [Place],
) -> Bool {
  was_held.size == cell_count and held.size == cell_count and every at: Place {
    (held[at] == was_held[at] and waiting.has(at) == was_waiting.has(at))
      or (held[at] and waiting.has(at) and hangs(cells, at))
  }
}

pub proof fn hanger_hangs_and_air_does_not(cells: Cells) {
  claim every at: Place {
    if cells[at] is :hanger { hangs(cells, at) }
  } by {
    hanger_hangs(cells, at)
  }

  claim every at: Place { cells[at].is_solid() or not hangs(cells, at) }
}

proof fn hanger_hangs(cells: Cells, place: Place) {
  require cells[place] is :hanger
  claim hangs(cells, place)

  chain_hangs(cells, Chain { links: [place] }, place)
}

pub proof fn solid_neighbors_hang_together(cells: Cells) {
  claim every a: Place {
    every b: Place {
      if touches(a, b) and cells[a].is_solid() and cells[b].is_solid() {
        hangs(cells, a) == hangs(cells, b)
      }
    }
  } by {
    if hangs(cells, a) { neighbor_hangs(cells, a, b) }
  }
}

// If all that hangs in one dress is there in another, it hangs there too.
pub proof fn chains_carry_over(from: Cells, to: Cells) {
  require every at: Place {
    (from[at] is :hanger) == (to[at] is :hanger) and (to[at].is_solid() or not hangs(from, at))
  }

  claim every at: Place { hangs(to, at) or not hangs(from, at) }

  hanger_hangs_and_air_does_not(from)
  solid_neighbors_hang_together(from)
  in_both = range_list(0, cell_count).map(at => hangs(from, at) and hangs(to, at))
  prove every at: Place {
    if hangs(from, at) { in_both[at] }
  } by {
    none_is_missed(from, in_both, at)
  }
}

proof fn neighbor_hangs(cells: Cells, place: Place, other: Place) {
  require hangs(cells, place) and touches(place, other) and cells[other].is_solid()
  claim hangs(cells, other)

  prove every chain: Chain {
    if reaches(cells, chain.links, place) { hangs(cells, other) }
  } by {
    chain_hangs(cells, Chain { links: chain.links + [other] }, other)
  }
}

proof fn chain_hangs(cells: Cells, chain: Chain, end: Place) {
  require reaches(cells, chain.links, end)
  claim hangs(cells, end)
}

// The search can't have stopped partway along a chain.
pub proof fn none_is_missed(cells: Cells, held: [Bool], end: Place) {
  require held.size == cell_count and hangs(cells, end)
  require every at: Place {
    if cells[at] is :hanger { held[at] }
  }

  require every at: Place {
    if held[at] { holds_its_neighbors(cells, held, at) }
  }

  claim held[end]
}
