// Works out which threads snap when a dress has to bear its own weight.
import ./cell { Cells, is_salted, touches_salt }
import ./chains { hangs, is_all_tied_on }
import ./dress { Dress }
import ./grid { Place, Region, are_joined, cell_count, is_piece, neighbors, pieces, touches }
import ./network { Network, Part, anchor }

part proofs/layout, proofs/margin, proofs/overload, proofs/shedding

// How many specks one bare thread can carry. Thread itself weighs nothing.
pub const thread_strength = 400

// With any more than this, a thread is near its limit.
pub const easy_load = 300

// Crystal and wood never give way.
const unbreakable = 1_000_000_000

// A load on one thread, in specks.
pub type Strength = Size where it > 0

// The nodes by which weight enters and leaves a cell. They differ only for bare thread, whose
// strength is that of the link between them.
data Joint { entry: Size, exit: Size }

type Joints = List<Joint?> where it.size == cell_count

// Thread that salt has set against is part of the same lump, and can't snap.
pub spec fn can_snap(cells: Cells, at: Place) -> Bool {
  cells[at].is_thread() and not is_salted(cells, at)
}

pub spec fn only_snaps(before: Cells, after: Cells) -> Bool {
  every at: Place {
    after[at] == before[at] or (can_snap(before, at) and after[at] is :empty)
  }
}

// How many specks have nothing to connect them to the hanger.
pub spec fn loose_salt(cells: Cells) -> Int {
  opaque

  range_list(0, cell_count).count(at => cells[at].is_salt() and not hangs(cells, at))
}

pub spec fn snap_count(before: Cells, after: Cells) -> Int {
  opaque

  range_list(0, cell_count).count(at => after[at] != before[at])
}

// How far the salt that's loose after these snaps outweighs what the snapped threads could carry.
pub spec fn overload(before: Cells, after: Cells, strength: Strength) -> Int {
  loose_salt(after) - strength * snap_count(before, after)
}

// No other choice of threads is more overloaded than these, and no fewer are as overloaded.
pub spec fn snaps_the_most_overloaded(before: Cells, after: Cells, strength: Strength) -> Bool {
  opaque

  every other: Cells {
    if only_snaps(before, other) { is_no_worse(before, other, after, strength) }
  }
}

pub spec fn is_no_worse(before: Cells, other: Cells, worst: Cells, strength: Strength) -> Bool {
  overload(before, other, strength) < overload(before, worst, strength)
    or (overload(before, other, strength) == overload(before, worst, strength)
      and snap_count(before, other) >= snap_count(before, worst))
}

// The threads that have snapped were holding up more than `strength` specks each, between them.
pub spec fn drops_more_each_than(before: Cells, after: Cells, strength: Strength) -> Bool {
  loose_salt(after) - loose_salt(before) > strength * snap_count(before, after)
}

// No threads hold up more than `strength` specks each, alone or between them.
pub spec fn carries_at_most(cells: Cells, strength: Strength) -> Bool {
  opaque

  every after: Cells {
    not (only_snaps(cells, after) and drops_more_each_than(cells, after, strength))
  }
}

// No thread would snap in a lift, and every speck is connected to the hanger.
pub spec fn holds_its_salt(cells: Cells) -> Bool {
  carries_at_most(cells, 400) and every at: Place { hangs(cells, at) or not cells[at].is_salt() }
}

// The same dress without the threads that would snap. Nothing has fallen from it yet.
pub fn strained(dress: Dress) -> Dress {
  claim result.salt == dress.salt
  claim only_snaps(dress.cells, result.cells)
  claim snaps_the_most_overloaded(dress.cells, result.cells, 400)

  // What that means for the dressmaker, with the number that the help gives.
  claim if dress.salt <= 400 { result == dress }
  claim if carries_at_most(dress.cells, 400) { result == dress }
  claim result == dress or drops_more_each_than(dress.cells, result.cells, 400)
  claim carries_at_most(result.cells, 400)

  // A thread that isn't tied on carries nothing, so it never snaps.
  claim every at: Place {
    hangs(dress.cells, at) or result.cells[at] == dress.cells[at]
  }

  weakened = strained_at(dress, thread_strength)
  proof nothing_snaps_needlessly(dress, weakened, thread_strength)
  proof no_untied_thread_snaps(dress.cells, weakened.cells, thread_strength)
  proof what_is_left_bears_its_weight(dress.cells, weakened.cells, thread_strength)
  weakened
}

// Whether some threads that could snap hold up more than 300 specks each, alone or between them.
pub fn is_heavy(dress: Dress) -> Bool {
  claim result == not carries_at_most(dress.cells, 300)

  weakened = strained_at(dress, easy_load)
  proof nothing_snaps_needlessly(dress, weakened, easy_load)
  proof what_is_left_bears_its_weight(dress.cells, weakened.cells, easy_load)
  weakened != dress
}

// The dress without the threads that would snap, if each could carry this many specks.
fn strained_at(dress: Dress, strength: Strength) -> Dress {
  claim result.salt == dress.salt
  claim only_snaps(dress.cells, result.cells)
  claim snaps_the_most_overloaded(dress.cells, result.cells, strength)

  var web = Network()
  joints = add_joints(edit web, dress.cells, strength)
  link_neighbors(edit web, joints)
  spec linked = web
  overloaded = web.find_overloaded()
  weakened = snap(dress, joints, overloaded)
  proof worst_part_gives_worst_snaps(
    linked,
    Part { is_in: overloaded },
    joints,
    dress.cells,
    weakened.cells,
    strength,
  )
  weakened
}

// Cuts each thread by which weight would leave the overloaded part.
fn snap(dress: Dress, joints: Joints, overloaded: [Bool]) -> Dress {
  proved require is_layout(dress.cells, joints)
  claim result.salt == dress.salt
  claim is_cut_around(Part { is_in: overloaded }, joints, dress.cells, result.cells)

  var weakened = copy dress
  for place, found in joints {
    if found is some(joint) and overloaded[joint.entry] and not overloaded[joint.exit] {
      weakened.cut(place)
    }
  }

  weakened
}

fn add_joints(edit web: Network, cells: Cells, strength: Strength) -> Joints {
  proved require every part: Part { web.excess(part) == 0 }
  claim is_layout(cells, result) and is_built_from(web, cells, result, strength)

  var joints: Joints = List.filled(cell_count, none)
  for place, cell in cells {
    invariant is_built_from(web, cells, joints, strength)
    invariant every at: Place {
      (joints[at] is not none) == (at < place and (cells[at] is :hanger or can_snap(cells, at)))
    }

    if cell is :hanger { add_wood(web, edit joints, cells, place, strength) }
    if cell.is_thread() and not is_stiff(cells, place) {
      add_thread(edit web, edit joints, cells, place, strength)
    }
  }

  stiff = List.filled_by(cell_count, place => is_stiff(cells, place))
  lumps = pieces(stiff)
  for done, lump in lumps {
    invariant every at: Place {
      (joints[at] is none)
        == (cells[at] is :empty or lumps[done..].count(piece => piece.has(at)) > 0)
    }

    proof stiff_piece_is_a_lump(cells, stiff, lump)
    add_lump(edit web, edit joints, cells, lump, strength)
  }

  joints
}

fn add_wood(web: Network, edit joints: Joints, cells: Cells, place: Place, strength: Strength) {
  proved require is_built_from(web, cells, joints, strength)
    and joints[place] is none
    and cells[place] is :hanger
  claim is_built_from(web, cells, joints, strength) and adds_just([place], old joints, joints)

  joints[place] = Joint { entry: anchor, exit: anchor }
  proof one_joint_is_added(cells, old joints, joints, place, strength)
}

fn add_thread(
  edit web: Network,
  edit joints: Joints,
  cells: Cells,
  place: Place,
  strength: Strength,
) {
  proved require is_built_from(web, cells, joints, strength)
    and joints[place] is none
    and can_snap(cells, place)
  claim is_built_from(web, cells, joints, strength) and adds_just([place], old joints, joints)

  joint = Joint { entry: web.add_node(0), exit: web.add_node(0) }
  web.link(joint.entry, joint.exit, strength)
  joints[place] = joint
  proof one_joint_is_added(cells, old joints, joints, place, strength)
}

fn add_lump(
  edit web: Network,
  edit joints: Joints,
  cells: Cells,
  lump: [Place],
  strength: Strength,
) {
  proved require is_built_from(web, cells, joints, strength) and is_lump(cells, lump)
  proved require every at in lump { joints[at] is none }
  claim is_built_from(web, cells, joints, strength) and adds_just(lump, old joints, joints)

  node = web.add_node(lump.count(place => cells[place].is_salt()))
  joint = Joint { entry: node, exit: node }
  for done, place in lump {
    invariant every at: Place {
      joints[at] == if lump[..done].has(at) { some(joint) } else { old joints[at] }
    }

    invariant every part: Part {
      balance(cells, joints, part, strength) - balance(cells, old joints, part, strength)
        == if part.has(node) { lump[..done].count(at => cells[at].is_salt()) } else { 0 }
    }

    spec before = joints
    joints[place] = joint
    proof one_joint_is_added(cells, before, joints, place, strength)
  }
}

fn is_stiff(cells: Cells, place: Place) -> Bool {
  claim result == is_rigid(cells, place)

  cells[place].is_salt() or (cells[place].is_thread() and touches_salt(cells, place))
}

fn link_neighbors(edit web: Network, joints: Joints) {
  claim is_linked_up_to(cell_count, joints, old web, web)

  for place in 0..cell_count { link_cell(edit web, joints, place) }
}

fn link_cell(edit web: Network, joints: Joints, place: Place) {
  claim every part: Part {
    is_held_back(part, tears_at(part, joints, place), old web, web)
  }

  joint = joints[place] else return
  around = neighbors(place)
  for done, other in around {
    invariant every part: Part {
      is_held_back(part, any at in around[..done] { tears(part, joints, place, at) }, old web, web)
    }

    if joints[other] is some(next) and next != joint {
      web.link(joint.exit, next.entry, unbreakable)
    }
  }
}
