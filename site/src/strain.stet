// Works out which threads snap when a dress has to bear its own weight.
import ./cell { Cells, touches_salt }
import ./dress { Dress }
import ./grid { Place, neighbors, pieces }
import ./network { Network, anchor }

// How many specks one bare thread can carry. Thread itself weighs nothing.
pub const thread_strength = 400

// Crystal and wood never give way.
const unbreakable = 1_000_000_000

// The nodes by which weight enters and leaves a cell. They differ only for bare thread, whose
// strength is that of the link between them.
data Joint { entry: Int, exit: Int }

// The same dress without the threads that would snap. Nothing has fallen from it yet.
pub fn strained(dress: Dress) -> Dress {
  claim result.salt == dress.salt
  claim every at: Place {
    result.cells[at] == dress.cells[at]
      or (dress.cells[at].is_thread() and result.cells[at] is :empty)
  }

  var weakened = copy dress
  for place in snapping_threads(dress.cells) { weakened.cut(place) }

  weakened
}

fn snapping_threads(cells: Cells) -> List<Place> {
  var web = Network()
  joints = add_joints(edit web, cells)
  link_neighbors(edit web, joints)
  overloaded = web.find_overloaded()
  var snapping = List<Place>()
  for place, found in joints {
    if found is some(joint) and overloaded[joint.entry] and not overloaded[joint.exit] {
      snapping.push(place)
    }
  }

  snapping
}

fn add_joints(edit web: Network, cells: Cells) -> List<Joint?> {
  var joints: List<Joint?> = List.filled(cells.size, none)
  for place, cell in cells {
    if cell is :hanger { joints[place] = Joint { entry: anchor, exit: anchor } }
    if cell.is_thread() and not is_stiff(cells, place) {
      joint = Joint { entry: web.add_node(0), exit: web.add_node(0) }
      web.link(joint.entry, joint.exit, thread_strength)
      joints[place] = joint
    }
  }

  for lump in pieces(List.filled_by(cells.size, place => is_stiff(cells, place))) {
    node = web.add_node(lump.count(place => cells[place].is_salt()))
    for place in lump { joints[place] = Joint { entry: node, exit: node } }
  }

  joints
}

// Thread that salt has set against is part of the same lump, and can't snap.
fn is_stiff(cells: Cells, place: Place) -> Bool {
  cells[place].is_salt() or (cells[place].is_thread() and touches_salt(cells, place))
}

fn link_neighbors(edit web: Network, joints: [Joint?]) {
  for place, found in joints {
    joint = found else continue
    for other in neighbors(place) {
      if joints[other] is some(next) and next != joint {
        web.link(joint.exit, next.entry, unbreakable)
      }
    }
  }
}
