// How salt chooses to crystallize. This only makes proposals, which the lake may refuse.
import random { Rng }
import ./cell { Cells, Crystal, touches_salt }
import ./dress { Dress }
import ./grid { Place, column_of, neighbors, place_at, row_of }

// Bare thread catches the first speck that touches it, and so is soon frosted. Larger crystals
// start only rarely, so that each fills out its square before others bury it. These are the odds
// against.
const odds_on_thread = 18
const odds_on_salt = 130

pub const largest_crystal = 6
const sizes_on_thread = [2, 2, 2, 3]
const sizes_on_salt = [2, 2, 2, 3, 3, 3, 3, 3, 3, 4, 4, 4, 5, largest_crystal]

// How many cells away salt can be and still shelter a spot.
const shelter_reach = 24
const directions = [(1, 0), (1, 1), (0, 1), (-1, 1), (-1, 0), (-1, -1), (0, -1), (1, -1)]

// A cell for a speck to fill, as part of this crystal.
pub data Site { place: Place, crystal: Crystal }

// Where a speck in this empty cell would settle, if anywhere.
pub fn propose(dress: Dress, place: Place, waterline: Int, edit rng: Rng) -> Site? {
  for other in neighbors(place) {
    :salt(crystal, _) = dress.cells[other] else continue
    if snuggest_gap(dress, crystal, waterline) is some(gap) { return Site { place: gap, crystal } }
  }

  size = try size_to_start(dress.cells, place, edit rng)
  Site { place, crystal: start_crystal(dress.cells, place, size, edit rng) }
}

fn size_to_start(cells: Cells, place: Place, edit rng: Rng) -> Int? {
  var odds: Int? = none
  for other in neighbors(place) {
    if cells[other].is_salt() and odds is none { odds = odds_on_salt }
    if cells[other] is not :thread(_) { continue }
    if not touches_salt(cells, other) { return 1 }
    odds = odds_on_thread
  }

  if rng.below(try odds) > 0 or not is_fed(cells, place, edit rng) { return none }
  if odds == odds_on_thread { rng.choice(sizes_on_thread) } else { rng.choice(sizes_on_salt) }
}

// A large crystal needs fresh brine. A tip that's open in five directions always has enough, and a
// fold that's open in none seldom does.
fn is_fed(cells: Cells, place: Place, edit rng: Rng) -> Bool {
  open = directions.count(((across, down)) => is_open(cells, place, across, down))
  rng.below(5 * 5) <= open * open
}

// The frame's edge shelters too, so that growth thins out before it's cut off there.
fn is_open(cells: Cells, place: Place, across: Int, down: Int) -> Bool {
  for distance in 1..=shelter_reach {
    other = place_at(column_of(place) + across * distance, row_of(place) + down * distance)
      else return false
    if cells[other].is_salt() { return false }
  }

  true
}

// A speck that lands on an unfinished crystal slides to where it's held on the most sides. That's
// what keeps crystals square, with no holes.
fn snuggest_gap(dress: Dress, crystal: Crystal, waterline: Int) -> Place? {
  var best: Place? = none
  var most_sides = 0
  for row in max(crystal.top, waterline)..crystal.top + crystal.size {
    for column in crystal.left..crystal.left + crystal.size {
      place = place_at(column, row) else continue
      if not dress.can_grow(place) { continue }
      sides = neighbors(place).count(other => dress.cells[other].is_solid())
      if sides > most_sides { (best, most_sides) = (place, sides) }
    }
  }

  best
}

// A new crystal stands out from whatever it starts on.
fn start_crystal(cells: Cells, place: Place, size: Int, edit rng: Rng) -> Crystal {
  [above, left, right, below] = neighbors(place)
  inset_left = inset(size, cells[left].is_solid(), cells[right].is_solid(), edit rng)
  inset_top = inset(size, cells[above].is_solid(), cells[below].is_solid(), edit rng)
  Crystal { left: column_of(place) - inset_left, top: row_of(place) - inset_top, size }
}

// How far into its crystal the first speck lies, along one direction.
fn inset(size: Int, is_blocked_before: Bool, is_blocked_after: Bool, edit rng: Rng) -> Int {
  if is_blocked_before { 0 } else if is_blocked_after { size - 1 } else { rng.below(size) }
}
