// How salt chooses to crystallize. This only makes proposals, which the dress may refuse.
//
// Nothing here knows a tip from a fold. Tips grow faster because specks meet them first, and folds
// starve because the crystals around them catch or turn back the specks on their way in.
import random { Rng }
import ./cell { Cells, Crystal }
import ./grid { Place, column_of, neighbors, row_of }

// Starting a crystal is much harder than adding to one, so that each fills out into a square
// before others bury it. These are the odds against it.
const odds_on_thread = 45
const odds_on_salt = 110

const sizes = [2, 2, 3, 3, 3, 3, 4, 4, 4, 5, 5, 6]

// The crystal that a speck in this empty cell would join or start, if any.
pub fn propose(cells: Cells, place: Place, edit rng: Rng) -> Crystal? {
  var odds: Int? = none
  for other in neighbors(place) {
    match cells[other] {
      :salt(crystal) if crystal.covers(place) => return crystal
      :salt(_) => odds = odds else odds_on_salt
      :thread(_) => odds = odds_on_thread
      :empty | :hanger | :waxed(_) => {}
    }
  }

  if rng.below(try odds) > 0 { return none }
  start_crystal(cells, place, edit rng)
}

// A new crystal stands out from whatever it starts on.
fn start_crystal(cells: Cells, place: Place, edit rng: Rng) -> Crystal {
  size = sizes[rng.below(sizes.size)]
  [above, left, right, below] = neighbors(place)
  inset_left = inset(size, cells[left].is_solid(), cells[right].is_solid(), edit rng)
  inset_top = inset(size, cells[above].is_solid(), cells[below].is_solid(), edit rng)
  Crystal { left: column_of(place) - inset_left, top: row_of(place) - inset_top, size }
}

// How far into its crystal the first speck lies, along one direction.
fn inset(size: Int, is_blocked_before: Bool, is_blocked_after: Bool, edit rng: Rng) -> Int {
  if is_blocked_before { 0 } else if is_blocked_after { size - 1 } else { rng.below(size) }
}
