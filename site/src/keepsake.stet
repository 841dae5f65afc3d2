// A finished dress, as the wardrobe keeps it. There's no way to make one that couldn't be hung up.
import random { Rng }
import ./cell { Cells, Crystal }
import ./chains
import ./dress { Dress }
import ./flaw { Flaw }
import ./grid { Place, cell_count, column_of, row_of }
import ./growth { largest_crystal }
import ./lake { Lake, total_specks }
import ./name { Name }
import ./strain { holds_its_salt, strained }

pub type Keepsake { pub readonly name: Name, pub readonly dress: Dress, pub readonly fallen: Int }
  claim @fallen >= 0 and @dress.salt + @fallen <= 10_000
  claim has_sound_crystals(@dress.cells)
  claim holds_its_salt(@dress.cells)

// Each speck lies in the square of its crystal, which is of a size that can grow and be painted.
pub spec fn has_sound_crystals(cells: Cells) -> Bool {
  every at: Place {
    if cells[at] is :salt(crystal, _) { is_sound_at(crystal, at) }
  }
}

// This does no sums with a corner, which a file could put anywhere.
fn is_sound_at(crystal: Crystal, place: Place) -> Bool {
  1 <= crystal.size <= largest_crystal
    and column_of(place) - crystal.size < crystal.left <= column_of(place)
    and row_of(place) - crystal.size < crystal.top <= row_of(place)
}

pub fn Keepsake.new(take name: Name, take dress: Dress, fallen: Int) -> Keepsake {
  claim succeeds
    == (0 <= fallen <= 10_000 - dress.salt
      and has_sound_crystals(dress.cells)
      and holds_its_salt(dress.cells))
  claim if succeeds {
    result.name == name and result.dress == dress and result.fallen == fallen
  }

  if not (0 <= fallen <= total_specks - dress.salt) { fail Flaw.bad_counts }
  for place in 0..cell_count {
    if dress.cells[place] is :salt(crystal, _) and not is_sound_at(crystal, place) {
      fail Flaw.damaged
    }
  }

  if would_lose_salt(dress) { fail Flaw.unheld_salt }
  Keepsake { name, dress, fallen }
}

// A thread only snaps under a load of salt, which then falls.
fn would_lose_salt(dress: Dress) -> Bool {
  claim result == not holds_its_salt(dress.cells)

  held = chains.find_held(dress.cells)
  for place in 0..cell_count {
    if dress.cells[place].is_salt() and not held[place] { return true }
  }

  strained(dress) != dress
}

pub fn Keepsake.rename(edit self, take name: Name) {
  claim @name == name and @dress == old @dress and @fallen == old @fallen

  @name = name
}

pub fn Keepsake.to_lake(self, edit rng: Rng) -> Lake {
  claim result.dress == @dress and result.fallen == @fallen and result.depth == 0
  claim result.dissolved.size == 10_000 - @dress.salt - @fallen

  Lake(@dress, edit rng, fallen: @fallen)
}

// Whichever file a dress came from, a lift straight after hanging it up takes none of its salt.
pub proof fn a_lift_takes_no_salt(kept: Keepsake, lifted: Dress) {
  claim if strained(kept.dress) returns weakened and lake.keeps_what_hangs(weakened, lifted) {
    every at: Place {
      if kept.dress.cells[at].is_salt() { lifted.cells[at] == kept.dress.cells[at] }
    }
  }
}
