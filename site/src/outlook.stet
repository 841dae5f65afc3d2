// What would happen if the dress were lifted now, and how to put that in words.
import ./chains { hangs }
import ./dress { Dress }
import ./grid { Place, cell_count, row_of }
import ./lake { Depth, Lake, keeps_what_hangs, waterline }
import ./strain { strained }
import ./winch { Phase }

const all_clear = "Salt is settling. It would all hold if you lifted it now."

pub data Outlook {
  // For each cell, whether it would fall.
  doomed: List<Bool>,
  doomed_specks: Int,
  has_loose_thread: Bool,
  has_thread: Bool,
  // Whether the dip reaches anything that salt can stick to.
  can_gather: Bool,
  is_brine_spent: Bool,
}

pub fn Outlook.of(lake: Lake, dip: Depth) -> Outlook {
  // It marks just the cells that Lake.drain would drop. A thread that would snap isn't one of them.
  claim result.doomed.size == cell_count
  claim if strained(lake.dress) returns weakened {
    every at: Place {
      result.doomed[at] == (weakened.cells[at].is_solid() and not hangs(weakened.cells, at))
    }
  }

  // The advice goes by these two, so it can't say that all would hold while something is marked.
  claim if strained(lake.dress) returns weakened {
    (result.doomed_specks > 0) == any at: Place {
      weakened.cells[at].is_salt() and not hangs(weakened.cells, at)
    }
  }

  claim if strained(lake.dress) returns weakened {
    result.has_loose_thread == any at: Place {
      weakened.cells[at].is_thread() and not hangs(weakened.cells, at)
    }
  }

  // Until more salt sticks, a dress that's only near its limit would lose none in a lift.
  claim if strained(lake.dress) returns weakened {
    if result.is_near_limit(lake) {
      every at: Place {
        if lake.dress.cells[at].is_salt() { hangs(weakened.cells, at) }
      }
    }
  }

  // Straining is the slow part, so it's left out where the lake knows that nothing would snap.
  var lifted = if lake.is_sure_to_hold() { lake.dress } else { strained(lake.dress) }
  scraps = lifted.shed()
  var doomed = List.filled(cell_count, false)
  for scrap in scraps { doomed[scrap.place] = true }

  Outlook {
    doomed,
    doomed_specks: lake.dress.salt - lifted.salt,
    has_loose_thread: scraps.any(scrap => scrap.cell.is_thread()),
    has_thread: lake.dress.cells.any(cell => cell.is_thread()),
    can_gather: is_rough_below(lake.dress, waterline(dip)),
    is_brine_spent: lake.dissolved.is_empty(),
  }
}

fn is_rough_below(dress: Dress, row: Int) -> Bool {
  dress.cells.find_last_where(cell => cell.is_rough()) is some(lowest) and row_of(lowest) >= row
}

// `lake` is as it is now, and `just_fell` is how many specks were lost by the latest lift or
// stroke.
pub fn Outlook.describe(self, lake: Lake, phase: Phase, just_fell: Int) -> Text {
  // However old this outlook is, those words mean that a lift would leave the dress as it is.
  claim if strained(lake.dress) returns weakened {
    if result == all_clear { keeps_what_hangs(weakened, lake.dress) }
  }

  match phase {
    :hanging => @describe_dry(lake.dress.salt, just_fell)
    :lowered => @describe_wet(lake)
    :rising => "The water is draining off…"
  }
}

// Whether the advice for a lowered dress is to lift it soon.
pub fn Outlook.is_near_limit(self, lake: Lake) -> Bool {
  lake.load is :heavy and @doomed_specks == 0 and @can_gather
}

fn Outlook.describe_wet(self, lake: Lake) -> Text {
  if @doomed_specks > 0 {
    return "The orange part isn't held firmly enough, and would fall if you lifted it now."
  }

  if not @can_gather {
    return "No bare thread reaches the water. Dip deeper, or lift it out and draw."
  }

  if @is_near_limit(lake) { return "The threads are near their limit. Lift it out soon." }

  if @has_loose_thread {
    return "The gray threads will fall, unless crystals bridge the gap to them."
  }

  if @is_brine_spent {
    return "The lake has no salt left to give. Lift the dress out."
  }

  if lake.is_sure_to_hold() { all_clear } else { "Salt is settling." }
}

fn Outlook.describe_dry(self, attached: Int, just_fell: Int) -> Text {
  if just_fell > 0 and attached == 0 {
    return "All the salt fell. Undo, and try more threads or a deeper dip."
  }

  if just_fell > 0 {
    return "The dress lost {specks(just_fell)}, and kept {attached.with_commas()}."
  }

  if @has_loose_thread {
    return "The gray threads aren't tied on. Join them up, or they may fall."
  }

  if attached > 0 {
    return "The dress is wearing {specks(attached)}. Add to it, or dip it again."
  }

  if @has_thread { return "Add threads of your own, or lower it in as it is." }
  "The hanger is bare. Draw a thread down from it."
}

pub fn specks(count: Int) -> Text {
  if count == 1 { "1 speck" } else { "{count.with_commas()} specks" }
}
