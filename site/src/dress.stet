// A dress is its hanger, its threads and the salt on them. Only this file can change one.
import ./cell { Cell, Cells, Crystal, is_salted, touches_salt }
import ./chains { find_held, hangs }
import ./flaw { Flaw }
import ./grid { Place, Point, cell_count, neighbors, touches }
import ./hanger

pub type Dress { pub readonly cells: Cells, pub readonly salt: Int }
  claim @salt == @cells.count(cell => cell.is_salt())
  // The hanger is always whole.
  claim every at: Place { (@cells[at] is :hanger) == hanger.covers(at) }
  // A thread is drawn in the cell that holds it.
  claim every at: Place {
    if @cells[at].rinsed().thread_point() is some(point) { point.place() == at }
  }
  // Wax stays bare, whichever came first.
  claim every a: Place {
    every b: Place {
      not (touches(a, b) and @cells[a].is_waxed() and @cells[b].is_salt())
    }
  }

// A bare hanger.
pub fn Dress.new() -> Dress {
  claim result.salt == 0
  claim every at: Place { result.cells[at] is :hanger | :empty }

  cells = List.filled_by(cell_count, at => if hanger.covers(at) { Cell.hanger } else { Cell.empty })
  Dress { cells, salt: 0 }
}

// A dress with just these cells, unless they break one of its rules.
pub fn Dress.of(take cells: Cells) -> Dress {
  claim if succeeds { result.cells == cells }
  claim every dress: Dress {
    if dress.cells == cells { succeeds }
  }

  for place, cell in cells {
    if (cell is :hanger) != hanger.covers(place) { fail Flaw.damaged }
    if cell.rinsed().thread_point() is some(point) and point.place() != place { fail Flaw.damaged }
    if cell.is_waxed() and touches_salt(cells, place) { fail Flaw.salt_on_wax }
  }

  Dress { salt: cells.count(cell => cell.is_salt()), cells }
}

pub spec fn only_sews(before: Cells, after: Cells) -> Bool {
  every at: Place {
    after[at] == before[at] or match (before[at], after[at]) {
      (:empty, :thread(_)) => true
      (:salt(crystal, none), :salt(kept, some(_))) => kept == crystal
      else => false
    }
  }
}

pub spec fn only_waxes(before: Cells, after: Cells) -> Bool {
  every at: Place {
    after[at] == before[at] or (before[at] is :thread(point) and after[at] == :waxed(point))
  }
}

pub spec fn only_cuts(before: Cells, after: Cells) -> Bool {
  every at: Place {
    after[at] == before[at] or (before[at].is_thread() and after[at] is :empty)
  }
}

pub spec fn only_wipes(before: Cells, after: Cells) -> Bool {
  every at: Place { after[at] == before[at] or after[at] == before[at].rinsed() }
}

pub spec fn only_takes_away(before: Cells, after: Cells) -> Bool {
  only_cuts(before, after) or only_wipes(before, after)
}

pub spec fn is_sewn_at(point: Point, before: Cells, after: Cells) -> Bool {
  every at: Place {
    after[at] == match before[at] {
      :empty if point.place() == at => :thread(point)
      :salt(crystal, none) if point.place() == at => :salt(crystal, point)
      else => before[at]
    }
  }
}

// Thread passes behind anything that's already there.
pub fn Dress.sew(edit self, point: Point) {
  claim @salt == old @salt and is_sewn_at(point, old @cells, @cells)

  place = point.place() else return
  match @cells[place] {
    :empty => @cells[place] = :thread(point)
    :salt(crystal, none) => @cells[place] = :salt(crystal, point)
    else => {}
  }
}

pub spec fn is_waxed_at(place: Place, before: Cells, after: Cells) -> Bool {
  every at: Place {
    after[at] == match before[at] {
      :thread(point) if at == place and not is_salted(before, at) => :waxed(point)
      else => before[at]
    }
  }
}

// Wax only takes on thread that no salt is touching.
pub fn Dress.wax(edit self, place: Place) {
  claim @salt == old @salt and is_waxed_at(place, old @cells, @cells)

  :thread(point) = @cells[place] else return
  if touches_salt(@cells, place) { return }
  @cells[place] = :waxed(point)
}

pub spec fn is_cut_at(place: Place, before: Cells, after: Cells) -> Bool {
  every at: Place {
    after[at] == if at == place and before[at].is_thread() { :empty } else { before[at] }
  }
}

// Only thread can be cut.
pub fn Dress.cut(edit self, place: Place) {
  claim @salt == old @salt and is_cut_at(place, old @cells, @cells)

  if @cells[place].is_thread() { @cells[place] = :empty }
}

pub spec fn is_wiped_at(place: Place, before: Cells, after: Cells) -> Bool {
  every at: Place {
    after[at] == match before[at] {
      :salt(_, some(point)) if at == place => :thread(point)
      :salt(_, none) if at == place => :empty
      else => before[at]
    }
  }
}

// Takes off one speck of salt, and returns false if there's none there.
pub fn Dress.wipe(edit self, place: Place) -> Bool {
  claim result == old @cells[place].is_salt() and is_wiped_at(place, old @cells, @cells)
  claim @salt == old @salt - if result { 1 } else { 0 }

  if not @cells[place].is_salt() { return false }
  @cells[place] = @cells[place].rinsed()
  @salt -= 1
  true
}

pub fn Dress.can_grow(self, place: Place) -> Bool {
  if @cells[place].is_solid() { return false }
  around = neighbors(place)
  around.any(other => @cells[other].is_rough())
    and not around.any(other => @cells[other].is_waxed())
}

// Adds one speck of salt, and returns false if it can't stick there.
pub fn Dress.grow(edit self, place: Place, crystal: Crystal) -> Bool {
  claim result == old @can_grow(place)
  claim @salt == old @salt + if result { 1 } else { 0 }
  claim if result {
    any other: Place { touches(place, other) and old @cells[other].is_rough() }
  }

  claim every at: Place {
    @cells[at] == if result and at == place { :salt(crystal, none) } else { old @cells[at] }
  }

  if not @can_grow(place) { return false }
  @cells[place] = :salt(crystal, none)
  @salt += 1
  true
}

// A cell that has fallen, and where it fell from.
pub data Scrap { place: Place, cell: Cell }

spec fn lists_what_fell(before: Dress, after: Dress, scraps: [Scrap]) -> Bool {
  after.salt + scraps.count(scrap => scrap.cell.is_salt()) == before.salt
    and (every scrap in scraps { scrap.cell == before.cells[scrap.place] })
    and every at: Place {
      scraps.any(scrap => scrap.place == at) == (after.cells[at] != before.cells[at])
    }
}

// Lets go of whatever isn't connected to the hanger, and returns it.
pub fn Dress.shed(edit self) -> List<Scrap> {
  claim every at: Place {
    @cells[at] == if hangs(old @cells, at) { old @cells[at] } else { :empty }
  }

  claim lists_what_fell(old self, self, result)

  // The hanger never falls, and nothing is ever torn from something that stays.
  claim every at: Place {
    if old @cells[at] is :hanger { @cells[at] is :hanger }
  }

  claim every a: Place {
    every b: Place {
      if touches(a, b) and @cells[a].is_solid() { @cells[b] == old @cells[b] }
    }
  }

  @keep_only(find_held(@cells))
}

// A cell is gone if it hung from the hanger earlier and no longer does. Every other is as it was.
pub spec fn drops_what_came_loose(earlier: Cells, before: Cells, after: Cells) -> Bool {
  every at: Place {
    after[at] == if hangs(earlier, at) and not hangs(before, at) { :empty } else { before[at] }
  }
}

// Like `shed`, but it leaves whatever wasn't connected in the earlier dress either.
pub fn Dress.shed_since(edit self, earlier: Dress) -> List<Scrap> {
  claim drops_what_came_loose(earlier.cells, old @cells, @cells)
  claim lists_what_fell(old self, self, result)

  (was_held, held) = (find_held(earlier.cells), find_held(@cells))
  @keep_only(List.filled_by(cell_count, place => held[place] or not was_held[place]))
}

// Empties the other cells, and returns what was in them. Nothing falls in any other way.
fn Dress.keep_only(edit self, stays: [Bool]) -> List<Scrap> {
  proved require stays.size == cell_count
  proved require every at: Place { stays[at] or @cells[at] is not :hanger }
  claim every at: Place {
    @cells[at] == if stays[at] { old @cells[at] } else { :empty }
  }

  claim lists_what_fell(old self, self, result)

  var scraps = List<Scrap>()
  for place in 0..cell_count {
    if stays[place] or not @cells[place].is_solid() { continue }
    if @cells[place].is_salt() { @salt -= 1 }
    scraps.push(Scrap { place, cell: @cells[place] })
    @cells[place] = :empty
  }

  scraps
}
