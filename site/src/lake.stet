// The lake, the dress that hangs over it, and the count of every speck in both.
import random { Rng }
import ./chains { find_held, hangs, is_all_tied_on }
import ./dress {
  Dress, Scrap, drops_what_came_loose, is_cut_at, is_sewn_at, is_waxed_at, is_wiped_at,
  only_takes_away,
}
import ./grid { Place, Point, Region, cell_size, row_of, rows, touches }
import ./growth
import ./speck { Speck, lake_left }
import ./strain {
  carries_at_most, easy_load, holds_its_salt, is_heavy, strained, thread_strength, was_light_with,
}

pub const total_specks = 10_000

// How many of the frame's rows are under water. At the deepest, the hanger is just under too.
pub const max_depth = rows - 8
pub type Depth = Int where 0 <= it <= max_depth

// Each speck changes its course once in this many ticks.
const ticks_per_swerve = 8

// What's known from the latest weighing. A `light` dress was all tied on and wasn't heavy, when it
// had that much salt. Any change but soaking makes its load `unknown`.
pub type Load = unknown | light(salt: Int) | heavy

pub type Lake {
  pub readonly dress: Dress,
  pub readonly dissolved: List<Speck>,
  pub readonly fallen: Int,
  pub readonly depth: Depth,
  pub readonly load: Load = :unknown,
  ticks: Int,
}
  claim @dissolved.size + @dress.salt + @fallen == total_specks
  claim @fallen >= 0
  claim if @load is :light(salt) { was_light_with(@dress, salt) }
  // Only soaking adds salt, and it comes off only by being wiped or by falling.
  claim every method except [tick, wipe, drain, drop_loosened_pieces] {
    @fallen == old @fallen
      and identical(@dissolved, old @dissolved)
      and every at: Place { @dress.cells[at].is_salt() == old @dress.cells[at].is_salt() }
  }
  claim every method except [set_depth] { @depth == old @depth }

// Every speck that isn't on the dress, and hasn't fallen, is dissolved.
pub fn Lake.new(take dress: Dress, edit rng: Rng, fallen: Int = 0) -> Lake {
  proved require fallen >= 0 and dress.salt + fallen <= total_specks
  claim result.dress == dress and result.fallen == fallen and result.depth == 0
  claim result.dissolved.size == total_specks - dress.salt - fallen

  var dissolved = List<Speck>()
  for _ in 0..total_specks - dress.salt - fallen { dissolved.push(Speck.anywhere(edit rng)) }

  Lake { dress, dissolved, fallen, depth: 0, ticks: 0 }
}

// The first of the frame's rows that's under water.
pub fn waterline(depth: Depth) -> Int { rows - depth }

pub fn Lake.set_depth(edit self, depth: Depth) {
  claim @depth == depth and @dress == old @dress

  @depth = depth
}

pub fn Lake.sew(edit self, point: Point) {
  claim is_sewn_at(point, old @dress.cells, @dress.cells)

  @dress.sew(point)
  @load = :unknown
}

pub fn Lake.wax(edit self, place: Place) {
  claim is_waxed_at(place, old @dress.cells, @dress.cells)

  @dress.wax(place)
  @load = :unknown
}

pub fn Lake.cut(edit self, place: Place) {
  claim is_cut_at(place, old @dress.cells, @dress.cells)

  @dress.cut(place)
  @load = :unknown
}

// Dissolves the speck that's in this cell, if there is one.
pub fn Lake.wipe(edit self, place: Place) {
  claim is_wiped_at(place, old @dress.cells, @dress.cells) and @fallen == old @fallen

  if not @dress.wipe(place) { return }

  // Seeding by the cell is enough to spread a stroke's specks all through the lake.
  var rng = random.new(place)
  @dissolved.push(Speck.anywhere(edit rng))
  @load = :unknown
}

// Every cell is as it was, or is under water and has gone from empty to salt.
spec fn only_salts_below(before: Dress, after: Dress, depth: Depth) -> Bool {
  every at: Place {
    after.cells[at] == before.cells[at]
      or (row_of(at) >= rows - depth and before.cells[at] is :empty and after.cells[at].is_salt())
  }
}

// No patch of new salt floats free. Each touches bare thread or salt that isn't part of it, so two
// specks that stick in the same tick can't just hold on to each other.
spec fn only_salts_what_is_rough(before: Dress, after: Dress) -> Bool {
  every patch: Region {
    if any at: Place { is_new_in(patch, before, after, at) } { has_footing(patch, before, after) }
  }
}

spec fn is_new_in(patch: Region, before: Dress, after: Dress, at: Place) -> Bool {
  patch.places.has(at) and after.cells[at] != before.cells[at]
}

spec fn has_footing(patch: Region, before: Dress, after: Dress) -> Bool {
  any at: Place {
    is_new_in(patch, before, after, at) and any other: Place {
      touches(at, other)
        and after.cells[other].is_rough()
        and not is_new_in(patch, before, after, other)
    }
  }
}

// Moves every dissolved speck by one step, in which it may stick.
pub fn Lake.tick(edit self, edit rng: Rng) {
  claim only_salts_below(old @dress, @dress, @depth)
  claim only_salts_what_is_rough(old @dress, @dress)
  claim @depth == old @depth and @fallen == old @fallen
  claim terminates

  @ticks += 1
  var index: Size = 0
  while index < @dissolved.size {
    edit speck = @dissolved[index]
    if (index + @ticks) % ticks_per_swerve == 0 {
      change_course(edit speck, @dress, @depth, edit rng)
    }

    speck.drift()
    if speck.is_near and meet(edit speck, edit @dress, @depth, edit rng) {
      _ = @dissolved.swap_remove(index)
    } else {
      index += 1
    }
  }
}

// The cell of the frame that a speck is in.
fn place_of(speck: Speck, depth: Depth) -> Place? {
  Point { x: lake_left + speck.x, y: waterline(depth) * cell_size + speck.y }.place()
}

fn is_in_salt(speck: Speck, dress: Dress, depth: Depth) -> Bool {
  place_of(speck, depth) is some(place) and dress.cells[place].is_salt()
}

fn change_course(edit speck: Speck, dress: Dress, depth: Depth, edit rng: Rng) {
  speck.swerve(edit rng)
  if rng.below(12) == 0 {
    speck.is_near = not speck.is_near and not is_in_salt(speck, dress, depth)
  }
}

// A speck slips past thread, but bounces off salt. Returns true if it has stuck.
fn meet(edit speck: Speck, edit dress: Dress, depth: Depth, edit rng: Rng) -> Bool {
  claim dress.salt == old dress.salt + if result { 1 } else { 0 }
  claim only_salts_below(old dress, dress, depth)
  claim every salt: Int {
    if was_light_with(old dress, salt) { was_light_with(dress, salt) }
  }

  place = place_of(speck, depth) else return false
  if dress.cells[place].is_salt() { speck.bounce() }
  if dress.cells[place].is_solid() { return false }
  site = growth.propose(dress, place, waterline(depth), edit rng) else return false
  has_stuck = row_of(site.place) >= waterline(depth) and dress.grow(site.place, site.crystal)
  proof if has_stuck {
    strain.a_speck_adds_one_at_most(old dress, dress, site.place)
  }

  has_stuck
}

pub fn Lake.weigh(edit self) {
  claim identical(self, Lake { ..old self, load: @load })
  claim (@load is :heavy) == not carries_at_most(@dress.cells, 300)
  claim if @load is not :heavy and is_all_tied_on(@dress.cells) { @load == :light(@dress.salt) }

  if is_heavy(@dress) {
    @load = :heavy
  } else if find_held(@dress.cells) == @dress.cells.map(cell => cell.is_solid()) {
    proof strain.starts_light(@dress)
    @load = :light(@dress.salt)
  } else {
    @load = :unknown
  }
}

// Whether a light dress has gained more than one thread had strength to spare for.
pub fn Lake.has_outgrown_its_weighing(self) -> Bool {
  @load is :light(salt) and @dress.salt - salt > thread_strength - easy_load
}

// This takes no weighing, so it can be asked in every frame.
pub fn Lake.is_sure_to_hold(self) -> Bool {
  claim if result {
    is_all_tied_on(@dress.cells) and carries_at_most(@dress.cells, 400)
  }

  :light(salt) = @load else return false
  if @has_outgrown_its_weighing() { return false }
  proof strain.a_few_more_specks_are_borne(@dress, salt)
  true
}

// Out of the water, a dress has to bear its own weight. Returns what falls.
pub fn Lake.drain(edit self) -> List<Scrap> {
  claim keeps_what_hangs(strained(old @dress), @dress)
  claim tears_off_no_salt(old @dress, @dress)
  claim if old @is_sure_to_hold() { result.is_empty() and @dress == old @dress }

  // A dress with little salt loses only what wasn't tied on.
  claim if old @dress.salt <= 400 { keeps_what_hangs(old @dress, @dress) }
  claim identical(@dissolved, old @dissolved) and @fallen >= old @fallen
  claim result.count(scrap => scrap.cell.is_salt()) == @fallen - old @fallen

  @dress = strained(@dress)
  scraps = @dress.shed()
  @load = :unknown
  @fallen += scraps.count(scrap => scrap.cell.is_salt())
  scraps
}

// Once some thread or salt has been taken away, the threads that are left take the weight. Returns
// what falls, which is only what hung from the hanger in the `earlier` dress.
pub fn Lake.drop_loosened_pieces(edit self, earlier: Dress) -> List<Scrap> {
  claim drops_what_came_loose(earlier.cells, strained(old @dress).cells, @dress.cells)
  claim if only_takes_away(earlier.cells, old @dress.cells) and holds_its_salt(earlier.cells) {
    holds_its_salt(@dress.cells)
  }

  claim if only_takes_away(earlier.cells, old @dress.cells) {
    tears_off_no_salt(old @dress, @dress)
  }

  claim identical(@dissolved, old @dissolved) and @fallen >= old @fallen
  claim result.count(scrap => scrap.cell.is_salt()) == @fallen - old @fallen

  @dress = strained(@dress)
  proof chains.solid_neighbors_hang_together(earlier.cells)
  spec weakened = @dress
  scraps = @dress.shed_since(earlier)
  proof strain.what_hung_still_hangs(weakened.cells, @dress.cells)
  proof if only_takes_away(earlier.cells, old @dress.cells) {
    strain.shedding_overloads_nothing(weakened.cells, @dress.cells, 400)
  }

  @load = :unknown
  @fallen += scraps.count(scrap => scrap.cell.is_salt())
  scraps
}

// Whichever threads snap, no salt falls while it's touching something that stays.
spec fn tears_off_no_salt(before: Dress, after: Dress) -> Bool {
  every a: Place {
    every b: Place {
      if touches(a, b) and after.cells[a].is_solid() and before.cells[b].is_salt() {
        after.cells[b].is_salt()
      }
    }
  }
}

pub spec fn keeps_what_hangs(before: Dress, after: Dress) -> Bool {
  every at: Place {
    after.cells[at] == if hangs(before.cells, at) { before.cells[at] } else { :empty }
  }
}
