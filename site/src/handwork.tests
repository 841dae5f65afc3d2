import random { Rng }
import ./dress { Dress }
import ./grid { column_of, frame_height, frame_width, places_where, row_of }
import ./keepsake { Keepsake }
import ./lake { max_depth }
import ./patterns { Pattern }
import ./samples {
  after_stroke, at, drag_through, grain, grow_slab, lake_around, plumb_line, sew_across, sew_down,
  soak, soaked, waxed_slab,
}
import ./sketch { Sketch }

test "cutting one of two threads snaps the other, if it can't carry the load alone" {
  var dress = plumb_line(180)
  sew_down(edit dress, 100, 17, 180)
  sew_across(edit dress, 180, 80, 100)
  var rng = random.new(1)
  var lake = lake_around(dress)
  while lake.dress.salt < 600 { soak(edit lake, 100, 1, edit rng) }
  expect lake.drain().is_empty()

  lake = after_stroke(lake, :snip, [Point { x: 804, y: 400 }], is_mirrored: false)
  expect lake.dress.salt == 0 and lake.fallen >= 600
}

test "a snip that overloads another thread drops its piece, and leaves an untied thread" {
  var dress = plumb_line(60)
  sew_down(edit dress, 89, 14, 60)
  grow_slab(edit dress, 80, 61, 500)
  sew_down(edit dress, 130, 50, 100)

  lake = after_stroke(lake_around(dress), :snip, [center_of(at(89, 40))], is_mirrored: false)
  expect lake.fallen == 500 and lake.dress.cells[at(80, 59)] is :empty
  for row in 50..=100 { expect lake.dress.cells[at(130, row)].is_thread() }
}

type Across = Int where 0 <= it < frame_width
type Down = Int where 0 <= it < frame_height

test "a thread that's drawn from the hanger has no gaps" (spots: List<(Across, Down)>) {
  path = [center_of(at(90, 14))] + spots.map(((x, y)) => Point { x, y })
  var dress = after_stroke(lake_around(Dress()), :thread, path).dress
  expect dress.shed().is_empty()
  for point in path + path.map(twin_stitch) {
    expect point.place() is some(place) and dress.cells[place].is_solid()
  }
}

test "after a rinse, a stroke on a salted dress has all the thread of one on a clean dress" (
  start: (Across, Down),
  spots: List<(Across, Down)>,
  is_draped: Bool,
) {
  clean = Pattern.gown.sketch().to_dress()
  var salted = copy clean
  for _ in 0..3 {
    for place in places_where(place => salted.can_grow(place)) { expect salted.grow(place, grain) }
  }

  tool = if is_draped { Tool.drape } else { Tool.thread }
  path = ([start] + spots).map(((x, y)) => Point { x, y })
  expected = after_stroke(lake_around(clean), tool, path).dress
  rinsed = Sketch.of(after_stroke(lake_around(salted), tool, path).dress).to_dress()

  // An end with only salt in reach is tied to that, which adds a little thread.
  expect places_where(place => expected.cells[place].is_solid() and rinsed.cells[place] is :empty)
    == []
}

test "either end of a thread or a drape is tied on from four cells away, but not from five" {
  (tool, distance) = (each(Tool.thread, Tool.drape), each(4, 5))
  var dress = Dress()
  for column in [59, 100] { sew_down(edit dress, column, 17, 150) }

  path = [center_of(at(100 + distance, 80)), center_of(at(140, 80))]
  either_way = if each(true, false) { path[..] } else { path.reversed() }
  var sewn = after_stroke(lake_around(dress), tool, either_way).dress
  expect sewn.cells[at(140, 80)].is_thread() and sewn.cells[at(19, 80)].is_thread()
  expect sewn.shed().is_empty() == (distance == 4)
}

test "a dab of wax or a snip takes in five cells of a thread, on both sides" {
  var dress = Dress()
  for column in [59, 69, 90, 100] { sew_down(edit dress, column, 14, 150) }
  sew_across(edit dress, 150, 59, 100)
  under_the_brush = [78, 79, 80, 81, 82].flat_map(row => [at(59, row), at(100, row)])

  waxed = after_stroke(lake_around(dress), :wax, [center_of(at(100, 80))]).dress
  expect places_where(place => waxed.cells[place].is_waxed()) == under_the_brush
  snipped = after_stroke(lake_around(dress), :snip, [center_of(at(100, 80))]).dress
  expect places_where(place => snipped.cells[place] != dress.cells[place]) == under_the_brush
}

// How many dots lie between a cell's middle and the nearest spot on a straight stroke.
fn distance_to(place: Place, from: Point, to: Point) -> F64 {
  (x, y) = (F64(center_of(place).x - from.x), F64(center_of(place).y - from.y))
  (across, down) = (F64(to.x - from.x), F64(to.y - from.y))
  along = if from == to { 0.0 } else { (x * across + y * down) / (across * across + down * down) }
  (gap_x, gap_y) = (x - across * along.clamp(0.0, 1.0), y - down * along.clamp(0.0, 1.0))
  (gap_x * gap_x + gap_y * gap_y).sqrt()
}

test "however far the sponge jumps, it clears a band as wide as its ring, and nothing beyond" {
  set_time_limit(120s)
  var dress = plumb_line(199)
  while dress.salt < 9000 {
    for place in places_where(place => dress.can_grow(place)) { expect dress.grow(place, grain) }
  }

  var rng = random.new(1)
  for _ in 0..20 {
    from = Point { x: rng.between(300, 980), y: rng.between(-99, 1699) }
    to = Point { x: rng.between(300, 980), y: rng.between(-99, 1699) }
    var lake = lake_around(dress)
    is_mirrored = rng.chance(0.5)
    _ = drag_through(edit lake, :sponge, [from, to], is_mirrored)

    // The ring's middle moves by whole dots.
    for place, cell in dress.cells {
      other = if is_mirrored { at(159 - column_of(place), row_of(place)) } else { place }
      distance = min(distance_to(place, from, to), distance_to(other, from, to))
      if distance < 21.0 { expect lake.dress.cells[place] == cell.rinsed() }
      if distance > 23.0 { expect lake.dress.cells[place] == cell }
    }
  }
}

test "what hung by the wiped salt falls, and a thread that was already untied stays" {
  var dress = waxed_slab(200)
  sew_down(edit dress, 85, 81, 90)
  sew_down(edit dress, 93, 50, 100)
  path = [at(75, 70), at(95, 70)].map(center_of)
  lake = after_stroke(lake_around(dress), :sponge, path, is_mirrored: false)
  expect (lake.dissolved.size, lake.dress.salt, lake.fallen) == (9850, 70, 80)
  expect lake.dress.cells[at(85, 85)] is :empty
  for row in 50..=100 { expect lake.dress.cells[at(93, row)].is_thread() }
}

test "a thread that's wiped bare carries 400 specks, like any other, but not 401" {
  below = each(400, 401)
  var dress = plumb_line(30)
  sew_down(edit dress, 89, 14, 30)
  grow_slab(edit dress, 80, 31, 100 + below)
  sew_down(edit dress, 85, 31, 45)
  path = [at(75, 38), at(95, 38)].map(center_of)
  lake = after_stroke(lake_around(dress), :sponge, path, is_mirrored: false)
  expect (lake.dress.salt, lake.fallen) == if below == 400 { (450, 0) } else { (50, 401) }
}

test "after any strokes of the sponge across a soaked pattern, the dress can be kept" {
  set_time_limit(180s)
  pattern = each(Pattern.gown, Pattern.flapper, Pattern.kimono)
  var lake = soaked(pattern.sketch().to_dress(), max_depth, 1200)
  _ = lake.drain()

  var rng = random.new(1)
  var dress = copy lake.dress
  var fallen = 0
  for _ in 0..12 {
    salt = places_where(place => dress.cells[place].is_salt())
    path = List.filled_by(2, _ => center_of(salt[rng.below(salt.size)]))
    after = after_stroke(lake_around(dress), :sponge, path, is_mirrored: false)
    expect Keepsake("Trimmed", after.dress, after.fallen).dress == after.dress
    (dress, fallen) = (after.dress, fallen + after.fallen)
  }

  expect fallen > 0
}

test "a dab of the sponge clears the same cells on both sides of a block" {
  var dress = Dress()
  for column in [70, 89] { sew_down(edit dress, column, 14, 60) }
  for left in [70, 80] { grow_slab(edit dress, left, 61, 200) }

  after = after_stroke(lake_around(dress), :sponge, [center_of(at(74, 70))]).dress
  expect after.salt == 400 - 2 * 21
  for row in 61..=80 {
    for column in 70..=79 {
      expect after.cells[at(column, row)] == after.cells[at(159 - column, row)]
    }
  }
}

// What a cell holds, apart from its crystal and the exact spot of its thread. The hook is ignored.
fn look(dress: Dress, column: Int, row: Int) -> Str {
  match dress.cells[at(column, row)] {
    :empty | :hanger => "nothing"
    :thread(_) => "thread"
    :waxed(_) => "wax"
    :salt(_, none) => "salt"
    :salt(_, some(_)) => "salt over thread"
  }
}

fn unmatched_cells(dress: Dress) -> List<Place> {
  places_where(place => {
    look(dress, column_of(place), row_of(place))
      != look(dress, 159 - column_of(place), row_of(place))
  })
}

// Pairs of threads that carry a block of salt, which is often near what they can bear.
fn symmetric_dress(edit rng: Rng) -> Dress {
  var dress = Dress()
  (top, rows) = (rng.between(50, 120), rng.between(0, 50))
  for column in [51, 65, rng.between(52, 79)] {
    for side in [column, 159 - column] { sew_down(edit dress, side, 13, top - 1) }
  }

  for row in top..top + rows {
    for column in 51..=108 { expect dress.grow(at(column, row), grain) }
  }

  dress
}

test "away from the hook, mirrored strokes of any tools leave a symmetric dress symmetric" (
  seed: u16,
) {
  set_time_limit(180s)
  var rng = random.new(seed)
  var dress = symmetric_dress(edit rng)
  for _ in 0..12 {
    // Half of the points are near the dress, where a ring's rim or a knot's reach can matter.
    solid = places_where(place => row_of(place) > 18 and dress.cells[place].is_solid())
    path = List.filled_by(rng.between(1, 3), _ => {
      near = center_of(solid[rng.below(solid.size)])
      if rng.chance(0.5) {
        Point { x: near.x + rng.between(-40, 40), y: near.y + rng.between(-40, 40) }
      } else {
        Point { x: rng.between(-99, 1379), y: rng.between(100, 1699) }
      }
    })

    tool = Tool.all[rng.below(Tool.all.size)]
    dress = after_stroke(lake_around(dress), tool, path).dress
    expect (tool, unmatched_cells(dress)) == (tool, [])
  }
}

test "on a lopsided dress, each side's knot goes to what's in reach on that side" {
  var dress = Dress()
  for column in [57, 100] { sew_down(edit dress, column, 16, 150) }

  path = [at(104, 80), at(140, 80)].map(center_of)
  var sewn = after_stroke(lake_around(dress), :thread, path).dress
  expect sewn.shed().is_empty()
  expect sewn.cells[at(101, 80)].is_thread() and sewn.cells[at(58, 80)] is :empty
}
