import ./cell { Crystal }
import ./grid { cell_count, column_of }
import ./samples { at, lake_around, plumb_line, sew_down, soak, soaked, waxed_pendant }

fn salt_where(lake: Lake, is_inside: fn(Int, Int) -> Bool) -> Int {
  var count = 0
  for place, cell in lake.dress.cells {
    if cell.is_salt() and is_inside(column_of(place), row_of(place)) { count += 1 }
  }

  count
}

test "salt grows up to the waterline and no higher" {
  lake = soaked(plumb_line(180), 100, 900)
  expect salt_where(lake, (_, row) => row < 100) == 0
  expect salt_where(lake, (_, row) => row < 103) > 0
  expect lake.dissolved.size + salt_where(lake, (_, _) => true) == 10_000
}

test "a waxed thread and a bare hanger gather nothing" {
  var dress = plumb_line(180)
  for row in 0..=180 { dress.wax(at(80, row)) }
  expect soaked(dress, max_depth, 300).dissolved.size == 10_000
}

test "each speck lies in its crystal's square, and large crystals mostly fill theirs" {
  lake = soaked(plumb_line(180), max_depth, 900)
  var large = Map<Crystal, Int>()
  for place, cell in lake.dress.cells {
    :salt(crystal, _) = cell else continue
    expect 0 <= column_of(place) - crystal.left < crystal.size
    expect 0 <= row_of(place) - crystal.top < crystal.size
    if crystal.size >= 3 { large.get_or_insert(crystal, 0) += 1 }
  }

  room = large.keys().sum(crystal => crystal.size * crystal.size)
  expect large.size > 30 and large.values().sum() * 3 > room * 2
}

test "a fold starves, while its outer sides thicken" {
  var dress = Dress()
  sew_down(edit dress, 70, 12, 160)
  sew_down(edit dress, 90, 12, 160)
  lake = soaked(dress, max_depth, 900, seed: each(1, 2))
  inside = salt_where(lake, (column, row) => 70 < column < 90 and 30 <= row < 150)
  outside = salt_where(lake, (column, row) => not (70 < column < 90) and 30 <= row < 150)
  expect outside * 2 > inside * 3
}

test "the tips of a fringe gather more than its middle" {
  var dress = Dress()
  for column in 52..110 by 14 { sew_down(edit dress, column, 12, 140) }
  lake = soaked(dress, max_depth, 900, seed: each(1, 2))
  tips = salt_where(lake, (column, row) => 59 <= column <= 101 and row > 130)
  middle = salt_where(lake, (column, row) => 59 <= column <= 101 and 70 < row <= 80)
  expect tips > middle * 2
}

test "a lone thread that's left too long loses its salt when it's drained" {
  var lake = soaked(plumb_line(180), 120, 900)
  grown = lake.dress.salt
  expect grown > 400
  expect lake.drain().count(scrap => scrap.cell.is_salt()) == grown
  expect (lake.dissolved.size, lake.dress.salt, lake.fallen) == (10_000 - grown, 0, grown)
  expect lake.dress.cells[at(80, 60)].is_thread()
}

test "wiped specks are spread through a lake that had none left, and stick again" {
  var lake = lake_around(waxed_pendant(400), fallen: 9600)
  for row in 61..=180 { lake.sew(Point { x: 80 * cell_size, y: row * cell_size }) }
  for place in 0..cell_count { lake.wipe(place) }
  expect (lake.dissolved.size, lake.dress.salt, lake.fallen) == (400, 0, 9600)
  for is_left in [true, false] {
    for is_high in [true, false] {
      expect lake.dissolved.count(speck => (speck.x < 1040, speck.y < 820) == (is_left, is_high))
        > 70
    }
  }

  var rng = random.new(1)
  soak(edit lake, max_depth, 900, edit rng)
  expect lake.dress.salt > 20
}

// A thread that's tied on, and beside it one of 31 cells that isn't.
fn with_untied_thread(gap: Int) -> Dress {
  var dress = plumb_line(100)
  sew_down(edit dress, 81 + gap, 50, 80)
  dress
}

fn threads_lost_by_lifting(take lake: Lake) -> Int {
  lake.drain().count(scrap => scrap.cell.is_thread())
}

test "soaking bridges a gap, so that a thread which isn't tied on stays through the lift" {
  set_time_limit(120s)

  // Frost alone would close a gap of two. A wider one needs salt to grow on salt, which is slow
  // in such a sheltered spot.
  (gap, ticks) = each((1, 300), (3, 1200), (5, 4800))
  dress = with_untied_thread(gap)
  expect threads_lost_by_lifting(soaked(dress, max_depth, 0)) == 31

  var lake = soaked(dress, max_depth, ticks, seed: each(1, 2, 3))
  bridged = lake.dress
  expect lake.drain().is_empty() and lake.dress == bridged
}

test "no bridge saves a thread that's far off, stays dry or is waxed" {
  expect threads_lost_by_lifting(soaked(with_untied_thread(60), max_depth, 1200)) == 31

  var near = with_untied_thread(1)
  expect threads_lost_by_lifting(soaked(near, 105, 400)) == 31
  for row in 50..=80 { near.wax(at(82, row)) }
  expect threads_lost_by_lifting(soaked(near, max_depth, 1200)) == 31
}
