import random
import ./grid { columns, places_where, rows }
import ./samples { at, grain, grow_slab, plumb_line, sew_across, sew_down }

fn snapping_threads(dress: Dress) -> List<Place> {
  weakened = strained(dress)
  places_where(place => weakened.cells[place] != dress.cells[place])
}

fn salt_kept(dress: Dress) -> Int {
  var lifted = strained(dress)
  _ = lifted.shed()
  lifted.salt
}

test "one thread carries 400 specks, and snaps just above its load at 401" {
  var light = plumb_line(60), heavy = plumb_line(60)
  grow_slab(edit light, 80, 61, 400)
  grow_slab(edit heavy, 80, 61, 401)
  expect snapping_threads(light).is_empty() and salt_kept(light) == 400
  expect snapping_threads(heavy) == [at(80, 59)] and salt_kept(heavy) == 0
}

test "two threads share a load, even if one goes the long way round" {
  specks = each(800, 801)
  var dress = plumb_line(60)
  sew_down(edit dress, 100, 17, 70)
  sew_across(edit dress, 70, 90, 100)
  grow_slab(edit dress, 80, 61, specks)
  expect salt_kept(dress) == if specks == 800 { 800 } else { 0 }
}

test "a dress is heavy once its threads have more than 300 specks each" {
  (threads, extra) = (each(1, 2), each(0, 1))
  var dress = plumb_line(60)
  if threads == 2 { sew_down(edit dress, 89, 14, 60) }
  grow_slab(edit dress, 80, 61, 300 * threads + extra)
  expect is_heavy(dress) == (extra == 1)
}

test "a thread carries everything that hangs below it" {
  lower = each(100, 101)
  var dress = plumb_line(150)
  grow_slab(edit dress, 81, 40, 300)
  grow_slab(edit dress, 81, 100, lower)
  expect salt_kept(dress) == if lower == 100 { 400 } else { 0 }
}

test "a heavy piece falls alone, and leaves its light neighbor hanging" {
  var dress = plumb_line(60)
  sew_down(edit dress, 60, 17, 60)
  grow_slab(edit dress, 80, 61, 600)
  grow_slab(edit dress, 60, 61, 40)
  expect salt_kept(dress) == 40
}

test "waxed thread is no stronger or weaker" {
  specks = each(400, 401)
  var dress = plumb_line(100)
  for row in 13..60 { dress.wax(at(80, row)) }
  grow_slab(edit dress, 81, 61, specks)
  expect salt_kept(dress) == if specks == 400 { 400 } else { 0 }
}

test "crystal that has grown against the hanger needs no thread" {
  var dress = plumb_line(60)
  grow_slab(edit dress, 81, 20, 900)
  for row in 13..20 { grow_slab(edit dress, 81, row, 1) }
  expect salt_kept(dress) == 907
}

// The claims are only about calls that return, so these two give it tangles to get through.
test "any tangle can be weighed" (seed: u8) {
  var rng = random.new(seed)
  var dress = plumb_line(40)
  for _ in 0..150 {
    (column, row) = (rng.below(columns), rng.below(rows))
    sew_down(edit dress, column, row, row + rng.below(40))
    sew_across(edit dress, row, column, column + rng.below(40))
  }

  for _ in 0..40_000 {
    _ = dress.grow(at(rng.below(columns), rng.between(60, rows - 1)), grain)
  }

  expect dress.salt > 1000 and salt_kept(strained(dress)) == salt_kept(dress)
}

test "24 straps carry 9,600 specks, through a frame that's half full of thread" {
  specks = each(9600, 9601)
  var dress = Dress()
  for column in 56..104 by 2 { sew_down(edit dress, column, 12, 30) }
  for row in 30..139 { sew_across(edit dress, row, 0, columns - 1) }
  for i in 0..specks { expect dress.grow(at(i % columns, 139 + i / columns), grain) }
  expect salt_kept(dress) == if specks == 9600 { 9600 } else { 0 }
}
