import ./grid { Point, frame_height, frame_width }
import ./lake { Depth, max_depth }
import ./patterns { Pattern }
import ./samples { after_stroke, at, plumb_line, sew_down, soak, waxed_pendant }
import ./tool { Tool }

fn keep(dress: Dress, fallen: Int = 0) -> Keepsake { Keepsake("Frost", dress, fallen) }

test "a kept dress may hang 400 specks by one thread, but not 401" {
  expect keep(waxed_pendant(400)).dress.salt == 400
  expect keep(waxed_pendant(401)) fails :unheld_salt
}

test "its counts aren't negative, and come to 10,000 at most" {
  expect keep(waxed_pendant(400), 9600).fallen == 9600
  expect keep(
    waxed_pendant(400),
    each(9601, -1, Int.max_value(), Int.min_value()),
  ) fails :bad_counts
}

test "it may have untied thread, but not untied salt" {
  var dress = plumb_line(60)
  sew_down(edit dress, 30, 50, 100)
  expect keep(dress).dress == dress
  expect dress.grow(at(31, 70), Crystal { left: 31, top: 70, size: 1 })
  expect keep(dress) fails :unheld_salt
}

test "each of its specks lies in a crystal that could have grown" {
  (left, top, size) = each(
    (82, 50, 2),
    (79, 50, 2),
    (81, 51, 2),
    (81, 48, 2),
    (81, 50, 0),
    (81, 50, 7),
    (Int.min_value(), 50, 2),
    (81, 50, Int.min_value()),
  )
  var dress = plumb_line(60)
  expect dress.grow(at(81, 50), Crystal { left, top, size })
  expect keep(dress) fails :damaged
}

test "a lake for a kept dress dissolves just the specks that are left" {
  var rng = random.new(1)
  lake = keep(waxed_pendant(400), 250).to_lake(edit rng)
  expect (lake.dissolved.size, lake.dress.salt, lake.fallen) == (9350, 400, 250)
}

test "whatever is drawn, soaked, lifted or snipped, the dry dress can be kept" {
  set_time_limit(180s)
  var rng = random.new(each(0..6))
  var lake = Lake(Pattern.all[rng.below(3)].sketch().to_dress(), edit rng)
  for _ in 0..3 {
    depth = Depth(rng.between(60, max_depth))
    soak(edit lake, depth, 300, edit rng)
    _ = lake.drain()
    expect keep(lake.dress, lake.fallen).dress == lake.dress

    for tool in Tool.all {
      start = Point { x: rng.below(frame_width), y: rng.below(frame_height) }
      is_mirrored = rng.chance(0.5)
      end = Point { x: rng.below(frame_width), y: rng.below(frame_height) }
      lake = after_stroke(lake, tool, [start, end], is_mirrored: is_mirrored)
      expect keep(lake.dress, lake.fallen).dress == lake.dress
    }
  }
}
