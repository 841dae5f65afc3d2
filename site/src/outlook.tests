import random
import ./patterns { Pattern }
import ./samples { grow_slab, lake_around, sew_down, soak, soaked, waxed_pendant }

test "the outlook is just what a lift then does, and what's left can bear its weight" {
  depth: Depth = each(60, 130, 192)
  pattern = each(Pattern.gown, Pattern.flapper, Pattern.kimono)
  var lake = soaked(pattern.sketch().to_dress(), depth, 1200, seed: 7)

  outlook = Outlook.of(lake, depth)
  scraps = lake.drain()
  expect outlook.doomed_specks == lake.fallen
  expect outlook.doomed.count(it => it) == scraps.size
    and scraps.all(it => outlook.doomed[it.place])
  expect strained(lake.dress) == lake.dress and lake.drain().is_empty()
}

test "in every hurried frame that says that it would all hold, a lift drops nothing" {
  set_time_limit(120s)
  (percent, frames_a_second) = (each(60, 90), each(4, 60))
  depth = Depth(192 * percent / 100)
  var rng = random.new(7)
  var lake = Lake(each(Pattern.gown, Pattern.flapper, Pattern.kimono).sketch().to_dress(), edit rng)
  lake.weigh()
  var outlook = Outlook.of(lake, depth)
  for frame in 0..2 * frames_a_second {
    if outlook.describe(lake, :lowered, 0).contains("would all hold") {
      var lifted = copy lake
      expect lifted.drain().is_empty()
    }

    soak(edit lake, depth, 240 / frames_a_second, edit rng)
    is_due = (frame + 1) % (frames_a_second * 2).ceil_div(5) == 0
    if is_due or lake.has_outgrown_its_weighing() {
      lake.weigh()
      outlook = Outlook.of(lake, depth)
    }
  }
}

test "it says when the lake has run out" {
  var lake = lake_around(Pattern.gown.sketch().to_dress())
  lake.weigh()
  fresh = Outlook.of(lake, 192)
  expect fresh.describe(lake, :lowered, 0).starts_with("Salt is settling.")
  expect Outlook { ..fresh, is_brine_spent: true }.describe(lake, :lowered, 0)
    .contains("no salt left")
}

test "each pattern keeps most of its salt after a full dip, whether short or long" {
  var rng = random.new(each(1, 2, 3))
  pattern = each(Pattern.gown, Pattern.flapper, Pattern.kimono)
  var lake = Lake(pattern.sketch().to_dress(), edit rng)
  for ticks in [240, 1500] {
    soak(edit lake, 192, ticks, edit rng)
    expect Outlook.of(lake, 192).doomed_specks * 4 < lake.dress.salt
  }
}

const near_limit = "The threads are near their limit. Lift it out soon."

fn wet_advice(take lake: Lake, dip: Depth = 192) -> Text {
  lake.weigh()
  outlook = Outlook.of(lake, dip)
  advice = outlook.describe(lake, :lowered, 0)
  expect outlook.is_near_limit(lake) == (advice == near_limit)
  advice
}

test "threads are near their limit with more than 300 specks each, and up to 400" {
  (threads, specks, expected) = each(
    (1, 300, all_clear),
    (1, 301, near_limit),
    (1, 400, near_limit),
    (1, 401, "The orange part"),
    (2, 600, all_clear),
    (2, 601, near_limit),
    (2, 800, near_limit),
    (2, 801, "The orange part"),
  )
  expect wet_advice(lake_around(waxed_pendant(specks, threads: threads))).starts_with(expected)
}

test "the notice comes after orange salt and a dip that's too shallow, and before the rest" {
  var dress = waxed_pendant(350)
  sew_down(edit dress, 130, 50, 60)
  var lake = lake_around(dress)
  expect wet_advice(lake) == near_limit
  expect wet_advice(lake, dip: 19).starts_with("No bare thread reaches the water.")

  lake.weigh()
  spent = Outlook { ..Outlook.of(lake, 192), is_brine_spent: true }
  expect spent.describe(lake, :lowered, 0) == near_limit

  grow_slab(edit dress, 130, 61, 1)
  expect wet_advice(lake_around(dress)).starts_with("The orange part")
}
