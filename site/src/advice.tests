// What the page says while a dress soaks, and what a lift at that moment does.
import random
import test_tabs { BrowserTab, becomes_true, css, wait }
import ./sample_files { pendant_file }
import ./visitor {
  advice, counts, draw, hang_up, lift, open_bare_hanger, open_page, open_waxed_thread, soak_until,
  stock, wait_until_out,
}

with test_tabs

const all_clear = "Salt is settling. It would all hold if you lifted it now."
const near_limit = "The threads are near their limit. Lift it out soon."

// At this many frames a second, even hurried salt can't rush past the yellow notice.
const close_watch = 8

test "a dip that's too shallow says so" {
  tab = open_bare_hanger()
  draw(tab, (90, 14), (90, 60))
  tab.type("Depth", "30")
  tab.click("Lower it in")
  expect advice(tab).starts_with("No bare thread reaches the water.")
  tab.type("Depth", "80")
  wait(500ms)
  expect advice(tab).starts_with("Salt is settling.")
}

test "the page never says that it would all hold once one thread has over 400 specks" {
  set_time_limit(600s)
  tab = open_waxed_thread()
  if each(true, false) { tab.click("Hurry the salt") }
  for _ in 0..3 {
    soak_until(tab, () => counts(tab).attached > 400, frame_rate: close_watch)
    said = advice(tab)
    lift(tab)
    expect counts(tab).fallen > 400
    expect not said.contains("would all hold")
    tab.click("Undo")
  }
}

test "a dress that's lifted as soon as its threads are near their limit keeps its salt" {
  set_time_limit(180s)
  tab = open_waxed_thread()
  soak_until(tab, () => advice(tab) != all_clear, frame_rate: close_watch)
  expect tab.texts(css(".near-limit")) == [near_limit] and tab.count(css(".at-risk")) == 0
  tab.click("Lift it out")
  expect tab.count(css(".near-limit")) == 0
  wait_until_out(tab)
  expect advice(tab).starts_with("The dress is wearing")
  expect counts(tab).fallen == 0 and 301 <= counts(tab).attached <= 400
}

test "a deeper dip takes the notice away" {
  set_time_limit(180s)
  tab = open_bare_hanger()
  tab.click("Mirror left and right")
  draw(tab, (90, 14), (90, 50))
  tab.type("Depth", "94")
  tab.click("Hurry the salt")
  soak_until(tab, () => advice(tab) != all_clear, frame_rate: close_watch)
  expect advice(tab) == near_limit
  tab.type("Depth", "100")
  expect becomes_true(20s, () => advice(tab) == all_clear)
  expect tab.count(css(".near-limit")) == 0
  lift(tab)
  expect advice(tab).starts_with("The dress is wearing") and counts(tab).attached > 300
}

test "a hurried pattern gains salt in every frame but a pause's, and always has a verdict" {
  set_time_limit(180s)
  tab = open_page()
  tab.click(each("Ball gown", "Flapper", "Kimono"))
  tab.click("Hurry the salt")
  soak_until(tab, () => counts(tab).attached > 0, frame_rate: close_watch)
  var said = Text(all_clear)
  for _ in 0..8 {
    is_pausing = advice(tab) == near_limit and said != near_limit
    said = advice(tab)
    before = counts(tab).attached
    wait(if is_pausing { 3500ms } else { 250ms })
    expect counts(tab).attached > before
    now = advice(tab)
    expect now == all_clear or now == near_limit or now.starts_with("The orange part")
  }
}

fn open_flapper_at_its_limit(is_hurried: Bool) -> BrowserTab {
  tab = open_page()
  tab.click("Flapper")
  tab.type("Depth", "70")
  if is_hurried { tab.click("Hurry the salt") }
  soak_until(tab, () => advice(tab) != all_clear, frame_rate: close_watch)
  expect advice(tab) == near_limit
  tab
}

test "the flapper keeps its salt if it's lifted two seconds after the yellow notice" {
  set_time_limit(180s)
  tab = open_flapper_at_its_limit(each(true, false))
  noticed = counts(tab)
  wait(2s)
  lift(tab)
  expect advice(tab).starts_with("The dress is wearing")
  expect counts(tab) == noticed and noticed.fallen == 0
}

test "the flapper gathers salt again three seconds after the yellow notice, and turns orange" {
  set_time_limit(180s)
  tab = open_flapper_at_its_limit(each(true, false))
  noticed = counts(tab)
  wait(2900ms)
  expect counts(tab) == noticed
  wait(700ms)
  expect counts(tab).attached > noticed.attached
  expect becomes_true(10s, () => advice(tab).starts_with("The orange part"))
}

test "turning Hurry on during the pause doesn't shorten it" {
  set_time_limit(180s)
  tab = open_waxed_thread()
  soak_until(tab, () => advice(tab) != all_clear, frame_rate: close_watch)
  expect advice(tab) == near_limit
  noticed = counts(tab)
  wait(500ms)
  tab.click("Hurry the salt")
  wait(2400ms)
  expect counts(tab) == noticed
  wait(700ms)
  expect counts(tab).attached > noticed.attached
}

type Deed = look_on | turn_back | dip_shallow | flip_hurry

// Returns true if the notice wasn't showing at some point, and is now.
fn brings_up_notice(tab: BrowserTab, deed: Deed) -> Bool {
  match deed {
    :look_on | :flip_hurry => {}
    :turn_back => tab.press("l")
    :dip_shallow => {
      tab.type("Depth", "10")
      wait(500ms)
    }
  }

  was_showing = advice(tab) == near_limit
  match deed {
    :look_on => wait(125ms)
    :flip_hurry => tab.press("h")
    :turn_back => tab.press("l")
    :dip_shallow => {
      tab.type("Depth", "80")
      while advice(tab).starts_with("No bare thread") { wait(50ms) }
    }
  }

  advice(tab) == near_limit and not was_showing
}

test "however the notice comes up, no salt sticks for three seconds, and none would fall" {
  set_time_limit(600s)
  (specks, is_hurried) = each((295, true), (305, false))
  tab = open_page()
  stock(tab, 1, pendant_file(specks, "Drop"))
  hang_up(tab, "Drop")
  tab.type("Depth", "80")
  if is_hurried { tab.click("Hurry the salt") }
  soak_until(tab, () => advice(tab) != all_clear, frame_rate: close_watch)

  var rng = random.new(specks)
  var is_new = advice(tab) == near_limit, appearances = 0
  for _ in 0..16 {
    if is_new {
      appearances += 1
      noticed = counts(tab)
      for _ in 0..4 {
        wait(735ms)
        expect counts(tab) == noticed and advice(tab) == near_limit
      }

      // The next deed may come before the new salt has been weighed.
      wait(Duration.from_ms(rng.between(300, 800)))
    }

    is_new = brings_up_notice(tab, Deed.all[rng.below(Deed.all.size)])
  }

  expect appearances >= 2
}

test "a lift that's turned back doesn't bring back the notice for salt that's since grown too heavy" {
  set_time_limit(180s)
  tab = open_page()
  stock(tab, 1, pendant_file(400, "Drop"))
  hang_up(tab, "Drop")
  soak_until(tab, () => counts(tab).attached > 400, frame_rate: 20)
  expect advice(tab) == near_limit
  tab.press("l")
  always(() => advice(tab) != near_limit, () => tab.press("l"))
  expect advice(tab).starts_with("The orange part")
}
