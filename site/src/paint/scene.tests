import test_tabs { BrowserTab, TestColor, css, wait }
import ../visitor {
  color, counts, dip_for, draw, is_salt, lift, open_bare_hanger, open_page, pixel, soak_for,
  wait_for_paint, wait_until_settled,
}

with test_tabs

fn colors_down(tab: BrowserTab, column: Int, top: Int, bottom: Int) -> List<TestColor> {
  List.filled_by(bottom - top + 1, i => color(tab, column, top + i))
}

fn colors_across(tab: BrowserTab, row: Int, left: Int, right: Int) -> List<TestColor> {
  List.filled_by(right - left + 1, i => color(tab, left + i, row))
}

// Whether any of these pixels changes in the next two seconds.
fn is_moving(look: fn() -> List<TestColor>) -> Bool {
  first = look()
  for _ in 0..4 {
    wait(500ms)
    if look() != first { return true }
  }

  false
}

test "dry salt glitters, unless motion is reduced, and bare thread doesn't" {
  set_time_limit(180s)
  tab = open_bare_hanger()
  draw(tab, (90, 14), (90, 170))
  expect not is_moving(() => colors_down(tab, 90, 110, 169))

  tab.click("Hurry the salt")
  dip_for(tab, 4s)
  wait_until_settled()
  expect is_salt(color(tab, 90, 140)) and is_moving(() => colors_down(tab, 90, 110, 169))
  tab.set_reduced_motion(true)
  wait_for_paint()
  expect not is_moving(() => colors_down(tab, 90, 110, 169))
}

// Drops are few and thin, and fall along the left edges of cells.
fn under_the_hem(tab: BrowserTab) -> List<TestColor> {
  centers = [169, 174, 179].flat_map(row => List.filled_by(120, i => pixel(20 + i, row)))
  centers.map(((x, y)) => tab.color_at(css("canvas"), x - 2.0, y))
}

test "a lifted dress drips for a while" {
  set_time_limit(180s)
  tab = open_page()

  // This stills the sky and the glitter.
  tab.set_reduced_motion(true)
  dip_for(tab, 4s)
  just_out = under_the_hem(tab)
  wait_until_settled()
  dry = under_the_hem(tab)
  wait(500ms)
  expect just_out != dry and under_the_hem(tab) == dry
}

test "fallen salt lies on the lake's bed" {
  set_time_limit(180s)
  tab = open_bare_hanger()
  draw(tab, (120, 40), (120, 190))
  soak_for(tab, 5s)
  expect not colors_across(tab, 220, 70, 90).any(it => it.r > 100)
  lift(tab)
  wait_until_settled()
  expect counts(tab).fallen > 0
  soak_for(tab, 5s)
  expect colors_across(tab, 220, 70, 90).count(it => it.r > 100) > 10
}
