import test_tabs { BrowserTab, TestColor, css, wait }
import ../visitor {
  color, counts, draw, is_salt, open_bare_hanger, open_page, pixel, wait_for_paint,
}

with test_tabs

fn colors_down(tab: BrowserTab, column: Int, top: Int, bottom: Int) -> List<TestColor> {
  List.filled_by(bottom - top + 1, i => color(tab, column, top + i))
}

fn colors_across(tab: BrowserTab, row: Int, left: Int, right: Int) -> List<TestColor> {
  List.filled_by(right - left + 1, i => color(tab, left + i, row))
}

// Whether any of these pixels changes in the next two seconds.
fn is_moving(look: fn() -> List<TestColor>) -> Bool {
  first = look()
  for _ in 0..4 {
    wait(500ms)
    if look() != first { return true }
  }

  false
}

fn dip(tab: BrowserTab, time: Duration) {
  tab.click("Lower it in")
  wait(time)
  tab.click("Lift it out")
  for _ in 0..20 {
    if tab.is_enabled("Undo") { return }
    wait(250ms)
  }

  panic("the dress should be out by now")
}

test "dry salt glitters, unless motion is reduced, and bare thread doesn't" {
  set_time_limit(180s)
  tab = open_bare_hanger()
  draw(tab, (90, 14), (90, 170))
  expect not is_moving(() => colors_down(tab, 90, 110, 169))

  tab.click("Hurry the salt")
  dip(tab, 4s)

  // By now it has stopped dripping.
  wait(6s)
  expect is_salt(color(tab, 90, 140)) and is_moving(() => colors_down(tab, 90, 110, 169))
  tab.set_reduced_motion(true)
  wait_for_paint()
  expect not is_moving(() => colors_down(tab, 90, 110, 169))
}

// Drops are few and thin, and fall along the left edges of cells.
fn under_the_hem(tab: BrowserTab) -> List<TestColor> {
  centers = [169, 174, 179].flat_map(row => List.filled_by(120, i => pixel(20 + i, row)))
  centers.map(((x, y)) => tab.color_at(css("canvas"), x - 2.0, y))
}

test "a lifted dress drips for a while" {
  set_time_limit(180s)
  tab = open_page()

  // This stills the sky and the glitter.
  tab.set_reduced_motion(true)
  dip(tab, 4s)
  just_out = under_the_hem(tab)
  wait(6s)
  dry = under_the_hem(tab)
  wait(500ms)
  expect just_out != dry and under_the_hem(tab) == dry
}

test "fallen salt lies on the lake's bed" {
  set_time_limit(180s)
  tab = open_bare_hanger()
  draw(tab, (120, 40), (120, 190))
  tab.click("Lower it in")
  wait(5s)
  expect not colors_across(tab, 220, 70, 90).any(it => it.r > 100)
  tab.click("Lift it out")
  wait(4s)
  expect counts(tab).fallen > 0
  tab.click("Lower it in")
  wait(5s)
  expect colors_across(tab, 220, 70, 90).count(it => it.r > 100) > 10
}
