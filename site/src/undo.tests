// What counts as a step of Undo, and when one can be taken.
import test_tabs
import ./visitor {
  color, counts, draw, is_loose, is_wax, open_bare_hanger, open_page, soak_for, start_stroke,
  wait_for_paint,
}

with test_tabs

test "undo and redo go a stroke at a time, and skip one that did nothing" {
  tab = open_page()
  expect tab.is_disabled("Undo")
  draw(tab, (130, 40), (130, 60))
  tab.click("Snip")
  draw(tab, (150, 40), (150, 60))
  expect is_loose(color(tab, 130, 50))
  tab.click("Undo")
  wait_for_paint()
  expect tab.is_disabled("Undo") and not is_loose(color(tab, 130, 50))
  tab.click("Redo")
  wait_for_paint()
  expect tab.is_disabled("Redo") and is_loose(color(tab, 130, 50))
}

test "Undo goes back 40 steps and no further, and a new stroke leaves nothing to redo" {
  set_time_limit(300s)
  tab = open_bare_hanger()
  rows = List.filled_by(42, stroke => 30 + 4 * stroke)
  for row in rows {
    start_stroke(tab, (120, row), (125, row))
    tab.pointer_up()
  }

  for _ in 0..40 { tab.click("Undo") }
  expect tab.is_disabled("Undo")

  wait_for_paint()
  expect rows.filter(row => is_loose(color(tab, 122, row))) == [30, 34]

  tab.click("Redo")
  expect tab.is_enabled("Redo")
  draw(tab, (90, 14), (90, 40))
  expect tab.is_disabled("Redo")
}

test "a dress that's replaced by mistake can be brought back" {
  tab = open_bare_hanger()
  wait_for_paint()
  expect not is_wax(color(tab, 146, 162))
  tab.click("Undo")
  wait_for_paint()
  expect is_wax(color(tab, 146, 162))
}

test "the key for Undo does nothing while the dress is wet" {
  set_time_limit(120s)
  tab = open_page()
  soak_for(tab, 2s)
  tab.click("Lift it out")
  rising = counts(tab)
  tab.press("ctrl+z")
  expect rising.attached > 0 and counts(tab) == rising
}
