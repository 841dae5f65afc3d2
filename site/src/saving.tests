// All of a browser's tabs share one saved drawing.
import test_tabs { wait }
import ./visitor { color, draw, is_thread, open_bare_hanger, open_page, wait_for_paint }

with test_tabs

fn draw_in_another_tab() {
  other = open_bare_hanger()
  draw(other, (105, 19), (140, 19))
  other.close()
}

test "undoing a dip in an old tab doesn't erase what's since been drawn in another" {
  set_time_limit(120s)
  tab = open_page()
  draw_in_another_tab()
  tab.click("Lower it in")
  tab.click("Lift it out")
  wait_for_paint()
  tab.click("Undo")
  tab.reload()
  wait(1s)
  expect is_thread(color(tab, 130, 19))
}

test "a stroke in an old tab says that it replaces another's drawing, and Undo brings that back" {
  set_time_limit(120s)
  notice = "That replaced a drawing from another tab. Undo brings it back."
  tab = open_page()
  draw(tab, (90, 14), (90, 30))
  expect not tab.is_visible(notice)
  draw_in_another_tab()
  draw(tab, (85, 13), (85, 30))
  tab.press("ctrl+z")
  wait_for_paint()
  expect is_thread(color(tab, 130, 19)) and tab.is_visible(notice)

  // This tab's own dress is one step further back.
  tab.press("ctrl+z")
  wait_for_paint()
  expect is_thread(color(tab, 90, 25)) and not is_thread(color(tab, 85, 25))
}
