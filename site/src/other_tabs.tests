// All of a browser's tabs share one saved drawing.
import test_tabs { BrowserTab, css }
import ./sample_files { pendant_file }
import ./visitor {
  color, dip_for, draw, hang_up, is_thread, open_bare_hanger, open_page, other_tab_notice, reload,
  save_from_another_tab, saved_drawing, start_stroke, stock, wait_for_paint,
}

with test_tabs

fn draw_in_another_tab() {
  other = open_bare_hanger()
  draw(other, (105, 19), (140, 19))
  other.close()
}

test "the latest edit in any tab is the one that's kept" {
  set_time_limit(120s)
  (first, second) = (open_bare_hanger(), open_page())
  draw(second, (100, 17), (100, 100))
  draw(first, (90, 14), (90, 100))
  expect is_thread(color(second, 100, 80))
  reload(second)
  expect is_thread(color(second, 90, 80)) and not is_thread(color(second, 100, 80))
}

test "undoing a dip in an old tab doesn't erase what's since been drawn in another" {
  set_time_limit(120s)
  tab = open_page()
  draw_in_another_tab()
  dip_for(tab, 0s)
  tab.click("Undo")
  reload(tab)
  expect is_thread(color(tab, 130, 19))
}

test "a stroke in an old tab says that it replaces another's drawing, and Undo brings that back" {
  set_time_limit(120s)
  tab = open_page()
  draw(tab, (90, 14), (90, 30))
  expect not tab.is_visible(other_tab_notice)
  draw_in_another_tab()
  draw(tab, (85, 13), (85, 30))
  tab.press("ctrl+z")
  wait_for_paint()
  expect is_thread(color(tab, 130, 19)) and tab.is_visible(other_tab_notice)

  // This tab's own dress is one step further back.
  tab.press("ctrl+z")
  wait_for_paint()
  expect is_thread(color(tab, 90, 25)) and not is_thread(color(tab, 85, 25))

  tab.resize(360, 640)
  wait_for_paint()
  expect not tab.bounding_box(css("[data-kind=warning]")).overlaps(tab.bounding_box("Lower it in"))
}

test "hanging up a dress takes the same care of another tab's drawing as a pattern does" {
  set_time_limit(120s)
  tab = open_page()
  stock(tab, 1, pendant_file(10, "Drop"))
  theirs = save_from_another_tab(tab)
  hang_up(tab, "Drop")
  expect tab.is_visible(other_tab_notice)
  expect saved_drawing(tab) != theirs
  tab.click("Undo")
  expect saved_drawing(tab) == theirs
}

type Deed = stroke | pattern | dip | undo | redo

// Each `turn` puts its stroke in a new place.
fn act(tab: BrowserTab, deed: Deed, turn: Int) {
  match deed {
    :stroke => {
      start_stroke(tab, (90, 30 + turn), (95, 30 + turn))
      tab.pointer_up()
    }
    :pattern => tab.click("Bare hanger")
    :dip => dip_for(tab, 0s)
    :undo => tab.press("ctrl+z")
    :redo => tab.press("ctrl+shift+z")
  }
}

test "whatever is done before and after another tab saves, its drawing is at most one Undo away" {
  set_time_limit(300s)
  tab = open_bare_hanger()

  is_heard = each(true, false)
  var turn = 0
  for earlier in Deed.all {
    for later in Deed.all {
      turn += 2
      act(tab, earlier, turn)
      theirs = save_from_another_tab(tab, turn: turn, is_heard: is_heard)
      act(tab, later, turn + 1)
      if later is :stroke | :pattern {
        expect saved_drawing(tab) != theirs
        tab.press("ctrl+z")
      }

      expect saved_drawing(tab) == theirs
    }
  }
}
