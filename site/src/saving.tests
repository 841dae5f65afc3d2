// All of a browser's tabs share one saved drawing.
import test_tabs { BrowserTab, css }
import ./visitor {
  color, dip_for, draw, is_thread, open_bare_hanger, open_page, reload, save_from_another_tab,
  saved_drawing, start_stroke, wait_for_paint,
}

with test_tabs

const notice = "That replaced a drawing from another tab. Undo brings it back."

fn draw_in_another_tab() {
  other = open_bare_hanger()
  draw(other, (105, 19), (140, 19))
  other.close()
}

test "undoing a dip in an old tab doesn't erase what's since been drawn in another" {
  set_time_limit(120s)
  tab = open_page()
  draw_in_another_tab()
  dip_for(tab, 0s)
  tab.click("Undo")
  reload(tab)
  expect is_thread(color(tab, 130, 19))
}

test "a stroke in an old tab says that it replaces another's drawing, and Undo brings that back" {
  set_time_limit(120s)
  tab = open_page()
  draw(tab, (90, 14), (90, 30))
  expect not tab.is_visible(notice)
  draw_in_another_tab()
  draw(tab, (85, 13), (85, 30))
  tab.press("ctrl+z")
  wait_for_paint()
  expect is_thread(color(tab, 130, 19)) and tab.is_visible(notice)

  // This tab's own dress is one step further back.
  tab.press("ctrl+z")
  wait_for_paint()
  expect is_thread(color(tab, 90, 25)) and not is_thread(color(tab, 85, 25))

  tab.resize(360, 640)
  wait_for_paint()
  expect not tab.bounding_box(css("[data-kind=warning]")).overlaps(tab.bounding_box("Lower it in"))
}

test "a save that fails is reported, isn't taken for another tab's, and is made up for by the next" {
  set_time_limit(120s)
  tab = open_bare_hanger()
  tab.set_storage_full(true)
  for column in [85, 90, 95] { draw(tab, (column, 14), (column, 60)) }
  expect tab.is_visible("Your changes couldn't be saved on this device.")
  expect not tab.is_visible(notice)

  tab.set_storage_full(false)
  tab.press("ctrl+z")
  reload(tab)
  expect is_thread(color(tab, 90, 40)) and not is_thread(color(tab, 95, 40))
}

type Deed = stroke | pattern | dip | undo | redo

// Each `turn` puts its stroke in a new place.
fn act(tab: BrowserTab, deed: Deed, turn: Int) {
  match deed {
    :stroke => {
      start_stroke(tab, (90, 30 + turn), (95, 30 + turn))
      tab.pointer_up()
    }
    :pattern => tab.click("Bare hanger")
    :dip => dip_for(tab, 0s)
    :undo => tab.press("ctrl+z")
    :redo => tab.press("ctrl+shift+z")
  }
}

test "whatever is done before and after another tab saves, its drawing is at most one Undo away" {
  set_time_limit(300s)
  tab = open_bare_hanger()

  is_heard = each(true, false)
  var turn = 0
  for earlier in Deed.all {
    for later in Deed.all {
      turn += 2
      act(tab, earlier, turn)
      theirs = save_from_another_tab(tab, turn: turn, is_heard: is_heard)
      act(tab, later, turn + 1)
      if later is :stroke | :pattern {
        expect saved_drawing(tab) != theirs
        tab.press("ctrl+z")
      }

      expect saved_drawing(tab) == theirs
    }
  }
}
