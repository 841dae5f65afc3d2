// A double click or tap on something that closes a dialog or a message.
import test_tabs { BrowserTab, css, wait }
import ./visitor {
  card_names, color, draw, is_thread, keep_as, open_bare_hanger, open_gown_without_crescent,
  open_page, open_wardrobe, pixel, reloads_whole_gown, saved_drawing, start_keeping, toast,
}

with test_tabs

type Pointer = mouse | finger

fn middle_of(tab: BrowserTab, target: Str) -> (F64, F64) {
  box = tab.bounding_box(target)
  (box.x + box.width / 2.0, box.y + box.height / 2.0)
}

// Clicks whatever is at this spot of the window, even if that's outside a dialog.
fn click_at(tab: BrowserTab, pointer: Pointer, spot: (F64, F64)) {
  layers = [".confirm[open]", ".naming", "dialog[open]", "html"].map(selector => css(selector))
  front = layers.first_where(layer => tab.count(layer) > 0) else panic("there's always a page")
  corner = tab.bounding_box(front)
  (x, y) = (spot.0 - corner.x, spot.1 - corner.y)
  if pointer == :mouse {
    tab.point_at(front, x, y)
    tab.pointer_down()
    tab.pointer_up()
  } else {
    tab.finger_down(front, x, y)
    tab.finger_up()
  }
}

// A finger doesn't land on quite the same spot twice.
fn double_click_at(tab: BrowserTab, pointer: Pointer, spot: (F64, F64)) {
  click_at(tab, pointer, spot)
  wait(130ms)
  click_at(tab, pointer, if pointer == :mouse { spot } else { (spot.0 + 4.0, spot.1 - 3.0) })
}

fn double_click(tab: BrowserTab, pointer: Pointer, target: Str) {
  double_click_at(tab, pointer, middle_of(tab, target))
}

test "a double click on Hang it up doesn't snip the gown, but a click a second later does" {
  set_time_limit(180s)
  tab = open_page()
  for name in ["First", "Second"] { keep_as(tab, name) }
  tab.click("Snip")
  open_wardrobe(tab)
  spot = middle_of(tab, css(".kept:nth-child(2) .hang"))
  double_click_at(tab, :mouse, spot)
  hung = saved_drawing(tab)

  wait(1s)
  click_at(tab, :mouse, spot)
  expect saved_drawing(tab) != hung
  tab.click("Undo")
  expect saved_drawing(tab) == hung
  tab.click("Undo")
  expect tab.is_disabled("Undo")
  tab.click("Redo")
  expect reloads_whole_gown(tab)
}

test "a double click or tap on Keep it adds one card, and doesn't save a lift's collapse" {
  set_time_limit(240s)
  tab = open_gown_without_crescent()
  pointer = each(Pointer.mouse, :finger)

  // On a phone that's held sideways, the dress is always under the dialog.
  if pointer == :finger { tab.resize(844, 390) }
  start_keeping(tab)
  double_click(tab, pointer, "Keep it")
  expect toast(tab) == "“Dress 1” is kept in the wardrobe."
  expect saved_drawing(tab) is none

  tab.resize(1440, 940)
  expect reloads_whole_gown(tab)
  open_wardrobe(tab)
  expect card_names(tab) == ["Dress 1"]
}

test "a second click 12 pixels from the first is dropped, and one 13 pixels away is a stroke" {
  set_time_limit(120s)
  tab = open_bare_hanger()
  draw(tab, (90, 14), (90, 40))
  one_thread = saved_drawing(tab)
  start_keeping(tab)
  (x, y) = middle_of(tab, "Cancel")
  click_at(tab, :mouse, (x.round(), y))
  wait(130ms)
  distance = each(12.0, 13.0)
  click_at(tab, :mouse, (x.round() + distance, y))
  expect (saved_drawing(tab) == one_thread) == (distance == 12.0)

  // Undo takes back the click if it drew anything, and otherwise the thread.
  tab.click("Undo")
  expect (saved_drawing(tab) == one_thread) == (distance == 13.0)
}

// Each way to close a dialog or a message by a click.
type Exit =
  | keep_it
  | cancel_keep
  | outside_keep
  | close_help
  | outside_help
  | hang_it_up
  | close_wardrobe
  | outside_wardrobe
  | rename_it
  | cancel_rename
  | outside_rename
  | remove_it
  | cancel_remove
  | dismiss_toast
  | dismiss_notice

// Opens what it closes, and returns the spot to click.
fn approach(tab: BrowserTab, exit: Exit) -> (F64, F64) {
  match exit {
    :keep_it | :cancel_keep | :outside_keep => start_keeping(tab)
    :close_help | :outside_help => tab.click("How it works")
    :hang_it_up | :close_wardrobe | :outside_wardrobe => open_wardrobe(tab)
    :rename_it | :cancel_rename | :outside_rename | :remove_it | :cancel_remove => {
      open_wardrobe(tab)
      choice = if exit is :remove_it | :cancel_remove { "Remove" } else { "Rename" }
      tab.click(css(".kept:first-child button", text: choice))
    }
    :dismiss_toast => {
      start_keeping(tab)
      tab.click("Keep it")
    }
    :dismiss_notice => {
      tab.set_storage_full(true)
      tab.click("Flapper")
      tab.set_storage_full(false)
    }
  }

  wait(1s)
  middle_of(tab, match exit {
    :keep_it => "Keep it"
    :rename_it => "Rename it"
    :remove_it => "Remove it"
    :hang_it_up => css(".kept:nth-child(2) .hang")
    :cancel_keep | :cancel_rename | :cancel_remove => "Cancel"
    :close_help | :close_wardrobe => "Close"
    :dismiss_toast | :dismiss_notice => "Dismiss"
    :outside_keep | :outside_help | :outside_wardrobe | :outside_rename => return (720.0, 9.0)
  })
}

// What shows, what's saved, and whether the dress was touched at all.
fn outcome(tab: BrowserTab) -> (Text, Text?, Bool) {
  // A mouse that's left on a control would bring up its tooltip.
  tab.hover(css(if tab.count(css(".wardrobe")) > 0 { ".wardrobe > header h2" } else { "h1" }))
  wait(1s)
  (tab.screen(), saved_drawing(tab), tab.is_focused(css("#scene")))
}

test "whatever closes a dialog or a message, a double click or tap does just what one does" {
  set_time_limit(600s)
  pointer = each(Pointer.mouse, :finger)
  (once, twice) = (open_page(browser: "once"), open_page(browser: "twice"))
  for tab in [once, twice] {
    tab.set_frame_rate(1)
    for name in ["First", "Second"] { keep_as(tab, name) }
  }

  for exit in Exit.all {
    outcomes = [once, twice].map(tab => {
      spot = approach(tab, exit)
      if tab == once { click_at(tab, pointer, spot) } else { double_click_at(tab, pointer, spot) }
      found = outcome(tab)
      if tab.count(css(".wardrobe")) > 0 { tab.press("escape") }
      if tab.count(css(".toast")) > 0 { _ = toast(tab) }
      found
    })

    expect (exit, outcomes[1]) == (exit, outcomes[0])
  }
}

test "a double click or tap outside a dialog does nothing to whichever control is beneath" {
  set_time_limit(600s)
  pointer = each(Pointer.mouse, :finger)
  tab = open_page()
  tab.set_frame_rate(1)
  tab.click("Kimono")
  before = (outcome(tab), tab.value("Depth"))
  for box in tab.bounding_boxes(css(".panel button, .panel input")) {
    tab.press_in("How it works", "enter")
    double_click_at(tab, pointer, (box.x + box.width / 2.0, box.y + box.height / 2.0))
    expect (outcome(tab), tab.value("Depth")) == before and tab.is_focused("How it works")
  }
}

test "a stroke elsewhere needn't wait after a dialog closes, and quick dabs on one spot all count" {
  set_time_limit(120s)
  tab = open_page()
  tab.click("How it works")
  click_at(tab, :mouse, (720.0, 9.0))
  draw(tab, (108, 20), (140, 20))
  expect is_thread(color(tab, 130, 20))

  double_click_at(tab, :finger, pixel(140, 60))
  for _ in 0..3 { tab.click("Undo") }
  expect tab.is_disabled("Undo")
}
