// A double click or tap on something that closes a dialog or a message.
import test_tabs { BrowserTab, becomes_true, css, role, wait }
import ./visitor {
  card_names, color, draw, is_thread, keep_as, open_gown_without_crescent, open_page, open_wardrobe,
  reloads_whole_gown, start_keeping, toast,
}

with test_tabs

type Pointer = mouse | finger

fn middle_of(tab: BrowserTab, target: Str) -> (F64, F64) {
  box = tab.bounding_box(target)
  (box.x + box.width / 2.0, box.y + box.height / 2.0)
}

// Clicks whatever is at this spot of the window, even if that's outside a dialog.
fn click_at(tab: BrowserTab, pointer: Pointer, spot: (F64, F64)) {
  layers = [".confirm[open]", ".naming", "dialog[open]", "html"].map(selector => css(selector))
  front = layers.first_where(layer => tab.count(layer) > 0) else panic("there's always a page")
  corner = tab.bounding_box(front)
  (x, y) = (spot.0 - corner.x, spot.1 - corner.y)
  if pointer == :mouse {
    tab.point_at(front, x, y)
    tab.pointer_down()
    tab.pointer_up()
  } else {
    tab.finger_down(front, x, y)
    tab.finger_up()
  }
}

// A finger doesn't land on quite the same spot twice.
fn double_click_at(tab: BrowserTab, pointer: Pointer, spot: (F64, F64)) {
  click_at(tab, pointer, spot)
  wait(130ms)
  click_at(tab, pointer, if pointer == :mouse { spot } else { (spot.0 + 4.0, spot.1 - 3.0) })
}

fn double_click(tab: BrowserTab, pointer: Pointer, target: Str) {
  double_click_at(tab, pointer, middle_of(tab, target))
}

test "a double click on Hang it up doesn't snip the gown, but a click a second later does" {
  set_time_limit(180s)
  tab = open_page()
  for name in ["First", "Second"] { keep_as(tab, name) }
  tab.click("Snip")
  open_wardrobe(tab)
  spot = middle_of(tab, css(".kept:nth-child(2) .hang"))
  double_click_at(tab, :mouse, spot)
  hung = tab.stored(:local, "sketch")

  wait(1s)
  click_at(tab, :mouse, spot)
  expect tab.stored(:local, "sketch") != hung
  tab.click("Undo")
  expect tab.stored(:local, "sketch") == hung
  tab.click("Undo")
  expect tab.is_disabled("Undo")
  tab.click("Redo")
  expect reloads_whole_gown(tab)
}

test "a double click or tap on Keep it adds one card, and doesn't save a lift's collapse" {
  set_time_limit(240s)
  tab = open_gown_without_crescent()
  pointer = each(Pointer.mouse, :finger)

  // On a phone that's held sideways, the dress is always under the dialog.
  if pointer == :finger { tab.resize(844, 390) }
  start_keeping(tab)
  double_click(tab, pointer, "Keep it")
  expect toast(tab) == "“Dress 1” is kept in the wardrobe."
  expect tab.stored(:local, "sketch") is none

  tab.resize(1440, 940)
  expect reloads_whole_gown(tab)
  open_wardrobe(tab)
  expect card_names(tab) == ["Dress 1"]
}
