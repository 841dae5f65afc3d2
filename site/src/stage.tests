// Drawing on the canvas, by mouse, finger or keyboard.
import test_tabs { BrowserTab, css, wait }
import ./cell { Crystal }
import ./grid { column_of, places_where, row_of }
import ./patterns { Pattern }
import ./sample_files { dress_text }
import ./tool { Tool }
import ./visitor {
  Counts, advice, color, counts, dip_for, draw, hang_up, hint, is_loose, is_thread, is_wax, lift,
  open_bare_hanger, open_page, pixel, point, reload, saved_drawing, start_stroke, stock,
  wait_for_paint,
}

with test_tabs

test "thread appears under the pointer, and on the other side while that's mirrored" {
  tab = open_bare_hanger()
  draw(tab, (90, 14), (90, 80))
  tab.click("Mirror left and right")
  draw(tab, (100, 17), (100, 80))
  expect is_thread(color(tab, 90, 50)) and is_thread(color(tab, 69, 50))
  expect is_thread(color(tab, 100, 50)) and not is_thread(color(tab, 59, 50))
  expect not is_thread(color(tab, 90, 85))
}

test "a near miss is tied on, and a thread that's further off is gray until it's joined" {
  tab = open_bare_hanger()
  expect advice(tab) == "The hanger is bare. Draw a thread down from it."
  draw(tab, (90, 18), (90, 40))
  expect advice(tab) == "Add threads of your own, or lower it in as it is."
  draw(tab, (90, 60), (90, 90))
  expect advice(tab).contains("aren't tied on") and is_loose(color(tab, 90, 75))
  draw(tab, (90, 43), (90, 57))
  expect advice(tab).starts_with("Add threads") and is_thread(color(tab, 90, 75))
}

test "a thread can hang from the hanger's hook" {
  tab = open_bare_hanger()
  draw(tab, (82, 3), (130, 3))
  expect advice(tab).starts_with("Add threads") and is_thread(color(tab, 110, 3))
}

test "a drape sags by a quarter of its width" {
  tab = open_bare_hanger()
  tab.click("Drape")
  draw(tab, (100, 60), (140, 60))
  expect is_loose(color(tab, 120, 70)) and not is_loose(color(tab, 120, 60))
}

test "wax coats only the stretch that's brushed" {
  tab = open_bare_hanger()
  draw(tab, (90, 14), (90, 100))
  tab.click("Wax")
  draw(tab, (91, 40), (91, 60))
  expect is_wax(color(tab, 90, 50)) and is_wax(color(tab, 69, 50))
  expect is_thread(color(tab, 90, 35)) and is_thread(color(tab, 90, 65))
}

test "Snip and Wax say why salt is left alone, until the next stroke or change of tool" {
  set_time_limit(120s)
  tab = open_bare_hanger()
  tab.click("Mirror left and right")
  draw(tab, (90, 14), (90, 190))
  tab.type("Depth", "30")
  dip_for(tab, 3s)
  draw(tab, (80, 150), (100, 150))
  expect hint(tab) == Tool.thread.hint

  for (tool, words) in [
    (Tool.wax, "Wax doesn't take on salted thread."),
    (Tool.snip, "Scissors don't cut salt."),
  ] {
    tab.click(tool.label)
    expect hint(tab) == tool.hint
    draw(tab, (70, 185), (110, 185))
    tab.click(tool.label)
    expect hint(tab) == words
    draw(tab, (30, 60), (30, 70))
    expect hint(tab) == tool.hint

    // Only the mirrored brush passes over salt here.
    tab.press("m")
    draw(tab, (60, 170), (75, 170))
    expect hint(tab) == words
    tab.press("m")
  }

  start_stroke(tab, (70, 160), (75, 160))
  tab.press("w")
  point(tab, 110, 160)
  tab.pointer_up()
  expect hint(tab) == Tool.wax.hint
}

test "lowering the dress ends a stroke, and nothing can be drawn until it's out" {
  set_time_limit(120s)
  tab = open_bare_hanger()
  tab.type("Depth", "10")
  start_stroke(tab, (90, 14), (90, 40))
  tab.press_in("Lower it in", "enter")
  point(tab, 90, 80)
  tab.pointer_up()
  draw(tab, (100, 17), (100, 80))
  expect is_thread(color(tab, 90, 30))
  expect not is_thread(color(tab, 90, 60)) and not is_thread(color(tab, 100, 60))
  expect tab.is_disabled("Undo") and tab.is_disabled("Kimono")
  expect tab.is_visible("Lift the dress out to work on it.")
  lift(tab)
  expect tab.is_enabled("Undo") and tab.is_enabled("Kimono")
}

test "a second finger doesn't draw, and an interrupted touch leaves nothing" {
  tab = open_bare_hanger()
  canvas = css("canvas")
  tab.finger_down(canvas, pixel(90, 14).0, pixel(90, 14).1)
  tab.finger_down(canvas, pixel(100, 17).0, pixel(100, 17).1, finger: 2)
  tab.finger_move(canvas, pixel(100, 80).0, pixel(100, 80).1, finger: 2)
  tab.finger_up(finger: 2)
  tab.finger_move(canvas, pixel(90, 80).0, pixel(90, 80).1)
  wait_for_paint()
  expect is_thread(color(tab, 90, 50)) and not is_thread(color(tab, 100, 50))
  tab.cancel_touch()
  wait_for_paint()
  expect not is_thread(color(tab, 90, 50))
}

test "Escape or Undo in the middle of a stroke takes back just that stroke" {
  tab = open_bare_hanger()
  draw(tab, (100, 17), (100, 80))
  start_stroke(tab, (90, 14), (90, 60))
  tab.press(each("escape", "ctrl+z"))
  point(tab, 90, 90)
  tab.pointer_up()
  wait_for_paint()
  expect is_thread(color(tab, 100, 50))
  expect not is_thread(color(tab, 90, 50)) and not is_loose(color(tab, 90, 75))
}

test "a stroke ends when the pointer is let go over a panel" {
  tab = open_bare_hanger()
  tab.click("Mirror left and right")
  start_stroke(tab, (90, 14), (90, 40))
  tab.point_at(css(".ledger"), 5.0, 5.0)
  tab.pointer_up()
  point(tab, 60, 100)
  point(tab, 60, 160)
  wait_for_paint()
  expect is_thread(color(tab, 90, 30)) and not is_thread(color(tab, 60, 130))
}

test "a thread can be drawn from the hanger with only a keyboard" {
  tab = open_bare_hanger()
  tab.reload()
  for key in ["tab", "space", "shift+down", "shift+down", "shift+right", "space", "shift+down"] {
    tab.press(key)
  }

  wait(1s)
  expect is_thread(color(tab, 90, 20)) and is_thread(color(tab, 94, 24))
  expect not is_thread(color(tab, 95, 27))
}

// The gown with one row of it frosted, so that every tool has work to do there.
fn open_frosted_gown(row: Int) -> BrowserTab {
  var dress = Pattern.gown.sketch().to_dress()
  for place in places_where(place => row_of(place) == row and dress.can_grow(place)) {
    expect dress.grow(place, Crystal { left: column_of(place), top: row, size: 1 })
  }

  tab = open_page()
  stock(tab, 1, dress_text("Gown", dress))
  hang_up(tab, "Gown")
  tab
}

fn drawing_and_counts(tab: BrowserTab) -> (Text?, Counts) { (saved_drawing(tab), counts(tab)) }

test "every tool does the same by keyboard as by mouse" {
  set_time_limit(120s)
  tab = open_frosted_gown(30)
  for tool in Tool.all {
    tab.press_in(tool.label, "enter")
    start_stroke(tab, (90, 30), (105, 30))
    point(tab, 105, 32)
    tab.pointer_up()
    by_mouse = drawing_and_counts(tab)
    tab.press("ctrl+z")
    expect drawing_and_counts(tab) != by_mouse

    // The keys carry on from where the mouse is.
    for key in ["up", "up", "shift+left", "shift+left", "shift+left", "space"] { tab.press(key) }
    for key in ["shift+right", "shift+right", "shift+right", "down", "down", "enter"] {
      tab.press(key)
    }

    expect drawing_and_counts(tab) == by_mouse
    tab.press("ctrl+z")
  }
}

test "a stroke by keyboard is kept however it's left, unless that's by Escape" {
  set_time_limit(120s)
  tab = open_bare_hanger()
  tab.press_in(css("canvas"), "space")
  for _ in 0..3 { tab.press("shift+down") }
  way = each("tab", "mouse", "reload", "escape")
  match way {
    "mouse" => draw(tab, (100, 17), (100, 40))
    "reload" => tab.reload()
    else => tab.press(way)
  }

  is_saved = (saved_drawing(tab) else "").contains(`{"x":724,"y":200}`)
  expect is_saved == (way != "escape")
}

test "the keys show a ring, stop at the frame's edge, and aren't led off by the mouse" {
  set_time_limit(120s)
  tab = open_bare_hanger()
  reload(tab)
  unmarked = color(tab, 90, 15)
  tab.press("tab")
  wait_for_paint()
  expect color(tab, 90, 15).b > unmarked.b + 50

  tab.press("space")
  point(tab, 120, 100)
  for _ in 0..16 { tab.press("shift+right") }
  for key in ["left", "shift+down", "shift+down", "space"] { tab.press(key) }
  wait_for_paint()
  expect is_thread(color(tab, 130, 14)) and is_thread(color(tab, 158, 19))
}
