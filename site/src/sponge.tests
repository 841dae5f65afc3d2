// The sponge, as someone uses it on the page.
import test_tabs { BrowserTab, TestColor, becomes_true, css, wait }
import ./sample_files { heavy_files }
import ./visitor {
  Counts, advice, color, counts, draw, hang_up, hint, is_salt, is_thread, is_wax, keep_as, lift,
  open_page, open_slab, open_wardrobe, pixel, point, save_first_card, save_from_another_tab,
  saved_drawing, start_stroke, stock, wait_for_paint,
}

with test_tabs

const whole = Counts { dissolved: 9750, attached: 200, fallen: 50 }
const trimmed = Counts { dissolved: 9780, attached: 170, fallen: 50 }

// The middle of a cell can miss a thread that runs along its side, or fall on a crystal's shaded
// edge.
fn color_above_middle(tab: BrowserTab, column: Int, row: Int) -> TestColor {
  (x, y) = pixel(column, row)
  tab.color_at(css("canvas"), x - 1.0, y - 2.0)
}

// How many specks show in each of rows 77 to 80.
fn hem(tab: BrowserTab) -> List<Int> {
  wait_for_paint()
  [77, 78, 79, 80].map(row => {
    List.filled_by(10, i => color_above_middle(tab, 80 + i, row)).count(is_salt)
  })
}

fn is_whole(tab: BrowserTab) -> Bool { counts(tab) == whole and hem(tab) == [10, 10, 10, 10] }

fn is_trimmed(tab: BrowserTab) -> Bool { counts(tab) == trimmed and hem(tab) == [10, 0, 0, 0] }

fn trim_hem(tab: BrowserTab) { draw(tab, (75, 80), (95, 80)) }

test "salt dissolves as the sponge passes, in one step of Undo, and the kept copy stays whole" {
  set_time_limit(120s)
  tab = open_slab()
  expect is_whole(tab)
  start_stroke(tab, (75, 80), (95, 80))
  expect is_trimmed(tab)
  tab.pointer_up()
  expect is_trimmed(tab)
  tab.click("Undo")
  expect is_whole(tab)
  tab.click("Redo")
  expect is_trimmed(tab)
  open_wardrobe(tab)
  expect tab.texts(css(".kept hgroup")) == ["Slab 200 specks"]
}

test "a stroke that meets no salt changes nothing, and isn't a step of Undo" {
  set_time_limit(120s)
  tab = open_slab()
  saved = saved_drawing(tab)
  draw(tab, (65, 80), (75, 80))
  draw(tab, (80, 30), (80, 40))
  expect is_whole(tab) and is_wax(color_above_middle(tab, 80, 35))
  expect saved_drawing(tab) == saved
  tab.click("Undo")
  wait_for_paint()
  expect counts(tab).dissolved == 10_000 and is_wax(color(tab, 146, 162))
  expect tab.is_disabled("Undo")
}

test "the sponge follows Mirror" {
  set_time_limit(120s)
  tab = open_slab()
  tab.click("Mirror left and right")
  draw(tab, (65, 80), (79, 80))
  expect is_trimmed(tab)
}

test "Escape puts back every speck" {
  set_time_limit(120s)
  tab = open_slab()
  start_stroke(tab, (75, 80), (95, 80))
  expect is_trimmed(tab)
  tab.press("escape")
  expect is_whole(tab)
  tab.pointer_up()
  expect is_whole(tab)
}

test "thread that lay behind the salt shows again, and takes wax" {
  set_time_limit(120s)
  tab = open_slab()
  tab.click("Thread")
  draw(tab, (80, 60), (80, 90))
  tab.click("Sponge")
  trim_hem(tab)
  expect counts(tab) == trimmed

  // Row 78 is against the salt that's left, and so is frosted.
  expect color(tab, 80, 78).r > color(tab, 80, 78).g + 15
  for row in 79..=90 { expect is_thread(color_above_middle(tab, 80, row)) }
  expect advice(tab) == "The dress is wearing 170 specks. Add to it, or dip it again."

  tab.click("Wax")
  draw(tab, (80, 80), (80, 85))
  expect is_wax(color(tab, 80, 80))
}

test "E picks the sponge, which works by keyboard, and only while the dress is all the way out" {
  set_time_limit(120s)
  tab = open_slab()
  tab.click("Thread")
  tab.press("e")
  expect tab.attribute("Sponge", "aria-pressed") == "true"
  expect hint(tab) == "Rub salt away, and it dissolves back into the lake."

  point(tab, 75, 80)
  tab.press_in(css("canvas"), "space")
  for _ in 0..4 { tab.press("shift+right") }
  tab.press("space")
  expect is_trimmed(tab) and hint(tab) == "Rub salt away, and it dissolves back into the lake."

  tab.type("Depth", "50")
  for button in ["Lower it in", "Lift it out"] {
    tab.click(button)
    start_stroke(tab, (75, 70), (95, 70))
    tab.pointer_up()
    expect tab.is_disabled("Sponge") and counts(tab) == trimmed
    wait(2s)
  }

  expect becomes_true(5s, () => tab.is_enabled("Sponge"))
}

test "the sponge works by touch, and an interrupted touch puts the salt back" {
  set_time_limit(120s)
  tab = open_slab()
  for is_interrupted in [true, false] {
    tab.finger_down(css("canvas"), pixel(75, 80).0, pixel(75, 80).1)
    tab.finger_move(css("canvas"), pixel(95, 80).0, pixel(95, 80).1)
    if is_interrupted { tab.cancel_touch() } else { tab.finger_up() }
    expect if is_interrupted { is_whole(tab) } else { is_trimmed(tab) }
  }
}

test "a lake that had no salt left has some to give after a stroke of the sponge" {
  set_time_limit(120s)
  tab = open_slab(fallen: 9800)
  tab.click("Lower it in")
  expect advice(tab).starts_with("The lake has no salt left to give.")
  lift(tab)

  trim_hem(tab)
  expect counts(tab) == Counts { dissolved: 30, attached: 170, fallen: 9800 }
  tab.click("Lower it in")
  for _ in 0..4 {
    expect advice(tab).starts_with("Salt is settling.")
    wait(500ms)
  }
}

test "what the sponge sets loose falls at the release, and the rest can be kept, or all undone" {
  set_time_limit(120s)
  tab = open_slab()
  start_stroke(tab, (75, 70), (95, 70))
  expect counts(tab) == Counts { dissolved: 9800, attached: 150, fallen: 50 }
  tab.pointer_up()
  parted = Counts { dissolved: 9800, attached: 70, fallen: 130 }
  expect counts(tab) == parted and advice(tab) == "The dress lost 80 specks, and kept 70."
  wait(2s)
  expect hem(tab) == [0, 0, 0, 0]
  keep_as(tab, "Stub")

  tab.click("Undo")
  expect is_whole(tab)
  tab.reload()
  hang_up(tab, "Stub")
  expect counts(tab) == parted
}

// Whether the top of a ring as wide as the sponge's shows around this cell.
fn has_ring(tab: BrowserTab, column: Int, row: Int) -> Bool {
  wait_for_paint()
  (x, y) = pixel(column, row)
  tab.color_at(css("canvas"), x, y - 11.0).g > 100
}

test "the ring shows just where a stroke is wiping, whichever keys are pressed on the way" {
  set_time_limit(120s)
  tab = open_slab()
  point(tab, 60, 80)
  expect has_ring(tab, 60, 80)
  tab.pointer_down()
  for key in ["m", "t"] { tab.press(key) }
  point(tab, 65, 80)
  expect has_ring(tab, 65, 80) and not has_ring(tab, 94, 80)
  tab.pointer_up()
  tab.press("e")
  expect has_ring(tab, 94, 80)

  // Nor does the mouse lead it away from a stroke that's made with the keys.
  tab.press_in(css("canvas"), "space")
  point(tab, 40, 40)
  expect has_ring(tab, 65, 80) and not has_ring(tab, 40, 40)
}

test "one Undo brings back every cell of the heaviest dress, after a stroke that brings it down" {
  set_time_limit(180s)
  tab = open_page()
  heavy = heavy_files(["Heavy"])[0]
  stock(tab, 1, heavy)
  hang_up(tab, "Heavy")
  tab.click("Sponge")
  start_stroke(tab, (0, 30), (80, 30))
  for row in 60..200 by 30 {
    point(tab, if row % 60 == 0 { 0 } else { 80 }, row)
  }

  tab.pointer_up()
  expect counts(tab).dissolved > 1000 and counts(tab).fallen > 1000

  tab.click("Undo")
  expect counts(tab) == Counts { dissolved: 0, attached: 10_000, fallen: 0 }
  keep_as(tab, "Heavy")
  open_wardrobe(tab)
  expect save_first_card(tab, "Heavy") == heavy.bytes
}

test "if another tab has saved a drawing, the sponge leaves it, and one Undo brings back the dress" {
  set_time_limit(120s)
  tab = open_slab()
  theirs = save_from_another_tab(tab)
  trim_hem(tab)
  expect is_trimmed(tab)
  tab.click("Undo")
  expect is_whole(tab) and saved_drawing(tab) == theirs
}
