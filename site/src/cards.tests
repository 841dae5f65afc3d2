import test_tabs { BrowserTab, TestColor, becomes_true, css, in_row, role, wait }
import ./sample_files { pendant_file }
import ./samples { at }
import ./tool { Tool }
import ./visitor {
  all_dissolved, card_names, color, counts, dip_for, draw, hang_up, hint, is_loose, is_salt,
  is_thread, is_wax, keep_as, open_bare_hanger, open_gown_without_crescent, open_page,
  open_wardrobe, reload, salt_across, saved_dress, shows_cards, soak_for, start_keeping, stock,
  toast, wait_for_paint, wait_until_settled,
}

with test_tabs

fn skirt(tab: BrowserTab) -> List<TestColor> {
  wait_until_settled()
  [100, 150].flat_map(row => List.filled_by(70, i => color(tab, 10 + 2 * i, row)))
}

test "a kept dress comes back as it was, whatever has happened on the hanger since" {
  set_time_limit(300s)
  tab = open_gown_without_crescent()
  tab.set_reduced_motion(true)
  (frost, looks) = (counts(tab), skirt(tab))
  expect frost.attached > 0 and frost.fallen > 0 and looks.any(is_salt)
  keep_as(tab, "Frost")

  tab.click("Kimono")
  tab.reload()
  hang_up(tab, "Frost")
  expect tab.count(role(:dialog)) == 0 and counts(tab) == frost and skirt(tab) == looks
  tab.click("Undo")
  wait_for_paint()
  expect counts(tab) == all_dissolved and is_wax(color(tab, 80, 82)) and tab.is_disabled("Undo")
  tab.click("Redo")
  expect counts(tab) == frost

  reload(tab)
  expect counts(tab) == all_dissolved
  expect is_wax(color(tab, 146, 162)) and is_thread(color(tab, 146, 172))
  open_wardrobe(tab)
  expect tab.texts(css(".kept hgroup")) == ["Frost {frost.attached.with_commas()} specks"]
  tab.click("Hang it up")

  soak_for(tab, 1s)
  open_wardrobe(tab)
  expect tab.is_disabled("Hang it up")
  tab.press("escape")
  tab.click("Lift it out")
  open_wardrobe(tab)
  expect tab.is_disabled("Hang it up")
  expect becomes_true(3s, () => tab.is_enabled("Hang it up"))
  tab.press("escape")

  tab.click("Snip")
  draw(tab, (140, 162), (150, 162))
  tab.click("Rinse")
  while tab.is_enabled("Undo") { tab.click("Undo") }
  open_wardrobe(tab)
  expect card_names(tab) == ["Frost"]
  tab.click("Hang it up")
  expect counts(tab) == frost and skirt(tab) == looks
}

test "loose thread and thread behind salt are kept, and the tools treat the salt as ever" {
  set_time_limit(300s)
  tab = open_bare_hanger()
  tab.click("Mirror left and right")
  draw(tab, (90, 14), (90, 120))
  dip_for(tab, 10s)
  draw(tab, (70, 80), (110, 80))
  draw(tab, (30, 50), (30, 100))
  expect salt_across(tab, 80, 87, 93) > 0
  keep_as(tab, "Cross")

  tab.reload()
  hang_up(tab, "Cross")
  expect is_loose(color(tab, 30, 75))
  tab.click("Rinse")
  wait_for_paint()

  // Either end would be gray if there were a gap.
  expect is_thread(color(tab, 70, 80)) and is_thread(color(tab, 109, 80))
  drawing = saved_dress(tab)
  for column in 70..=110 { expect drawing.cells[at(column, 80)].is_thread() }

  hang_up(tab, "Cross")
  tab.click("Mirror left and right")
  tab.click("Snip")
  draw(tab, (80, 100), (100, 100))
  expect hint(tab) == "Scissors don't cut salt."
  tab.click("Wax")
  expect hint(tab) == Tool.wax.hint
  draw(tab, (90, 40), (90, 60))
  expect hint(tab) == "Wax doesn't take on salted thread."
  draw(tab, (30, 60), (30, 70))
  expect hint(tab) == Tool.wax.hint
}

test "an empty wardrobe says how to fill it, a name may repeat, and a long one fits its card" {
  set_time_limit(120s)
  tab = open_page()
  open_wardrobe(tab)
  expect tab.has_text(css(".wardrobe"), "Lift a dress out of the lake and press Keep")
  tab.click("Close")
  for name in ["Salt lily", "W".repeat(40), "Salt lily"] { keep_as(tab, name) }

  open_wardrobe(tab)
  expect card_names(tab) == ["Salt lily", "W".repeat(40), "Salt lily"]
  for (width, height) in [(1440, 940), (700, 340), (320, 640)] {
    tab.resize(width, height)
    expect not tab.overflows_horizontally(css(".wardrobe, .kept, .kept h3"))
    expect tab.bounding_boxes(css(".likeness")).all(picture => picture.width > 220.0)
  }
}

// A card's canvas is clear wherever its dress has nothing.
fn is_pictured(tab: BrowserTab, name: Str, column: Int, row: Int) -> Bool {
  picture = role(:img, "A picture of {name}")
  scale = tab.bounding_box(picture).width / 160.0
  tab.color_at(picture, (F64(column) + 0.5) * scale, (F64(row) + 0.5) * scale).a == 255
}

test "each card pictures its own dress" {
  set_time_limit(120s)
  tab = open_page()
  stock(tab, 1, pendant_file(100, "Short"))
  stock(tab, 2, pendant_file(400, "Long"))
  open_wardrobe(tab)
  wait(1s)
  expect tab.texts(css(".kept hgroup")) == ["Long 400 specks", "Short 100 specks"]
  expect [65, 90, 110].map(row => is_pictured(tab, "Long", 85, row)) == [true, true, false]
  expect [65, 90, 110].map(row => is_pictured(tab, "Short", 85, row)) == [true, false, false]
}

test "a garbled dress says so and stays, and neither it nor a full browser harms the others" {
  set_time_limit(120s)
  tab = open_page()
  stock(tab, 1, pendant_file(10, "First"))
  stock(tab, 2, pendant_file(20, "Second").replace("640", "641"))
  stock(tab, 3, pendant_file(30, "Third"))
  tab.set_storage_full(true)
  start_keeping(tab)
  tab.click("Keep it")
  expect toast(tab).contains("wasn't kept")
  tab.set_storage_full(false)

  tab.reload()
  for (name, specks) in [("First", 10), ("Third", 30)] {
    hang_up(tab, name)
    expect counts(tab).attached == specks
  }

  keep_as(tab, "Fourth")
  open_wardrobe(tab)
  expect card_names(tab) == ["Fourth", "Third", "This dress can't be read.", "First"]
  expect tab.texts(css(".kept:nth-child(3) button")) == ["Remove"]
  tab.click(in_row("This dress can't be read.", "Remove"))
  tab.click("Remove it")
  expect shows_cards(tab, ["Fourth", "Third", "First"])
}

fn is_on_card(tab: BrowserTab, name: Str) -> Bool {
  box = tab.bounding_box(css(".kept:focus"))
  header = tab.bounding_box(css(".wardrobe > header"))
  tab.texts(css(".kept:focus h3")) == [Text(name)]
    and not box.overlaps(header)
    and box.y + box.height <= 940.0
}

test "the wardrobe can be browsed and used with only a keyboard" {
  set_time_limit(180s)
  tab = open_page()
  for turn in 1..=10 { stock(tab, turn, pendant_file(turn, "No. {turn}")) }
  tab.press_in("Wardrobe", "enter")
  expect becomes_true(10s, () => card_names(tab).size == 10)

  // There are four cards to a row.
  for (key, turn) in [
    ("down", 10), ("right", 9), ("down", 5), ("down", 1), ("left", 2), ("up", 6), ("end", 1),
    ("home", 10), ("down", 6),
  ] {
    tab.press(key)
    expect is_on_card(tab, "No. {turn}")
  }

  // After a card is removed, the keys go on from its place.
  for key in ["tab", "tab", "tab", "tab", "enter"] { tab.press(key) }
  tab.press_in("Remove it", "enter")
  expect becomes_true(5s, () => card_names(tab).size == 9)
  for key in ["l", "right"] { tab.press(key) }
  expect is_on_card(tab, "No. 5")

  for key in ["tab", "enter"] { tab.press(key) }
  expect counts(tab).attached == 5 and tab.is_focused("Wardrobe")
}

test "on a phone, a dress that's hung up is brought into view" {
  set_time_limit(120s)
  tab = open_page()
  tab.resize(390, 700)
  stock(tab, 1, pendant_file(10, "Drop"))
  open_wardrobe(tab)
  expect tab.bounding_box(css("#scene")).y < -100.0
  tab.tap("Hang it up")
  wait_for_paint()
  expect tab.bounding_box(css("#scene")).y.abs() < 1.0
}
