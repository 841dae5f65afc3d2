// All of a browser's tabs share one wardrobe.
import test_tabs { BrowserTab, becomes_true, css, in_row, role, wait }
import ./sample_files { heavy_files, pendant_file }
import ./visitor {
  card_names, counts, hang_up, keep_as, open_page, open_wardrobe, shows_cards, start_keeping, stock,
  stock_key, toast,
}

with test_tabs

fn rename_card(tab: BrowserTab, from: Str, to: Str) {
  tab.click(in_row(from, "Rename"))
  expect tab.value("Name") == from
  tab.type("Name", to)
  tab.click("Rename it")
}

test "each tab sees what another keeps, renames and removes" {
  set_time_limit(180s)
  (first, second) = (open_page(), open_page())
  keep_as(first, "A")
  open_wardrobe(first)
  keep_as(second, "B")
  open_wardrobe(second)
  expect shows_cards(first, ["B", "A"]) and shows_cards(second, ["B", "A"])

  rename_card(second, "A", "C")
  expect shows_cards(first, ["B", "C"]) and shows_cards(second, ["B", "C"])

  first.click(in_row("B", "Remove"))
  expect first.is_visible("Remove “B”?")
  first.click("Cancel")
  wait(1s)
  expect shows_cards(first, ["B", "C"]) and shows_cards(second, ["B", "C"])

  first.click(in_row("B", "Remove"))
  first.click("Remove it")
  for tab in [first, second] {
    expect shows_cards(tab, ["C"])
    tab.reload()
    open_wardrobe(tab)
    expect shows_cards(tab, ["C"])
  }
}

test "tabs that are keeping a dress under the same name at the same time lose none" {
  set_time_limit(180s)
  tabs = [open_page(), open_page(), open_page()]
  for tab in tabs { start_keeping(tab) }
  for tab in tabs { tab.press("enter") }
  for tab in tabs {
    expect toast(tab) == "“Dress 1” is kept in the wardrobe."
    open_wardrobe(tab)
    expect shows_cards(tab, ["Dress 1", "Dress 1", "Dress 1"])
  }
}

test "a dress that's removed while another tab is renaming it stays removed" {
  set_time_limit(120s)
  (first, second) = (open_page(), open_page())
  for (turn, title) in [(1, "A"), (2, "B")] { stock(first, turn, pendant_file(10, title)) }
  for tab in [first, second] { open_wardrobe(tab) }
  second.click(in_row("A", "Rename"))
  second.type("Name", "C")
  first.click(in_row("A", "Remove"))
  first.click("Remove it")
  expect shows_cards(second, ["B"]) and second.count(css(".naming")) == 0

  // Nor does the rest of the name reach the shortcuts.
  second.press("l")
  expect second.is_enabled("Hang it up") and first.stored_file(stock_key(1)) is none
}

test "Rename changes only the name, by the rules for names, and says if it can't" {
  set_time_limit(120s)
  tab = open_page()
  stock(tab, 1, pendant_file(25, "Drop"))
  open_wardrobe(tab)
  rename_card(tab, "Drop", each("   ", "w".repeat(41)))
  expect tab.count(css(".naming [role=alert]")) == 1
  tab.press("escape")
  expect tab.count(role(:dialog)) == 1 and tab.is_focused("Rename")

  tab.set_storage_full(true)
  rename_card(tab, "Drop", "Tear")
  expect toast(tab).starts_with("“Drop” wasn't renamed.") and shows_cards(tab, ["Drop"])
  tab.set_storage_full(false)
  rename_card(tab, "Drop", "  Salt lily ")
  expect shows_cards(tab, ["Salt lily"])
  expect tab.stored_file(stock_key(1))?.text() == pendant_file(25, "Salt lily")

  // Keep goes by the new name.
  rename_card(tab, "Salt lily", "Dress 1")
  expect shows_cards(tab, ["Dress 1"])
  tab.press("escape")
  start_keeping(tab)
  expect tab.value("Name") == "Dress 2"
}

test "Remove leaves the dress on the hanger, and Undo doesn't bring its card back" {
  set_time_limit(120s)
  tab = open_page()
  stock(tab, 1, pendant_file(25, "Drop"))
  hang_up(tab, "Drop")
  open_wardrobe(tab)
  tab.click("Remove")
  tab.click("Remove it")
  expect shows_cards(tab, []) and counts(tab).attached == 25
  for key in ["l", "down", "escape"] { tab.press(key) }
  tab.click("Undo")
  open_wardrobe(tab)
  expect tab.has_text(css(".wardrobe"), "Nothing hangs here yet.")
}

test "thirty heavily salted dresses aren't held in memory until the wardrobe is opened" {
  set_time_limit(300s)
  tab = open_page()
  when_empty = tab.memory()
  titles = List.filled_by(30, i => "Dress {i + 1}")
  for turn, text in heavy_files(titles) { stock(tab, turn, text) }
  tab.reload()
  wait(500ms)
  expect tab.memory() < when_empty + 1_000_000

  open_wardrobe(tab)
  expect card_names(tab) == titles.reversed()

  // Nor is a picture painted until its card is near.
  last_picture = role(:img, "A picture of Dress 1")
  expect tab.attribute(last_picture, "width") == "0"
  tab.press("end")
  expect becomes_true(10s, () => tab.attribute(last_picture, "width") != "0")
  tab.click(in_row("Dress 1", "Hang it up"))
  expect counts(tab).attached == 10_000
}
