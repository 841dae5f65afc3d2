// Sending a dress to a friend, as a file.
import test_tabs { BrowserTab, css, in_row }
import ./sample_files { fullest_file, pendant_file, unsound_files }
import ./visitor {
  Counts, advice, color, counts, dip_until, download, draw, hang_up, is_wax, keep_as,
  open_gown_without_crescent, open_page, open_wardrobe, save_first_card, saved_drawing, shows_cards,
  toast,
}

with test_tabs

// Returns what the page says.
fn add_file(tab: BrowserTab, contents: [u8]) -> Text {
  tab.add_file("gift.dress", "", contents)
  tab.type(css("input[type=file]"), "gift.dress")
  toast(tab)
}

test "a dress that's sent to another browser hangs up there, cell for cell" {
  set_time_limit(300s)
  tab = open_gown_without_crescent()
  draw(tab, (5, 140), (60, 140))
  draw(tab, (10, 50), (10, 80))
  frost = counts(tab)
  expect frost.attached > 0 and frost.fallen > 0
  keep_as(tab, "Frost")
  open_wardrobe(tab)
  sent = save_first_card(tab, "Frost")
  tab.close()

  friend = open_page(browser: "friend")
  open_wardrobe(friend)
  expect add_file(friend, sent[..sent.size / 2]) == "That file wasn't added, because it's damaged."
  expect add_file(friend, sent) == "“Frost” is kept in the wardrobe."
  expect shows_cards(friend, ["Frost"])
  friend.click("Close")
  expect counts(friend).dissolved == 10_000 and is_wax(color(friend, 80, 180))
  expect friend.is_disabled("Undo")

  hang_up(friend, "Frost")
  expect counts(friend) == frost
  keep_as(friend, "Frost")
  open_wardrobe(friend)
  expect shows_cards(friend, ["Frost", "Frost"])
  expect save_first_card(friend, "Frost") == sent
}

test "a file that's refused gets a sentence saying why, and changes nothing" {
  set_time_limit(180s)
  tab = open_page()
  picture = download(tab, "Picture")
  open_wardrobe(tab)
  for contents in [[], picture.body] {
    expect add_file(tab, contents)
      == "That file wasn't added, because it isn't a dress that was saved from this page."
  }

  for (text, flaw) in unsound_files() {
    expect add_file(tab, text.bytes) == "That file wasn't added, because {flaw.reason}."
  }

  expect add_file(tab, concat([fullest_file(), [u8(0xff)]])).ends_with("it's damaged.")
  tab.set_storage_full(true)
  expect add_file(tab, fullest_file().bytes).starts_with("“Drop” wasn't kept.")
  tab.set_storage_full(false)

  expect counts(tab).dissolved == 10_000 and saved_drawing(tab) is none
  tab.reload()
  open_wardrobe(tab)
  expect tab.has_text(css(".wardrobe"), "Nothing hangs here yet.")
}

test "a file with every speck attached or fallen hangs up with none dissolved, and can be dipped" {
  set_time_limit(120s)
  tab = open_page()
  open_wardrobe(tab)
  _ = add_file(tab, "\u{feff}{pendant_file(1, "Bead")}".bytes)
  _ = add_file(tab, fullest_file().bytes)
  expect shows_cards(tab, ["Drop", "Bead"])
  expect tab.texts(css(".kept hgroup p")) == ["400 specks", "1 speck"]
  tab.click(in_row("Drop", "Hang it up"))
  spent = Counts { dissolved: 0, attached: 400, fallen: 9600 }
  expect counts(tab) == spent
  dip_until(tab, () => advice(tab).starts_with("The threads are near their limit."))
  expect counts(tab) == spent
}
