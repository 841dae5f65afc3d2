// What "How it works" says.
import test_tabs { BrowserTab, css }
import ./visitor { open_page }

with test_tabs

fn open_help() -> BrowserTab {
  tab = open_page()
  tab.click("How it works")
  tab
}

test "the help gives the rules, and lists the keys" {
  tab = open_help()
  for heading in [
    "A thread carries 400 specks.",
    "Sponge rubs salt away, and leaves thread and wax.",
    "Keep puts a copy in the wardrobe, salt and all.",
  ] {
    expect tab.is_visible(heading)
  }

  for words in [
    "waits three seconds",
    "A snip drops only what it cuts loose",
    "a reload brings back any thread that fell",
    "hanger's hook",
  ] {
    expect tab.has_text(css(".help"), words)
  }

  expect tab.texts(css(".help .shortcuts"))[0].contains("Sponge E ")
}

test "the help closes" {
  tab = open_help()
  expect tab.is_visible("A thread carries 400 specks.")
  tab.click("Close")
  expect not tab.is_visible("A thread carries 400 specks.")
}

test "on a small screen, the help opens at its top" {
  tab = open_page()
  for (width, height) in [(700, 340), (360, 640)] {
    tab.resize(width, height)
    tab.press_in("How it works", "enter")
    expect tab.bounding_box(css(".help h2")).y > tab.bounding_box(css(".help")).y
    tab.press("escape")
  }
}
