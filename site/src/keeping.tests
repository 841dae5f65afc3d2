import test_tabs { css, role, wait }
import ./visitor {
  draw, keep_as, open_bare_hanger, open_page, start_keeping, toast, wait_for_paint, wait_until_out,
}

with test_tabs

test "Keep is available only for a dress that's all the way out, and has something on it" {
  set_time_limit(120s)
  tab = open_bare_hanger()
  expect tab.is_disabled("Keep")
  draw(tab, (90, 14), (90, 40))
  expect tab.is_enabled("Keep")
  tab.click("Lower it in")
  expect tab.is_disabled("Keep")
  wait(1s)
  tab.click("Lift it out")
  wait_for_paint()
  expect tab.is_disabled("Keep")
  wait_until_out(tab)
  expect tab.is_enabled("Keep")
}

test "Keep offers the lowest number that's free, ready to accept or to type over" {
  set_time_limit(120s)
  tab = open_page()
  start_keeping(tab)
  expect tab.value("Name") == "Dress 1" and tab.is_focused("Name")
  tab.press("enter")
  expect toast(tab) == "“Dress 1” is kept in the wardrobe."
  keep_as(tab, "Dress 3")

  tab.reload()
  start_keeping(tab)
  expect tab.value("Name") == "Dress 2"
  for key in ["s", "l", "w"] { tab.press(key) }
  expect tab.value("Name") == "slw"
  tab.press("escape")
  expect tab.count(role(:dialog)) == 0 and tab.is_focused("Keep")
}

test "a name is trimmed, has 1 to 40 characters, and isn't taken for shortcuts" {
  set_time_limit(120s)
  tab = open_page()
  tab.click("Drape")
  start_keeping(tab)
  for refused in ["   ", "w".repeat(41)] {
    tab.type("Name", refused)
    tab.press("enter")
    expect tab.texts(css(".naming [role=alert]"))
      == ["A name needs 1 to 40 characters, besides any spaces at its ends."]
  }

  tab.type("Name", "  Salt lily  ")
  expect tab.count(css(".naming [role=alert]")) == 0 and tab.count(css(".toast")) == 0
  tab.press("enter")
  expect toast(tab) == "“Salt lily” is kept in the wardrobe."
  expect tab.attribute("Drape", "aria-pressed") == "true" and tab.is_enabled("Drape")
}

test "a dress that the browser won't store is never said to be kept" {
  set_time_limit(120s)
  tab = open_page()
  tab.set_storage_full(true)
  start_keeping(tab)
  always(
    () => not tab.has_text(css("body"), "is kept"),
    () => {
      tab.click("Keep it")
      expect toast(tab) == "“Dress 1” wasn't kept. This browser wouldn't store it, and may be full."
    },
  )
}
