// The keyboard's shortcuts.
import test_tabs
import ./visitor { open_page }

with test_tabs

test "keys pick the tools, flip the switches and work the winch" {
  tab = open_page()
  for (key, tool) in [
    ("d", "Drape"), ("w", "Wax"), ("s", "Snip"), ("e", "Sponge"), ("t", "Thread"),
  ] {
    tab.press(key)
    expect tab.attribute(tool, "aria-pressed") == "true"
  }

  for key in ["m", "h", "l"] { tab.press(key) }
  expect not tab.is_checked("Mirror left and right") and tab.is_checked("Hurry the salt")
  expect tab.is_visible("Lift it out")
}

test "holding the winch's key down doesn't turn it round" {
  tab = open_page()
  tab.key_down("l")
  tab.key_repeat("l")
  tab.key_up("l")
  expect tab.is_visible("Lift it out")
}
