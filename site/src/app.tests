import test_tabs { css, wait }
import ./visitor {
  all_dissolved, color, counts, download, is_thread, is_water, is_wood, open_page, salt_across,
  soak_for,
}

with test_tabs

test "the page opens with a gown on its hanger, above the water" {
  tab = open_page()
  expect is_wood(color(tab, 80, 11)) and is_wood(color(tab, 108, 20))
  expect is_thread(color(tab, 146, 172)) and not is_thread(color(tab, 80, 100))
  expect is_water(color(tab, 20, 202)) and not is_water(color(tab, 20, 185))
}

test "no salt sticks until the dress is lowered, or once the lift has begun" {
  set_time_limit(120s)
  tab = open_page()
  wait(2s)
  expect counts(tab) == all_dissolved
  soak_for(tab, 4s)
  tab.click("Lift it out")
  lifted = counts(tab)
  expect lifted.attached > 0
  wait(6s)
  expect counts(tab) == lifted
}

test "a shallow dip salts the skirt and leaves the bodice, and can be deepened" {
  set_time_limit(120s)
  tab = open_page()
  tab.type("Depth", "50")
  soak_for(tab, 6s)
  expect is_water(color(tab, 5, 107)) and not is_water(color(tab, 5, 96))
  expect salt_across(tab, 140, 135, 155) > 0 and salt_across(tab, 55, 92, 110) == 0
  tab.type("Depth", "100")
  wait(6s)
  expect salt_across(tab, 55, 92, 110) > 0
}

test "a hurried second grows as much as four ordinary ones" {
  set_time_limit(120s)
  var grown = List<Int>()
  for is_hurried in [false, true] {
    tab = open_page()

    // Once the kimono is all under, no yellow notice comes to pause its salt.
    tab.click("Kimono")
    soak_for(tab, 8s)
    before = counts(tab).attached
    if is_hurried { tab.click("Hurry the salt") }
    wait(if is_hurried { 1s } else { 4s })
    grown.push(counts(tab).attached - before)
    tab.close()
  }

  expect (grown[1] - grown[0]).abs() * 5 < grown[0]
}

test "the picture is a PNG of 1440 by 1880" {
  file = download(open_page(), "Picture")
  expect file.name == "salt-dress.png" and file.body[1..4] == "PNG".bytes
  expect file.body.be32(16) == 1440 and file.body.be32(20) == 1880
}

test "the help gives the rules' numbers, and closes" {
  tab = open_page()
  tab.click("How it works")
  expect tab.is_visible("A thread carries 400 specks.")
  tab.click("Close")
  expect not tab.is_visible("A thread carries 400 specks.")
}

test "the hint and the help say what a snip drops" {
  tab = open_page()
  tab.click("Snip")
  expect tab.is_visible("Drag across a thread to cut it. Only what you cut loose falls.")
  tab.click("How it works")
  expect tab.has_text(css(".help"), "A snip drops only what it cuts loose")
}

test "the help says how to keep a dress" {
  tab = open_page()
  tab.click("How it works")
  expect tab.is_visible("Keep puts a copy in the wardrobe, salt and all.")
}

test "the help explains the sponge, and lists its key" {
  tab = open_page()
  tab.click("How it works")
  expect tab.is_visible("Sponge rubs salt away, and leaves thread and wax.")
  expect tab.texts(css(".help .shortcuts"))[0].contains("Sponge E ")
}

test "the help says what a reload brings back, how long the salt waits, and where Mirror stops" {
  tab = open_page()
  tab.click("How it works")
  for words in [
    "a reload brings back any thread that fell",
    "waits three seconds",
    "hanger's hook",
  ] {
    expect tab.has_text(css(".help"), words)
  }
}

test "on any screen, the five tools are one even row, and each is wide enough for a finger" {
  set_time_limit(120s)
  tab = open_page()
  for (width, height) in [(1440, 940), (1024, 768), (700, 340), (390, 800), (320, 640)] {
    tab.resize(width, height)
    expect not tab.overflows_horizontally(css("html, .sewing, .tools, .tools button"))
    buttons = tab.bounding_boxes(css(".tools button"))
    expect buttons.size == 5
    for button in buttons {
      expect button.y == buttons[0].y and button.width >= 44.0
      expect (button.width - buttons[0].width).abs() < 1.0
    }
  }
}

test "on a small screen, the help opens at its top" {
  tab = open_page()
  for (width, height) in [(700, 340), (360, 640)] {
    tab.resize(width, height)
    tab.press_in("How it works", "enter")
    expect tab.bounding_box(css(".help h2")).y > tab.bounding_box(css(".help")).y
    tab.press("escape")
  }
}

test "keys pick the tools, flip the switches and work the winch" {
  tab = open_page()
  for (key, tool) in [
    ("d", "Drape"), ("w", "Wax"), ("s", "Snip"), ("e", "Sponge"), ("t", "Thread"),
  ] {
    tab.press(key)
    expect tab.attribute(tool, "aria-pressed") == "true"
  }

  for key in ["m", "h", "l"] { tab.press(key) }
  expect not tab.is_checked("Mirror left and right") and tab.is_checked("Hurry the salt")
  expect tab.is_visible("Lift it out")
}

test "on small screens nothing covers the dress, and the main button is in view" {
  tab = open_page()
  for (width, height) in [(360, 700), (820, 1100), (1024, 768)] {
    tab.resize(width, height)
    expect not tab.overflows_horizontally(css("html"))
    scene = tab.bounding_box(css("canvas"))
    expect not tab.bounding_boxes(css(".panel")).any(panel => panel.overlaps(scene))
    button = tab.bounding_box("Lower it in")
    expect button.y + button.height <= F64(height) and not button.overlaps(scene)
  }
}

test "random use neither breaks the page nor loses a speck" {
  set_time_limit(180s)
  tab = open_page()
  tab.set_frame_rate(1)
  tab.run_random_steps(40)
  tab.press("escape")
  _ = counts(tab)
}

test "a dashed line shows how high the water will come" {
  tab = open_page()
  tab.type("Depth", "50")
  wait(300ms)

  // Half of the 192 rows that can be dipped leaves 104 dry, which end 441 pixels down.
  expect is_water(tab.color_at(css("canvas"), 404.0, 441.0))
  expect not is_water(tab.color_at(css("canvas"), 404.0, 437.0))
}

test "holding the winch's key down doesn't turn it round" {
  tab = open_page()
  tab.key_down("l")
  tab.key_repeat("l")
  tab.key_up("l")
  expect tab.is_visible("Lift it out")
}
