// The page as a whole, and how it fits each screen.
import test_tabs { css, wait }
import ./visitor {
  advice, color, counts, dip_until, draw, is_thread, is_water, is_wood, open_bare_hanger, open_page,
  open_wardrobe, start_keeping,
}

with test_tabs

test "the page opens with a gown on its hanger, above the water" {
  tab = open_page()
  expect is_wood(color(tab, 80, 11)) and is_wood(color(tab, 108, 20))
  expect is_thread(color(tab, 146, 172)) and not is_thread(color(tab, 80, 100))
  expect is_water(color(tab, 20, 202)) and not is_water(color(tab, 20, 185))
}

test "README.md's steps lead from a bare hanger to a dress in the wardrobe" {
  set_time_limit(120s)
  tab = open_bare_hanger()
  draw(tab, (100, 17), (100, 105))
  dip_until(tab, () => counts(tab).attached > 500)
  worn = counts(tab).attached
  expect advice(tab).starts_with("The dress is wearing {worn} specks.")
  start_keeping(tab)
  tab.click("Keep it")
  open_wardrobe(tab)
  expect tab.texts(css(".kept hgroup")) == ["Dress 1 {worn} specks"]
}

test "on any screen, the five tools are one even row, and each is wide enough for a finger" {
  set_time_limit(120s)
  tab = open_page()
  for (width, height) in [(1440, 940), (1024, 768), (700, 340), (390, 800), (320, 640)] {
    tab.resize(width, height)
    expect not tab.overflows_horizontally(css("html, .sewing, .tools, .tools button"))
    buttons = tab.bounding_boxes(css(".tools button"))
    expect buttons.size == 5
    for button in buttons {
      expect button.y == buttons[0].y and button.width >= 44.0
      expect (button.width - buttons[0].width).abs() < 1.0
    }
  }
}

test "on small screens nothing covers the dress, and the main button is in view" {
  tab = open_page()
  for (width, height) in [(360, 700), (820, 1100), (1024, 768)] {
    tab.resize(width, height)
    expect not tab.overflows_horizontally(css("html"))
    scene = tab.bounding_box(css("canvas"))
    expect not tab.bounding_boxes(css(".panel")).any(panel => panel.overlaps(scene))
    button = tab.bounding_box("Lower it in")
    expect button.y + button.height <= F64(height) and not button.overlaps(scene)
  }
}

test "on a phone, a toast keeps above the bottom bar, unless the wardrobe covers that" {
  set_time_limit(120s)
  tab = open_page()
  tab.resize(390, 800)
  start_keeping(tab)
  tab.click("Keep it")
  wait(1s)
  box = tab.bounding_box(css(".toast"))
  expect box.y + box.height <= tab.bounding_box(css(".winch")).y
  open_wardrobe(tab)
  expect (tab.bounding_box(css(".toast")).y + box.height).round() == 800.0 - 16.0
}

test "random use neither breaks the page nor loses a speck" {
  set_time_limit(180s)
  tab = open_page()
  tab.set_frame_rate(1)
  tab.run_random_steps(40)
  tab.press("escape")
  _ = counts(tab)
}
