import test_tabs
import ./visitor { color, is_thread, is_water, is_wood, open_page }

with test_tabs

test "the page opens with a gown on its hanger, above the water" {
  tab = open_page()
  expect is_wood(color(tab, 80, 11)) and is_wood(color(tab, 108, 20))
  expect is_thread(color(tab, 146, 172)) and not is_thread(color(tab, 80, 100))
  expect is_water(color(tab, 20, 202)) and not is_water(color(tab, 20, 185))
}
