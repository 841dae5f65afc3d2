import test_tabs { BrowserTab, TestColor }
import ./grid { column_of, neighbors, places_where, row_of }
import ./hanger
import ./png { Picture }
import ./visitor {
  advice, download, draw, is_doomed_salt, is_salt, is_thread, is_water, is_wax, is_wood,
  open_bare_hanger, open_page, soak_until,
}

with test_tabs

fn take_picture(tab: BrowserTab) -> Picture { png.decode(download(tab, "Picture").body) }

// In the picture a cell is eight pixels wide, and the frame's corner is at (80, 50).
fn color(picture: Picture, column: Int, row: Int) -> TestColor {
  picture.color_at(84 + column * 8, 54 + row * 8)
}

test "the picture is a PNG of 1440 by 1880" {
  file = download(open_page(), "Picture")
  expect file.name == "salt-dress.png" and file.body[1..4] == "PNG".bytes
  expect file.body.be32(16) == 1440 and file.body.be32(20) == 1880
}

test "the picture shows the gown in its own colors, on its hanger and above the water" {
  set_time_limit(120s)
  picture = take_picture(open_page())
  expect is_wood(color(picture, 80, 11)) and is_wood(color(picture, 108, 20))
  for column in [13, 146] {
    expect is_wax(color(picture, column, 162)) and is_thread(color(picture, column, 172))
  }

  expect not is_thread(color(picture, 80, 100))
  expect is_water(color(picture, 20, 202)) and not is_water(color(picture, 20, 185))
  expect picture.color_at(0, 0).a == 255 and picture.color_at(1439, 1879).a == 255
}

// The hook's stem runs between two cells, so this looks at a cell's left edge as well as its
// middle.
fn shows_hanger(picture: Picture, column: Int, row: Int) -> Bool {
  wire = TestColor { r: 0xe6, g: 0xdf, b: 0xd2, a: 255 }
  wood = TestColor { r: 0xc9, g: 0x8f, b: 0x5b, a: 255 }
  [80, 84].any(left => [wire, wood].has(picture.color_at(left + column * 8, 54 + row * 8)))
}

test "the hanger that's painted is the one that holds threads, to within a cell" {
  set_time_limit(120s)
  picture = take_picture(open_bare_hanger())
  painted = places_where(at => shows_hanger(picture, column_of(at), row_of(at)))
  holding = places_where(hanger.covers)
  expect painted.filter(at => not neighbors(at).any(other => holding.has(other))) == []
  expect holding.filter(at => not neighbors(at).any(other => painted.has(other))) == []
}

test "the picture shows the salt and the depth, and no warning of what would fall" {
  set_time_limit(180s)
  tab = open_bare_hanger()
  tab.click("Mirror left and right")
  draw(tab, (90, 14), (90, 190))
  tab.type("Depth", "50")
  tab.click("Hurry the salt")
  soak_until(tab, () => advice(tab).starts_with("The orange part"))

  picture = take_picture(tab)
  expect is_water(color(picture, 5, 107)) and not is_water(color(picture, 5, 94))
  expect is_thread(color(picture, 90, 60))
  beside_the_thread = List.filled_by(80, i => color(picture, 91, 110 + i))
  expect beside_the_thread.count(is_salt) > 40 and not beside_the_thread.any(is_doomed_salt)
}
