// What page tests do and look at. They name a spot on the canvas by its column and row.
import test_tabs { BrowserTab, TestColor, css, open_blank_tab, wait }

pub fn open_page() -> BrowserTab {
  tab = open_blank_tab()
  tab.resize(1440, 940)
  tab.set_frame_rate(4)
  tab.visit("/")
  wait(500ms)
  tab
}

// In that window a cell is four pixels wide, and the frame's corner is at (400, 25).
fn pixel(column: Int, row: Int) -> (F64, F64) { (F64(402 + column * 4), F64(27 + row * 4)) }

pub fn color(tab: BrowserTab, column: Int, row: Int) -> TestColor {
  (x, y) = pixel(column, row)
  tab.color_at(css("canvas"), x, y)
}

pub fn is_thread(color: TestColor) -> Bool {
  color.r > 190 and color.r - color.g > 50 and color.b > color.g
}

pub fn is_wood(color: TestColor) -> Bool { color.r > color.g > color.b }

pub fn is_water(color: TestColor) -> Bool { color.g > color.r + 30 }
