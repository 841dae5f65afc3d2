// What page tests do and look at. They name a spot on the canvas by its column and row.
import json
import test_tabs {
  BrowserTab, TestColor, TestFile, becomes_true, css, in_row, open_blank_tab, wait,
}
import ./dress { Dress }
import ./patterns { Pattern }
import ./sample_files { dress_text }
import ./samples { waxed_slab }
import ./sketch { Sketch }

// Every frame has to run, so tests go faster with few of them.
const usual_frame_rate = 4

pub fn open_page(browser: Str = "tab") -> BrowserTab {
  tab = open_blank_tab(browser: browser)
  tab.resize(1440, 940)
  tab.set_frame_rate(usual_frame_rate)
  tab.visit("/")
  wait(500ms)
  tab
}

pub fn reload(tab: BrowserTab) {
  tab.reload()
  wait(1s)
}

pub fn wait_for_paint() { wait(300ms) }

// In the tests' window a cell is four pixels wide, and the frame's corner is at (400, 25).
pub fn pixel(column: Int, row: Int) -> (F64, F64) { (F64(402 + column * 4), F64(27 + row * 4)) }

pub fn color(tab: BrowserTab, column: Int, row: Int) -> TestColor {
  (x, y) = pixel(column, row)
  tab.color_at(css("canvas"), x, y)
}

pub fn is_thread(color: TestColor) -> Bool {
  color.r > 190 and color.r - color.g > 50 and color.b > color.g
}

pub fn is_loose(color: TestColor) -> Bool { 100 < color.r < color.g < color.b < 180 }

pub fn is_wax(color: TestColor) -> Bool { color.r > 190 and color.g > color.b + 70 }

pub fn is_wood(color: TestColor) -> Bool { color.r > color.g > color.b }

pub fn is_water(color: TestColor) -> Bool { color.g > color.r + 30 }

pub fn is_salt(color: TestColor) -> Bool { color.r > 150 and color.g > 190 and color.b > 190 }

pub fn is_doomed_salt(color: TestColor) -> Bool { color.r > 180 and color.r > color.g > color.b }

// How many of these cells, in one row, show salt.
pub fn salt_across(tab: BrowserTab, row: Int, left: Int, right: Int) -> Int {
  List.filled_by(right - left + 1, i => color(tab, left + i, row)).count(is_salt)
}

pub data Counts { dissolved: Int, attached: Int, fallen: Int }

pub const all_dissolved = Counts { dissolved: 10_000, attached: 0, fallen: 0 }

// Reads the count of specks, and checks that it adds up.
pub fn counts(tab: BrowserTab) -> Counts {
  read = Counts {
    dissolved: figure(tab, "Dissolved"),
    attached: figure(tab, "Attached"),
    fallen: figure(tab, "Fallen"),
  }

  expect read.dissolved + read.attached + read.fallen == 10_000 and figure(tab, "Total") == 10_000
  read
}

fn figure(tab: BrowserTab, name: Str) -> Int {
  line = tab.texts(css(".ledger div", showing: name))[0]
  line.replace("{name} ", "").replace(",", "").to_int() else panic("not a number")
}

pub fn hint(tab: BrowserTab) -> Text { tab.texts(css(".hint"))[0] }

pub fn advice(tab: BrowserTab) -> Text { tab.texts(css(".outlook"))[0] }

// Waits for a toast, and dismisses it.
pub fn toast(tab: BrowserTab) -> Text {
  expect becomes_true(5s, () => tab.count(css(".toast")) > 0)
  [said] = tab.texts(css(".toast")) else panic("there should be one toast")
  tab.press_in("Dismiss", "enter")
  said.strip_suffix(" ×") else panic("it should end with its button")
}

pub fn point(tab: BrowserTab, column: Int, row: Int) {
  (x, y) = pixel(column, row)
  tab.point_at(css("canvas"), x, y)
}

// Presses at one spot and drags to another, without letting go.
pub fn start_stroke(tab: BrowserTab, from: (Int, Int), to: (Int, Int)) {
  point(tab, from.0, from.1)
  tab.pointer_down()
  point(tab, to.0, to.1)
}

pub fn draw(tab: BrowserTab, from: (Int, Int), to: (Int, Int)) {
  start_stroke(tab, from, to)
  tab.pointer_up()
  wait_for_paint()
}

const drawing_key = "sketch"

// The text that the browser has stored, if any.
pub fn saved_drawing(tab: BrowserTab) -> Text? { tab.stored(:local, drawing_key) }

pub fn saved_dress(tab: BrowserTab) -> Dress {
  json.decode<Sketch>(saved_drawing(tab) else panic("nothing is saved")).to_dress()
}

// A tab that's frozen doesn't hear of it.
pub fn store_drawing(tab: BrowserTab, text: Str, is_heard: Bool = true) {
  tab.store(:local, drawing_key, text, is_heard: is_heard)
}

// Saves a drawing of one stitch, as another tab would, and returns its text. Each `turn` gives a
// different one.
pub fn save_from_another_tab(tab: BrowserTab, turn: Int = 4, is_heard: Bool = true) -> Text {
  theirs = `{"bare":[{"x":4,"y":` + "{turn}" + `}],"waxed":[]}`
  store_drawing(tab, theirs, is_heard: is_heard)
  theirs
}

pub const other_tab_notice = "That replaced a drawing from another tab. Undo brings it back."

// Clicks something that gives one file.
pub fn download(tab: BrowserTab, target: Str) -> TestFile {
  earlier = tab.downloads().size
  tab.click(target)
  wait(500ms)
  [file] = tab.downloads()[earlier..] else panic("there should be one new download")
  file
}

pub fn start_keeping(tab: BrowserTab) {
  tab.click("Keep")
  expect becomes_true(5s, () => tab.value("Name") != "")
}

pub fn keep_as(tab: BrowserTab, name: Str) {
  start_keeping(tab)
  tab.type("Name", name)
  tab.click("Keep it")
  expect toast(tab) == "“{name}” is kept in the wardrobe."
}

// Waits until every card has been read.
pub fn open_wardrobe(tab: BrowserTab) {
  tab.click("Wardrobe")
  wait_for_paint()
  expect becomes_true(10s, () => tab.count(css(".kept[aria-busy=true]")) == 0)
}

// Stores a dress as another tab would, where a later turn is a later one to be added.
pub fn stock(tab: BrowserTab, turn: Int, text: Str) { tab.store_file(stock_key(turn), text.bytes) }

pub fn stock_key(turn: Int) -> Text { "wardrobe/{turn.zero_pad(12)}-test" }

pub fn card_names(tab: BrowserTab) -> List<Text> { tab.texts(css(".kept h3")) }

pub fn shows_cards(tab: BrowserTab, names: [Text]) -> Bool {
  becomes_true(5s, () => card_names(tab) == names)
}

pub fn hang_up(tab: BrowserTab, name: Str) {
  open_wardrobe(tab)
  tab.click(in_row(name, "Hang it up"))
  wait_for_paint()
}

// Saves the open wardrobe's first dress as a file, which should have this name.
pub fn save_first_card(tab: BrowserTab, name: Str) -> List<u8> {
  file = download(tab, css(".kept:first-child button", text: "Save as a file"))
  expect file.name == "{name}.dress"
  file.body
}

// Lowers the dress to the depth that's chosen, and leaves it there.
pub fn soak_for(tab: BrowserTab, time: Duration) {
  tab.click("Lower it in")
  wait(time)
}

// Lowers the dress, and stops at the first frame in which the condition holds.
pub fn soak_until(tab: BrowserTab, condition: fn() -> Bool, frame_rate: Int = usual_frame_rate) {
  tab.set_frame_rate(frame_rate)
  tab.click("Lower it in")
  for _ in 0..30 * frame_rate {
    if condition() { return tab.set_frame_rate(usual_frame_rate) }
    wait(1s / frame_rate)
  }

  panic("30 seconds should be long enough")
}

pub fn lift(tab: BrowserTab) {
  tab.click("Lift it out")
  wait_until_out(tab)
}

pub fn wait_until_out(tab: BrowserTab) {
  expect becomes_true(5s, () => tab.is_enabled("Undo"))
  wait_for_paint()
}

pub fn dip_for(tab: BrowserTab, time: Duration) {
  soak_for(tab, time)
  lift(tab)
}

pub fn dip_until(tab: BrowserTab, condition: fn() -> Bool) {
  soak_until(tab, condition)
  lift(tab)
}

// By then a lifted dress has stopped dripping, and whatever fell has sunk from sight.
pub fn wait_until_settled() { wait(6s) }

pub fn open_bare_hanger() -> BrowserTab {
  tab = open_page()
  tab.click("Bare hanger")
  tab
}

// One long thread, whose waxed top has to carry all its salt.
pub fn open_waxed_thread() -> BrowserTab {
  tab = open_bare_hanger()
  tab.click("Mirror left and right")
  draw(tab, (90, 14), (90, 180))
  tab.click("Wax")
  draw(tab, (90, 14), (90, 70))
  tab
}

// Its 200 specks fill columns 80 to 89 of rows 61 to 80. Mirror is off, and Sponge is picked.
pub fn open_slab(fallen: Int = 50) -> BrowserTab {
  tab = open_page()
  tab.set_reduced_motion(true)
  stock(tab, 1, dress_text("Slab", waxed_slab(200), fallen: fallen))
  hang_up(tab, "Slab")
  tab.click("Mirror left and right")
  tab.click("Sponge")
  tab
}

// Lifts the gown as soon as its crescent is orange, since a longer soak may bridge that to the hem.
pub fn open_gown_without_crescent() -> BrowserTab {
  tab = open_page()
  tab.click("Hurry the salt")

  // The first orange is the whole skirt's, before the bodice is under. This is the crescent's.
  dip_until(tab, () => counts(tab).attached > 3000 and advice(tab).starts_with("The orange part"))
  expect counts(tab).attached > 0 and counts(tab).fallen > 400
  tab
}

pub fn has_bare_crescent(tab: BrowserTab) -> Bool { is_thread(color(tab, 80, 192)) }

// Reloads, and says whether that brings back the gown just as its pattern gives it.
pub fn reloads_whole_gown(tab: BrowserTab) -> Bool {
  reload(tab)
  (saved_drawing(tab) is none or saved_dress(tab) == Pattern.gown.sketch().to_dress())
    and has_bare_crescent(tab)
    and counts(tab) == all_dissolved
}
