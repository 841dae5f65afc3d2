// What the page says while a dress soaks, and what a lift at that moment does.
import test_tabs { BrowserTab, wait }
import ./visitor { advice, counts, draw, open_bare_hanger }

with test_tabs

// One long thread, whose waxed top has to carry all its salt.
fn open_waxed_thread() -> BrowserTab {
  tab = open_bare_hanger()
  tab.click("Mirror left and right")
  draw(tab, (90, 14), (90, 180))
  tab.click("Wax")
  draw(tab, (90, 14), (90, 70))
  tab
}

// Lowers the dress, and stops at the first frame in which the condition holds.
fn soak_until(tab: BrowserTab, condition: fn() -> Bool) {
  tab.set_frame_rate(8)
  tab.click("Lower it in")
  while not condition() { wait(125ms) }
  tab.set_frame_rate(4)
}

fn lift(tab: BrowserTab) {
  tab.click("Lift it out")
  wait(3s)
}

test "the page never says that it would all hold once one thread has over 400 specks" {
  set_time_limit(300s)
  tab = open_waxed_thread()
  if each(true, false) { tab.click("Hurry the salt") }
  for _ in 0..3 {
    soak_until(tab, () => counts(tab).attached > 400)
    said = advice(tab)
    lift(tab)
    expect counts(tab).fallen > 400
    expect not said.contains("would all hold")
    tab.click("Undo")
  }
}
