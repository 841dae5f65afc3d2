// Snip, as someone uses it on the page.
import test_tabs { css, wait }
import ./visitor {
  Counts, advice, color, counts, dip_for, dip_until, draw, is_loose, is_thread, is_wax,
  open_bare_hanger, open_page, wait_for_paint,
}

with test_tabs

test "the hint says what a snip drops" {
  tab = open_page()
  tab.click("Snip")
  expect tab.is_visible("Drag across a thread to cut it. Only what you cut loose falls.")
}

test "a piece that's cut off is seen to fall, and then is gone" {
  set_time_limit(120s)
  tab = open_bare_hanger()
  draw(tab, (90, 14), (90, 60))
  tab.click("Wax")
  draw(tab, (90, 14), (90, 60))
  tab.click("Snip")
  tab.set_frame_rate(12)
  draw(tab, (85, 30), (95, 30))
  expect not is_wax(color(tab, 90, 100))

  // In about a second, the middle of the piece drops from row 46 to row 100.
  var was_seen = false
  for _ in 0..12 {
    wait(85ms)
    for column in 87..=93 { was_seen = was_seen or is_wax(color(tab, column, 100)) }
  }

  expect was_seen
  tab.set_frame_rate(4)
  wait(2s)
  expect is_wax(color(tab, 90, 22)) and not is_wax(color(tab, 90, 50))
}

test "snipping a salted thread drops its salt, and says how much" {
  set_time_limit(120s)
  tab = open_bare_hanger()
  draw(tab, (100, 17), (100, 140))
  tab.type("Depth", "50")
  dip_for(tab, 3s)
  worn = counts(tab).attached
  expect advice(tab) == "The dress is wearing {worn} specks. Add to it, or dip it again."

  tab.click("Mirror left and right")
  tab.click("Snip")
  draw(tab, (95, 50), (105, 50))
  Counts { attached, fallen, .. } = counts(tab)
  expect attached > 0 and fallen > 0 and attached + fallen == worn
  expect advice(tab) == "The dress lost {fallen} specks, and kept {attached}."

  pixels_per_speck = tab.bounding_box(css(".shares")).width / 10_000.0
  for (part, specks) in [(".shares .attached", attached), (".shares .fallen", fallen)] {
    expect (tab.bounding_box(css(part)).width - F64(specks) * pixels_per_speck).abs() < 0.05
  }
}

test "a snip leaves an untied thread that it never touched, and that's saved" {
  tab = open_bare_hanger()
  tab.click("Mirror left and right")
  draw(tab, (60, 17), (60, 120))
  draw(tab, (90, 14), (90, 120))
  draw(tab, (96, 50), (96, 100))
  tab.click("Snip")
  draw(tab, (55, 100), (65, 100))
  if each(false, true) { tab.reload() }
  wait(2s)
  expect is_thread(color(tab, 60, 80))
  expect not is_thread(color(tab, 60, 110)) and not is_loose(color(tab, 60, 110))
  expect is_loose(color(tab, 96, 75))
}

test "both halves of an untied thread stay after a snip, and fall in a lift" {
  set_time_limit(120s)
  tab = open_bare_hanger()
  tab.click("Mirror left and right")
  draw(tab, (96, 50), (96, 100))
  tab.click("Snip")
  draw(tab, (94, 75), (100, 75))
  wait(2s)
  expect [60, 75, 90].map(row => is_loose(color(tab, 96, row))) == [true, false, true]

  tab.type("Depth", "10")
  dip_for(tab, 1s)
  expect not is_loose(color(tab, 96, 60)) and not is_loose(color(tab, 96, 90))
  expect advice(tab).starts_with("The hanger is bare.")
}

test "one Undo brings back a snipped thread, the one that then snapped, and their piece" {
  set_time_limit(180s)
  tab = open_bare_hanger()
  tab.click("Mirror left and right")
  for column in [70, 90] { draw(tab, (column, 14), (column, 190)) }
  draw(tab, (70, 190), (90, 190))
  tab.type("Depth", "50")
  dip_until(tab, () => counts(tab).attached >= 500)
  worn = counts(tab)
  expect worn.attached >= 500 and worn.fallen == 0

  draw(tab, (130, 40), (130, 90))
  tab.click("Snip")
  draw(tab, (85, 50), (95, 50))
  wait(2s)
  expect counts(tab) == Counts { ..worn, attached: 0, fallen: worn.attached }
  expect is_loose(color(tab, 130, 60))

  tab.click("Undo")
  wait_for_paint()
  expect counts(tab) == worn and is_loose(color(tab, 130, 60))
  for column in [70, 90] {
    for row in [50, 100, 101, 102] { expect is_thread(color(tab, column, row)) }
  }
}
