import test_tabs { becomes_true, css, wait }
import ./visitor {
  Counts, advice, all_dissolved, color, counts, dip_for, dip_until, draw, is_doomed_salt, is_loose,
  is_salt, is_thread, is_wax, lift, open_bare_hanger, open_page, salt_across, soak_for,
  wait_for_paint, wait_until_settled,
}

with test_tabs

test "a near miss is tied on, and a thread that's further off is gray until it's joined" {
  tab = open_bare_hanger()
  expect advice(tab) == "The hanger is bare. Draw a thread down from it."
  draw(tab, (90, 18), (90, 40))
  expect advice(tab) == "Add threads of your own, or lower it in as it is."
  draw(tab, (90, 60), (90, 90))
  expect advice(tab).contains("aren't tied on") and is_loose(color(tab, 90, 75))
  draw(tab, (90, 43), (90, 57))
  expect advice(tab).starts_with("Add threads") and is_thread(color(tab, 90, 75))
}

test "a thread can hang from the hanger's hook" {
  tab = open_bare_hanger()
  draw(tab, (82, 3), (130, 3))
  expect advice(tab).starts_with("Add threads") and is_thread(color(tab, 110, 3))
}

test "a piece that outgrows its waxed thread turns orange, falls when lifted, and can be undone" {
  set_time_limit(120s)
  tab = open_bare_hanger()
  tab.click("Mirror left and right")
  draw(tab, (90, 14), (90, 180))
  tab.click("Wax")
  draw(tab, (90, 14), (90, 70))
  tab.click("Hurry the salt")
  tab.click("Lower it in")
  expect advice(tab).starts_with("Salt is settling.")
  expect becomes_true(30s, () => advice(tab).starts_with("The orange part"))
  expect counts(tab).attached > 400 and counts(tab).fallen == 0
  wait_for_paint()
  expect [88, 89, 90, 91, 92].any(column => is_doomed_salt(color(tab, column, 120)))

  lift(tab)
  wait_until_settled()
  expect counts(tab).attached == 0 and counts(tab).fallen > 400
  expect advice(tab).starts_with("All the salt fell.")
  expect is_wax(color(tab, 90, 50)) and salt_across(tab, 120, 88, 92) == 0

  tab.click("Undo")
  expect counts(tab) == all_dissolved
}

test "crystals bridge a gray thread on, and it's still there after the lift" {
  set_time_limit(180s)
  tab = open_bare_hanger()
  tab.click("Mirror left and right")
  draw(tab, (90, 14), (90, 120))
  draw(tab, (96, 50), (96, 100))
  tab.click("Hurry the salt")
  tab.click("Lower it in")
  expect advice(tab) == "The gray threads will fall, unless crystals bridge the gap to them."
  expect becomes_true(30s, () => advice(tab).starts_with("Salt is settling."))

  lift(tab)
  expect advice(tab).starts_with("The dress is wearing") and counts(tab).fallen == 0
  expect is_salt(color(tab, 96, 75))

  // Only the salt was holding it.
  tab.click("Rinse")
  wait_for_paint()
  expect advice(tab).contains("aren't tied on") and is_loose(color(tab, 96, 75))
}

test "snipping a salted thread drops its salt, and says how much" {
  set_time_limit(120s)
  tab = open_bare_hanger()
  draw(tab, (100, 17), (100, 140))
  tab.type("Depth", "50")
  dip_for(tab, 3s)
  worn = counts(tab).attached
  expect advice(tab) == "The dress is wearing {worn} specks. Add to it, or dip it again."

  tab.click("Mirror left and right")
  tab.click("Snip")
  draw(tab, (95, 50), (105, 50))
  Counts { attached, fallen, .. } = counts(tab)
  expect attached > 0 and fallen > 0 and attached + fallen == worn
  expect advice(tab) == "The dress lost {fallen} specks, and kept {attached}."

  pixels_per_speck = tab.bounding_box(css(".shares")).width / 10_000.0
  for (part, specks) in [(".shares .attached", attached), (".shares .fallen", fallen)] {
    expect (tab.bounding_box(css(part)).width - F64(specks) * pixels_per_speck).abs() < 0.05
  }
}

test "a snip leaves an untied thread that it never touched, and that's saved" {
  tab = open_bare_hanger()
  tab.click("Mirror left and right")
  draw(tab, (60, 17), (60, 120))
  draw(tab, (90, 14), (90, 120))
  draw(tab, (96, 50), (96, 100))
  tab.click("Snip")
  draw(tab, (55, 100), (65, 100))
  if each(false, true) { tab.reload() }
  wait(2s)
  expect is_thread(color(tab, 60, 80))
  expect not is_thread(color(tab, 60, 110)) and not is_loose(color(tab, 60, 110))
  expect is_loose(color(tab, 96, 75))
}

test "both halves of an untied thread stay after a snip, and fall in a lift" {
  set_time_limit(120s)
  tab = open_bare_hanger()
  tab.click("Mirror left and right")
  draw(tab, (96, 50), (96, 100))
  tab.click("Snip")
  draw(tab, (94, 75), (100, 75))
  wait(2s)
  expect [60, 75, 90].map(row => is_loose(color(tab, 96, row))) == [true, false, true]

  tab.type("Depth", "10")
  dip_for(tab, 1s)
  expect not is_loose(color(tab, 96, 60)) and not is_loose(color(tab, 96, 90))
  expect advice(tab).starts_with("The hanger is bare.")
}

test "one Undo brings back a snipped thread, the one that then snapped, and their piece" {
  set_time_limit(180s)
  tab = open_bare_hanger()
  tab.click("Mirror left and right")
  for column in [70, 90] { draw(tab, (column, 14), (column, 190)) }
  draw(tab, (70, 190), (90, 190))
  tab.type("Depth", "50")
  dip_until(tab, () => counts(tab).attached >= 500)
  worn = counts(tab)
  expect worn.attached >= 500 and worn.fallen == 0

  draw(tab, (130, 40), (130, 90))
  tab.click("Snip")
  draw(tab, (85, 50), (95, 50))
  wait(2s)
  expect counts(tab) == Counts { ..worn, attached: 0, fallen: worn.attached }
  expect is_loose(color(tab, 130, 60))

  tab.click("Undo")
  wait_for_paint()
  expect counts(tab) == worn and is_loose(color(tab, 130, 60))
  for column in [70, 90] {
    for row in [50, 100, 101, 102] { expect is_thread(color(tab, column, row)) }
  }
}

test "a lift that's turned back drops nothing, and the whole dip is one step to undo" {
  set_time_limit(120s)
  tab = open_bare_hanger()
  draw(tab, (120, 60), (120, 190))
  tab.type("Depth", "50")
  soak_for(tab, 3s)
  tab.click("Lift it out")
  wait(500ms)
  expect advice(tab) == "The water is draining off…"
  soak_for(tab, 2s)
  expect counts(tab).attached > 0 and counts(tab).fallen == 0

  lift(tab)
  expect counts(tab).attached == 0 and counts(tab).fallen > 0
  tab.click("Undo")
  wait_for_paint()
  expect counts(tab).dissolved == 10_000 and is_loose(color(tab, 120, 75))
}

test "the key for Undo does nothing while the dress is wet" {
  set_time_limit(120s)
  tab = open_page()
  soak_for(tab, 2s)
  tab.click("Lift it out")
  rising = counts(tab)
  tab.press("ctrl+z")
  expect rising.attached > 0 and counts(tab) == rising
}

test "a dip that's too shallow says so" {
  tab = open_bare_hanger()
  draw(tab, (90, 14), (90, 60))
  tab.type("Depth", "30")
  tab.click("Lower it in")
  expect advice(tab).starts_with("No bare thread reaches the water.")
  tab.type("Depth", "80")
  wait(500ms)
  expect advice(tab).starts_with("Salt is settling.")
}

test "rinsing dissolves all the salt, and keeps the threads and wax" {
  set_time_limit(120s)
  tab = open_page()
  expect tab.is_disabled("Rinse")
  tab.type("Depth", "30")
  soak_for(tab, 2s)
  expect tab.is_disabled("Rinse")
  lift(tab)
  expect counts(tab).attached > 0
  tab.click("Rinse")
  wait_until_settled()
  expect counts(tab) == all_dissolved
  expect is_wax(color(tab, 146, 162)) and is_thread(color(tab, 146, 172))
}

test "a thread that's drawn across salt is whole after a rinse or a reload" {
  set_time_limit(120s)
  tab = open_bare_hanger()
  draw(tab, (90, 14), (90, 190))
  tab.type("Depth", "30")
  tab.click("Hurry the salt")
  dip_for(tab, 2s)
  expect counts(tab).attached > 200
  for row in [160, 170, 180] { draw(tab, (75, row), (130, row)) }

  if each(true, false) { tab.click("Rinse") } else { tab.reload() }
  wait(1s)
  expect advice(tab) == "Add threads of your own, or lower it in as it is."
  for row in [160, 170, 180] { expect is_thread(color(tab, 120, row)) }
}

test "a thread is frosted up to the water that's shown, and is bare just above it" {
  set_time_limit(120s)
  tab = open_bare_hanger()

  // This stops the thread from swaying out of its column.
  tab.set_reduced_motion(true)
  draw(tab, (90, 14), (90, 130))
  tab.type("Depth", "50")
  soak_for(tab, 6s)
  for row in 95..=102 { expect is_thread(color(tab, 90, row)) }
  for row in 105..=112 { expect is_salt(color(tab, 90, row)) }
}
