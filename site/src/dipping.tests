// Lowering a dress, soaking it and lifting it out.
import test_tabs { becomes_true, css, wait }
import ./visitor {
  advice, all_dissolved, color, counts, draw, is_doomed_salt, is_loose, is_salt, is_thread,
  is_water, is_wax, lift, open_bare_hanger, open_page, open_waxed_thread, salt_across, soak_for,
  wait_for_paint, wait_until_settled,
}

with test_tabs

test "no salt sticks until the dress is lowered, or once the lift has begun" {
  set_time_limit(120s)
  tab = open_page()
  wait(2s)
  expect counts(tab) == all_dissolved
  soak_for(tab, 4s)
  tab.click("Lift it out")
  lifted = counts(tab)
  expect lifted.attached > 0
  wait(6s)
  expect counts(tab) == lifted
}

test "a dashed line shows how high the water will come" {
  tab = open_page()
  tab.type("Depth", "50")
  wait(300ms)

  // Half of the 192 rows that can be dipped leaves 104 dry, which end 441 pixels down.
  expect is_water(tab.color_at(css("canvas"), 404.0, 441.0))
  expect not is_water(tab.color_at(css("canvas"), 404.0, 437.0))
}

test "a shallow dip salts the skirt and leaves the bodice, and can be deepened" {
  set_time_limit(120s)
  tab = open_page()
  tab.type("Depth", "50")
  soak_for(tab, 6s)
  expect is_water(color(tab, 5, 107)) and not is_water(color(tab, 5, 96))
  expect salt_across(tab, 140, 135, 155) > 0 and salt_across(tab, 55, 92, 110) == 0
  tab.type("Depth", "100")
  wait(6s)
  expect salt_across(tab, 55, 92, 110) > 0
}

test "a thread is frosted up to the water that's shown, and is bare just above it" {
  set_time_limit(120s)
  tab = open_bare_hanger()

  // This stops the thread from swaying out of its column.
  tab.set_reduced_motion(true)
  draw(tab, (90, 14), (90, 130))
  tab.type("Depth", "50")
  soak_for(tab, 6s)
  for row in 95..=102 { expect is_thread(color(tab, 90, row)) }
  for row in 105..=112 { expect is_salt(color(tab, 90, row)) }
}

test "a hurried second grows as much as four ordinary ones" {
  set_time_limit(120s)
  var grown = List<Int>()
  for is_hurried in [false, true] {
    tab = open_page()

    // Once the kimono is all under, no yellow notice comes to pause its salt.
    tab.click("Kimono")
    soak_for(tab, 8s)
    before = counts(tab).attached
    if is_hurried { tab.click("Hurry the salt") }
    wait(if is_hurried { 1s } else { 4s })
    grown.push(counts(tab).attached - before)
    tab.close()
  }

  expect (grown[1] - grown[0]).abs() * 5 < grown[0]
}

test "a piece that outgrows its waxed thread turns orange, falls when lifted, and can be undone" {
  set_time_limit(120s)
  tab = open_waxed_thread()
  tab.click("Hurry the salt")
  tab.click("Lower it in")
  expect advice(tab).starts_with("Salt is settling.")
  expect becomes_true(30s, () => advice(tab).starts_with("The orange part"))
  expect counts(tab).attached > 400 and counts(tab).fallen == 0
  wait_for_paint()
  expect [88, 89, 90, 91, 92].any(column => is_doomed_salt(color(tab, column, 120)))

  lift(tab)
  wait_until_settled()
  expect counts(tab).attached == 0 and counts(tab).fallen > 400
  expect advice(tab).starts_with("All the salt fell.")
  expect is_wax(color(tab, 90, 50)) and salt_across(tab, 120, 88, 92) == 0

  tab.click("Undo")
  expect counts(tab) == all_dissolved
}

test "crystals bridge a gray thread on, and it's still there after the lift" {
  set_time_limit(180s)
  tab = open_bare_hanger()
  tab.click("Mirror left and right")
  draw(tab, (90, 14), (90, 120))
  draw(tab, (96, 50), (96, 100))
  tab.click("Hurry the salt")
  tab.click("Lower it in")
  expect advice(tab) == "The gray threads will fall, unless crystals bridge the gap to them."
  expect becomes_true(30s, () => advice(tab).starts_with("Salt is settling."))

  lift(tab)
  expect advice(tab).starts_with("The dress is wearing") and counts(tab).fallen == 0
  expect is_salt(color(tab, 96, 75))

  // Only the salt was holding it.
  tab.click("Rinse")
  wait_for_paint()
  expect advice(tab).contains("aren't tied on") and is_loose(color(tab, 96, 75))
}

test "a lift that's turned back drops nothing, and the whole dip is one step to undo" {
  set_time_limit(120s)
  tab = open_bare_hanger()
  draw(tab, (120, 60), (120, 190))
  tab.type("Depth", "50")
  soak_for(tab, 3s)
  tab.click("Lift it out")
  wait(500ms)
  expect advice(tab) == "The water is draining off…"
  soak_for(tab, 2s)
  expect counts(tab).attached > 0 and counts(tab).fallen == 0

  lift(tab)
  expect counts(tab).attached == 0 and counts(tab).fallen > 0
  tab.click("Undo")
  wait_for_paint()
  expect counts(tab).dissolved == 10_000 and is_loose(color(tab, 120, 75))
}
