// Rinse, which dissolves all the salt.
import test_tabs { wait }
import ./visitor {
  advice, all_dissolved, color, counts, dip_for, draw, is_thread, is_wax, lift, open_bare_hanger,
  open_gown_without_crescent, open_page, soak_for, wait_until_settled,
}

with test_tabs

test "rinsing dissolves all the salt, and keeps the threads and wax" {
  set_time_limit(120s)
  tab = open_page()
  expect tab.is_disabled("Rinse")
  tab.type("Depth", "30")
  soak_for(tab, 2s)
  expect tab.is_disabled("Rinse")
  lift(tab)
  expect counts(tab).attached > 0
  tab.click("Rinse")
  wait_until_settled()
  expect counts(tab) == all_dissolved
  expect is_wax(color(tab, 146, 162)) and is_thread(color(tab, 146, 172))
}

test "Rinse dissolves the fallen salt too, in one step of Undo" {
  set_time_limit(180s)
  tab = open_gown_without_crescent()
  lifted = counts(tab)
  tab.click("Rinse")
  expect counts(tab) == all_dissolved
  tab.click("Undo")
  expect counts(tab) == lifted
  tab.click("Redo")
  expect counts(tab) == all_dissolved
}

test "a thread that's drawn across salt is whole after a rinse or a reload" {
  set_time_limit(120s)
  tab = open_bare_hanger()
  draw(tab, (90, 14), (90, 190))
  tab.type("Depth", "30")
  tab.click("Hurry the salt")
  dip_for(tab, 2s)
  expect counts(tab).attached > 200
  for row in [160, 170, 180] { draw(tab, (75, row), (130, row)) }

  if each(true, false) { tab.click("Rinse") } else { tab.reload() }
  wait(1s)
  expect advice(tab) == "Add threads of your own, or lower it in as it is."
  for row in [160, 170, 180] { expect is_thread(color(tab, 120, row)) }
}
