// What the browser saves of the drawing, and so what a reload brings back.
import random
import test_tabs { BrowserTab }
import ./visitor {
  advice, color, counts, dip_for, dip_until, draw, has_bare_crescent, is_loose, is_thread, is_wax,
  open_bare_hanger, open_gown_without_crescent, open_page, open_slab, other_tab_notice, reload,
  reloads_whole_gown, save_from_another_tab, saved_drawing, store_drawing,
}

with test_tabs

test "a drawing is still there after a reload" {
  tab = open_bare_hanger()
  draw(tab, (90, 14), (90, 100))
  tab.click("Wax")
  draw(tab, (90, 40), (90, 60))
  reload(tab)
  expect is_wax(color(tab, 90, 50)) and is_thread(color(tab, 90, 80))
  expect not is_wax(color(tab, 146, 162))
}

test "a stroke or a pattern that's undone is gone after a reload too" {
  tab = open_bare_hanger()
  draw(tab, (90, 14), (90, 100))
  draw(tab, (100, 17), (100, 100))
  tab.click("Ball gown")
  tab.click("Undo")
  tab.click("Undo")
  reload(tab)
  expect is_thread(color(tab, 90, 80)) and not is_thread(color(tab, 100, 80))
  expect not is_wax(color(tab, 146, 162))
}

test "a reload puts the controls back as they were at first, and forgets Undo" {
  tab = open_bare_hanger()
  for control in ["Snip", "Mirror left and right", "Hurry the salt"] { tab.click(control) }
  tab.type("Depth", "40")
  expect tab.is_enabled("Undo")
  reload(tab)
  expect tab.attribute("Thread", "aria-pressed") == "true"
  expect tab.is_checked("Mirror left and right") and not tab.is_checked("Hurry the salt")
  expect tab.value("Depth") == "100" and tab.is_disabled("Undo")
}

test "a damaged save gives the gown, and saved points outside the frame are left out" {
  tab = open_page()
  store_drawing(tab, "nonsense")
  reload(tab)
  expect is_wax(color(tab, 146, 162))
  store_drawing(tab, `{"bare":[{"x":-5,"y":9}],"waxed":[{"x":9,"y":9000000000000000000}]}`)
  tab.reload()
  expect advice(tab).starts_with("The hanger is bare.")
}

test "a save that fails is reported, isn't taken for another tab's, and is made up for by the next" {
  set_time_limit(120s)
  tab = open_bare_hanger()
  tab.set_storage_full(true)
  for column in [85, 90, 95] { draw(tab, (column, 14), (column, 60)) }
  expect tab.is_visible("Your changes couldn't be saved on this device.")
  expect not tab.is_visible(other_tab_notice)

  tab.set_storage_full(false)
  tab.press("ctrl+z")
  reload(tab)
  expect is_thread(color(tab, 90, 40)) and not is_thread(color(tab, 95, 40))
}

// Draws a thread that's tied on and one that isn't, and loses the second in a lift.
fn open_collapsed_dress() -> BrowserTab {
  tab = open_bare_hanger()
  draw(tab, (90, 14), (90, 190))
  draw(tab, (120, 60), (120, 90))
  tab.type("Depth", "10")
  dip_for(tab, 2s)
  expect is_thread(color(tab, 90, 30)) and not has_loose_thread(tab)
  tab
}

fn has_loose_thread(tab: BrowserTab) -> Bool { is_loose(color(tab, 120, 75)) }

test "a lift isn't saved, so a reload brings back the thread that fell" {
  set_time_limit(120s)
  tab = open_collapsed_dress()
  reload(tab)
  expect is_thread(color(tab, 90, 30)) and has_loose_thread(tab)
}

test "a lift isn't saved by redoing it, or by undoing a stroke that came after it" {
  set_time_limit(120s)
  tab = open_collapsed_dress()
  if each(true, false) {
    tab.click("Undo")
    tab.click("Redo")
  } else {
    draw(tab, (100, 17), (100, 40))
    tab.click("Undo")
  }

  reload(tab)
  expect has_loose_thread(tab) and not is_thread(color(tab, 100, 30))
}

test "a lift isn't saved by rinsing" {
  set_time_limit(120s)
  tab = open_collapsed_dress()
  tab.click("Rinse")
  reload(tab)
  expect has_loose_thread(tab)
}

test "a stroke after a lift saves the dress as it then is, and so does redoing that stroke" {
  set_time_limit(120s)
  tab = open_collapsed_dress()
  draw(tab, (100, 17), (100, 40))
  if each(true, false) {
    tab.click("Undo")
    tab.click("Redo")
  }

  reload(tab)
  expect is_thread(color(tab, 100, 30)) and not has_loose_thread(tab)
}

test "thread that falls with the salt that held it stays in the saved drawing" {
  set_time_limit(120s)
  tab = open_slab()
  without_tassel = saved_drawing(tab)
  tab.click("Thread")
  draw(tab, (85, 82), (85, 95))
  with_tassel = saved_drawing(tab)
  tab.click("Sponge")
  draw(tab, (75, 70), (95, 70))
  expect with_tassel != without_tassel and saved_drawing(tab) == with_tassel
  expect counts(tab).fallen == 130
  tab.click("Undo")
  expect saved_drawing(tab) == with_tassel
}

fn open_gown_without_skirt() -> BrowserTab {
  tab = open_page()
  tab.click("Hurry the salt")

  // With the salt's pauses, ten seconds seldom makes the skirt too heavy for its bare threads.
  dip_until(tab, () => counts(tab).attached > 3500)
  worn = counts(tab).attached
  tab.click("Sponge")
  draw(tab, (55, 59), (66, 59))
  expect counts(tab).attached < worn / 2
  tab
}

test "a skirt that the sponge brings down is back after a reload, even if that was redone" {
  set_time_limit(180s)
  tab = open_gown_without_skirt()
  if each(false, true) {
    tab.click("Undo")
    tab.click("Redo")
  }

  expect reloads_whole_gown(tab)
}

test "a thread that's drawn after the sponge saves the dress as it then is, for the next reload" {
  set_time_limit(180s)
  tab = open_gown_without_skirt()
  tab.click("Thread")
  draw(tab, (108, 20), (140, 20))
  reload(tab)
  expect is_thread(color(tab, 130, 20))
  expect not is_wax(color(tab, 146, 162)) and not has_bare_crescent(tab)
}

test "what a lift dropped is back after a wipe and a reload" {
  set_time_limit(180s)
  tab = open_gown_without_crescent()
  before = counts(tab)
  tab.click("Sponge")
  draw(tab, (54, 55), (58, 62))
  expect counts(tab).dissolved > before.dissolved
  expect reloads_whole_gown(tab)
}

// Why the saved drawing may not be the dress that's on the hanger.
type Past = nothing | lift | failed_save | other_tab | damage

test "whatever came before, no stroke of the sponge, Undo of it or Redo of it changes what's saved" {
  set_time_limit(300s)
  tab = open_slab()
  past = each(Past.nothing, :lift, :failed_save, :other_tab, :damage)
  tab.click("Thread")
  draw(tab, (30, 50), (30, 70))
  tab.set_storage_full(past == :failed_save)
  draw(tab, (85, 82), (85, 95))
  tab.set_storage_full(false)
  match past {
    :nothing | :failed_save => {}
    :lift => dip_for(tab, 0s)
    :other_tab => _ = save_from_another_tab(tab)
    :damage => store_drawing(tab, "nonsense")
  }

  saved = saved_drawing(tab)
  tab.press("e")
  var rng = random.new(Int(past))
  for _ in 0..4 {
    before = counts(tab)
    draw(tab, (75, rng.between(61, 80)), (rng.between(82, 95), rng.between(61, 80)))
    expect counts(tab) != before and saved_drawing(tab) == saved
    for key in ["ctrl+z", "ctrl+shift+z", "ctrl+z"] {
      tab.press(key)
      expect saved_drawing(tab) == saved
    }
  }
}
