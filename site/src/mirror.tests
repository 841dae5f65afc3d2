// Strokes with Mirror on, as someone makes them on the page.
import test_tabs { BrowserTab, css }
import ./cell { Cell }
import ./dress { Dress }
import ./grid { places_where }
import ./samples { at }
import ./visitor { draw, is_thread, open_bare_hanger, saved_dress }

with test_tabs

fn open_two_threads() -> BrowserTab {
  tab = open_bare_hanger()
  draw(tab, (60, 17), (60, 100))
  tab
}

fn drag_between_pixels(tab: BrowserTab, from: (F64, F64), to: (F64, F64)) {
  tab.point_at(css("canvas"), from.0, from.1)
  tab.pointer_down()
  tab.point_at(css("canvas"), to.0, to.1)
  tab.pointer_up()
}

fn rows_where(dress: Dress, column: Int, is_chosen: fn(Cell) -> Bool) -> List<Int> {
  List.filled_by(200, row => row).filter(row => is_chosen(dress.cells[at(column, row)]))
}

test "a snip at the rim of its ring cuts both threads alike" {
  set_time_limit(120s)
  tab = open_two_threads()
  tab.click("Snip")
  drag_between_pixels(tab, (653.0, 347.0), (653.0, 347.0))
  for column in [60, 99] {
    expect rows_where(saved_dress(tab), column, cell => cell.is_thread()).last() == 79
  }
}

test "a thread at the limit of a knot's reach is tied on both sides, or on neither" {
  set_time_limit(120s)
  tab = open_two_threads()
  drag_between_pixels(tab, (624.0, 405.0), (560.0, 560.0))
  var dress = saved_dress(tab)
  (left, right) = (at(40, 133), at(119, 133))
  expect dress.cells[left].is_thread() and dress.cells[right].is_thread()
  _ = dress.shed()
  expect dress.cells[left].is_thread() == dress.cells[right].is_thread()
}

test "a dab of wax at the rim of its ring coats the same rows of both threads" {
  set_time_limit(120s)
  tab = open_two_threads()
  tab.click("Wax")
  draw(tab, (58, 60), (58, 60))
  for column in [60, 99] {
    expect rows_where(saved_dress(tab), column, cell => cell.is_waxed()) == [59, 60, 61]
  }
}

test "a dab of wax where there's no thread still coats the thread opposite" {
  set_time_limit(120s)
  tab = open_bare_hanger()
  tab.click("Mirror left and right")
  draw(tab, (90, 14), (90, 100))
  tab.click("Mirror left and right")
  tab.click("Wax")
  draw(tab, (69, 60), (69, 60))
  dress = saved_dress(tab)
  expect places_where(place => dress.cells[place].is_waxed())
    == [58, 59, 60, 61, 62].map(row => at(90, row))
}
