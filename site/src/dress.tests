import ./samples { at, grain, plumb_line, sew_down }

test "salt grows on thread and on salt, but not in open water or on the hanger" {
  var dress = plumb_line(100)
  expect not dress.grow(at(82, 50), grain)
  expect dress.grow(at(81, 50), grain)
  expect dress.grow(at(82, 50), grain)
  expect not dress.grow(at(82, 50), grain)
  expect dress.cells[at(85, 11)] is :hanger and dress.cells[at(85, 10)] is :empty
  expect not dress.grow(at(85, 10), grain)
  expect dress.salt == 2
}

test "salt can't creep along onto a waxed stretch" {
  var dress = plumb_line(100)
  dress.wax(at(80, 51))
  expect dress.grow(at(81, 50), grain)
  expect not dress.grow(at(81, 51), grain)
}

test "wax doesn't take on salted thread, or on nothing" {
  var dress = plumb_line(100)
  expect dress.grow(at(81, 50), grain)
  for row in 49..=51 {
    for column in 79..=81 { dress.wax(at(column, row)) }
  }

  expect dress.cells.count(cell => cell.is_waxed()) == 2
  expect dress.cells[at(80, 50)] is :thread(_)
}

test "cutting leaves salt and the hanger alone" {
  var dress = plumb_line(100)
  expect dress.grow(at(81, 50), grain)
  for place in [at(80, 50), at(81, 50), at(80, 10)] { dress.cut(place) }
  expect dress.cells[at(80, 50)] is :empty
  expect dress.cells[at(81, 50)].is_salt() and dress.cells[at(80, 10)] is :hanger
}

test "wiping takes off one speck, shows any thread behind it, and leaves all else alone" {
  var dress = plumb_line(100)
  dress.wax(at(80, 30))
  var expected = copy dress
  for row in 50..=52 { expect dress.grow(at(81, row), grain) }
  sew_down(edit dress, 81, 51, 51)

  for place in [at(80, 10), at(80, 30), at(80, 50), at(82, 50)] { expect not dress.wipe(place) }
  expect dress.wipe(at(81, 50)) and dress.wipe(at(81, 51)) and not dress.wipe(at(81, 51))

  sew_down(edit expected, 81, 51, 51)
  expect expected.grow(at(81, 52), grain) and dress == expected
}

test "what's below a cut falls, with its salt" {
  var dress = plumb_line(100)
  expect dress.grow(at(81, 30), grain) and dress.grow(at(81, 70), grain)
  expect dress.shed().is_empty()
  dress.cut(at(80, 50))
  expect dress.shed().size == 51
  expect dress.salt == 1
}

test "a crystal bridge holds a thread that isn't tied on, but a corner doesn't" {
  var dress = plumb_line(100)
  sew_down(edit dress, 82, 60, 69)
  sew_down(edit dress, 81, 101, 103)
  expect dress.grow(at(81, 60), grain)
  expect dress.shed().map(scrap => scrap.place) == [at(81, 101), at(81, 102), at(81, 103)]
}
