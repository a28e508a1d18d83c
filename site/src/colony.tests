// From 1803, these wrens eat 150, 240, 150 and 60, and then start again.
fn orchard() -> Colony { Colony(Flock { wood: :orchard, peak_year: 1804 }) }

fn wait_until(edit colony: Colony, year: Year) {
  while colony.year < year { colony = colony.next_year() }
}

test "a brood emerges in just the year that was chosen" (term: Term) {
  var colony = orchard()
  colony.bury(400, term)
  wait_until(edit colony, 1802 + term)
  expect colony.history.is_empty() and colony.nymphs() == 400
  wait_until(edit colony, 1900)
  expect colony.history.map(it => Int(it.year)) == [1803 + term] and colony.nymphs() == 0
}

test "the survivors lay by their strength" {
  var colony = orchard()
  colony.bury(400, 17)
  expect colony.free_room() == 2100
  wait_until(edit colony, 1820)
  expect colony.history[0].eaten == 240 and colony.history[0].survivors == 160
  expect colony.eggs_laid(1820) == 672
}

test "overlapping broods share one meal, and leave hybrids behind" {
  var colony = orchard()
  colony.bury(900, 17)
  wait_until(edit colony, 1807)
  colony.bury(300, 13)
  wait_until(edit colony, 1820)
  expect colony.summer(1820).map(it => it.eaten) == [180, 60]
  expect colony.buried.map(it => (it.due(), Int(it.size))) == [(1834, 45), (1835, 90), (1836, 45)]
}

test "a brood that follows a huge summer meets its boom" {
  var colony = orchard()
  colony.bury(1300, 5)
  colony.bury(1200, 8)
  wait_until(edit colony, 1811)
  expect colony.summer(1811).map(it => it.eaten) == [1150]
}
