fn survivors(count: Count, term: broods.Term) -> Emergence {
  Brood { laid: 1850 - term, term, size: count + 50 }.emerge(1850, 50)
}

fn hybrid_terms_and_sizes(summer: [Emergence]) -> List<(Int, Int)> {
  hybrids(summer, 1850).map(it => (Int(it.term), Int(it.size)))
}

test "a brood on its own breeds true" {
  summer = [survivors(400, 17)]
  expect true_eggs(summer[0], summer) == 1680
  expect hybrids(summer, 1850).is_empty()
}

test "a 13-year and a 17-year brood leave hybrids of 14, 15 and 16 years" {
  summer = [survivors(400, 13), survivors(400, 17)]
  expect summer.map(it => interbred(it, summer)) == [100, 100]
  expect summer.map(it => true_eggs(it, summer)) == [1020, 1260]
  expect hybrid_terms_and_sizes(summer) == [(14, 50), (15, 100), (16, 50)]
}

test "a brood that was all eaten blurs nobody" {
  summer = [survivors(0, 13), survivors(400, 17)]
  expect hybrids(summer, 1850).is_empty()
}

test "hybrids of the shortest and the longest terms stay within 1 to 17 years" {
  expect hybrid_terms_and_sizes([survivors(8, 1), survivors(8, 2)]) == [(1, 1), (2, 2), (3, 1)]
  expect hybrid_terms_and_sizes([survivors(8, 16), survivors(8, 17)]) == [(15, 1), (16, 2), (17, 1)]
}

test "a brood and hybrids of its own term aren't strangers" {
  hybrid = Brood { laid: 1835, term: 15, size: 100, is_hybrid: true }.emerge(1850, 0)
  kin = [hybrid, survivors(300, 15)]
  expect kin.map(it => true_eggs(it, kin)) == [380, 1140]
  expect hybrids(kin, 1850).is_empty()

  mixed = [hybrid, survivors(300, 15), survivors(100, 17)]
  expect mixed.map(it => interbred(it, mixed)) == [25, 37, 40]
}
