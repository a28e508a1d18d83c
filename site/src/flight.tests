import ./support/emerging { summer_with, swarm }

fn places(eaten: u8, progress: F64) -> List<(F64, F64)> {
  summer = summer_with([swarm(:creek, 400, eaten: eaten, year: 1820)])
  specks(summer).filter_map(it => it.place(progress, 0.0))
}

test "a swarm comes up over its own wood, and thins by the share that's eaten" {
  expect places(200, 0.0).is_empty()
  expect places(200, 0.3).size == 70
  expect places(200, 1.0).size == 35 and places(40, 1.0).size == 63
  expect places(0, 1.0).all(((x, _)) => 0.25 < x < 0.5)
}
