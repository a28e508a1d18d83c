import ./support/games { after, four_woods_game, summer_in }

test "summers are in order of year, and add up their woods" {
  summers = all_summers(after(["O 300/17; W 70/5; H 30/17"]))
  expect summers.map(it => it.year) == [1808, 1820]
  expect summers.map(it => it.emerged()) == [70, 330]
  expect summers.map(it => it.eaten()) == [70, 90]
  expect most_survivors(summers) == 240 and year_won(summers) is none
}

fn summer_with(survivors: u32, term: broods.Term) -> Summer {
  emergence = broods.Brood { laid: 1900, term, size: Int(survivors) + 5 }.emerge(1900 + term, 5)
  Summer { year: emergence.year, swarms: [Swarm { wood: :forest, emergence }] }
}

test "the game is won in the first summer that a million survive" {
  summers = [summer_with(999_999, 1), summer_with(1_000_000, 2), summer_with(1_100_000, 3)]
  expect year_won(summers) == 1902
}

test "a summer's totals count all four woods" {
  summer = summer_in(1820, four_woods_game)
  expect summer.swarms.map(it => it.wood) == Wood.all
  expect summer.emerged() == 400 and summer.eaten() == 330 and summer.survivors() == 70
}

test "broods in different woods don't interbreed" {
  orchard = broods.Brood { laid: 1803, term: 17, size: 400 }.emerge(1820, 0)
  creek = broods.Brood { laid: 1807, term: 13, size: 400 }.emerge(1820, 0)
  swarms = [Swarm { wood: :orchard, emergence: orchard }, Swarm { wood: :creek, emergence: creek }]
  summer = Summer { year: 1820, swarms }
  expect summer.interbred() == 0 and swarms.map(it => summer.eggs_of(it)) == [1680, 1360]
}
