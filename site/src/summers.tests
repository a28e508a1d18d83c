import ./support/emerging { summer_with, swarm }
import ./support/games { after, four_woods_game, summer_in }

test "summers are in order of year, and add up their woods" {
  summers = all_summers(after(["O 300/17; W 70/5; H 30/17"]))
  expect summers.map(it => it.year) == [1808, 1820]
  expect summers.map(it => it.emerged()) == [70, 330]
  expect summers.map(it => it.eaten()) == [70, 90]
  expect most_survivors(summers) == 240 and year_won(summers) is none
}

test "the game is won in the first summer that a million survive" {
  summers = [(1901, 999_999), (1902, 1_000_000), (1903, 1_100_000)].map(((year, survivors)) => {
    summer_with([swarm(:forest, survivors + 5, eaten: 5, term: year - 1900, year: year)])
  })

  expect year_won(summers) == 1902
}

test "a summer's totals count all four woods" {
  summer = summer_in(1820, four_woods_game)
  expect summer.swarms.map(it => it.wood) == Wood.all
  expect summer.emerged() == 400 and summer.eaten() == 330 and summer.survivors() == 70
}

test "broods in different woods don't interbreed" {
  swarms = [swarm(:orchard, 400, term: 17, year: 1820), swarm(:creek, 400, term: 13, year: 1820)]
  summer = summer_with(swarms)
  expect summer.interbred() == 0 and swarms.map(it => summer.eggs_of(it)) == [1680, 1360]
}
