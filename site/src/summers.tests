import ./dynasty { Clutch }
import ./journal { Journal }

test "summers are in order of year, and add up their woods" {
  clutches = [
    Clutch { wood: :orchard, term: 17, eggs: 300 },
    Clutch { wood: :creek, term: 5, eggs: 70 },
    Clutch { wood: :ridge, term: 17, eggs: 30 },
  ]
  summers = all_summers(Journal { generations: [clutches] }.replay())
  expect summers.map(it => it.year) == [1808, 1820]
  expect summers.map(it => it.emerged()) == [70, 330]
  expect summers.map(it => it.eaten()) == [70, 90]
  expect most_survivors(summers) == 240 and year_won(summers) is none
}

fn summer_with(survivors: u32, term: broods.Term) -> Summer {
  emergence = broods.Brood { laid: 1900, term, size: Int(survivors) + 5 }.emerge(1900 + term, 5)
  Summer { year: emergence.year, swarms: [Swarm { wood: :forest, emergence }] }
}

test "the game is won in the first summer that a million survive" {
  summers = [summer_with(999_999, 1), summer_with(1_000_000, 2), summer_with(1_100_000, 3)]
  expect year_won(summers) == 1902
}

test "a summer's totals count all four woods" {
  clutches = Wood.all.map(wood => Clutch { wood, term: 17, eggs: 130 - 20 * Int(wood) })
  summer = summer_of(Journal { generations: [clutches] }.replay(), 1820)
  expect summer.swarms.map(it => it.wood) == Wood.all
  expect summer.emerged() == 400 and summer.eaten() == 330 and summer.survivors() == 70
}

test "broods in different woods don't interbreed" {
  orchard = broods.Brood { laid: 1803, term: 17, size: 400 }.emerge(1820, 0)
  creek = broods.Brood { laid: 1807, term: 13, size: 400 }.emerge(1820, 0)
  swarms = [Swarm { wood: :orchard, emergence: orchard }, Swarm { wood: :creek, emergence: creek }]
  summer = Summer { year: 1820, swarms }
  expect summer.interbred() == 0 and swarms.map(it => summer.eggs_of(it)) == [1680, 1360]
}
