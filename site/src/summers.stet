// A dynasty's history, read across all of its woods.
import ./breeding
import ./broods { Count, Emergence }
import ./dynasty { Dynasty }
import ./woods { Wood }

// The game is won by a summer that this many survive.
pub const goal = 1_000_000

pub data Swarm { wood: Wood, emergence: Emergence }

pub data Summer { key year: Int, swarms: List<Swarm> }

pub fn summer_of(dynasty: Dynasty, year: Int) -> Summer {
  // A summer is all that the synthesizer is given, and it has only broods that emerged that year.
  claim every swarm in result.swarms { swarm.emergence.year == year }
  claim every swarm in result.swarms { dynasty.colony(swarm.wood).history.has(swarm.emergence) }

  // None of them is left out or repeated.
  claim every wood: Wood {
    emerged_in(result.swarms, wood) == history_of(dynasty, wood, year)
  }

  claim result.year == year

  var swarms = List<Swarm>()
  for at, wood in Wood.all {
    invariant every other: Wood {
      emerged_in(swarms, other)
        == if Int(other) < at { history_of(dynasty, other, year) } else { [] }
    }

    swarms += dynasty.colony(wood).summer(year).map(emergence => Swarm { wood, emergence })
  }

  Summer { year, swarms }
}

pub spec fn emerged_in(swarms: [Swarm], wood: Wood) -> [Emergence] {
  swarms.filter(it => it.wood == wood).map(it => it.emergence)
}

spec fn history_of(dynasty: Dynasty, wood: Wood, year: Int) -> [Emergence] {
  dynasty.colonies[Int(wood)].history.filter(it => it.year == year)
}

// Every summer in which a brood came up, from the earliest.
pub fn all_summers(dynasty: Dynasty) -> List<Summer> {
  claim every summer in result { summer == summer_of(dynasty, summer.year) }
  claim every i in 1..result.size { result[i - 1].year < result[i].year }
  claim every colony in dynasty.colonies {
    every emergence in colony.history {
      any summer in result { summer.year == emergence.year }
    }
  }

  years = dynasty.colonies.flat_map(colony => colony.history.map(it => Int(it.year)))
  var summers = List<Summer>()
  prove every colony in dynasty.colonies {
    every emergence in colony.history { years.has(emergence.year) }
  }

  for year in Set.of(years.sorted()) { summers.push(summer_of(dynasty, year)) }

  summers
}

pub fn Summer.emerged(self) -> Count { @swarms.sum(it => it.emergence.brood.size) }

pub fn Summer.eaten(self) -> Count { @swarms.sum(it => it.emergence.eaten) }

pub fn Summer.survivors(self) -> Count { @swarms.sum(it => it.emergence.survivors) }

// A summer's report counts every brood, and each cicada in it as either a survivor or a loss.
pub proof fn report_adds_up(summer: Summer) {
  claim summer.emerged() == summer.swarms.sum(it => it.emergence.brood.size)
  claim summer.survivors() + summer.eaten() == summer.emerged()
}

pub fn Summer.in_wood(self, wood: Wood) -> Summer {
  Summer { year: @year, swarms: @swarms.filter(it => it.wood == wood) }
}

pub fn Summer.interbred(self) -> Count {
  @swarms.sum(it => breeding.interbred(it.emergence, @neighbors(it)))
}

pub fn Summer.eggs_of(self, swarm: Swarm) -> Count {
  breeding.true_eggs(swarm.emergence, @neighbors(swarm))
}

fn Summer.neighbors(self, swarm: Swarm) -> List<Emergence> {
  @in_wood(swarm.wood).swarms.map(it => it.emergence)
}

pub fn most_survivors(summers: [Summer]) -> Count { summers.map(it => it.survivors()).max() else 0 }

pub fn year_won(summers: [Summer]) -> Int? {
  claim (result is none) == every summer in summers { summer.survivors() < 1_000_000 }
  claim if result is some(year) {
    any i in 0..summers.size {
      summers[i].year == year
        and summers[i].survivors() >= 1_000_000
        and every earlier in summers[..i] { earlier.survivors() < 1_000_000 }
    }
  }

  summers.first_where(it => it.survivors() >= goal)?.year
}

pub table describe(survivors: Count) -> Str {
  0                 => "A feast for the birds"
  1..=999           => "A whisper"
  1_000..=9_999     => "A hum"
  10_000..=99_999   => "A chorus"
  100_000..=999_999 => "A roar"
  else              => "A thunder"
}
