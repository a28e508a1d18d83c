// A dynasty's history, read across all of its woods.
import ./breeding
import ./broods { Emergence }
import ./dynasty { Dynasty }
import ./feast { Count }
import ./woods { Wood }

// The game is won by a summer that this many survive.
pub const goal = 1_000_000

pub data Swarm { wood: Wood, emergence: Emergence }

pub data Summer { key year: Int, swarms: List<Swarm> }

pub fn summer_of(dynasty: Dynasty, year: Int) -> Summer {
  // A summer is all that the synthesizer is given, and it has only broods that emerged that year.
  claim every swarm in result.swarms { swarm.emergence.year == year }
  claim every swarm in result.swarms { dynasty.colony(swarm.wood).history.has(swarm.emergence) }

  var swarms = List<Swarm>()
  for wood in Wood.all {
    for emergence in dynasty.colony(wood).summer(year) { swarms.push(Swarm { wood, emergence }) }
  }

  Summer { year, swarms }
}

// Every summer in which a brood came up, from the earliest.
pub fn all_summers(dynasty: Dynasty) -> List<Summer> {
  years = dynasty.colonies.flat_map(colony => colony.history.map(it => Int(it.year)))
  var summers = List<Summer>()
  for year in Set.of(years.sorted()) { summers.push(summer_of(dynasty, year)) }

  summers
}

pub fn Summer.emerged(self) -> Count { @swarms.sum(it => it.emergence.brood.size) }

pub fn Summer.eaten(self) -> Count { @swarms.sum(it => it.emergence.eaten) }

pub fn Summer.survivors(self) -> Count { @swarms.sum(it => it.emergence.survivors) }

pub fn Summer.in_wood(self, wood: Wood) -> Summer {
  Summer { year: @year, swarms: @swarms.filter(it => it.wood == wood) }
}

pub fn Summer.interbred(self) -> Count {
  @swarms.sum(it => breeding.interbred(it.emergence, @neighbors(it)))
}

pub fn Summer.eggs_of(self, swarm: Swarm) -> Count {
  breeding.true_eggs(swarm.emergence, @neighbors(swarm))
}

fn Summer.neighbors(self, swarm: Swarm) -> List<Emergence> {
  @in_wood(swarm.wood).swarms.map(it => it.emergence)
}

pub fn most_survivors(summers: [Summer]) -> Count { summers.map(it => it.survivors()).max() else 0 }

pub fn year_won(summers: [Summer]) -> Int? {
  summers.first_where(it => it.survivors() >= goal)?.year
}

pub table describe(survivors: Count) -> Str {
  0                 => "A feast for the birds"
  1..=999           => "A whisper"
  1_000..=9_999     => "A hum"
  10_000..=99_999   => "A chorus"
  100_000..=999_999 => "A roar"
  else              => "A thunder"
}
