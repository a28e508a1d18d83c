// How a game that's over turned out.
import ./broods { last_year }
import ./dynasty { Dynasty }
import ./summers

pub type Ending = won(year: Int) | singing | asleep | silent

pub fn ending_of(dynasty: Dynasty) -> Ending {
  spec win = summers.year_won(summers.all_summers(dynasty))
  spec is_heard = any swarm in summers.summer_of(dynasty, 2024).swarms {
    swarm.emergence.survivors > 0
  }

  spec has_nymph = any colony in dynasty.colonies {
    any brood in colony.buried { brood.size > 0 }
  }

  // Each ending is given only when it's true, and a win comes before the rest.
  claim match result {
    :won(year) => win == some(year)
    :singing => win is none and is_heard
    :asleep => win is none and not is_heard and has_nymph
    :silent => win is none and not is_heard and not has_nymph
  }

  if summers.year_won(summers.all_summers(dynasty)) is some(year) { return :won(year) }
  if summers.summer_of(dynasty, last_year).survivors() > 0 { return :singing }
  if dynasty.nymphs() > 0 { :asleep } else { :silent }
}
