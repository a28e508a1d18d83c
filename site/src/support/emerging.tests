// Broods above ground, for tests that need a summer but no game to lead up to it.
import ../broods { Brood, Count, Term, Year }
import ../summers { Summer, Swarm }
import ../woods { Wood }

// There's no commission in this year, so its sound is just a chorus.
const plain_year: Year = 1901

pub fn swarm(
  wood: Wood,
  size: Count,
  eaten: Count = 0,
  term: Term = 17,
  year: Year = plain_year,
  is_hybrid: Bool = false,
) -> Swarm {
  Swarm { wood, emergence: Brood { laid: year - term, term, size, is_hybrid }.emerge(year, eaten) }
}

// The summer in which these emerge, and no others.
pub fn summer_with(swarms: List<Swarm>) -> Summer {
  Summer { year: swarms.first()?.emergence.year else plain_year, swarms }
}
