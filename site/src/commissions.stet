// The ten commissions that every game has. Each wants so many survivors, in one wood and year.
import ./broods { Emergence, Term, Year, longest_term }
import ./feast { Count }
import ./woods { Wood }

// A brood counts only if the player buried it for at least this many years.
pub const shortest_counting_term: Term = 10

pub table Commission | year: Year | wood: Wood | wanted: Count {
  first              | 1820       | :orchard   | 150
  second             | 1850       | :orchard   | 300
  third              | 1854       | :orchard   | 600
  fourth             | 1891       | :creek     | 1_000
  fifth              | 1900       | :creek     | 3_000
  sixth              | 1945       | :creek     | 10_000
  seventh            | 1952       | :ridge     | 25_000
  eighth             | 1993       | :ridge     | 60_000
  ninth              | 2001       | :forest    | 100_000
  tenth              | 2024       | :forest    | 500_000
}

pub fn due_in(wood: Wood, year: Int) -> Commission? {
  Commission.all.first_where(it => it.wood == wood and it.year == year)
}

pub fn Commission.first_year_to_bury(self) -> Int { @year - longest_term }

pub fn Commission.last_year_to_bury(self) -> Int { @year - shortest_counting_term }

// How many survivors count, out of all that have emerged in the commission's wood.
pub fn Commission.count_in(self, history: [Emergence]) -> Count {
  history.sum(it => if @counts(it) { it.survivors } else { 0 })
}

fn Commission.counts(self, emergence: Emergence) -> Bool {
  brood = emergence.brood
  emergence.year == @year and not brood.is_hybrid and brood.term >= shortest_counting_term
}

// The room that a wood gains for each commission that's met there.
pub fn reward(wood: Wood) -> Count { wood.starting_room / 2 }
