// The ten commissions that every game has. Each wants so many survivors, in one wood and year.
import ./broods { Count, Emergence, Term, Year, longest_term }
import ./woods { Wood }

// A brood counts only if the player buried it for at least this many years.
pub const shortest_counting_term: Term = 10

pub table Commission | year: Year | wood: Wood | wanted: Count {
  first              | 1820       | :orchard   | 150
  second             | 1850       | :orchard   | 300
  third              | 1854       | :orchard   | 600
  fourth             | 1891       | :creek     | 1_000
  fifth              | 1900       | :creek     | 3_000
  sixth              | 1945       | :creek     | 10_000
  seventh            | 1952       | :ridge     | 25_000
  eighth             | 1993       | :ridge     | 60_000
  ninth              | 2001       | :forest    | 100_000
  tenth              | 2024       | :forest    | 500_000
}

pub fn due_in(wood: Wood, year: Int) -> Commission? {
  Commission.all.first_where(it => it.wood == wood and it.year == year)
}

pub fn Commission.first_year_to_bury(self) -> Int { @year - longest_term }

pub fn Commission.last_year_to_bury(self) -> Int { @year - shortest_counting_term }

// How many survivors count, out of all that have emerged in the commission's wood.
pub fn Commission.count_in(self, history: [Emergence]) -> Count {
  claim result == tally(self, history)

  history.sum(it => if @counts(it) { it.survivors } else { 0 })
}

fn Commission.counts(self, emergence: Emergence) -> Bool {
  brood = emergence.brood
  emergence.year == @year and not brood.is_hybrid and brood.term >= shortest_counting_term
}

// That year's survivors, from broods that the player buried for ten years or more.
pub spec fn tally(commission: Commission, history: [Emergence]) -> Int {
  history.sum(it => {
    is_patient = it.brood.term >= 10 and not it.brood.is_hybrid
    if is_patient and it.brood.laid + it.brood.term == commission.year { it.survivors } else { 0 }
  })
}

pub spec fn is_met(commission: Commission, wood: Wood, history: [Emergence]) -> Bool {
  commission.wood == wood and tally(commission, history) >= commission.wanted
}

// A wood's starting room, and half as much again for each commission that's been met there.
pub spec fn room_after(wood: Wood, history: [Emergence]) -> Int {
  opaque
  wood.starting_room
    + wood.starting_room / 2 * Commission.all.count(it => is_met(it, wood, history))
}

// What one more summer does to a wood's commissions and its room.
pub proof fn pays_once(wood: Wood, past: [Emergence], summer: [Emergence], year: Int) {
  require every emergence in past { emergence.year < year }
  require every emergence in summer { emergence.year == year }

  spec is_paid = any commission: Commission { is_met(commission, wood, summer) }
  claim every commission: Commission {
    tally(commission, past + summer)
      == tally(commission, if commission.year == year { summer } else { past })
  }

  claim room_after(wood, past + summer)
    == room_after(wood, past) + if is_paid { wood.starting_room / 2 } else { 0 }

  prove every commission: Commission {
    tally(commission, past + summer) == tally(commission, past) + tally(commission, summer)
  }

  prove every commission: Commission { commission.year == year or tally(commission, summer) == 0 }
  prove every commission: Commission { commission.year < year or tally(commission, past) == 0 }
  prove Commission.all.count(it => is_met(it, wood, past + summer))
    == Commission.all.count(it => is_met(it, wood, past))
      + Commission.all.count(it => is_met(it, wood, summer))
  prove Commission.all.count(it => is_met(it, wood, summer)) == if is_paid { 1 } else { 0 }
}

// The room that a wood gains for each commission that's met there.
pub fn reward(wood: Wood) -> Count { wood.starting_room / 2 }
