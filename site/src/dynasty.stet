// A whole game: a colony in each wood, and the eggs that are waiting to be invested.
import ./birds { Flock }
import ./broods { Brood, Count, Term, Year, first_year, last_year }
import ./colony { Colony }
import ./commissions { Commission }
import ./woods { Wood }

pub const first_eggs = 400

// Some of a generation's eggs, with where and how long to bury them.
pub data Clutch { wood: Wood, term: Term, eggs: Count }

pub type Dynasty {
  pub readonly colonies: List<Colony>,
  pub readonly year: Year = first_year,
  pub readonly eggs: Count = first_eggs,
}
  claim @colonies.size == Wood.all.size
  // Each colony has its own wood's room and birds.
  claim every i in 0..@colonies.size { Int(@colonies[i].flock.wood) == i }
  // All the woods keep the same calendar.
  claim every colony in @colonies { colony.year == @year }

// All four kinds of bird peak in `peak_year`, and then drift apart.
pub fn Dynasty.new(peak_year: Int) -> Dynasty {
  Dynasty { colonies: Wood.all.map(wood => Colony(Flock { wood, peak_year })) }
}

pub fn Dynasty.colony(self, wood: Wood) -> read Colony { @colonies[Int(wood)] }

pub fn Dynasty.nymphs(self) -> Count { @colonies.sum(it => it.nymphs()) }

pub fn Dynasty.is_extinct(self) -> Bool { @eggs == 0 and @nymphs() == 0 }

pub fn Dynasty.is_over(self) -> Bool {
  // A game goes on until 2024, for as long as it has one egg or nymph.
  spec has_nymph = any colony in @colonies {
    any brood in colony.buried { brood.size > 0 }
  }

  claim result == (@year == 2024 or (@eggs == 0 and not has_nymph))

  @year == last_year or @is_extinct()
}

// How many will count for a commission, if nothing more is buried in its wood.
pub spec fn Dynasty.eventual_tally(self, commission: Commission) -> Int? {
  @colonies[Int(commission.wood)].eventual_tally(commission)
}

pub spec fn Dynasty.flocks(self) -> [Flock] { @colonies.map(it => it.flock) }

// Whether this clutch was buried in that year. Its brood may have emerged since.
pub spec fn Dynasty.has_raised(self, clutch: Clutch, laid: Year) -> Bool {
  @colonies[Int(clutch.wood)].has_raised(Brood { laid, term: clutch.term, size: clutch.eggs })
}

// Returns false for a clutch that's empty, too large, or due after the game's end.
pub fn Dynasty.bury(edit self, clutch: Clutch) -> Bool {
  spec before = old @colonies[Int(clutch.wood)]
  spec brood = Brood { laid: old @year, term: clutch.term, size: clutch.eggs }
  spec fits = 0 < clutch.eggs <= min(old @eggs, before.free_room())
  claim result == (fits and @year + clutch.term <= last_year)

  // The eggs that are spent become a brood, in the chosen wood and on the chosen term.
  claim @year == old @year and @flocks() == old @flocks()
  claim if result { @eggs == old @eggs - clutch.eggs } else { identical(self, old self) }
  claim if result {
    @colonies[Int(clutch.wood)].buried == before.buried + [brood]
  }

  claim every i in 0..@colonies.size { i == Int(clutch.wood) or @colonies[i] == (old @colonies)[i] }

  claim every other: Clutch, laid: Year {
    @has_raised(other, laid)
      == (old @has_raised(other, laid) or (result and other == clutch and laid == @year))
  }

  if clutch.eggs == 0 or clutch.eggs > @eggs { return false }
  if clutch.eggs > @colony(clutch.wood).free_room() { return false }
  if @year + clutch.term > last_year { return false }
  @colonies[Int(clutch.wood)].bury(clutch.eggs, clutch.term)
  @eggs -= clutch.eggs
  true
}

// Eggs don't keep, so any that weren't buried are lost.
pub fn Dynasty.pass_year(edit self) {
  proved require @year < last_year
  claim @year == old @year + 1 and @flocks() == old @flocks()
  claim every i in 0..@colonies.size { @colonies[i] == (old @colonies)[i].next_year() }
  claim every clutch: Clutch, laid: Year {
    @has_raised(clutch, laid) == old @has_raised(clutch, laid)
  }

  claim every commission: Commission {
    @eventual_tally(commission) == (old self).eventual_tally(commission)
  }

  // The player gets this summer's eggs from every wood, and no others.
  claim @eggs == @colonies.sum(it => it.eggs_laid(@year))

  year = @year + 1
  colonies = @colonies.map(it => it.next_year())
  prove every commission: Commission {
    colonies[Int(commission.wood)].eventual_tally(commission) == @eventual_tally(commission)
  } by {
    prove colonies[Int(commission.wood)] == @colonies[Int(commission.wood)].next_year()
    cases @year < commission.year
  }

  self = Dynasty { colonies, year, eggs: colonies.sum(it => it.eggs_laid(year)) }
}
