// The part of a dynasty that lives in one wood, and how a year passes there.
import ./birds { Appetite, Flock }
import ./breeding
import ./broods { Brood, Count, Emergence, Term, Year, first_year, last_year }
import ./commissions { Commission, is_met, room_after, tally }
import ./feast

pub type Colony {
  pub readonly flock: Flock,
  pub readonly year: Year = first_year,
  pub readonly buried: List<Brood> = [],
  pub readonly history: List<Emergence> = [],
}
  // No brood stays underground past its year, and none has come up ahead of it.
  claim every brood in @buried { brood.laid <= @year < brood.laid + brood.term }
  claim every emergence in @history { emergence.year <= @year }
  // The roots never hold more than their starting room, plus what they've earned so far.
  claim @buried.sum(it => it.size) <= room_after(@flock.wood, @history)

pub fn Colony.new(flock: Flock) -> Colony { Colony { flock } }

pub fn Colony.nymphs(self) -> Count { @buried.sum(it => it.size) }

pub fn Colony.has_met(self, commission: Commission) -> Bool {
  claim result == is_met(commission, @flock.wood, @history)

  // None is met, and so none pays, ahead of its year.
  claim if result { commission.year <= @year }

  commission.wood == @flock.wood and commission.count_in(@history) >= commission.wanted
}

// Room is worked out from the history, so there's no reward to pay twice or to take back.
pub fn Colony.room(self) -> Count {
  claim result == room_after(@flock.wood, @history)

  // A miss takes no room away, and no game earns more than three rewards in a wood.
  claim @flock.wood.starting_room <= result <= @flock.wood.starting_room * 5 / 2

  wood = @flock.wood
  wood.starting_room + commissions.reward(wood) * Commission.all.count(it => @has_met(it))
}

pub fn Colony.free_room(self) -> Count { @room() - @nymphs() }

pub fn Colony.appetite(self, year: Int) -> Appetite { @flock.appetite(year, @history) }

pub fn Colony.summer(self, year: Int) -> List<Emergence> { @history.filter(it => it.year == year) }

// Whether this brood was ever buried here.
pub spec fn Colony.has_raised(self, brood: Brood) -> Bool {
  @buried.has(brood) or @history.map(it => it.brood).has(brood)
}

// The eggs that a summer in this wood gave the player to invest.
pub fn Colony.eggs_laid(self, year: Int) -> Count {
  spec emerged = @history.filter(it => it.year == year)
  claim result == emerged.sum(it => breeding.true_eggs(it, emerged))

  summer = @summer(year)
  summer.sum(it => breeding.true_eggs(it, summer))
}

pub fn Colony.bury(edit self, eggs: Count, term: Term) {
  proved require eggs <= @free_room()
  claim @buried == old @buried + [Brood { laid: @year, term, size: eggs }]
  claim @year == old @year and @history == old @history and @flock == old @flock

  @buried.push(Brood { laid: @year, term, size: eggs })
}

pub fn Colony.next_year(self) -> Colony {
  proved require @year < last_year
  spec emerged = result.history[@history.size..]
  spec sleepers = @buried.filter(it => it.laid + it.term != @year + 1)
  claim result.year == @year + 1 and result.flock == @flock

  // The past stays as it was, and just the broods that are due come up, each of them once.
  claim result.history[..@history.size] == @history
  claim emerged.map(it => it.brood) == @buried.filter(it => it.laid + it.term == result.year)

  // The others sleep on, and only hybrids join them.
  claim result.buried[..sleepers.size] == sleepers
  claim every brood in result.buried[sleepers.size..] { brood.is_hybrid }
  claim every brood: Brood {
    brood.is_hybrid or result.has_raised(brood) == @has_raised(brood)
  }

  // Each survivor that interbreeds leaves one hybrid.
  claim result.buried[sleepers.size..] == breeding.hybrids(emerged, result.year)

  // The broods meet this wood's birds as they are in that year.
  spec hunger = @flock.appetite(@year + 1, @history)
  claim is_fair_meal(emerged, hunger.resident + hunger.boom)

  // A commission is decided by its own summer, for good.
  spec wood = @flock.wood
  claim every commission: Commission {
    tally(commission, result.history)
      == tally(commission, if commission.year == result.year { emerged } else { @history })
  }

  // Meeting one pays half the starting room, in that year and no other.
  spec is_paid = any commission: Commission { is_met(commission, wood, emerged) }
  claim room_after(wood, result.history)
    == room_after(wood, @history) + if is_paid { wood.starting_room / 2 } else { 0 }

  year = @year + 1
  due = @buried.filter(it => it.due() == year)
  asleep = @buried.filter(it => it.due() != year)
  summer = face_the_birds(due, year, @appetite(year).total())
  hybrids = breeding.hybrids(summer, year)

  proof commissions.pays_once(wood, @history, summer, year)

  // The hybrids fit in the room that their parents left.
  prove summer.sum(it => breeding.interbred(it, summer)) <= summer.sum(it => it.brood.size)
  prove summer.sum(it => it.brood.size) == due.sum(it => it.size)
  prove due.sum(it => it.size) + asleep.sum(it => it.size) == @buried.sum(it => it.size)
  Colony { flock: @flock, year, buried: asleep + hybrids, history: copy @history + summer }
}

// How many will count for a commission of this wood's, if nothing more is buried here.
pub fn Colony.eventual_count(self, commission: Commission) -> Count {
  claim @eventual_tally(commission) == some(result)

  var later = self
  while later.year < commission.year {
    invariant later.eventual_tally(commission) == @eventual_tally(commission)

    later = later.next_year()
  }

  commission.count_in(later.history)
}

// What `eventual_count` works out, as proofs speak of it. It's none only if one of the years never
// comes to an end.
pub spec fn Colony.eventual_tally(self, commission: Commission) -> Int? {
  decreases last_year - @year

  if @year >= commission.year { return tally(commission, @history) }
  (try @next_year_for_proofs()).eventual_tally(commission)
}

// The game never calls this. A recursive spec can't take it that `next_year` returns, so it goes
// through this optional, which to a proof is also none if the call doesn't return.
fn Colony.next_year_for_proofs(self) -> Colony? {
  if @year < last_year { @next_year() } else { none }
}

// Any that will count are underground already, so a game can't die out before they emerge.
pub proof fn needs_nymphs(colony: Colony, commission: Commission) {
  require colony.year < commission.year
  decreases last_year - colony.year
  claim if colony.eventual_tally(commission) is some(count) and count > 0 {
    has_own_nymph(colony.buried)
  }

  if colony.next_year_for_proofs() is some(next) {
    if next.year < commission.year { needs_nymphs(next, commission) }
    spec emerged = next.history[colony.history.size..]
    prove tally(commission, colony.history) == 0
    prove if tally(commission, emerged) > 0 {
      any it in emerged { it.survivors > 0 and not it.brood.is_hybrid }
    }

    prove every it in emerged { colony.buried.has(it.brood) }
    prove if tally(commission, next.history) > 0 { has_own_nymph(colony.buried) }
    prove every brood in next.buried { brood.is_hybrid or colony.buried.has(brood) }
    prove if has_own_nymph(next.buried) { has_own_nymph(colony.buried) }
  }
}

spec fn has_own_nymph(buried: [Brood]) -> Bool {
  any brood in buried { brood.size > 0 and not brood.is_hybrid }
}

fn face_the_birds(due: [Brood], year: Year, appetite: Count) -> List<Emergence> {
  proved require every brood in due { brood.due() == year }
  claim result.map(it => it.brood) == due
  claim is_fair_meal(result, appetite)

  eaten = feast.eaten_from(due.map(it => it.size), appetite)
  List.filled_by(due.size, i => due[i].emerge(year, eaten[i]))
}

// The birds ate their fill or else everything, and took it from the broods by size.
spec fn is_fair_meal(summer: [Emergence], appetite: Int) -> Bool {
  emerged = summer.sum(it => it.brood.size)
  meal = summer.sum(it => it.eaten)
  meal == min(appetite, emerged)
    and every it in summer { feast.is_fair_share(it.eaten, meal, it.brood.size, emerged) }
}
