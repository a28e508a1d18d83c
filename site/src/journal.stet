// The player's choices, which are all that's saved. A dynasty is worked out by replaying them under
// the rules, so no saved text can bring in a state that the rules wouldn't reach.
import json { Json }
import ./broods { Year, first_year, last_year }
import ./commissions { Commission }
import ./dynasty { Clutch, Dynasty }
import ./woods { Wood }

// The birds' four rhythms line up once in this many years, so there are as many different games.
pub const alignments = 252

// The first game is a gentle one, in which the first 17-year brood meets the wrens at their fewest.
pub const first_peak_year = 1814

pub data Journal { peak_year: u16 = first_peak_year, generations: List<List<Clutch>> = [] }
pub Journal is Json

// Returns the dynasty at its next choice or its end, or in the summer of `until` if that's sooner.
pub fn Journal.replay(self, until: Int = last_year) -> Dynasty {
  claim result.year <= max(until, first_year)
  claim result.eggs > 0 or result.is_over() or result.year >= until
  claim every colony in result.colonies { colony.flock.peak_year == @peak_year }

  // The generations are played in order, and none is left unless time has run out.
  claim never uses Dynasty.pass_year except [play_generation]
  claim before play_generation(_, clutches, _) {
    clutches == @generations[play_generation.calls.size]
  }

  claim play_generation.calls.size == @generations.size or result.is_over() or result.year >= until

  // A generation that fits is buried in full.
  claim every play_generation(earlier, clutches, _) returned _ {
    if can_bury_all(earlier, clutches) { has_buried_all(result, clutches, earlier.year) }
  }

  // Apart from hybrids, there's no brood that the player didn't choose.
  claim never uses Dynasty.bury except [play_generation]
  claim every clutch: Clutch, laid: Year {
    if result.has_raised(clutch, laid) {
      any clutches in @generations { clutches.has(clutch) }
    }
  }

  // What's foreseen with a generation buried still holds, if no later one buries in that wood.
  claim every play_generation(earlier, plan, _) returned _ {
    every commission: Commission {
      is_left_alone = every play_generation(later, more, _) returned _ {
        later.year <= earlier.year or spares(commission.wood, more)
      }

      if is_left_alone {
        result.eventual_tally(commission) == bury_all(earlier, plan).eventual_tally(commission)
      }
    }
  }

  var dynasty = Dynasty(@peak_year)
  for clutches in @generations {
    // These two spare the prover a long search.
    invariant dynasty.eggs > 0 or dynasty.is_over() or dynasty.year >= until
    invariant every flock in dynasty.flocks() { flock.peak_year == @peak_year }

    invariant every play_generation(earlier, plan, _) returned _ {
      every commission: Commission {
        is_left_alone = every play_generation(later, more, _) returned _ {
          later.year <= earlier.year or spares(commission.wood, more)
        }

        if is_left_alone {
          dynasty.eventual_tally(commission) == bury_all(earlier, plan).eventual_tally(commission)
        }
      }
    }

    invariant every play_generation(earlier, _, _) returned _ {
      earlier.year < dynasty.year or dynasty.is_over() or dynasty.year >= until
    }

    invariant every play_generation(earlier, played, _) returned _ {
      if can_bury_all(earlier, played) { has_buried_all(dynasty, played, earlier.year) }
    }

    if dynasty.year >= until or dynasty.is_over() { break }
    dynasty = play_generation(dynasty, clutches, until)
  }

  dynasty
}

fn play_generation(take dynasty: Dynasty, clutches: [Clutch], until: Int) -> Dynasty {
  spec earlier = old dynasty
  claim result.year > earlier.year or result.is_over() or result.year >= until
  claim result.eggs > 0 or result.is_over() or result.year >= until
  claim result.flocks() == earlier.flocks() and adds_only(earlier, clutches, result)
  claim if can_bury_all(earlier, clutches) { has_buried_all(result, clutches, earlier.year) }

  // It stops at the first summer that has eggs.
  claim before Dynasty.pass_year(passing) { passing.year == earlier.year or passing.eggs == 0 }

  // Each clutch is tried just once, so none becomes two broods.
  claim before Dynasty.bury(_, clutch) { clutch == clutches[Dynasty.bury.calls.size] }

  // Once these are buried, waiting doesn't change what will count for a commission.
  claim every commission: Commission {
    result.eventual_tally(commission) == bury_all(earlier, clutches).eventual_tally(commission)
  }

  claim every commission: Commission {
    if spares(commission.wood, clutches) {
      result.eventual_tally(commission) == earlier.eventual_tally(commission)
    }
  }

  var later = bury_all(dynasty, clutches)
  wait_for_eggs(edit later, until)
  later
}

// Forecasts of commissions use this too, so they bury a plan just as a replay will.
pub fn bury_all(take dynasty: Dynasty, clutches: [Clutch]) -> Dynasty {
  spec earlier = old dynasty
  claim result.year == earlier.year and adds_only(earlier, clutches, result)
  claim result.flocks() == earlier.flocks()
  claim if can_bury_all(earlier, clutches) { has_buried_all(result, clutches, earlier.year) }
  claim before Dynasty.bury(_, clutch) { clutch == clutches[Dynasty.bury.calls.size] }
  claim every wood: Wood {
    if spares(wood, clutches) { result.colonies[Int(wood)] == earlier.colonies[Int(wood)] }
  }

  for at, clutch in clutches {
    invariant Dynasty.bury.calls.size == at
    invariant dynasty.year == earlier.year and adds_only(earlier, clutches, dynasty)
    invariant if can_bury_all(earlier, clutches) {
      has_buried_all(dynasty, clutches[..at], earlier.year)
        and can_bury_all(dynasty, clutches[at..])
    }

    invariant every wood: Wood {
      if spares(wood, clutches) { dynasty.colonies[Int(wood)] == earlier.colonies[Int(wood)] }
    }

    proof first_fits(dynasty, clutches[at..])

    // Only a journal that was edited by hand has a clutch that's refused.
    _ = dynasty.bury(clutch)
  }

  dynasty
}

// None of these is for that wood.
spec fn spares(wood: Wood, clutches: [Clutch]) -> Bool {
  every clutch in clutches { clutch.wood != wood }
}

// The older broods are all kept, and any new one is one of these clutches, laid in that year.
spec fn adds_only(earlier: Dynasty, clutches: [Clutch], later: Dynasty) -> Bool {
  every clutch: Clutch, laid: Year {
    if earlier.has_raised(clutch, laid) {
      later.has_raised(clutch, laid)
    } else {
      not later.has_raised(clutch, laid) or (clutches.has(clutch) and laid == earlier.year)
    }
  }
}

spec fn has_buried_all(dynasty: Dynasty, clutches: [Clutch], laid: Year) -> Bool {
  every clutch in clutches { dynasty.has_raised(clutch, laid) }
}

// There are eggs, room and years enough for all of these.
pub spec fn can_bury_all(dynasty: Dynasty, clutches: [Clutch]) -> Bool {
  opaque
  clutches.sum(it => it.eggs) <= dynasty.eggs
    and every clutch in clutches { clutch.eggs > 0 and dynasty.year + clutch.term <= last_year }
    and every wood: Wood { eggs_for(wood, clutches) <= room_in(dynasty, wood) }
}

// The first clutch fits, and leaves enough for the others.
proof fn first_fits(dynasty: Dynasty, clutches: [Clutch]) {
  require not clutches.is_empty()

  spec first = clutches[0]
  claim if can_bury_all(dynasty, clutches) {
    first.eggs + clutches[1..].sum(it => it.eggs) <= dynasty.eggs
      and first.eggs + eggs_for(first.wood, clutches[1..]) <= room_in(dynasty, first.wood)
      and every wood: Wood { 0 <= eggs_for(wood, clutches[1..]) <= room_in(dynasty, wood) }
  }
}

pub spec fn eggs_for(wood: Wood, clutches: [Clutch]) -> Int {
  clutches.sum(it => if it.wood == wood { it.eggs } else { 0 })
}

pub spec fn room_in(dynasty: Dynasty, wood: Wood) -> Int {
  colony = dynasty.colonies[Int(wood)]
  commissions.room_after(wood, colony.history) - colony.buried.sum(it => it.size)
}

fn wait_for_eggs(edit dynasty: Dynasty, until: Int) {
  claim dynasty.flocks() == (old dynasty).flocks()
  claim old dynasty.year <= dynasty.year <= max(until, old dynasty.year)
  claim dynasty.is_over()
    or dynasty.year >= until
    or (dynasty.eggs > 0 and dynasty.year > old dynasty.year)
  claim every clutch: Clutch, laid: Year {
    dynasty.has_raised(clutch, laid) == (old dynasty).has_raised(clutch, laid)
  }

  claim every commission: Commission {
    dynasty.eventual_tally(commission) == (old dynasty).eventual_tally(commission)
  }

  // It never passes over a summer whose eggs the player could have invested.
  claim before Dynasty.pass_year(passing) { passing.year == old dynasty.year or passing.eggs == 0 }

  while dynasty.year < until and not dynasty.is_over() {
    invariant dynasty.year == old dynasty.year or dynasty.eggs == 0
    invariant every commission: Commission {
      dynasty.eventual_tally(commission) == (old dynasty).eventual_tally(commission)
    }

    dynasty.pass_year()
    if dynasty.eggs > 0 { return }
  }
}
