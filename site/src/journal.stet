// The player's choices, which are all that's saved. A dynasty is worked out by replaying them under
// the rules, so no saved text can bring in a state that the rules wouldn't reach.
import json { Json }
import ./broods { Year, first_year, last_year }
import ./burial { bury_all, can_bury_all, has_buried_all, spares }
import ./commissions { Commission }
import ./dynasty { Clutch, Dynasty }
import ./generation { play_generation }
import ./woods { Wood }

// The birds' four rhythms line up once in this many years, so there are as many different games.
pub const alignments = 252

// The first game is a gentle one, in which the first 17-year brood meets the wrens at their fewest.
pub const first_peak_year = 1814

pub data Journal { peak_year: u16 = first_peak_year, generations: List<List<Clutch>> = [] }
pub Journal is Json

// Returns the dynasty at its next choice or its end, or in the summer of `until` if that's sooner.
pub fn Journal.replay(self, until: Int = last_year) -> Dynasty {
  claim result.year <= max(until, first_year)
  claim result.eggs > 0 or result.is_over() or result.year >= until
  claim every colony in result.colonies { colony.flock.peak_year == @peak_year }

  // The generations are played in order, and none is left unless time has run out.
  claim never uses Dynasty.pass_year except [play_generation]
  claim before play_generation(_, clutches, _) {
    clutches == @generations[play_generation.calls.size]
  }

  claim play_generation.calls.size == @generations.size or result.is_over() or result.year >= until

  // A generation that fits is buried in full, and comes out as was foreseen.
  claim has_each_that_fit(result)
  claim bears_out_forecasts(result)

  // Apart from hybrids, there's no brood that the player didn't choose.
  claim never uses Dynasty.bury except [play_generation]
  claim every clutch: Clutch, laid: Year {
    if result.has_raised(clutch, laid) {
      any clutches in @generations { clutches.has(clutch) }
    }
  }

  var dynasty = Dynasty(@peak_year)
  for clutches in @generations {
    invariant has_each_that_fit(dynasty) and bears_out_forecasts(dynasty)
    invariant is_past_each_played(dynasty) or dynasty.is_over() or dynasty.year >= until

    // These two spare the prover a long search.
    invariant dynasty.eggs > 0 or dynasty.is_over() or dynasty.year >= until
    invariant every flock in dynasty.flocks() { flock.peak_year == @peak_year }

    if dynasty.year >= until or dynasty.is_over() { break }
    dynasty = play_generation(dynasty, clutches, until)
  }

  dynasty
}

// The rest is for the proof, and is about the generations that a replay has played so far.

// Each one that fit was buried in full.
spec fn has_each_that_fit(dynasty: Dynasty) -> Bool {
  every play_generation(earlier, clutches, _) returned _ {
    if can_bury_all(earlier, clutches) { has_buried_all(dynasty, clutches, earlier.year) }
  }
}

// What was foreseen with each one buried still holds, if no later one buried in that wood.
spec fn bears_out_forecasts(dynasty: Dynasty) -> Bool {
  every play_generation(earlier, plan, _) returned _ {
    every commission: Commission {
      if is_left_alone(commission.wood, earlier.year) {
        dynasty.eventual_tally(commission) == bury_all(earlier, plan).eventual_tally(commission)
      }
    }
  }
}

spec fn is_left_alone(wood: Wood, since: Year) -> Bool {
  every play_generation(later, clutches, _) returned _ {
    later.year <= since or spares(wood, clutches)
  }
}

spec fn is_past_each_played(dynasty: Dynasty) -> Bool {
  every play_generation(earlier, _, _) returned _ { earlier.year < dynasty.year }
}
