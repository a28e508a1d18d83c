// One turn of the game: a generation is buried, and the years pass until there are eggs again.
import ./broods { Year }
import ./burial { adds_only, bury_all, can_bury_all, has_buried_all, spares }
import ./commissions { Commission }
import ./dynasty { Clutch, Dynasty }

pub fn play_generation(take dynasty: Dynasty, clutches: [Clutch], until: Int) -> Dynasty {
  spec earlier = old dynasty
  claim result.year > earlier.year or result.is_over() or result.year >= until
  claim result.eggs > 0 or result.is_over() or result.year >= until
  claim result.flocks() == earlier.flocks() and adds_only(earlier, clutches, result)
  claim if can_bury_all(earlier, clutches) { has_buried_all(result, clutches, earlier.year) }

  // It stops at the first summer that has eggs.
  claim before Dynasty.pass_year(passing) { passing.year == earlier.year or passing.eggs == 0 }

  // Each clutch is tried just once, so none becomes two broods.
  claim before Dynasty.bury(_, clutch) { clutch == clutches[Dynasty.bury.calls.size] }

  // Once these are buried, waiting doesn't change what will count for a commission.
  claim every commission: Commission {
    result.eventual_tally(commission) == bury_all(earlier, clutches).eventual_tally(commission)
  }

  claim every commission: Commission {
    if spares(commission.wood, clutches) {
      result.eventual_tally(commission) == earlier.eventual_tally(commission)
    }
  }

  var later = bury_all(dynasty, clutches)
  wait_for_eggs(edit later, until)
  later
}

fn wait_for_eggs(edit dynasty: Dynasty, until: Int) {
  claim dynasty.flocks() == (old dynasty).flocks()
  claim old dynasty.year <= dynasty.year <= max(until, old dynasty.year)
  claim dynasty.is_over()
    or dynasty.year >= until
    or (dynasty.eggs > 0 and dynasty.year > old dynasty.year)
  claim every clutch: Clutch, laid: Year {
    dynasty.has_raised(clutch, laid) == (old dynasty).has_raised(clutch, laid)
  }

  claim every commission: Commission {
    dynasty.eventual_tally(commission) == (old dynasty).eventual_tally(commission)
  }

  // It never passes over a summer whose eggs the player could have invested.
  claim before Dynasty.pass_year(passing) { passing.year == old dynasty.year or passing.eggs == 0 }

  while dynasty.year < until and not dynasty.is_over() {
    invariant dynasty.year == old dynasty.year or dynasty.eggs == 0
    invariant every commission: Commission {
      dynasty.eventual_tally(commission) == (old dynasty).eventual_tally(commission)
    }

    dynasty.pass_year()
    if dynasty.eggs > 0 { return }
  }
}
