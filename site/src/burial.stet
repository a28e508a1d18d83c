// Burying a generation's clutches together, and what it takes for all of them to fit.
import ./broods { Year, last_year }
import ./commissions
import ./dynasty { Clutch, Dynasty }
import ./woods { Wood }

// A replay and the commissions' forecasts both use this, so they bury a plan in the same way.
pub fn bury_all(take dynasty: Dynasty, clutches: [Clutch]) -> Dynasty {
  spec earlier = old dynasty
  claim result.year == earlier.year and adds_only(earlier, clutches, result)
  claim result.flocks() == earlier.flocks()
  claim if can_bury_all(earlier, clutches) { has_buried_all(result, clutches, earlier.year) }
  claim before Dynasty.bury(_, clutch) { clutch == clutches[Dynasty.bury.calls.size] }
  claim every wood: Wood {
    if spares(wood, clutches) { result.colonies[Int(wood)] == earlier.colonies[Int(wood)] }
  }

  for at, clutch in clutches {
    invariant Dynasty.bury.calls.size == at
    invariant dynasty.year == earlier.year and adds_only(earlier, clutches, dynasty)
    invariant if can_bury_all(earlier, clutches) {
      has_buried_all(dynasty, clutches[..at], earlier.year)
        and can_bury_all(dynasty, clutches[at..])
    }

    invariant every wood: Wood {
      if spares(wood, clutches) { dynasty.colonies[Int(wood)] == earlier.colonies[Int(wood)] }
    }

    proof first_fits(dynasty, clutches[at..])

    // Only a journal that was edited by hand has a clutch that's refused.
    _ = dynasty.bury(clutch)
  }

  dynasty
}

// None of these is for that wood.
pub spec fn spares(wood: Wood, clutches: [Clutch]) -> Bool {
  every clutch in clutches { clutch.wood != wood }
}

// The older broods are all kept, and any new one is one of these clutches, laid in that year.
pub spec fn adds_only(earlier: Dynasty, clutches: [Clutch], later: Dynasty) -> Bool {
  every clutch: Clutch, laid: Year {
    if earlier.has_raised(clutch, laid) {
      later.has_raised(clutch, laid)
    } else {
      not later.has_raised(clutch, laid) or (clutches.has(clutch) and laid == earlier.year)
    }
  }
}

pub spec fn has_buried_all(dynasty: Dynasty, clutches: [Clutch], laid: Year) -> Bool {
  every clutch in clutches { dynasty.has_raised(clutch, laid) }
}

// There are eggs, room and years enough for all of these.
pub spec fn can_bury_all(dynasty: Dynasty, clutches: [Clutch]) -> Bool {
  opaque
  clutches.sum(it => it.eggs) <= dynasty.eggs
    and every clutch in clutches { clutch.eggs > 0 and dynasty.year + clutch.term <= last_year }
    and every wood: Wood { eggs_for(wood, clutches) <= room_in(dynasty, wood) }
}

// The first clutch fits, and leaves enough for the others.
proof fn first_fits(dynasty: Dynasty, clutches: [Clutch]) {
  require not clutches.is_empty()

  spec first = clutches[0]
  claim if can_bury_all(dynasty, clutches) {
    first.eggs + clutches[1..].sum(it => it.eggs) <= dynasty.eggs
      and first.eggs + eggs_for(first.wood, clutches[1..]) <= room_in(dynasty, first.wood)
      and every wood: Wood { 0 <= eggs_for(wood, clutches[1..]) <= room_in(dynasty, wood) }
  }
}

pub spec fn eggs_for(wood: Wood, clutches: [Clutch]) -> Int {
  clutches.sum(it => if it.wood == wood { it.eggs } else { 0 })
}

pub spec fn room_in(dynasty: Dynasty, wood: Wood) -> Int {
  colony = dynasty.colonies[Int(wood)]
  commissions.room_after(wood, colony.history) - colony.buried.sum(it => it.size)
}
