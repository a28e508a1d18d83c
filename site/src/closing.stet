// The call that closes a commission's year, and tells by ear how it went.
import ./commissions { Commission, tally }
import ./dynasty { Clutch, Dynasty }
import ./standings
import ./summers { Summer, Swarm, emerged_in }

pub type Tune = rising | falling

pub type ClosingCall { pub readonly tune: Tune, pub readonly caller: Swarm }
  // Only a brood with a survivor makes a call.
  claim @caller.emergence.survivors > 0

// A wood where none emerged, or all were eaten, has nobody to make the call.
pub fn call_for(summer: Summer) -> ClosingCall? {
  // There's a call just when a cicada survives in a commission's wood and year.
  claim (result is not none) == any commission: Commission {
    commission.year == summer.year and any swarm in summer.swarms {
      swarm.wood == commission.wood and swarm.emergence.survivors > 0
    }
  }

  // The largest brood there that has a survivor makes it.
  claim if result is some(call) {
    summer.swarms.has(call.caller) and any commission: Commission {
      commission.year == summer.year and commission.wood == call.caller.wood
    }
  }

  claim every other in summer.swarms {
    if result is some(call) and other.wood == call.caller.wood and other.emergence.survivors > 0 {
      other.emergence.brood.size <= call.caller.emergence.brood.size
    }
  }

  // It rises if enough of them count, and otherwise it falls.
  claim every commission: Commission {
    if commission.year == summer.year and result is some(call) {
      (call.tune == :rising)
        == (tally(commission, emerged_in(summer.swarms, commission.wood)) >= commission.wanted)
    }
  }

  commission = try Commission.all.first_where(it => it.year == summer.year)
  swarms = summer.in_wood(commission.wood).swarms
  caller = try swarms.filter(it => it.emergence.survivors > 0).max_by(it => it.emergence.brood.size)
  count = commission.count_in(swarms.map(it => it.emergence))
  ClosingCall { tune: if count >= commission.wanted { :rising } else { :falling }, caller }
}

// A call never contradicts the report, and no commission is met without one.
pub proof fn agrees_with_report(dynasty: Dynasty, planned: [Clutch], commission: Commission) {
  spec status = standings.standing(dynasty, planned, commission).status
  claim match call_for(summers.summer_of(dynasty, commission.year)) {
    some(call) => status == if call.tune == :rising { :met } else { :missed }
    none => status != :met
  }

  spec history = dynasty.colonies[Int(commission.wood)].history
  spec summer = summers.summer_of(dynasty, commission.year)
  prove tally(commission, history.filter(it => it.year == commission.year))
    == tally(commission, history)
  prove tally(commission, emerged_in(summer.swarms, commission.wood)) == tally(commission, history)
}
