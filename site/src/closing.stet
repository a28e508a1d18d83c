// The call that closes a commission's year, and tells by ear how it went.
import ./commissions { Commission }
import ./summers { Summer, Swarm }

pub type Tune = rising | falling

pub data ClosingCall { tune: Tune, caller: Swarm }

// Only broods above ground are heard, so a wood where none emerged has nobody to make the call.
pub fn call_for(summer: Summer) -> ClosingCall? {
  commission = try Commission.all.first_where(it => it.year == summer.year)
  swarms = summer.in_wood(commission.wood).swarms
  caller = try swarms.max_by(it => it.emergence.brood.size)
  count = commission.count_in(swarms.map(it => it.emergence))
  ClosingCall { tune: if count >= commission.wanted { :rising } else { :falling }, caller }
}
