// How each commission stands: its result if it has had its year, and otherwise its forecast.
import ./broods { Count }
import ./burial { bury_all }
import ./colony { needs_nymphs }
import ./commissions { Commission, tally }
import ./dynasty { Clutch, Dynasty }

pub table Status | title: Str {
  met            | "Met"
  missed         | "Missed"
  on_course      | "On course"
  open           | "Open"
}

// `count` is how many survivors counted, or would. It's none if the commission is too far off to
// bury for, or if the game ended before its year.
pub data Standing { key commission: Commission, status: Status, count: Count? }

pub fn Standing.is_decided(self) -> Bool { @status is :met | :missed }

// `planned` is what would be buried now, in any of the woods.
pub fn standing(dynasty: Dynasty, planned: [Clutch], commission: Commission) -> Standing {
  spec history = dynasty.colonies[Int(commission.wood)].history
  spec is_past = commission.year <= dynasty.year
  claim result.commission == commission
  claim (result.status == :met) == (tally(commission, history) >= commission.wanted)
  claim (result.status is :met | :missed) == (is_past or dynasty.is_over())
  claim if is_past {
    result.count is some(count) and count == tally(commission, history)
  }

  // What's foreseen once the plan is buried is what a replay comes to, as journal.stet proves.
  spec eventual = bury_all(dynasty, planned).eventual_tally(commission)
  spec is_near = not is_past and not dynasty.is_over() and commission.year <= dynasty.year + 17
  claim (result.status == :on_course) == (is_near and is_enough(eventual, commission))
  claim if is_near { result.count is some(count) and eventual == some(count) }

  colony = dynasty.colony(commission.wood)
  if commission.year <= dynasty.year {
    status: Status = if colony.has_met(commission) { :met } else { :missed }
    return Standing { commission, status, count: commission.count_in(colony.history) }
  }

  if dynasty.is_over() { return Standing { commission, status: :missed, count: none } }
  if dynasty.year < commission.first_year_to_bury() {
    return Standing { commission, status: :open, count: none }
  }

  sown = bury_all(dynasty, planned)
  count = sown.colony(commission.wood).eventual_count(commission)
  Standing {
    commission,
    status: if count >= commission.wanted { :on_course } else { :open },
    count,
  }
}

pub fn all(dynasty: Dynasty, planned: [Clutch]) -> List<Standing> {
  Commission.all.map(it => standing(dynasty, planned, it))
}

// The commissions that burying nothing would meet, and that burying these clutches wouldn't.
pub fn spoiled_by(planned: [Clutch], dynasty: Dynasty) -> List<Commission> {
  claim every commission: Commission {
    result.has(commission)
      == (standing(dynasty, [], commission).status == :on_course
        and not is_enough(bury_all(dynasty, planned).eventual_tally(commission), commission))
  }

  Commission.all.filter(it => {
    standing(dynasty, [], it).status == :on_course
      and standing(dynasty, planned, it).status != :on_course
  })
}

// While enough are foreseen, a commission is never missed, even by the game's ending early.
pub proof fn is_met_as_foreseen(dynasty: Dynasty, commission: Commission) {
  require is_enough(dynasty.eventual_tally(commission), commission)
  claim if dynasty.year >= commission.year or dynasty.is_over() {
    standing(dynasty, [], commission).status == :met
  }

  if dynasty.year < commission.year {
    needs_nymphs(dynasty.colonies[Int(commission.wood)], commission)
  }
}

spec fn is_enough(eventual: Int?, commission: Commission) -> Bool {
  eventual is some(count) and count >= commission.wanted
}
