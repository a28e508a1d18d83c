// How each commission stands: its result if it has had its year, and otherwise its forecast.
import ./commissions { Commission, tally }
import ./dynasty { Clutch, Dynasty }
import ./feast { Count }
import ./forecast

pub table Status | title: Str {
  met            | "Met"
  missed         | "Missed"
  on_course      | "On course"
  open           | "Open"
}

// `count` is how many survivors counted, or would. It's none if the commission is too far off to
// bury for, or if the game ended before its year.
pub data Standing { key commission: Commission, status: Status, count: Count? }

pub fn Standing.is_decided(self) -> Bool { @status is :met | :missed }

// `planned` is what would be buried now, in any of the woods.
pub fn standing(dynasty: Dynasty, planned: [Clutch], commission: Commission) -> Standing {
  spec history = dynasty.colonies[Int(commission.wood)].history
  spec is_past = commission.year <= dynasty.year
  claim result.commission == commission
  claim (result.status == :met) == (tally(commission, history) >= commission.wanted)
  claim (result.status is :met | :missed) == (is_past or dynasty.is_over())
  claim if is_past {
    result.count is some(count) and count == tally(commission, history)
  }

  colony = dynasty.colony(commission.wood)
  if commission.year <= dynasty.year {
    status: Status = if colony.has_met(commission) { :met } else { :missed }
    return Standing { commission, status, count: commission.count_in(colony.history) }
  }

  if dynasty.is_over() { return Standing { commission, status: :missed, count: none } }
  if dynasty.year < commission.first_year_to_bury() {
    return Standing { commission, status: :open, count: none }
  }

  count = forecast.count_for(commission, dynasty, planned)
  Standing {
    commission,
    status: if count >= commission.wanted { :on_course } else { :open },
    count,
  }
}

pub fn all(dynasty: Dynasty, planned: [Clutch]) -> List<Standing> {
  Commission.all.map(it => standing(dynasty, planned, it))
}

// The commissions that burying nothing would meet, and that burying these clutches wouldn't.
pub fn spoiled_by(planned: [Clutch], dynasty: Dynasty) -> List<Commission> {
  Commission.all.filter(it => {
    standing(dynasty, [], it).status == :on_course
      and standing(dynasty, planned, it).status != :on_course
  })
}
