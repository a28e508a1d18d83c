// What lies ahead for a clutch. Forecasts run the real rules on a copy of the colony, so they hold
// until a later generation buries something more in the same wood. A commission's forecast is in
// standings.stet.
import ./birds { Appetite }
import ./breeding
import ./broods { Count, Term, last_year, longest_term }
import ./colony { Colony }
import ./dynasty { Clutch, Dynasty }
import ./feast
import ./plans { Plan }

// What a clutch would meet after this term. `company` is how many others would come up in its wood.
pub data TermForecast { key term: Term, year: Int, appetite: Appetite, company: Count }

// How many of the company the birds would eat, if this many came up with them.
pub fn TermForecast.company_eaten(self, eggs: Count) -> Count {
  feast.eaten_from([@company, eggs], @appetite.total())[0]
}

// What would become of a clutch, on the term that it has.
pub data ClutchForecast { eaten: Count, survivors: Count, interbred: Count, eggs: Count }

fn future(colony: Colony, clutches: [Clutch]) -> Colony {
  var later = colony
  for clutch in clutches {
    if 0 < clutch.eggs <= later.free_room() { later.bury(clutch.eggs, clutch.term) }
  }

  while later.year < min(colony.year + longest_term, last_year) { later = later.next_year() }

  later
}

pub fn for_each_term(colony: Colony, siblings: [Clutch]) -> List<TermForecast> {
  later = future(colony, siblings)
  List.filled_by(later.year - colony.year, index => {
    year = colony.year + index + 1
    company = later.summer(year).sum(it => it.brood.size)
    TermForecast { term: index + 1, year, appetite: later.appetite(year), company }
  })
}

pub fn appetite(colony: Colony, siblings: [Clutch], year: Int) -> Count {
  future(colony, siblings).appetite(year).total()
}

// Returns none for a clutch that has no eggs.
pub fn for_clutch(colony: Colony, clutch: Clutch, siblings: [Clutch]) -> ClutchForecast? {
  summer = future(colony, [clutch] + siblings).summer(colony.year + clutch.term)
  own = try summer.first_where(it => it.brood.laid == colony.year and not it.brood.is_hybrid)
  ClutchForecast {
    eaten: own.eaten,
    survivors: own.survivors,
    interbred: breeding.interbred(own, summer),
    eggs: breeding.true_eggs(own, summer),
  }
}

// The eggs that a whole plan will give the player back.
pub fn payout(dynasty: Dynasty, plan: Plan) -> Count {
  var eggs: Count = 0
  for index, clutch in plan.clutches {
    fate = for_clutch(dynasty.colony(clutch.wood), clutch, plan.siblings(index)) else continue
    eggs += fate.eggs
  }

  eggs
}
