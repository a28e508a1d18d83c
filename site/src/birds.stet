// How hungry a wood's birds are. That follows their own rhythm, and what they were fed lately.
import ./broods { Count, Emergence }
import ./woods { Wood }

const peak_percent = 160
const trough_percent = 40

// How much of a glut comes back as appetite, in each of the years after it.
const boom_percents: List<Count> = [20, 60, 100, 90, 80, 70, 60, 50, 40, 30, 20, 10]

// The birds of one wood. Their numbers peak in `peak_year`, and each period before and after it.
pub data Flock { wood: Wood, peak_year: Int }

// `boom` is what's eaten by the extra birds that were raised on earlier cicadas.
pub data Appetite { resident: Count, boom: Count }

pub fn Appetite.total(self) -> Count { @resident + @boom }

pub fn Flock.appetite(self, year: Int, history: [Emergence]) -> Appetite {
  // The resident birds eat from 40% to 160% of what's usual, and the most at each peak.
  spec usual = @wood.usual_appetite
  claim usual * 40 / 100 <= result.resident <= usual * 160 / 100
  claim if (year - @peak_year).floor_mod(@wood.period) == 0 { result.resident == usual * 160 / 100 }

  // There's no boom without a huge summer in the twelve years before.
  claim if has_no_huge_summer(history, year - 12, year, usual) { result.boom == 0 }

  // A huge summer does feed one. Three years on, it's at least 40% of that summer's excess.
  claim result.boom >= (emerged_in(history, year - 3) - 2 * usual) * 40 / 100

  percent = @rhythm_percent(year)
  Appetite {
    resident: @wood.usual_appetite * percent / 100,
    boom: @boom(year, history) * percent / 100,
  }
}

spec fn has_no_huge_summer(history: [Emergence], from: Int, until: Int, usual: Int) -> Bool {
  every year in from..until { emerged_in(history, year) <= 2 * usual }
}

spec fn emerged_in(history: [Emergence], year: Int) -> Int {
  history.sum(it => if it.year == year { it.brood.size } else { 0 })
}

fn Flock.rhythm_percent(self, year: Int) -> Count {
  claim trough_percent <= result <= peak_percent

  since_peak = (year - @peak_year).floor_mod(@wood.period)
  from_peak = min(since_peak, @wood.period - since_peak)
  peak_percent - (peak_percent - trough_percent) * from_peak / (@wood.period / 2)
}

fn Flock.boom(self, year: Int, history: [Emergence]) -> Count {
  spec is_calm = has_no_huge_summer(history, year - 12, year, @wood.usual_appetite)
  spec excess = emerged_in(history, year - 3) - 2 * @wood.usual_appetite
  claim if is_calm { result == 0 }
  claim result >= excess

  var boom: Count = 0
  for index, percent in boom_percents {
    invariant if is_calm { boom == 0 }
    invariant if index >= 3 { boom >= excess }

    boom += @glut(year - 1 - index, history) * percent / 100
  }

  boom
}

// A summer is huge once it's over twice the birds' usual appetite, and the excess is its glut.
fn Flock.glut(self, year: Int, history: [Emergence]) -> Count {
  emerged = history.sum(it => if it.year == year { it.brood.size } else { 0 })
  max(0, emerged - 2 * @wood.usual_appetite)
}
