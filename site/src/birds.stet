// How hungry a wood's birds are. That follows their own rhythm, and what they were fed lately.
import ./broods { Emergence }
import ./feast { Count }
import ./woods { Wood }

const peak_percent = 160
const trough_percent = 40

// How much of a glut comes back as appetite, in each of the years after it.
const boom_percents: List<Count> = [20, 60, 100, 90, 80, 70, 60, 50, 40, 30, 20, 10]

// The birds of one wood. Their numbers peak in `peak_year`, and each period before and after it.
pub data Flock { wood: Wood, peak_year: Int }

// `boom` is what's eaten by the extra birds that were raised on earlier cicadas.
pub data Appetite { resident: Count, boom: Count }

pub fn Appetite.total(self) -> Count { @resident + @boom }

pub fn Flock.appetite(self, year: Int, history: [Emergence]) -> Appetite {
  percent = @rhythm_percent(year)
  Appetite {
    resident: @wood.usual_appetite * percent / 100,
    boom: @boom(year, history) * percent / 100,
  }
}

fn Flock.rhythm_percent(self, year: Int) -> Count {
  claim trough_percent <= result <= peak_percent

  since_peak = (year - @peak_year).floor_mod(@wood.period)
  from_peak = min(since_peak, @wood.period - since_peak)
  peak_percent - (peak_percent - trough_percent) * from_peak / (@wood.period / 2)
}

fn Flock.boom(self, year: Int, history: [Emergence]) -> Count {
  var boom: Count = 0
  for index, percent in boom_percents { boom += @glut(year - 1 - index, history) * percent / 100 }

  boom
}

// A summer is huge once it's over twice the birds' usual appetite, and the excess is its glut.
fn Flock.glut(self, year: Int, history: [Emergence]) -> Count {
  emerged = history.sum(it => if it.year == year { it.brood.size } else { 0 })
  max(0, emerged - 2 * @wood.usual_appetite)
}
