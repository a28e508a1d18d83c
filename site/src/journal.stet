// The player's choices, which are all that's saved. A dynasty is worked out by replaying them under
// the rules, so no saved text can bring in a state that the rules wouldn't reach.
import json { Json }
import ./broods { last_year }
import ./dynasty { Clutch, Dynasty }

// The birds' four rhythms line up once in this many years, so there are as many different games.
pub const alignments = 252

// The first game is a gentle one, in which the first 17-year brood meets the wrens at their fewest.
pub const first_peak_year = 1814

pub data Journal { peak_year: u16 = first_peak_year, generations: List<List<Clutch>> = [] }
pub Journal is Json

// Returns the dynasty at its next choice or its end, or in the summer of `until` if that's sooner.
pub fn Journal.replay(self, until: Int = last_year) -> Dynasty {
  var dynasty = Dynasty(@peak_year)
  for clutches in @generations {
    if dynasty.year >= until or dynasty.is_over() { break }

    // Only a journal that was edited by hand has a clutch that's refused.
    for clutch in clutches { _ = dynasty.bury(clutch) }
    wait_for_eggs(edit dynasty, until)
  }

  dynasty
}

fn wait_for_eggs(edit dynasty: Dynasty, until: Int) {
  while dynasty.year < until and not dynasty.is_over() {
    dynasty.pass_year()
    if dynasty.eggs > 0 { return }
  }
}
