import ./broods { Term }
import ./support/games { after, journal_of }

test "time runs on past a brood that's all eaten, to the next summer with eggs" {
  journal = journal_of(["O 300/17; W 100/5"])
  dynasty = journal.replay()
  expect dynasty.year == 1820 and dynasty.eggs == 1008
  expect dynasty.colony(:creek).history.map(it => it.eaten) == [100]

  earlier = journal.replay(until: 1810)
  expect earlier.year == 1810 and earlier.eggs == 0 and earlier.nymphs() == 300
}

test "a dynasty ends when its last brood is eaten" {
  dynasty = after(["F 400/9"])
  expect dynasty.year == 1812 and dynasty.is_extinct() and dynasty.is_over()
}

test "eggs that aren't buried are lost" { expect after(["O 100/17"]).eggs == 168 }

test "a journal can't spend eggs that it never had" {
  journal = journal_of(["O 400/17; O 1/13"])
  expect journal.replay(until: 1804).nymphs() == 400
}

// Fills the woods from the smallest, all on one term.
fn after_filling_woods(before: Dynasty, term: Term) -> Dynasty {
  var dynasty = before
  for wood in Wood.all {
    _ = dynasty.bury(Clutch {
      wood,
      term,
      eggs: min(dynasty.eggs, dynasty.colony(wood).free_room()),
    })
  }

  for _ in 0..term {
    if dynasty.year < last_year { dynasty.pass_year() }
  }

  dynasty
}

fn voices(dynasty: Dynasty) -> Int {
  dynasty.colonies.sum(colony => colony.summer(dynasty.year).sum(it => it.survivors))
}

test "in every game, always taking the term that lays most leads to a million voices" {
  set_time_limit(120s)
  for offset in 0..alignments {
    var dynasty = Dynasty(first_peak_year + offset)
    while not dynasty.is_over() and voices(dynasty) < 1_000_000 {
      choices = List.filled_by(17, index => after_filling_woods(dynasty, index + 1))
      dynasty = choices.max_by(it => it.eggs) else panic("there are 17 choices")
    }

    expect voices(dynasty) >= 1_000_000
  }
}
