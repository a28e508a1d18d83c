// What the survivors of one wood's summer leave behind.
//
// Broods that emerge together interbreed, which blurs their timing. Those who mate across broods
// bury their own eggs, on terms that straddle their parents'. So the blur never moves a brood whose
// term the player chose.
import ./broods { Brood, Count, Emergence, Year, eggs_from, longest_term }

// How many of a brood's `own` survivors mate with one of the `others`. They meet at random, and
// take half of the strangers that they meet.
fn strays(own: Count, others: Count) -> Count {
  claim result <= own
  claim if others == 0 { result == 0 }

  if others == 0 { 0 } else { own * others / (2 * (own + others)) }
}

// How many survivors of one of `summer`'s emergences mate with another brood.
pub fn interbred(emergence: Emergence, summer: [Emergence]) -> Count {
  spec own = emergence.survivors
  spec strangers =
    summer.sum(it => if it.brood.term == emergence.brood.term { 0 } else { it.survivors })
  claim result <= emergence.survivors

  // Only the survivors of other terms are strangers, and at least half of a brood breeds true.
  claim result == if strangers == 0 { 0 } else { own * strangers / (2 * (own + strangers)) }
  claim 2 * result <= own

  others = summer.filter(it => it.brood.term != emergence.brood.term)
  strays(emergence.survivors, others.sum(it => it.survivors))
}

// The eggs that one of `summer`'s emergences gives the player to invest.
pub fn true_eggs(emergence: Emergence, summer: [Emergence]) -> Count {
  // A brood leaves the player some eggs exactly when some of it survives.
  claim (result > 0) == (emergence.survivors > 0)

  // Those that breed true lay one egg each, and a fifth more for each further year underground.
  spec parents = emergence.survivors - interbred(emergence, summer)
  claim result == parents + parents * (emergence.brood.term - 1) / 5

  eggs_from(emergence.survivors - interbred(emergence, summer), emergence.brood.term)
}

// Each adult that interbreeds leaves just one egg. Half of those take the parents' average term,
// and the rest a year less or a year more.
pub fn hybrids(summer: [Emergence], year: Year) -> List<Brood> {
  claim every brood in result { brood.laid == year and brood.is_hybrid and brood.size > 0 }
  claim result.sum(it => it.size) == summer.sum(it => interbred(it, summer))

  // They take up to three neighboring terms.
  claim result.size <= 3 and every i in 1..result.size { result[i].term == result[i - 1].term + 1 }

  eggs = summer.sum(it => interbred(it, summer))
  if eggs == 0 { return [] }

  average = summer.sum(it => interbred(it, summer) * it.brood.term) / eggs
  middle = average.clamp(2, longest_term - 1)
  quarter = eggs / 4
  punctual = Brood { laid: year, term: middle, size: eggs - 2 * quarter, is_hybrid: true }
  if quarter == 0 { return [punctual] }

  early = Brood { ..punctual, term: middle - 1, size: quarter }
  late = Brood { ..punctual, term: middle + 1, size: quarter }
  [early, punctual, late]
}
