// What the birds eat in one wood in one summer.
import ./broods { Count }

// Returns how many of each brood are eaten, given the broods' sizes.
pub fn eaten_from(sizes: [Count], appetite: Count) -> List<Count> {
  spec everyone = sizes.sum()
  claim result.size == sizes.size

  // The birds eat until they're full or there's nothing left, and no brood loses more than it has.
  claim result.sum() == min(appetite, everyone)
  claim every i in 0..sizes.size { result[i] <= sizes[i] }

  // Each brood's loss is less than one cicada away from its exact share by size.
  claim every i in 0..sizes.size { is_fair_share(result[i], result.sum(), sizes[i], everyone) }

  total = sizes.sum()
  if total <= appetite { return sizes }

  // The fraction of a cicada that one brood is spared is carried over to the next.
  var eaten = List<Count>(), carry = 0
  for at, size in sizes {
    invariant 0 <= carry < total and eaten.sum() * total + carry == appetite * sizes[..at].sum()
    invariant eaten.size == at
    invariant every i in 0..at {
      eaten[i] <= sizes[i] and is_fair_share(eaten[i], appetite, sizes[i], total)
    }

    owed = appetite * size + carry
    eaten.push(owed / total)
    carry = owed % total
  }

  eaten
}

// Whether `share` is `meal * size / total`, rounded either up or down.
pub spec fn is_fair_share(share: Int, meal: Int, size: Int, total: Int) -> Bool {
  if total == 0 { share == 0 } else { -total < share * total - meal * size < total }
}
