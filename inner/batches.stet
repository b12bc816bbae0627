// Shares each stratum between the groups. Rounding thousands of strata one by one would be slow, so
// those of one size are rounded in batches, and each batch's places are dealt evenly among them.

import random { Rng }
import ./rounding
import ./strata { Stratum }

// The strata of one size make at most this many batches, so up to this many are rounded one by one.
// Changing it changes what a seed draws.
const most_batches = 32

// Returns, for each size of stratum, the indexes of those that have it.
pub fn by_size(strata: [Stratum]) -> List<List<Size>> {
  List.filled_by(strata.size, at => Size(at)).group_by(at => strata[at].units.size).values()
}

// Sets each unit's group. `alike` is what `by_size` returns.
pub fn deal(
  strata: [Stratum],
  take alike: List<List<Size>>,
  sizes: [Int],
  edit groups: [Size],
  edit rng: Rng,
) {
  // A stratum's batch and its turn in it are random, so each has the same mean as the others.
  for edit same_size in alike { rng.shuffle(edit same_size) }

  var batches = List<[Size]>()
  for same_size in alike {
    for batch in same_size.chunks(same_size.size.ceil_div(most_batches)) { batches.push(batch) }
  }

  totals = batches.map(batch => batch.size * strata[batch[0]].units.size)
  counts = rounding.round_shares(totals, sizes, edit rng)

  var order = List.filled_by(sizes.size, group => Size(group))
  var places = List<Size>(), hand = List<Size>()
  for at, batch in batches {
    // This order decides which groups meet in a stratum. A fixed one would always match the same.
    rng.shuffle(edit order)
    places.clear()
    for group in order { places.grow_by(counts[at][group], group) }

    // A group's places are side by side, so strata that take turns get as many, give or take one.
    for turn, stratum in batch {
      hand.clear()
      for place in turn..places.size by batch.size { hand.push(places[place]) }
      rng.shuffle(edit hand)
      for card, unit in strata[stratum].units { groups[unit] = hand[card] }
    }
  }
}
