// Shares each stratum between the groups. Rounding thousands of strata one by one would be slow, so
// those of one size are rounded in batches, and each batch's places are dealt evenly among them.

import random { Rng }
import ./rounding
import ./strata { Stratum }

// The strata of one size make at most this many batches, so up to this many are rounded one by one.
// Changing it changes what a seed draws.
const most_batches = 32

// The strata of one size. Their units are end to end, since dealing mostly waits for memory.
pub type Alike { size: Size, units: List<Size> }

pub fn by_size(strata: [Stratum]) -> List<Alike> {
  strata
    .group_by(stratum => stratum.units.size)
    .map((size, same) => Alike { size, units: same.flat_map(stratum => stratum.units) })
}

// Sets each unit's group.
pub fn deal(kinds: [Alike], sizes: [Int], edit groups: [Size], edit rng: Rng) {
  // A stratum's batch and its turn in it are random, so each has the same mean as the others.
  var strata = kinds.map(kind => kind.units.chunks(kind.size).list())
  for edit alike in strata { rng.shuffle(edit alike) }

  var batches = List<[[Size]]>()
  for alike in strata {
    for batch in alike.chunks(alike.size.ceil_div(most_batches)) { batches.push(batch) }
  }

  totals = batches.map(batch => batch.size * batch[0].size)
  counts = rounding.round_shares(totals, sizes, edit rng)

  var order = List.filled_by(sizes.size, group => Size(group))
  var places = List<Size>(), hand = List<Size>()
  for at, batch in batches {
    // This order decides which groups meet in a stratum. A fixed one would always match the same.
    rng.shuffle(edit order)
    places.clear()
    for group in order { places.grow_by(counts[at][group], group) }

    // A group's places are side by side, so strata that take turns get as many, give or take one.
    for turn, units in batch {
      hand.clear()
      for place in turn..places.size by batch.size { hand.push(places[place]) }
      rng.shuffle(edit hand)
      for card, unit in units { groups[unit] = hand[card] }
    }
  }
}
