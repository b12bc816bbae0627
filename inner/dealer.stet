// Deals units into groups of exact sizes. A draw depends only on its seed, its stage and its
// number, so any draw can be dealt again without those before it.

import random
import ./batches
import ./strata { Stratum, are_respected, are_within, has_shares }

// Each stage has its own random numbers, so that a caller who uses one seed throughout doesn't get
// a pilot draw as the real one.
pub type Stage = pilot | real | comparison

// `places` has one item for each unit, which is the index of a group.
pub type Dealer {
  pub readonly sizes: List<Int>,
  pub readonly places: List<Size>,
  pub readonly strata: List<Stratum>,
  alike: List<batches.Alike>,
}
  claim has_sizes(@places, @sizes) and @sizes.size <= @places.size
  claim are_within(@strata, @places.size)

// Whether each unit is in one of the groups, and each group has its size.
pub spec fn has_sizes(groups: [Size], sizes: [Int]) -> Bool {
  groups.size == sizes.sum()
    and (every group in groups { group < sizes.size })
    and every group in 0..sizes.size { groups.count_of(group) == sizes[group] }
}

pub fn Dealer.new(sizes: [Int], strata: [Stratum] = []) -> Dealer {
  require sizes.all(size => size >= 1)
  proved require are_within(strata, sizes.sum())

  claim result.sizes == sizes and result.strata == strata

  var places = List<Size>()
  for group, size in sizes {
    invariant has_sizes(places, sizes[..group]) and group <= places.size

    places.grow_by(size, group)
  }

  Dealer { sizes, places, strata, alike: batches.by_size(strata) }
}

// Returns each unit's group. Without strata, every assignment with the right sizes is equally
// likely.
pub fn Dealer.deal(self, seed: u64, stage: Stage, number: Size) -> List<Size> {
  claim has_sizes(result, @sizes) and has_shares(result, @sizes, @strata)

  var rng = random.stream(seed, number * Stage.all.size + Int(stage))
  var groups = copy @places

  // One stratum has to give the same draws as none.
  if @strata.size <= 1 {
    rng.shuffle(edit groups)
  } else {
    batches.deal(@alike, @sizes, edit groups, edit rng)
  }

  // The rounding isn't proved, so its answer is checked.
  if not @strata.is_empty() and not @allows(groups) {
    panic("a draw broke the sizes or the strata")
  }

  groups
}

// What `deal` returns, for specs that need an assignment whether or not its check passes.
pub spec fn Dealer.dealt(self, seed: u64, stage: Stage, number: Size) -> [Size] {
  opaque

  claim has_sizes(result, @sizes)
  claim if @deal(seed, stage, number) returns groups { result == groups }

  if @deal(seed, stage, number) returns _ { @deal(seed, stage, number) } else { @places }
}

// Whether each group has its size, and each stratum has its share of each group.
pub fn Dealer.allows(self, groups: [Size]) -> Bool {
  claim result == (has_sizes(groups, @sizes) and has_shares(groups, @sizes, @strata))

  is_assignment(groups, @sizes) and are_respected(groups, @sizes, @strata)
}

pub fn is_assignment(groups: [Size], sizes: [Int]) -> Bool {
  claim result == has_sizes(groups, sizes)

  if sizes.sum(size => i128(size)) != groups.size { return false }
  if groups.any(group => group >= sizes.size) { return false }

  var counts = List.filled(sizes.size, 0)
  for unit, group in groups {
    invariant every each in 0..counts.size { counts[each] == groups[..unit].count_of(each) }

    counts[group] += 1
  }

  counts == sizes
}
