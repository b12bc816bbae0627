// Randomizes a known roster into groups, and accepts only an assignment that passes balance limits
// which were fixed in advance.

pub module

import ./inner/blanks
import ./inner/checks
import ./inner/cutoffs { Cutoffs, group_cutoffs, pair_cutoff, shut_out_cutoff }
import ./inner/dealer { Dealer, has_sizes }
import ./inner/limits
import ./inner/pairs
import ./inner/problem
import ./inner/roster as rosters
import ./inner/search
import ./inner/splits
import ./inner/strata as stratifying { has_shares }
import ./inner/stuck_units
import ./inner/tiers as tiering
import ./inner/warning

pub type Unit = rosters.Unit
pub type Roster = rosters.Roster
pub type Blank = blanks.Blank
pub type Tier = tiering.Tier
pub type SetAside = tiering.SetAside
pub type Reason = tiering.Reason
pub type StratumCounts = stratifying.StratumCounts
pub type Limit = limits.Limit
pub type NearlyAlways = cutoffs.NearlyAlways
pub type Pair = pairs.Pair
pub type Warning = warning.Warning
pub type Problem = problem.Problem
pub type Mismatch = problem.Mismatch

// A roster with its group sizes and thresholds. Only `freeze` makes one, and nothing changes it.
pub type Design {
  // There's one limit for each tier, in the same order.
  pub readonly limits: List<Limit>,
  pub readonly set_aside: List<SetAside>,
  // The strata whose share of some group is under one unit, as a misspelled one's usually is.
  pub readonly small_strata: List<Text>,
  // Every blank, in the roster's order of units, and within a unit in its order of measurements.
  pub readonly blanks: List<Blank>,
  ids: List<Text>,
  dealer: Dealer,
}
  claim @ids.size == @dealer.places.size
  claim every limit in @limits { limit.sizes == @dealer.sizes }

// Makes the pilot draws and fixes a threshold for each tier. List the most important tier first.
pub fn freeze(
  roster: Roster,
  sizes: [Int],
  tiers: [Tier],
  pilot_seed: u64,
  pilot_draws: Size = 10_000,
) -> Design fails Problem {
  spec is_valid = rosters.is_valid(roster)
    and rosters.are_valid_sizes(sizes, roster.units.size)
    and tiering.are_valid(tiers, roster)

  // Bad input is always refused, and good input only for want of pilot draws.
  claim if is_valid {
    succeeds or (fails :pilot_too_small(needed) and pilot_draws < needed)
  } else {
    fails
  }

  claim if succeeds { result.sizes() == sizes and result.limits.size == tiers.size }
  claim if succeeds { result.ids == roster.units.map(unit => unit.id) }

  // The strata that every draw respects are those that the roster names.
  claim if succeeds {
    stratifying.are_named_by(result.dealer.strata, roster.units, roster.units.size)
  }

  // The blanks are listed in order, each exactly once, and nothing else is.
  claim if succeeds {
    result.blanks == blanks.in_order(roster.units, roster.measurements)
  }

  claim if succeeds { blanks.are_just_those_of(result.blanks, roster) }

  // Each measurement is used by its own tier or else named, and never both or twice.
  claim if succeeds {
    every name in roster.measurements {
      result.limits.sum(limit => limit.measurements.count_of(name))
          + tiering.times_named(result.set_aside, name)
        == 1
    }
  }

  claim if succeeds {
    every at, limit in result.limits {
      every name in limit.measurements { tiers[at].measurements.has(name) }
    }
  }

  claim if succeeds {
    every each in result.set_aside {
      (each.reason is :in_no_tier) != tiering.is_listed(tiers, each.measurement)
    }
  }

  // Each threshold is set by this seed's pilot draws that passed the tiers before it.
  claim if succeeds {
    every at, limit in result.limits {
      limits.is_set_by(
        limit,
        tiers[at].keep,
        result.dealer,
        pilot_seed,
        limits.survivors(result.dealer, result.limits[..at], pilot_seed, pilot_draws),
      )
    }
  }

  rosters.check(roster)
  rosters.check_sizes(sizes, roster.units.size)
  strata = stratifying.of(roster)
  measured = tiering.measure(roster, strata, tiers)
  dealer = Dealer(sizes, strata)

  Design {
    limits: limits.from_pilot(dealer, tiers, measured.metrics, pilot_seed, pilot_draws),
    set_aside: measured.set_aside,
    small_strata: stratifying.small(strata, sizes, roster.units.size),
    blanks: blanks.of(roster),
    ids: roster.units.map(unit => unit.id),
    dealer,
  }
}

pub fn Design.sizes(self) -> [Int] { @dealer.sizes }

// How to make the comparison draws. None of this affects the assignment.
pub data Comparing {
  draws: Size = 1000,
  // The most draws to try in all, counting those that fail.
  budget: Size = 10_000_000,
  nearly_always: NearlyAlways = 0.9,
  // Fewer different splits than this get a warning. Draws that only swap groups are one split.
  least_distinct: Size = 100,
}

// What else the design could have drawn.
pub data Comparison {
  // Assignments that pass, drawn independently of the real one, as a randomization test needs.
  draws: List<List<Size>>,
  // How many draws it took to find them.
  tried: Size,
  // The pairs that nearly always land together in them, in the roster's order.
  together: List<Pair>,
  warnings: List<Warning>,
}

// Makes the comparison draws without the real one, so that you can judge the limits, and choose
// others, before anyone has seen an assignment.
pub fn Design.compare(self, seed: u64, comparing: Comparing = Comparing {}) -> Comparison {
  claim every groups in result.draws { @accepts(groups) }

  // They're the first that pass, from a stream that neither the pilot nor the real draw uses.
  claim result.draws == search.passing_comparisons(@dealer, @limits, seed, result.tried)
  claim result.tried <= comparing.budget
  claim result.draws.size == comparing.draws
    or (result.draws.size < comparing.draws and result.tried == comparing.budget)

  // The pairs are exactly those that reach the cutoff.
  claim match pair_cutoff(result.draws.size, @sizes(), @dealer.strata, comparing.nearly_always) {
    some(least) => pairs.misses_no_pair(result.together, result.draws, @ids, least)
      and every pair in result.together { pairs.is_real_pair(pair, result.draws, @ids, least) }
    none => result.together.is_empty()
  }

  // So are the units that are fixed or shut out, by cutoffs that come from the same share. With two
  // groups, a unit that's shut out of one is only called fixed in the other.
  spec fixed_cutoffs = group_cutoffs(result.draws.size, @sizes(), comparing.nearly_always)

  claim every group, cutoff in fixed_cutoffs {
    if cutoff is some(least) {
      stuck_units.misses_no_unit(result.warnings, result.draws, @ids, group, least)
    }
  }

  claim every warning in result.warnings {
    if warning is :fixed_unit(id, group, share) {
      0 <= group < @sizes().size
        and stuck_units.is_fixed(id, group, share, result.draws, @ids, fixed_cutoffs[group])
    }
  }

  claim @sizes().size == 2 or every size in @sizes() {
    cutoff = shut_out_cutoff(result.draws.size, @sizes(), size, comparing.nearly_always)
    stuck_units.misses_no_shut_out(result.warnings, result.draws, @sizes(), @ids, size, cutoff)
  }

  claim every warning in result.warnings {
    if warning is :shut_out(id, size, share) {
      cutoff = shut_out_cutoff(result.draws.size, @sizes(), size, comparing.nearly_always)
      @sizes().size != 2
        and @sizes().has(size)
        and stuck_units.is_shut_out(id, size, share, result.draws, @sizes(), @ids, cutoff)
    }
  }

  // Whatever the cutoff is, two units that were never apart can't go unmentioned.
  claim pairs.misses_no_pair(result.together, result.draws, @ids, result.draws.size)
    or result.warnings.has(:too_few_comparisons(result.draws.size))

  // Nor can a unit that never changed groups, or a shortage of different splits.
  claim (every group in 0..@sizes().size {
    stuck_units.misses_no_unit(result.warnings, result.draws, @ids, group, result.draws.size)
  }) or result.warnings.has(:too_few_comparisons(result.draws.size))

  claim splits.count_splits(result.draws, result.draws.size) >= comparing.least_distinct
    or not result.warnings.is_empty()

  // With no warning, every unit could have had any group. Groups of one size count together, since
  // the limits can't tell them apart.
  claim if result.warnings.is_empty() {
    every size in @sizes() {
      every unit in 0..@ids.size {
        stuck_units.times_in_size(result.draws, @sizes(), unit, size) > 0
      }
    }
  }

  claim every tier in 0..@limits.size {
    result.warnings.has(:crowded_tier(tier)) == limits.is_crowded(@limits, @ids.size, tier)
  }

  claim every tier, limit in @limits { result.warnings.has(:idle_tier(tier)) == limit.is_idle() }
  claim result.together.is_empty() or not result.warnings.is_empty()
  claim result.draws.size == comparing.draws or not result.warnings.is_empty()

  search.Sample { draws, tried } =
    search.sample(@dealer, @limits, seed, comparing.draws, comparing.budget)
  cutoffs = Cutoffs(draws.size, @sizes(), @dealer.strata, comparing.nearly_always)
  together = pairs.joined_pairs(draws, @ids, cutoffs)
  warnings = checks.tier_warnings(@limits, @ids.size)
    + checks.sample_warnings(draws, cutoffs, comparing.draws, comparing.least_distinct)
    + checks.pair_warnings(together)
    + checks.unit_warnings(draws, @ids, cutoffs)

  Comparison { draws, tried, together, warnings }
}

// The assignment that was accepted.
pub data Trial {
  // The index of each unit's group, in the roster's order.
  groups: List<Size>,
  // The ids in each group, in the roster's order.
  members: List<List<Text>>,
  // Each stratum's number of units in each group, in order of first appearance in the roster.
  strata: List<StratumCounts> = [],
  // Its distance on each tier.
  distances: List<F64>,
  // How many draws failed before it.
  rejected: Size,
  comparison: Comparison,
}

// A trial that's `warned` passes every tier too, but its comparison has warnings. It's a case of
// its own so that a caller can't overlook them.
pub type Outcome = assigned(Trial) | warned(Trial) | exhausted

pub spec fn Outcome.trial(self) -> Trial? {
  match self {
    :assigned(trial) | :warned(trial) => trial
    :exhausted => none
  }
}

// Draws until an assignment passes every tier, and gives up after `budget` draws.
pub fn Design.draw(
  self,
  seed: u64,
  budget: Size = 1_000_000,
  comparing: Comparing = Comparing {},
) -> Outcome {
  // It's the first draw that's accepted, and `accepts` claims the sizes, strata and thresholds.
  claim if result.trial() is some(trial) {
    trial.rejected < budget
      and trial.groups == @candidate(seed, trial.rejected)
      and @accepts(trial.groups)
  }

  claim every number in 0..(result.trial()?.rejected else budget) {
    not @accepts(@candidate(seed, number))
  }

  // The distances are the ones that `accepts` holds to the thresholds.
  claim if result.trial() is some(trial) {
    trial.distances.size == @limits.size and every tier, limit in @limits {
      identical(trial.distances[tier], limit.distance(trial.groups, @sizes()))
    }
  }

  // What `compare` claims holds of the trial's comparison too.
  claim if result.trial() is some(trial) { identical(trial.comparison, @compare(seed, comparing)) }

  // Each stratum is listed with what it really got.
  claim if result.trial() is some(trial) {
    trial.strata.size == @dealer.strata.size and every at, stratum in @dealer.strata {
      stratifying.is_tally(trial.strata[at], stratum, trial.groups, @sizes().size)
    }
  }

  // The lists of ids say the same as `groups`.
  claim if result.trial() is some(trial) {
    trial.members.size == @sizes().size
      and (every group, ids in trial.members { ids.size == @sizes()[group] })
      and every unit, id in @ids { trial.members[trial.groups[unit]].has(id) }
  }

  // `compare`'s claims cover the pairs and the number of draws, but a caller needs them here to
  // prove an index in range, as slow/release.sh shows.
  claim match result {
    :assigned(trial) => trial.comparison.warnings.is_empty()
      and trial.comparison.together.is_empty()
      and trial.comparison.draws.size == comparing.draws
    :warned(trial) => not trial.comparison.warnings.is_empty()
    :exhausted => true
  }

  found = search.first_passing(@dealer, @limits, seed, :real, 0, budget) else return :exhausted
  trial = Trial {
    groups: found.groups,
    members: members_of(@ids, found.groups, @sizes().size),
    strata: @dealer.strata.map(stratum => stratum.tally(found.groups, @sizes().size)),
    distances: @limits.map(limit => limits.dealt_distance(limit, found.groups)),
    rejected: found.number,
    comparison: @compare(seed, comparing),
  }

  if trial.comparison.warnings.is_empty() { :assigned(trial) } else { :warned(trial) }
}

// Unless it's told otherwise, `draw` tries the 1,000,000 draws that README.md promises. This
// says nothing about `draw`'s body, but any other default breaks it.
pub proof fn default_budget_is_a_million(design: Design, seed: u64, comparing: Comparing) {
  claim identical(design.draw(seed, comparing: comparing), design.draw(seed, 1_000_000, comparing))
}

// Returns one of the draws that `draw` tries for this seed, counting from 0, as for an audit.
pub fn Design.candidate(self, seed: u64, number: Size) -> List<Size> {
  claim has_sizes(result, @sizes()) and has_shares(result, @sizes(), @dealer.strata)

  @dealer.deal(seed, :real, number)
}

// Whether an assignment has the right group sizes, respects the strata and passes every tier.
pub fn Design.accepts(self, groups: [Size]) -> Bool {
  claim result
    == (has_sizes(groups, @sizes())
      and has_shares(groups, @sizes(), @dealer.strata)
      and every limit in @limits { limit.distance(groups, @sizes()) <= limit.threshold })

  @dealer.allows(groups) and limits.passes(@limits, groups)
}

fn members_of(ids: [Text], groups: [Size], group_count: Size) -> List<List<Text>> {
  require groups.size == ids.size, groups.all(group => group < group_count)

  claim result.size == group_count
  claim every group, members in result { members.size == groups.count_of(group) }
  claim every unit, id in ids { result[groups[unit]].has(id) }

  var members = List.filled(group_count, List<Text>())
  for unit, id in ids { members[groups[unit]].push(id) }

  members
}
