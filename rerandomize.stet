// Randomizes a known roster into groups, and accepts only an assignment that passes balance limits
// which were fixed in advance.

pub module

import ./inner/dealer { Dealer }
import ./inner/limits
import ./inner/problem
import ./inner/roster as rosters
import ./inner/tiers as tiering

pub type Unit = rosters.Unit
pub type Roster = rosters.Roster
pub type Tier = tiering.Tier
pub type SetAside = tiering.SetAside
pub type Reason = tiering.Reason
pub type Limit = limits.Limit
pub type Problem = problem.Problem

// A roster with its group sizes and thresholds. Only `freeze` makes one, and nothing changes it.
pub type Design {
  // There's one limit for each tier, in the same order.
  pub readonly limits: List<Limit>,
  pub readonly set_aside: List<SetAside>,
  ids: List<Text>,
  dealer: Dealer,
}
  claim @ids.size == @dealer.places.size

// Makes the pilot draws and fixes a threshold for each tier. List the most important tier first.
pub fn freeze(
  roster: Roster,
  sizes: [Int],
  tiers: [Tier],
  pilot_seed: u64,
  pilot_draws: Size = 10_000,
) -> Design fails Problem {
  claim if succeeds { result.sizes() == sizes and result.limits.size == tiers.size }
  claim if succeeds { result.ids == roster.units.map(unit => unit.id) }

  rosters.check(roster)
  rosters.check_sizes(sizes, roster.units.size)
  measured = tiering.measure(roster, tiers)
  dealer = Dealer(sizes)

  Design {
    limits: limits.from_pilot(dealer, tiers, measured.metrics, pilot_seed, pilot_draws),
    set_aside: measured.set_aside,
    ids: roster.units.map(unit => unit.id),
    dealer,
  }
}

pub fn Design.sizes(self) -> [Int] { @dealer.sizes }
