// The designs and trials that the tests of several subjects share.

import rerandomize { Comparing, Design, Outcome, Roster, Tier, Trial, freeze }
import ../inner/samples { roster_of, tier, with_strata }
import ../inner/textbook

// The sales of 48 stores, which most of the worked cases use.
pub const store_sales: List<F64> = List.filled_by(48, n => F64(100 + n * n))

// These are for the rosters that `stores` makes.
pub const two_tiers: List<Tier> = [
  Tier { measurements: ["sales"], keep: 0.2 },
  Tier { measurements: ["area", "staff"], keep: 0.5 },
]

pub const no_comparisons = Comparing { draws: 0 }

// Has one tier, on all of `columns` in order. The roster also has `unlisted`, which are in no tier.
pub fn design_on(
  columns: [(Str, List<F64>)],
  sizes: [Int] = [24, 24],
  strata: [Text] = [],
  keep: F64 = 0.1,
  unlisted: [(Str, List<F64>)] = [],
) -> Design {
  roster = with_strata(roster_of(columns + unlisted), strata)
  freeze(roster, sizes, [tier(copy roster.measurements[..columns.size], keep)], pilot_seed: 1)
}

pub fn trial_of(outcome: Outcome) -> Trial {
  match outcome {
    :assigned(trial) | :warned(trial) => trial
    :exhausted => panic("the budget ran out")
  }
}

pub fn unwarned_trial(design: Design) -> Trial {
  :assigned(trial) = design.draw(2) else panic("it has a warning, or no assignment")
  trial
}

// Applies the thresholds of a design on `two_tiers` to the textbook's distances.
pub fn passes_by_the_book(design: Design, roster: Roster, groups: [Size]) -> Bool {
  sales = textbook.distance(roster, 1, groups, design.sizes())
  rest = textbook.distance(roster, 3, groups, design.sizes()) - sales
  sales <= design.limits[0].threshold and rest <= design.limits[1].threshold
}
