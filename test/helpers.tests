// The designs and trials that the tests of several subjects share.

import rerandomize { Design, Outcome, Trial, freeze }
import ../inner/samples { roster_of, tier, with_strata }

// The sales of 48 stores, which most of the worked cases use.
pub const store_sales: List<F64> = List.filled_by(48, n => F64(100 + n * n))

// Has one tier, on all of `columns` in order. The roster also has `unlisted`, which are in no tier.
pub fn design_on(
  columns: [(Str, List<F64>)],
  sizes: [Int] = [24, 24],
  strata: [Text] = [],
  keep: F64 = 0.1,
  unlisted: [(Str, List<F64>)] = [],
) -> Design {
  roster = with_strata(roster_of(columns + unlisted), strata)
  freeze(roster, sizes, [tier(copy roster.measurements[..columns.size], keep)], pilot_seed: 1)
}

pub fn trial_of(outcome: Outcome) -> Trial {
  match outcome {
    :assigned(trial) | :warned(trial) => trial
    :exhausted => panic("the budget ran out")
  }
}

pub fn unwarned_trial(design: Design) -> Trial {
  :assigned(trial) = design.draw(2) else panic("it has a warning, or no assignment")
  trial
}
