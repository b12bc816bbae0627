// The units that are fixed in a group or shut out of one, as a caller sees them.

import random
import rerandomize { Comparing, NearlyAlways, Outcome, Tier, freeze }
import ../inner/samples { roster_of, stores }
import ./helpers { design_on, store_sales }

test "an outlier that only the larger group can absorb is warned of" {
  sales = List.filled_by(29, at => F64(at)) + [5000.0]
  tiers = [Tier { measurements: ["sales"], keep: 0.5 }]
  design = freeze(roster_of([("sales", sales)]), [10, 20], tiers, 1)
  expect design.compare(2).warnings == [:fixed_unit("u29", 1, 1.0)]
}

test "an outlier that can never get the smallest of three groups is warned of" {
  sales = List.filled_by(19, at => 100.0 + 10.0 * F64(at)) + [2000.0]
  tiers = [Tier { measurements: ["sales"], keep: 0.1 }]
  design = freeze(roster_of([("sales", sales)]), [8, 8, 4], tiers, 1)
  comparison = design.compare(2)
  expect comparison.draws.all(groups => groups[19] != 2)

  // The smallest store is squeezed out too, from the 200 draws that the sizes would give it.
  expect comparison.draws.count(groups => groups[0] == 2) == 85
  expect comparison.warnings == [:shut_out("u0", 4, 0.085), :shut_out("u19", 4, 0.0)]
}

// Draws a trial of the 48 stores, with these sales for the last one.
fn draw_with_outlier(sales: F64, sizes: [Int], nearly_always: NearlyAlways) -> Outcome {
  design = design_on([("sales", store_sales[..47] + [sales])], sizes)
  design.draw(2, comparing: Comparing { nearly_always })
}

test "a lower `nearly_always` warns of a fixed unit that the default lets by" {
  expect draw_with_outlier(6000.0, [32, 16], 0.9) is :assigned(trial) and trial.rejected == 13
  expect draw_with_outlier(6000.0, [32, 16], 0.8) is :warned(trial)
    and trial.rejected == 13
    and trial.comparison.warnings == [:fixed_unit("u47", 0, 0.83)]
}

test "a higher `nearly_always` lets by a fixed unit that the default warns of" {
  expect draw_with_outlier(7500.0, [32, 16], 0.95) is :assigned(trial) and trial.rejected == 13
  expect draw_with_outlier(7500.0, [32, 16], 0.9) is :warned(trial)
    and trial.rejected == 13
    and trial.comparison.warnings == [:fixed_unit("u47", 0, 0.928)]
}

test "a lower `nearly_always` warns of a shut-out unit that the default lets by" {
  expect draw_with_outlier(6000.0, [18, 18, 12], 0.9) is :assigned(trial) and trial.rejected == 2
  expect draw_with_outlier(6000.0, [18, 18, 12], 0.8) is :warned(trial)
    and trial.rejected == 2
    and trial.comparison.warnings == [:shut_out("u47", 12, 0.127)]
}

test "a higher `nearly_always` lets by a shut-out unit that the default warns of" {
  expect draw_with_outlier(7500.0, [18, 18, 12], 0.95) is :assigned(trial) and trial.rejected == 3
  expect draw_with_outlier(7500.0, [18, 18, 12], 0.9) is :warned(trial)
    and trial.rejected == 3
    and trial.comparison.warnings == [:shut_out("u47", 12, 0.074)]
}

test "groups that are small and many get no warning just for that" {
  sizes = List.filled(40, 2) + List.filled(each(0, 40), 3)
  expect freeze(stores(sizes.sum(), 1), sizes, [], 1).compare(2).warnings.is_empty()
}

type GroupSize = Int where 1 <= it <= 8

// This looks at each group by itself, where the claim on `compare` counts equal groups together.
test "with no warning, every unit gets every group in some draw" (
  drawn: [GroupSize; 4],
  has_four_groups: Bool,
  seed: u64,
) {
  sizes = drawn[..if has_four_groups { 4 } else { 3 }].map(size => Int(size))
  var rng = random.new(seed)
  sales = List.filled_by(sizes.sum(), _ => rng.normal().exp())
  tiers = [Tier { measurements: ["sales"], keep: 0.25 }]
  design = freeze(roster_of([("sales", sales)]), sizes, tiers, seed, pilot_draws: 100)
  comparison = design.compare(seed, Comparing { draws: 400 })
  if not comparison.warnings.is_empty() { return }

  for unit in 0..sales.size {
    expect Set.of(comparison.draws.map(groups => groups[unit])).size == sizes.size
  }
}
