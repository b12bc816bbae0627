// The pairs that nearly always land together, as a caller sees them.

import rerandomize { Comparing, Design, Pair, Tier, freeze }
import ../inner/samples { roster_of, stores }
import ./helpers { two_tiers }

// It takes both of the 50s to offset the 100.
fn lopsided_design() -> Design {
  sales = [100.0, 50.0, 50.0] + List.filled_by(13, at => F64(at) / 10.0)
  freeze(roster_of([("sales", sales)]), [8, 8], [Tier { measurements: ["sales"], keep: 0.2 }], 1)
}

test "a pair that the limits force together is reported" {
  expect lopsided_design().compare(2).together == [Pair { first: "u1", second: "u2", share: 1.0 }]
}

test "a joined pair comes with a warning that the caller has to match" {
  expect lopsided_design().draw(2) is :warned(trial)
    and trial.comparison.warnings == [:joined_pairs(1)]
}

test "the pairs are just those that reach the share that's asked for" {
  nearly_always = each(0.65, 0.75, 0.9)
  comparison = freeze(stores(10, 3), [5, 5], two_tiers, 1).compare(2, Comparing { nearly_always })
  var expected = List<Pair>()
  for a in 0..10 {
    for b in a + 1..10 {
      share = F64(comparison.draws.count(groups => groups[a] == groups[b])) / 1000.0
      if share >= nearly_always { expected.push(Pair { first: "u{a}", second: "u{b}", share }) }
    }
  }

  expect comparison.together == expected
  expect comparison.warnings.has(:joined_pairs(expected.size)) == not expected.is_empty()
  expect nearly_always > 0.7 or expected.size >= 2
}

test "pairs that only the group sizes keep together aren't reported" {
  expect freeze(stores(100, 1), [95, 5], [], 1).compare(2).together.is_empty()
}

test "however few the comparison draws, a forced pair is reported or they're called too few" {
  design = lopsided_design()
  for draws in 0..40 {
    comparison = design.compare(2, Comparing { draws, least_distinct: 0 })
    is_reported = comparison.together.has(Pair { first: "u1", second: "u2", share: 1.0 })
    expect is_reported == (draws >= 13)
    expect is_reported != comparison.warnings.has(:too_few_comparisons(draws))
  }
}
