import ./dealer { Dealer }
import ./samples { roster_of, stores, tier }
import ./textbook

test "a distance worked out by hand" {
  // The means differ by 2 and the variance is 5/3, so M = (2 * 2 / 4) * 2^2 / (5/3).
  measured = measure(roster_of([("x", [1.0, 2.0, 3.0, 4.0])]), [], [tier(["x"])])
  expect measured.metrics[0].distance([0, 0, 1, 1], [2, 2]).is_near(2.4, 1e-14)
  expect measured.metrics[0].distance([0, 1, 1, 0], [2, 2]).is_near(0.0, 1e-14)
}

test "a tier's distance is what it adds to the textbook distance of those before it" (seed: u64) {
  roster = stores(12, seed)
  metrics = measure(roster, [], [tier(["sales"]), tier(["area", "staff"])]).metrics
  all_sizes: List<List<Int>> = [[6, 6], [1, 11], [5, 3, 4]]
  for sizes in all_sizes {
    groups = Dealer(sizes).deal(seed, :real, 0)
    first = textbook.distance(roster, 1, groups, sizes)
    whole = textbook.distance(roster, 3, groups, sizes)
    expect metrics[0].distance(groups, sizes).is_near(first, 1e-10)
    expect metrics[1].distance(groups, sizes).is_near(whole - first, 1e-10)
  }
}

test "measurements that are set aside are named, and change no distance" (seed: u64) {
  plain = stores(10, seed)
  padded = Roster {
    measurements: plain.measurements + ["open", "cents", "mix", "phone"],
    units: plain.units.map(unit => roster.Unit {
      ..unit,
      values: unit.values
        + [1.0, unit.values[0] * 100.0, unit.values[1] - unit.values[2], F64(unit.id.size)],
    }),
  }

  expected = measure(plain, [], [tier(["sales"]), tier(["area", "staff"])])
  found = measure(padded, [], [tier(["open", "sales"]), tier(["area", "cents", "staff", "mix"])])
  expect expected.set_aside.is_empty()
  expect found.metrics == expected.metrics
  expect found.set_aside.map(each => "{each}") == [
    "open is the same for every unit",
    "cents follows from the measurements before it",
    "mix follows from the measurements before it",
    "phone isn't in any tier",
  ]
}

test "a tier with nothing left finds every draw balanced" {
  measured = measure(roster_of([("x", [5.0, 5.0, 5.0])]), [], [tier(["x"])])
  expect measured.metrics[0].measurements.is_empty()
  expect measured.metrics[0].distance([0, 1, 1], [1, 2]) == 0.0
}

test "tiers that make no sense are refused" {
  shops = stores(6, 1)
  expect measure(shops, [], [tier(["sales"]), tier([])]) fails :empty_tier(1)
  expect measure(shops, [], [tier(["salse"])]) fails :unknown_measurement("salse")
  expect measure(shops, [], [tier(["area", "area"])]) fails :listed_twice("area")
  expect measure(shops, [], [tier(["area"]), tier(["sales", "area"])]) fails :listed_twice("area")

  keep = each(0.0, -0.1, 1.01, F64.nan())
  expect measure(shops, [], [Tier { measurements: ["area"], keep }]) fails :bad_keep(0)
}
