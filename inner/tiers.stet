// Works out which measurements each tier balances, and which are set aside.

import ./basis { Basis }
import ./metric { Metric }
import ./problem { Problem }
import ./roster { Roster, are_unique, first_repeat }
import ./strata { Stratum }

// A balance limit. Of the draws that pass the earlier tiers, this one keeps the share `keep` that's
// best balanced on its measurements. So 0.1 keeps a tenth, and 1 keeps them all.
pub data Tier { measurements: List<Text>, keep: F64 }

// A redundant measurement is a linear combination of those in use before it, in any tier, to within
// a thousandth of its standard deviation, either with its blanks filled in or where it's known.
pub type Reason = constant | redundant | in_no_tier

pub data SetAside { measurement: Text, reason: Reason }

pub SetAside is Shown {
  fn text(self) -> Text {
    match @reason {
      :constant => "{@measurement} is the same for every unit"
      :redundant => "{@measurement} follows from the measurements before it"
      :in_no_tier => "{@measurement} isn't in any tier"
    }
  }
}

// There's one metric for each tier.
pub data Measured { metrics: List<Metric>, set_aside: List<SetAside> }

pub spec fn listed_in(tiers: [Tier]) -> [Text] { tiers.flat_map(tier => tier.measurements) }

pub spec fn is_listed(tiers: [Tier], name: Text) -> Bool {
  any tier in tiers { tier.measurements.has(name) }
}

// Whether each tier has measurements and a share to keep, and no measurement is listed twice.
spec fn are_well_formed(tiers: [Tier]) -> Bool {
  are_unique(listed_in(tiers))
    and every tier in tiers { tier.measurements.size > 0 and 0.0 < tier.keep <= 1.0 }
}

pub spec fn are_valid(tiers: [Tier], roster: Roster) -> Bool {
  are_well_formed(tiers) and every tier in tiers {
    every name in tier.measurements { roster.measurements.has(name) }
  }
}

pub spec fn times_named(set_aside: [SetAside], name: Text) -> Int {
  set_aside.count(each => each.measurement == name)
}

pub spec fn times_used(metrics: [Metric], name: Text) -> Int {
  metrics.sum(metric => metric.measurements.count_of(name))
}

// Each tier measures only what the earlier tiers don't explain, so that no imbalance counts twice.
// The roster has to have been checked, and `strata` are the ones that it names.
pub fn measure(roster: Roster, strata: [Stratum], tiers: [Tier]) -> Measured fails Problem {
  proved require are_unique(roster.measurements)

  claim succeeds == are_valid(tiers, roster)
  claim if succeeds { result.metrics.size == tiers.size }
  claim if succeeds {
    every metric in result.metrics { metric.units == roster.units.size }
  }

  claim if succeeds {
    every name in roster.measurements {
      times_used(result.metrics, name) + times_named(result.set_aside, name) == 1
    }
  }

  claim if succeeds {
    every at, metric in result.metrics {
      every name in metric.measurements { tiers[at].measurements.has(name) }
    }
  }

  claim if succeeds {
    every each in result.set_aside {
      (each.reason is :in_no_tier) != is_listed(tiers, each.measurement)
    }
  }

  check(tiers)

  var basis = Basis(strata), metrics = List<Metric>(), set_aside = List<SetAside>()
  for index, tier in tiers {
    invariant every earlier in 0..index {
      every name in tiers[earlier].measurements { roster.measurements.has(name) }
    }

    var used = List<Text>(), columns = List<List<F64>>()
    for done, measurement in tier.measurements {
      invariant every at in 0..done { roster.measurements.has(tier.measurements[at]) }
      invariant every name in roster.measurements {
        times_used(metrics, name) + used.count_of(name) + times_named(set_aside, name)
          == listed_in(tiers[..index]).count_of(name) + tier.measurements[..done].count_of(name)
      }

      at = roster.measurements.find(measurement) else fail :unknown_measurement(measurement)
      match basis.add(roster.units.map(unit => unit.values[at])) {
        :scores(scores) => {
          used.push(measurement)
          columns.push(scores)
        }
        :constant => set_aside.push(SetAside { measurement, reason: :constant })
        :redundant => set_aside.push(SetAside { measurement, reason: :redundant })
      }
    }

    metrics.push(Metric(used, columns, roster.units.size))
  }

  prove every name in roster.measurements {
    listed_in(tiers).count_of(name) == Int(is_listed(tiers, name))
  } by {
    once_if_unique(listed_in(tiers), name)
  }

  for done, measurement in roster.measurements {
    invariant every at, name in roster.measurements {
      times_used(metrics, name) + times_named(set_aside, name)
        == Int(at < done or is_listed(tiers, name))
    }

    if not tiers.any(tier => tier.measurements.has(measurement)) {
      set_aside.push(SetAside { measurement, reason: :in_no_tier })
    }
  }

  Measured { metrics, set_aside }
}

fn check(tiers: [Tier]) fails Problem {
  claim succeeds == are_well_formed(tiers)

  for index, tier in tiers {
    if tier.measurements.is_empty() { fail :empty_tier(index) }
    if not (0.0 < tier.keep <= 1.0) { fail :bad_keep(index) }
  }

  if first_repeat(tiers.flat_map(tier => tier.measurements)) is some(name) {
    fail :listed_twice(name)
  }
}

proof fn once_if_unique(names: [Text], name: Text) {
  require are_unique(names)

  claim names.count_of(name) == Int(names.has(name))
}
