// Splits sixteen stores into a trial half and a control half. It tries strict limits first, and
// gives them up before any real draw, because they leave too little to chance.

import rerandomize { Design, Roster, Tier, Unit }

fn stores() -> Roster {
  // Each store has its weekly sales in thousands of dollars, its floor area and its staff.
  rows: List<(Str, [F64; 3])> = [
    ("Alder", [412.0, 3900.0, 61.0]),
    ("Birch", [365.0, 3100.0, 58.0]),
    ("Cedar", [298.0, 3300.0, 40.0]),
    ("Dogwood", [271.0, 2200.0, 44.0]),
    ("Elm", [204.0, 2400.0, 29.0]),
    ("Fir", [188.0, 1500.0, 33.0]),
    ("Ginkgo", [171.0, 1900.0, 24.0]),
    ("Hazel", [150.0, 1200.0, 27.0]),
    ("Ironwood", [143.0, 1700.0, 19.0]),
    ("Juniper", [126.0, 1100.0, 22.0]),
    ("Larch", [117.0, 1400.0, 20.0]),
    ("Maple", [98.0, 800.0, 17.0]),
    ("Oak", [91.0, 1150.0, 12.0]),
    ("Pine", [77.0, 700.0, 15.0]),
    ("Rowan", [64.0, 900.0, 9.0]),
    ("Spruce", [52.0, 500.0, 11.0]),
  ]

  units = rows.map(((id, [sales, area, staff])) => Unit {
    id,
    values: [sales, area, staff, sales * 52.0, 7.0],
  })

  Roster { measurements: ["weekly sales", "area", "staff", "yearly sales", "days open"], units }
}

fn design_keeping(sales_share: F64, others_share: F64) -> Design {
  tiers = [
    Tier { measurements: ["weekly sales", "yearly sales"], keep: sales_share },
    Tier { measurements: ["area", "staff", "days open"], keep: others_share },
  ]

  rerandomize.freeze(stores(), [8, 8], tiers, pilot_seed: 1, pilot_draws: 20_000)
}

fn main() -> u8 {
  Console.print("Keeping 0.5% of draws on sales, and 10% of those on the rest:")
  strict = design_keeping(0.005, 0.1).compare(seed: 2)
  for warning in strict.warnings { Console.print("  warning: {warning}") }
  for pair in strict.together {
    Console.print("  {pair.first} and {pair.second}: {(100.0 * pair.share).to_fixed(0)}%")
  }

  Console.print("Keeping 20%, and 50% of those:")
  design = design_keeping(0.2, 0.5)
  for each in design.set_aside { Console.print("  set aside: {each}") }
  for limit in design.limits {
    Console.print(
      "  threshold on {limit.measurements.join(" and ")}: {limit.threshold.to_fixed(3)}"
    )
  }

  // A real trial would publish the thresholds here, and only then choose this seed.
  trial = match design.draw(seed: 20270107) {
    :assigned(trial) => trial
    :warned(trial) => {
      for warning in trial.comparison.warnings { Console.print("  warning: {warning}") }
      trial
    }
    :exhausted => {
      Log.line("no draw passed within the budget")
      return 1
    }
  }

  Console.print("Draw {trial.rejected + 1} was the first to pass:")
  Console.print("  trial: {trial.members[0].join(", ")}")
  Console.print("  control: {trial.members[1].join(", ")}")
  0
}
