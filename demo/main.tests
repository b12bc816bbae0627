import system { FakeLog, FakeStdout }

// This also pins what a seed draws. If that changed, nobody could replay a published trial.
test "the demo drops the strict limits, and draws with the looser ones" {
  set_time_limit(120s)
  var stdout = FakeStdout.new()
  code = with Console = edit stdout, Log = FakeLog.new() { main() }
  expect code == 0
  expect stdout.out.utf8_lossy().lines() == [
    "Keeping 0.5% of draws on sales, and 10% of those on the rest:",
    "  warning: the comparison draws hold only 7 different splits, counting swaps of equal groups as one",
    "  warning: 1 pair is nearly always together",
    "  Dogwood and Larch: 100%",
    "Keeping 20%, and 50% of those:",
    "  set aside: yearly sales follows from the measurements before it",
    "  set aside: days open is the same for every unit",
    "  threshold on weekly sales: 0.066",
    "  threshold on area and staff: 1.600",
    "Draw 20 was the first to pass:",
    "  trial: Alder, Dogwood, Elm, Hazel, Ironwood, Juniper, Maple, Spruce",
    "  control: Birch, Cedar, Fir, Ginkgo, Larch, Oak, Pine, Rowan",
  ]
}
