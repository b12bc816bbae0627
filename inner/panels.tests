test "whichever few draws put a pair apart, some panel has none of them" {
  order = each(1..=5)
  cutoff = each(7..=12)
  panels = of(12, cutoff, order)
  for apart in 0..u64(1) << 12 {
    if 12 - apart.count_ones() < cutoff { continue }
    expect panels.any(panel => panel.all(number => (apart >> number) & 1 == 0))
  }
}

test "a panel has about half of its stretch, so few other pairs get through it" {
  panels = of(1000, 900, 4)
  expect panels.size == 26 * 15 and panels.all(panel => 16 <= panel.size <= 22)
}
