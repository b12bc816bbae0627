test "a threshold keeps the nearest count to the share that's asked for" {
  distances = List.filled_by(100, at => F64((at * 37) % 100))
  for (keep, count) in [(0.07, 7), (0.5, 50), (0.126, 13), (0.001, 1), (0.999, 100)] {
    threshold = threshold_for(distances, keep)
    expect distances.count(distance => distance <= threshold) == count
  }
}

test "distances that differ only by rounding pass together" {
  expect 0.1 + 0.2 <= threshold_for([0.3, 0.1 + 0.2, 0.4, 0.5], 0.25) < 0.300001
  expect 1e-30 <= threshold_for([0.0, 1e-30, 0.4, 0.5], 0.25) < 1e-12
}

test "the margin for ties is 1e-9 on the square root" {
  root = each(0.0, 0.25, 3.0)
  expect (threshold_for([root * root, 100.0], 0.5).sqrt() - root).is_near(1e-9, 1e-14)
}

test "a tier that keeps everything has no threshold" {
  expect threshold_for([1.0, 2.0], 1.0) == F64.infinity()
}
