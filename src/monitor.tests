// Returns the position of the reading that ends the layer.
fn cut_at(cutoff: Cutoff, readings: [Reflectance]) -> Int? {
  var monitor = Monitor(readings[0])
  for at in 1..readings.size {
    if monitor.is_due(cutoff, readings[at]) { return at }
    monitor.record(readings[at])
  }

  none
}

test "a turning point ends the layer once the signal has turned back" {
  expect cut_at(:max, [4, 5, 6, 6, 5.9999, 5]) == 4
  expect cut_at(:min, [4, 3, 2, 2, 2.0001, 3]) == 4
  expect cut_at(:max, [4, 3, 2, 3, 4, 3]) == 5
  expect cut_at(:min, [4, 5, 6, 5, 4, 5]) == 5
}

test "a tiny turn at the start isn't taken for the turning point" {
  expect cut_at(:max, [4, 4.0099, 4, 3, 4, 3]) == 5
  expect cut_at(:min, [4, 3.9901, 4, 5, 4, 5]) == 5
  expect cut_at(:max, [4, 4.01, 4]) == 2
}

test "a level counts only when it's reached from the chosen side" {
  expect cut_at(:rise(5), [4, 4.9999, 5, 6]) == 2
  expect cut_at(:fall(5), [4, 6, 7, 5.0001, 4]) == 4
  expect cut_at(:rise(4), [4, 5, 4, 3, 4]) == 4
  expect cut_at(:hand, [4, 5, 4, 3, 4]) is none
}

test "a cutoff that the signal can't be relied on to reach is refused" {
  swing = Swing { low: 1, high: 4 }
  expect check_reachable(:rise(each(1.01, 3.99)), swing) succeeds
  expect check_reachable(:fall(each(0, 1.0099, 3.9901, 100)), swing) fails :unreachable
  expect check_reachable(each(Cutoff.max, :min), Swing { low: 1, high: 1.05 }) succeeds
  expect check_reachable(each(Cutoff.max, :min), Swing { low: 1, high: 1.0499 }) fails :flat
  expect check_reachable(:hand, Swing { low: 1, high: 1 }) succeeds
}
