import ./recipes { Turns }

// Returns the position of the reading that ends the layer.
fn cut_at(cutoff: Cutoff, readings: [Reflectance], after: Turns = 0) -> Int? {
  step = Step { material: :mgf2, wavelength: 550, cutoff, after }
  var monitor = Monitor(readings[0])
  for at in 1..readings.size {
    if monitor.is_due(step, readings[at]) { return at }
    monitor.record(readings[at])
  }

  none
}

test "a turning point ends the layer once the signal has turned back" {
  expect cut_at(:max, [4, 5, 6, 6, 5.9999, 5]) == 4
  expect cut_at(:min, [4, 3, 2, 2, 2.0001, 3]) == 4
  expect cut_at(:max, [4, 3, 2, 3, 4, 3]) == 5
  expect cut_at(:min, [4, 5, 6, 5, 4, 5]) == 5
}

test "a tiny turn at the start isn't taken for the turning point" {
  expect cut_at(:max, [4, 4.0099, 4, 3, 4, 3]) == 5
  expect cut_at(:min, [4, 3.9901, 4, 5, 4, 5]) == 5
  expect cut_at(:max, [4, 4.01, 4]) == 2
}

test "a level counts only when it's reached from the chosen side" {
  expect cut_at(:rise(5), [4, 4.9999, 5, 6]) == 2
  expect cut_at(:fall(5), [4, 6, 7, 5.0001, 4]) == 4
  expect cut_at(:rise(4), [4, 5, 4, 3, 4]) == 4
  expect cut_at(:hand, [4, 5, 4, 3, 4]) is none
}

test "peaks and troughs count alike, and the turn that completes the count doesn't end the layer" {
  readings: List<Reflectance> = [4, 5, 6, 6, 5, 4, 3, 3, 4, 5, 6, 5, 4, 3, 4, 5, 6, 5]
  for after, end in [4, 11, 11, 17, 17] { expect cut_at(:max, readings, after) == end }
  for after, end in [8, 8, 14, 14] { expect cut_at(:min, readings, after) == end }
  for after, end in [1, 9, 9, 15, 15] { expect cut_at(:rise(5), readings, after) == end }
  expect cut_at(:fall(5), readings, 0) == 4 and cut_at(:fall(5), readings, 1) == 11
  expect cut_at(each(Cutoff.max, :min, :rise(5), :fall(5)), readings, 5) is none
}

test "a tiny turn at the start isn't counted" {
  expect cut_at(:fall(3), [4, 4.0099, 4, 3, 2, 3, 4, 3], 1) == 7
  expect cut_at(:fall(3), [4, 4.01, 4, 3, 2, 3, 4, 3], 1) == 3
  expect cut_at(:rise(5), [4, 3.9901, 4, 5, 6, 5, 4, 5], 1) == 7
  expect cut_at(:rise(5), [4, 3.99, 4, 5, 6, 5, 4, 5], 1) == 3
}

test "a cutoff that the signal can't be relied on to reach is refused" {
  swing = Swing { low: 1, high: 4 }
  expect check_reachable(:rise(each(1.01, 3.99)), swing) succeeds
  expect check_reachable(:fall(each(0, 1.0099, 3.9901, 100)), swing) fails :unreachable
  expect check_reachable(each(Cutoff.max, :min), Swing { low: 1, high: 1.05 }) succeeds
  expect check_reachable(each(Cutoff.max, :min), Swing { low: 1, high: 1.0499 }) fails :flat
  expect check_reachable(:hand, Swing { low: 1, high: 1 }) succeeds
}
