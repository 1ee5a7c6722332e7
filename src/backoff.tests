import ./policy { max_ms }

const doubling = Policy { base: 100, multiplier: 2, cap: 1000, jitter: 0, burst: 5, window: 60_000 }

test "delays start at the base and grow up to the cap" {
  expect delays(doubling, 6) == [100, 200, 400, 800, 1000, 1000]
  expect delays(doubling, 0).is_empty()
}

test "a delay is rounded down once, and not at each step" {
  expect delays(Policy { ..doubling, base: 1, multiplier: 1.5 }, 7) == [1, 1, 2, 3, 5, 7, 11]

  // With floats, 100 × 1.15 is a little under 115.
  expect delays(Policy { ..doubling, multiplier: 1.15 }, 3) == [100, 115, 132]
}

test "a delay that can't grow stays as it is" {
  expect delays(Policy { ..doubling, multiplier: 1 }, 3) == [100, 100, 100]
  expect delays(Policy { ..doubling, base: 0 }, 3) == [0, 0, 0]
  expect delays(Policy { ..doubling, base: 5000 }, 2) == [1000, 1000]
}

test "huge products stop at the cap" {
  steep = Policy { ..doubling, base: max_ms - 1, multiplier: 9_000_000_000_000_000, cap: max_ms }
  expect delays(steep, 3) == [max_ms - 1, max_ms, max_ms]
  expect delays(doubling, 10_000).last() == 1000
}

fn possible_delays(delay: Millis, fraction: Fraction) -> List<Int> {
  var rng = random.new(1), seen = Set<Int>()
  for _ in 0..1000 { _ = seen.add(add_jitter(delay, fraction, edit rng)) }
  seen.keys().sorted()
}

test "jitter reaches every whole millisecond in its range, and no other" {
  expect possible_delays(10, 0) == [10]
  expect possible_delays(10, 0.2) == [8, 9, 10, 11, 12]
  expect possible_delays(10, 0.199) == [9, 10, 11]
  expect possible_delays(2, 1) == [0, 1, 2, 3, 4]
  expect possible_delays(0, 1) == [0]
}

test "full jitter on the longest delay doesn't overflow" {
  expect possible_delays(max_ms, 1).any(delay => delay > max_ms)
}
