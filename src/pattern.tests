import ./values { Refusal }

test "a steady pattern crashes at even gaps" {
  expect read_pattern(:steady, ["count=3", "gap=2s"]).generate(1).crashes == [0, 2000, 4000]
}

test "bursts are parted by the pause, and the last can be short" {
  pattern = read_pattern(:bursts, ["count=5", "size=2", "gap=1", "pause=100"])
  expect pattern.generate(1).crashes == [0, 1, 101, 102, 202]
  expect pattern.describe() == "bursts count=5 gap=1ms size=2 pause=100ms"
}

test "a random pattern follows its seed, and keeps to its average gap" {
  pattern = read_pattern(:random, ["count=1001", "gap=1s"])
  expect pattern.generate(1) == pattern.generate(1)
  expect pattern.generate(1) != pattern.generate(2)
  expect 950_000 < pattern.generate(1).crashes[1000] < 1_050_000
}

test "a count out of range, or another shape's setting, is refused" {
  expect read_pattern(:steady, [each("count=0", "count=1000001", "pause=1s")]) fails Refusal { .. }
}

test "a pattern that runs too long is refused" {
  expect read_pattern(:steady, ["count=2", "gap=1000y"]).generate(1).crashes.size == 2
  expect read_pattern(:steady, ["count=3", "gap=1000y"]).generate(1) fails Refusal { .. }
}
