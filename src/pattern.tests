import ./policy { Policy }
import ./simulation
import ./values { Refusal }

// Reads words that give no start-up time.
fn pattern_of(shape: Shape, words: [Text]) -> Pattern {
  (pattern, startup_time) = read_pattern(shape, words)
  expect startup_time == 0
  pattern
}

test "a steady pattern crashes at even gaps" {
  expect pattern_of(:steady, ["count=3", "gap=2s"]).generate(1).crashes == [0, 2000, 4000]
}

test "bursts are parted by the pause, and the last can be short" {
  pattern = pattern_of(:bursts, ["count=5", "size=2", "gap=1", "pause=100"])
  expect pattern.generate(1).crashes == [0, 1, 101, 102, 202]
  expect pattern.describe() == "bursts count=5 gap=1ms size=2 pause=100ms"
}

test "a random pattern follows its seed, and keeps to its average gap" {
  pattern = pattern_of(:random, ["count=1001", "gap=1s"])
  expect pattern.generate(1) == pattern.generate(1)
  expect pattern.generate(1) != pattern.generate(2)
  expect 950_000 < pattern.generate(1).crashes[1000] < 1_050_000
}

fn gaps(crashes: [Millis]) -> List<Int> {
  List.filled_by(crashes.size - 1, at => crashes[at + 1] - crashes[at])
}

test "random gaps are spread evenly from 0 to twice the gap" {
  drawn = gaps(pattern_of(:random, ["count=9001", "gap=4"]).generate(1).crashes)
  expect Set.of(drawn).keys().sorted() == [0, 1, 2, 3, 4, 5, 6, 7, 8]
  for length in 0..=8 { expect 900 < drawn.count(gap => gap == length) < 1100 }
}

// The gaps and the delays are both drawn from 0 to 2000s, so one stream would make them the same
// numbers. Two streams make a pair the same about once in two million.
test "jitter doesn't echo the random gaps of the same seed" {
  seed = each(1, 0, -1, 42, Int.max_value())
  drawn = gaps(pattern_of(:random, ["count=21", "gap=1000s"]).generate(seed).crashes)
  policy = Policy { base: 1_000_000, multiplier: 1, cap: 1_000_000, jitter: 1, burst: 0, window: 1 }
  far_apart = pattern_of(:steady, ["count=20", "gap=1h"]).generate(seed)
  delays = simulation.replay(policy, far_apart, 0, seed).restarts.map(restart => Int(restart.delay))
  expect delays.size == 20
  expect not delays.any(delay => drawn.has(delay))
}

// A seed that someone wrote down has to give the same crashes after an upgrade. These were worked
// out separately, from the published xoshiro256** and SplitMix64.
test "a seed's random crashes never change" {
  expect pattern_of(:random, ["count=5"]).generate(42).crashes
    == [0, 19_875, 29_859, 43_986, 62_391]
}

test "the defaults are the ones that read_patternME.md gives" {
  expect Shape.all.map(shape => pattern_of(shape, []).describe()) == [
    "steady count=20 gap=10s",
    "random count=20 gap=10s",
    "bursts count=20 gap=10s size=5 pause=10m",
  ]
}

test "a pattern can have just one crash" {
  expect pattern_of(each(Shape.all), ["count=1"]).generate(1).crashes == [0]
}

test "a burst has at least one crash" {
  expect pattern_of(:bursts, ["size=0"]) fails Refusal { .. }
  expect pattern_of(:bursts, ["count=3", "size=1", "pause=7"]).generate(1).crashes == [0, 7, 14]
}

test "a count out of range, or another shape's setting, is refused" {
  expect pattern_of(:steady, [each("count=0", "count=1000001", "pause=1s")]) fails Refusal { .. }
}

test "a pattern that runs too long is refused" {
  expect pattern_of(:steady, ["count=2", "gap=1000y"]).generate(1).crashes.size == 2
  expect pattern_of(:steady, ["count=3", "gap=1000y"]).generate(1) fails Refusal { .. }
}

test "any pattern takes a start-up time, which moves no crash" (startup_time: Millis) {
  shape = each(Shape.all)
  expect read_pattern(shape, ["startup={format_millis(startup_time)}", "count=7"])
    == (pattern_of(shape, ["count=7"]), startup_time)
}

test "a pattern's start-up time is refused if it's bad or given twice" {
  words: List<Text> = each(
    ["startup=-1"],
    ["startup=1001y"],
    ["startup=1,500"],
    ["startup=1,5s"],
    ["startup=0", "startup=0"],
  )
  expect read_pattern(each(Shape.all), words) fails Refusal { .. }
}
