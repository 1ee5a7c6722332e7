// Generated crash histories.
import random
import ./history { History }
import ./policy { Millis, max_ms }
import ./values { format_millis, refuse }

// A timeline is held in memory, so without this a mistyped count could end the session.
const max_count = 1_000_000

pub type Count = Int where 1 <= it <= max_count

pub table Shape | settings: Str {
  steady        | "count gap startup"
  random        | "count gap startup"
  bursts        | "count gap size pause startup"
}

// `gap` is the time between crashes, which for a random pattern is the average. Bursts have `size`
// crashes each, and `pause` from the end of one to the start of the next.
pub data Pattern {
  shape: Shape,
  count: Count = 20,
  gap: Millis = 10_000,
  size: Count = 5,
  pause: Millis = 600_000,
}

// Reads words such as count=50. Returns the pattern and the start-up time.
pub fn read_pattern(shape: Shape, words: [Text]) -> (Pattern, Millis) {
  given = values.read_assignments(words, shape.settings.words().map(word => Text(word)))
  var pattern = Pattern { shape }
  if given.get("count") is some(text) {
    pattern.count = values.read_whole("count", text, 1, max_count)
  }

  if given.get("gap") is some(text) { pattern.gap = values.read_millis("gap", text) }
  if given.get("size") is some(text) {
    pattern.size = values.read_whole("size", text, 1, max_count)
  }

  if given.get("pause") is some(text) { pattern.pause = values.read_millis("pause", text) }
  (pattern, values.read_startup_time(given))
}

pub fn Pattern.describe(self) -> Text {
  common = "{@shape.name} count={@count} gap={format_millis(@gap)}"
  if @shape is :bursts { "{common} size={@size} pause={format_millis(@pause)}" } else { common }
}

// Whether README.md allows this gap before the crash at position `at`.
pub spec fn Pattern.allows_gap(self, at: Int, gap: Int) -> Bool {
  match @shape {
    :steady => gap == @gap
    :random => 0 <= gap <= 2 * @gap
    :bursts => gap == if at % @size == 0 { @pause } else { @gap }
  }
}

pub spec fn Pattern.longest_gap(self) -> Int {
  match @shape {
    :steady => @gap
    :random => 2 * @gap
    :bursts => max(@gap, @pause)
  }
}

pub fn Pattern.generate(self, seed: Int) -> History uses nothing {
  claim if succeeds {
    result.crashes.size == @count and result.crashes[0] == 0 and result.origin is none
  }

  claim if succeeds {
    every at in 1..result.crashes.size {
      @allows_gap(at, result.crashes[at] - result.crashes[at - 1])
    }
  }

  claim if (@count - 1) * @longest_gap() <= max_ms { succeeds }

  var rng = random.stream(seed, 1)  // Jitter draws from stream 0, and mustn't echo these gaps.
  var crashes: List<Millis> = [0]
  for done in 1..@count {
    invariant crashes[done - 1] <= (done - 1) * @longest_gap()

    gap = match @shape {
      :steady => @gap
      :random => rng.between(0, 2 * @gap)
      :bursts => if done % @size == 0 { @pause } else { @gap }
    }

    crashes.push(
      Millis.of(crashes[done - 1] + gap) else refuse("the crashes span more than 1000 years")
    )
  }

  History { crashes }
}
