// A crash history, and how one is read from a list of times.
import time
import ./outage { Outages }
import ./policy { Millis }
import ./values { refuse }

// How long a start lasts in an outage.
pub type Life = Millis where it >= 1

const default_life = 1000

// Times are counted from `origin` if they were given as timestamps.
pub data History {
  crashes: List<Millis>,
  outages: Outages = [],
  life: Life = default_life,
  origin: Moment? = none,
} where crashes.is_sorted()

// Returns the crashes whose times no policy can change: those listed, and the start of each outage.
pub fn History.fixed_crashes(self) -> List<Millis> {
  claim result.is_sorted()
  claim is_permutation(result, @crashes + @outages.map(outage => outage.from))

  (@crashes + @outages.map(outage => outage.from)).sorted()
}

// Reads times from the start, such as 90s, or else RFC 3339 timestamps. They can be in any order.
pub fn read_list(words: [Text]) -> History {
  claim if succeeds { result.crashes.size == words.size }

  // No crash is lost, repeated or moved.
  claim if succeeds and result.origin is none {
    is_permutation(result.crashes, words.map(word => values.read_millis("crash time", word)))
  }

  claim if succeeds and result.origin is some(origin) {
    is_permutation(result.crashes, offsets(words, origin.ms()))
  }

  if words.first_where(word => word.has(',')) is some(unclear) {
    refuse(
      "crash time: '{unclear}' could be one time or several, "
        + "so write a number with no comma, or put a space after each"
    )
  }

  if words.any(word => word.has(':')) { return read_timestamps(words) }
  var crashes = List<Millis>()
  for word in words { crashes.push(values.read_millis("crash time", word)) }
  History { crashes: crashes.sorted() }
}

// How many milliseconds after `start` each of the timestamps is.
pub spec fn offsets(words: [Text], start: Int) -> [Int] {
  words.map(word => (time.parse(word)?.ms() else 0) - start)
}

fn read_timestamps(words: [Text]) -> History {
  claim if succeeds {
    result.origin is some(origin) and is_permutation(result.crashes, offsets(words, origin.ms()))
  }

  var times = List<Int>()
  for at, word in words {
    invariant times == offsets(words[..at], 0)

    moment = time.parse(word)
      else refuse("crash time: '{word}' isn't a timestamp such as 2026-03-01T09:30:00Z")
    times.push(moment.ms())
  }

  first = times.min() else panic("one of the words looked like a timestamp")
  var crashes = List<Millis>()
  for at, ms in times {
    invariant crashes.size == at
    invariant every i in 0..at { crashes[i] == times[i] - first }

    crashes.push(Millis.of(ms - first) else refuse("the crashes span more than 1000 years"))
  }

  prove crashes == offsets(words, first)
  History { crashes: crashes.sorted(), origin: Moment.from_ms(first) }
}
