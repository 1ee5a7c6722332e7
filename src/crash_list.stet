// Reads a history from a list of crash times, outages and settings.
import time
import ./history { History, Life }
import ./outage { Outage }
import ./policy { Millis }
import ./values { refuse }

pub const setting_names: List<Text> = ["life", "join", "startup"]

fn is_setting(word: Str) -> Bool { word.has('=') }

fn is_outage(word: Str) -> Bool { not is_setting(word) and word.contains("..") }

fn is_crash(word: Str) -> Bool { not is_setting(word) and not is_outage(word) }

// Reads crash times, outages such as 0s..10m, and settings, which can be in any order. Returns the
// history and the start-up time.
pub fn read_list(words: [Text]) -> (History, Millis) {
  claim if succeeds {
    result.0.crashes.size + result.0.joined == words.count(word => is_crash(word))
  }

  // No crash is lost, repeated or moved.
  claim if succeeds and result.0.joined == 0 {
    is_permutation(result.0.crashes, listed_crashes(words, result.0.origin))
  }

  // Nothing is joined unless it's asked for, and no word that isn't a time is taken for one.
  claim if succeeds and not words.any(word => word.starts_with("join=")) { result.0.joined == 0 }
  claim if succeeds {
    every word in words { is_readable(word, result.0.origin) }
  }

  refuse_signed_ends(words)

  settings = values.read_assignments(words.filter(word => is_setting(word)), setting_names)
  if 0 < settings.size == words.size {
    refuse("give crash times or outages too, as in: replay 0s..10m 25m life=2s")
  }

  var history = read_entries(words)
  if settings.get("life") is some(text) { history.life = read_life(text) }
  startup_time = values.read_startup_time(settings)
  if settings.get("join") is some(text) { history.join_runs(values.read_millis("join", text)) }
  (history, startup_time)
}

// Reads the words that aren't settings.
fn read_entries(words: [Text]) -> History {
  claim if succeeds {
    result.joined == 0 and is_permutation(result.crashes, listed_crashes(words, result.origin))
  }

  claim if succeeds {
    every word in words { is_readable(word, result.origin) }
  }

  claim if succeeds {
    typed = words.filter(word => is_outage(word)).map(word => read_outage(word, result.origin))
    every time: Int {
      outage.is_covered(result.outages, time) == outage.is_covered(typed, time)
    }
  }

  origin = find_origin(words)
  var crashes = List<Millis>(), outages = List<Outage>()
  for at, word in words {
    invariant every done in 0..at { is_readable(words[done], origin) }
    invariant crashes == listed_crashes(words[..at], origin)
    invariant outages == words[..at]
      .filter(each_word => is_outage(each_word))
      .map(each_word => read_outage(each_word, origin))

    if is_crash(word) {
      crashes.push(read_time(word, origin))
    } else if is_outage(word) {
      outages.push(read_outage(word, origin))
    }
  }

  History { crashes: crashes.sorted(), outages: outage.merge(outages), origin }
}

fn read_life(text: Str) -> Life {
  Life.of(values.read_millis("life", text)) else refuse("life: it has to be at least 1ms")
}

// Times count from the start, such as 90s, or else are all RFC 3339 timestamps. Returns the
// earliest if they're timestamps.
fn find_origin(words: [Text]) -> Moment? {
  if not words.any(word => word.has(':') and not is_setting(word)) { return none }

  var earliest = Int.max_value()
  for word in words {
    if is_setting(word) { continue }
    for stamp in word.split_text("..") { earliest = min(earliest, read_timestamp(stamp)) }
  }

  Moment.from_ms(earliest)
}

// This refusal of an outage comes before anything in the list is read. Otherwise `find_origin`
// would say only that the end of 2026-03-01T09:30:00Z..+15m isn't a timestamp.
fn refuse_signed_ends(words: [Text]) {
  if words.first_where(word => is_outage(word) and word.contains("..+")) is some(signed) {
    refuse(
      "outage: '{signed}' has a plus sign, "
        + "but an outage is written FROM..TO, as in 10m..25m for one that lasts 15m"
    )
  }
}

fn read_outage(word: Str, origin: Moment?) -> Outage {
  // Otherwise 0...5s would quietly end at half a second.
  if word.contains("...") {
    refuse("outage: '{word}' has more than two dots between its ends")
  }

  (first, some(second)) = word.cut_text("..") else panic("an outage has two dots")
  if is_nonzero_number(first) and has_unit(second) {
    refuse("outage: '{word}' has a unit only on its end, so give its start one too, as in 10m..15m")
  }

  from = read_time(first, origin)
  to = read_time(second, origin)
  if from >= to { refuse("outage: '{word}' has to start before it ends") }
  Outage { from, to }
}

// This reads a float, though no plain time has a fraction, so that 1.5..2s is told that its start
// lacks a unit. Zero needs none, since it's the same in every unit.
fn is_nonzero_number(text: Str) -> Bool { text.to_float() is some(number) and number != 0.0 }

fn has_unit(text: Str) -> Bool {
  text.to_int() is none and time.parse_duration(text) is not none
}

fn read_time(word: Str, origin: Moment?) -> Millis {
  some(start) = origin else return values.read_millis("crash time", word)
  Millis.of(read_timestamp(word) - start.ms()) else refuse("the crashes span more than 1000 years")
}

// Returns the milliseconds since 1970.
fn read_timestamp(word: Str) -> Int {
  moment = time.parse(word)
    else refuse("crash time: '{word}' isn't a timestamp such as 2026-03-01T09:30:00Z")
  moment.ms()
}

spec fn is_readable(word: Str, origin: Moment?) -> Bool {
  if not is_crash(word) { return true }
  if origin is none {
    values.read_millis("crash time", word) returns _
  } else {
    time.parse(word) is not none
  }
}

// How many milliseconds from the start the word stands for, if it's a time.
spec fn offset(word: Str, origin: Moment?) -> Int {
  some(start) = origin else return values.read_millis("crash time", word) catch _ { 0 }
  (time.parse(word)?.ms() else 0) - start.ms()
}

spec fn listed_crashes(words: [Text], origin: Moment?) -> [Int] {
  words.filter(word => is_crash(word)).map(word => offset(word, origin))
}
