import ./values { Refusal, format_millis }

// Reads a list that gives no start-up time.
fn history_of(words: [Text]) -> History {
  (history, startup_time) = read_list(words)
  expect startup_time == 0
  history
}

test "times are sorted, and repeats are kept" {
  expect history_of(["1m", "0", "1.5s", "1500"]) == History { crashes: [0, 1500, 1500, 60_000] }
}

test "timestamps count from the earliest, whatever their zones" {
  history = history_of(["2026-03-01T09:30:02.500900Z", "2026-03-01T10:30:00+01:00"])
  expect history == History { crashes: [0, 2500], origin: time.parse("2026-03-01T09:30:00Z") }
}

test "a fraction of a millisecond is dropped before 1970 too" {
  expect history_of(["1969-12-31T23:59:59.9995Z", "1970-01-01T00:00:00Z"]).crashes == [0, 1]
}

test "a bad time, a mixed list and a huge span are refused" {
  expect history_of(["1s", "later"]) fails Refusal { .. }
  expect history_of(["2026-03-01T09:30:00Z", "5s"]) fails Refusal { .. }
  expect history_of(["0001-01-01T00:00:00Z", "9999-01-01T00:00:00Z"]) fails Refusal {
    message: "the crashes span more than 1000 years",
  }
}

test "any list of times is accepted, and read back in order" (times: List<Millis>) {
  expect history_of(times.map(ms => format_millis(ms))) == History { crashes: times.sorted() }
}

test "any list of timestamps is accepted, and read back in order" (
  one: Millis,
  others: List<Millis>,
) {
  times = others + [one]
  history = history_of(times.map(ms => time.format_ms(Moment.from_ms(ms))))
  expect history.crashes[0] == 0
  expect history.crashes.map(ms => history.origin.map(start => start.ms() + ms))
    == times.sorted().map(ms => some(Int(ms)))
}

test "outages and a life can stand anywhere among the crashes" {
  expect history_of(["9s..12s", "1m", "life=2s", "1.5s..9000", "5s"])
    == History { crashes: [5000, 60_000], outages: [Outage { from: 1500, to: 12_000 }], life: 2000 }
}

test "an outage's timestamps count from the earliest in the list" {
  words: List<Text> = ["2026-03-01T09:30:05Z", "2026-03-01T10:30:00+01:00..2026-03-01T09:30:02.5Z"]
  expect history_of(words) == History {
    crashes: [5000],
    outages: [Outage { from: 0, to: 2500 }],
    origin: time.parse("2026-03-01T09:30:00Z"),
  }
}

table BadList  | line: Str                                    | message: Str {
  empty        | "5s..5000"                                   | "outage: '5s..5000' has to start before it ends"
  backward     | "2026-03-01T09:30:01Z..2026-03-01T09:30:00Z" | "has to start before it ends"
  too_brief    | "2026-03-01T09:30:00.0001Z..2026-03-01T09:30:00.0009Z" | "has to start before it ends"
  no_start     | "..5s"                                       | "'' isn't a whole number of milliseconds"
  no_end       | "5s.."                                       | "'' isn't a whole number of milliseconds"
  three_ends   | "1..2..3"                                    | "'2..3' isn't a whole number of milliseconds"
  three_dots   | "0...5s"                                     | "outage: '0...5s' has more than two dots"
  no_unit      | "1.5..2s"                                    | "outage: '1.5..2s' has a unit only on its end"
  plus_first   | "later life=0 life=0 10m..+15m"              | "outage: '10m..+15m' has a plus sign"
  fraction     | "0..1.5ms"                                   | "'1.5ms' isn't a whole number of milliseconds"
  negative     | "-1s..5s"                                    | "'-1s' isn't between 0 and 1000 years"
  too_late     | "0..1001y"                                   | "'1001y' isn't between 0 and 1000 years"
  too_long     | "1000-01-01T00:00:00Z..2026-01-01T00:00:00Z" | "span more than 1000 years"
  mixed_ends   | "5s..2026-03-01T09:30:00Z"                   | "'5s' isn't a timestamp"
  mixed_list   | "0s..5s 2026-03-01T09:30:00Z"                | "'0s' isn't a timestamp"
  no_life      | "5s life=0"                                  | "life: it has to be at least 1ms"
  bad_life     | "0s..5s life=1:00"                           | "life: '1:00' isn't a whole number of milliseconds"
  two_lives    | "life=1s 0s..5s life=1s"                     | "life is given twice"
  unknown      | "0s..5s gap=1s"                              | "'gap' isn't one of these settings"
  bad_join     | "0s 1s join=-1s"                             | "join: '-1s' isn't between 0 and 1000 years"
  two_joins    | "join=1s 0s join=2s"                         | "join is given twice"
  bad_startup  | "0s startup=1.5ms"                           | "startup: '1.5ms' isn't a whole number of milliseconds"
  no_startup   | "0s startup="                                | "startup: '' isn't a whole number of milliseconds"
  long_startup | "0s startup=1001y"                           | "startup: '1001y' isn't between 0 and 1000 years"
  life_first   | "0s join=x startup=x life=x"                 | "life: 'x' isn't"
  join_last    | "0s join=x startup=x"                        | "startup: 'x' isn't"
  all_alone    | "startup=0 join=1s life=2s"                  | "give crash times or outages too"
  both_alone   | "join=1s life=2s"                            | "give crash times or outages too"
  life_alone   | "life=2s"                                    | "give crash times or outages too"
}

test "a bad outage or setting is refused, with the reason" {
  bad = each(BadList.all)
  message = read_list(bad.line.words().map(word => Text(word))).0.describe() catch e { e.message }
  expect message.contains(bad.message)
}

test "any outage is accepted, as times or as timestamps" (one: Millis, other: Millis, life: Life) {
  from = min(one, other)
  to = max(one, other)
  if from == to { return }

  expect history_of(["{format_millis(from)}..{format_millis(to)}", "life={format_millis(life)}"])
    == History { crashes: [], outages: [Outage { from, to }], life }
  stamps = [from, to].map(ms => time.format_ms(Moment.from_ms(ms)))
  expect history_of([stamps.join("..")]) == History {
    crashes: [],
    outages: [Outage { from: 0, to: to - from }],
    origin: Moment.from_ms(from),
  }
}

type Amount = Int where 0 <= it <= 2000

const units: List<(Text, Int)> = [("", 1), ("ms", 1), ("s", 1000), ("m", 60_000), ("h", 3_600_000)]

test "an outage is accepted exactly when there's one way to read it" (start: Amount, end: Amount) {
  set_time_limit(120s)
  (start_unit, start_ms) = units[each(0..units.size)]
  (end_unit, end_ms) = units[each(0..units.size)]
  end_sign = each("", "+")
  word = "{each("", "+", "0")}{start}{start_unit}..{end_sign}{end}{end_unit}"

  // A plain start could share the end's unit, and a plus sign could give the outage's length.
  is_clear = end_sign == "" and (start == 0 or start_unit != "" or end_unit == "")
  if is_clear and start * start_ms < end * end_ms {
    expect history_of([word]).outages == [Outage { from: start * start_ms, to: end * end_ms }]
  } else {
    message = history_of([word]).describe() catch e { e.message }
    expect message.starts_with("outage: '{word}'") and message.contains(", as in ") != is_clear
  }
}

test "any start-up time can stand anywhere in a list" (startup_time: Millis) {
  var words: List<Text> = ["1m", "0s..5s", "join=2s", "61s", "life=2s"]
  without = history_of(words)
  words.insert(each(0..=5), "startup={format_millis(startup_time)}")
  expect read_list(words) == (without, startup_time)
}

test "a run of crashes becomes an outage, unless it's all at one instant" {
  history = history_of(["9", "join=3", "0", "3", "5", "5", "9", "13", "14", "0"])
  expect history == History {
    crashes: [9, 9],
    joined: 7,
    outages: [Outage { from: 0, to: 5 }, Outage { from: 13, to: 14 }],
  }

  expect history.describe() == "9 crashes (7 joined), 2 outages, life=1s"
  expect history_of(["0", "0", "1", "join=0"]) == History { crashes: [0, 0, 1] }
}

test "a run is merged with the outages that it touches, but their ends join no crash" {
  expect history_of(["10..20", "9", "20", "22", "15", "join=2"])
    == History { crashes: [9, 15], joined: 2, outages: [Outage { from: 10, to: 22 }] }
}

type Tiny = Int where 0 <= it <= 6

test "join agrees with taking the runs one at a time" (gaps: List<Tiny>, join: Tiny) {
  var runs = List<List<Millis>>(), words: List<Text> = ["0", "join={join}"], now = 0
  runs.push([0])
  for gap in gaps {
    now += gap
    words.push("{now}")
    if gap > join { runs.push([]) }
    runs[runs.size - 1].push(now)
  }

  var expected = History { crashes: [] }
  for run in runs {
    last = run[run.size - 1]
    if run[0] == last {
      expected.crashes = expected.crashes + run
    } else {
      expected.outages = expected.outages + [Outage { from: run[0], to: last }]
      expected.joined += run.size
    }
  }

  expect history_of(words.reversed()) == expected
}
