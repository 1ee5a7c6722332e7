import ./values { Refusal, format_millis }

test "times are sorted, and repeats are kept" {
  expect read_list(["1m", "0", "1.5s", "1500"]) == History { crashes: [0, 1500, 1500, 60_000] }
}

test "timestamps count from the earliest, whatever their zones" {
  history = read_list(["2026-03-01T09:30:02.500900Z", "2026-03-01T10:30:00+01:00"])
  expect history == History { crashes: [0, 2500], origin: time.parse("2026-03-01T09:30:00Z") }
}

test "a fraction of a millisecond is dropped before 1970 too" {
  expect read_list(["1969-12-31T23:59:59.9995Z", "1970-01-01T00:00:00Z"]).crashes == [0, 1]
}

test "a bad time, a mixed list and a huge span are refused" {
  expect read_list(["1s", "later"]) fails Refusal { .. }
  expect read_list(["2026-03-01T09:30:00Z", "5s"]) fails Refusal { .. }
  expect read_list(["0001-01-01T00:00:00Z", "9999-01-01T00:00:00Z"]) fails Refusal {
    message: "the crashes span more than 1000 years",
  }
}

test "any list of times is accepted, and read back in order" (times: List<Millis>) {
  expect read_list(times.map(ms => format_millis(ms))) == History { crashes: times.sorted() }
}

test "any list of timestamps is accepted, and read back in order" (
  one: Millis,
  others: List<Millis>,
) {
  times = others + [one]
  history = read_list(times.map(ms => time.format_ms(Moment.from_ms(ms))))
  expect history.crashes[0] == 0
  expect history.crashes.map(ms => history.origin.map(start => start.ms() + ms))
    == times.sorted().map(ms => some(Int(ms)))
}
