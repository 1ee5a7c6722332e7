import ./outage { Outage }
import ./policy { Policy }
import ./values { Refusal }

const eager = NamedPolicy {
  name: "eager",
  policy: Policy { base: 100, multiplier: 2, cap: 1000, jitter: 0, burst: 2, window: 5000 },
}

const patient = NamedPolicy {
  name: "patient",
  policy: Policy { ..eager.policy, base: 1500, cap: 60_000 },
}

test "the policies are compared, and then each has its timeline" {
  expect render([eager, patient], History { crashes: [0, 1000, 2000, 3000, 3500, 3_600_000] }, 0, 1)
    == """
      policy   restarts  skipped  downtime  crash-looping
      eager           5        1      1.6s  declared at 0:00:02.400
      patient         3        3        6s  never

      eager: base=100ms multiplier=2 cap=1s jitter=0 burst=2 window=5s
      #     crash at  n  backoff  delay   restart at  in window
      1  0:00:00.000  0    100ms  100ms  0:00:00.100          1
      2  0:00:01.000  1    200ms  200ms  0:00:01.200          2
      3  0:00:02.000  2    400ms  400ms  0:00:02.400          3  CRASH-LOOPING
      4  0:00:03.000  3    800ms  800ms  0:00:03.800          4  still looping, 1 skipped
      5  1:00:00.000  0    100ms  100ms  1:00:00.100          1

      patient: base=1.5s multiplier=2 cap=1m jitter=0 burst=2 window=5s
      #     crash at  n  backoff  delay   restart at  in window
      1  0:00:00.000  0     1.5s   1.5s  0:00:01.500          1  1 skipped
      2  0:00:02.000  1       3s     3s  0:00:05.000          2  2 skipped
      3  1:00:00.000  0     1.5s   1.5s  1:00:01.500          1

      """
}

test "with outages, the summary has the worst lag and each policy has a table of them" {
  outages: List<Outage> = [Outage { from: 1000, to: 4000 }, Outage { from: 60_000, to: 60_001 }]
  expect render([patient], History { crashes: [1200], outages, life: 500 }, 0, 1) == """
    policy   restarts  skipped  downtime  worst lag  crash-looping
    patient         3        1      6.5s         2s  never

    patient: base=1.5s multiplier=2 cap=1m jitter=0 burst=2 window=5s
    outage         from           to  failed starts      back at     lag
         1  0:00:01.000  0:00:04.000              1  0:00:06.000      2s
         2  0:01:00.000  0:01:00.001              0  0:01:01.500  1.499s

    #     crash at  n  backoff  delay   restart at  in window
    1  0:00:01.000  0     1.5s   1.5s  0:00:02.500          1  1 skipped, failed start
    2  0:00:03.000  1       3s     3s  0:00:06.000          2
    3  0:01:00.000  0     1.5s   1.5s  0:01:01.500          1

    """
}

test "a history of timestamps is shown as timestamps" {
  expect format_time(1500, time.parse("2026-02-28T23:59:59Z")) == "2026-03-01T00:00:00.500Z"
  expect format_time(999, time.parse("9999-12-31T23:59:59Z")) == "9999-12-31T23:59:59.999Z"
  expect format_time(1000, time.parse("9999-12-31T23:59:59Z")) == "after 9999"
}

test "a policy's timeline doesn't depend on what it's compared with" (
  first: Policy,
  second: Policy,
  seed: Int,
) {
  crashes = History { crashes: [0, 1000, 5000, 60_000, 61_000] }
  mine = NamedPolicy { name: "mine", policy: second }
  alone = render([mine], crashes, 0, seed)
  compared = render([NamedPolicy { name: "other", policy: first }, mine], crashes, 0, seed)
  (_, some(own_timeline)) = alone.cut_text("\n\n") else panic("a blank line follows the summary")
  expect compared.ends_with(own_timeline)
}

// These read a printed cell without any of the code that wrote it.
fn read_length(cell: Str) -> Int? { time.parse_duration(cell)?.ms() }

fn read_time(cell: Str, origin: Moment?) -> Int? {
  if origin is some(start) { return (try time.parse(cell)).ms() - start.ms() }

  (hours, rest) = cell.cut(':')
  within_hour = try time.parse("1970-01-01T00:{try rest}Z")
  (try hours.to_int()) * 3_600_000 + within_hour.ms()
}

fn expect_summary(line: Str, replayed: Timeline, crash_count: Size, origin: Moment?) {
  cells = line.words().list()
  expect cells[1].to_int() == replayed.restarts.size
  expect cells[2].to_int() == crash_count - replayed.restarts.size
  expect read_length(cells[3]) == replayed.restarts.sum(restart => Int(restart.delay))
  if replayed.verdicts.find_where(verdict => verdict.status is not :healthy) is some(at) {
    expect cells[4..6] == ["declared", "at"]
    expect read_time(cells[6], origin) == replayed.restarts[at].time()
  } else {
    expect cells[4..] == ["never"]
  }
}

fn expect_row(line: Str, replayed: Timeline, at: Size, origin: Moment?) {
  cells = line.words().list()
  restart = replayed.restarts[at]
  verdict = replayed.verdicts[at]
  expect cells[0].to_int() == at + 1
  expect read_time(cells[1], origin) == restart.crashed_at
  expect cells[2].to_int() == restart.failures
  expect read_length(cells[3]) == restart.backoff
  expect read_length(cells[4]) == restart.delay
  expect read_time(cells[5], origin) == restart.crashed_at + restart.delay
  expect cells[6].to_int() == verdict.in_window
  expect line.contains("CRASH-LOOPING") == (verdict.status is :declared)
  expect line.contains("still looping") == (verdict.status is :still_looping)
  expect line.contains("skipped") == (restart.skipped > 0)
  expect line.contains("failed start") == restart.is_failed_start()
  expect line.ends_with(" failed start") == restart.is_failed_start()
  expect restart.skipped == 0
    or line.trim_suffix(", failed start").ends_with(" {restart.skipped} skipped")
}

// The first policy always has jitter, so that its backoffs and delays differ.
test "the printed report reads back as the timelines that were computed" (
  policies: List<Policy>,
  crashes: List<Millis>,
  start: Millis?,
  seed: Int,
) {
  origin = start.map(ms => Moment.from_ms(ms))
  history = History { crashes: crashes.sorted(), origin }
  var compared: List<NamedPolicy> = [
    NamedPolicy { name: "jittery", policy: Policy { ..eager.policy, jitter: 0.5 } },
  ]
  for at, policy in policies { compared.push(NamedPolicy { name: "p{at}", policy }) }

  text = render(compared, history, 0, seed)
  sections = text.split_text("\n\n").list()
  expect sections.size == 1 + compared.size
  summary = sections[0].lines()
  expect summary.size == 1 + compared.size
  for place, named in compared {
    replayed = simulation.replay(named.policy, history, 0, seed)
    expect summary[1 + place].starts_with("{named.name} ")
    expect_summary(summary[1 + place], replayed, crashes.size, origin)

    lines = sections[1 + place].lines()
    expect lines[0] == "{named.name}: {policy_text.describe(named.policy)}"
    expect lines.size == 2 + replayed.restarts.size
    for at, line in lines[2..] { expect_row(line, replayed, at, origin) }
  }
}

type Small = Int where 0 <= it <= 50

test "a printed report with outages reads back as the timeline that was computed" (
  crashes: List<Small>,
  one: (Small, Small),
  others: List<(Small, Small)>,
  start: Millis?,
  seed: Int,
) {
  origin = start.map(ms => Moment.from_ms(ms))
  outages = outage.merge((others + [one]).map(((from, extra)) => Outage {
    from: 900 * from,
    to: 900 * from + 70 * extra + 1,
  }))

  history = History {
    crashes: crashes.map(crash => Millis(700 * crash)).sorted(),
    outages,
    life: 300,
    origin,
  }

  jittery = NamedPolicy { name: "jittery", policy: Policy { ..eager.policy, jitter: 0.5 } }
  replayed = simulation.replay(jittery.policy, history, 0, seed)
  text = render([jittery], history, 0, seed)
  sections = text.split_text("\n\n").map(section => section.lines())
  expect sections.map(lines => lines.size) == [2, 2 + outages.size, 1 + replayed.restarts.size]

  var worst_lag = 0
  for at, line in sections[1][2..] {
    cells = line.words().list()
    recovery = replayed.recoveries[at]
    expect cells[0].to_int() == at + 1
    expect read_time(cells[1], origin) == outages[at].from
    expect read_time(cells[2], origin) == outages[at].to
    expect cells[3].to_int() == recovery.failed_starts
    expect read_time(cells[4], origin) == recovery.back_at
    expect read_length(cells[5]) == recovery.back_at - outages[at].to
    worst_lag = max(worst_lag, recovery.back_at - outages[at].to)
  }

  summary = sections[0][1].words().list()
  expect read_length(summary[3]) == replayed.downtime() and read_length(summary[4]) == worst_lag
  for at, line in sections[2][1..] { expect_row(line, replayed, at, origin) }
}

test "a policy that would make too many failed starts is named" {
  spin = NamedPolicy { name: "spin", policy: Policy { ..eager.policy, base: 0 } }
  history = History { crashes: [], outages: [Outage { from: 0, to: 1_000_001 }], life: 1 }
  expect render([patient, spin], history, 0, 1) fails Refusal {
    message: "policy spin would make over 1,000,000 failed starts, so try a shorter outage or a longer life",
  }
}
