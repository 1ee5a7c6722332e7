import random
import ./outage { Outage, Outages }
import ./policy { max_ms }
import ./recovery { Recovery }

const doubling = Policy { base: 100, multiplier: 2, cap: 1000, jitter: 0, burst: 2, window: 5000 }
const level = Policy { ..doubling, base: 10, multiplier: 1 }

// In an outage, a start lasts 5ms.
fn timeline_of(
  policy: Policy,
  crashes: [Millis],
  outages: Outages = [],
  startup_time: Millis = 0,
  seed: Int = 1,
) -> Timeline {
  replay(policy, History { crashes, outages, life: 5 }, startup_time, seed)
}

fn Timeline.times(self) -> List<Size> { @restarts.map(restart => restart.time()) }

fn Timeline.crash_times(self) -> List<Int> { @restarts.map(restart => Int(restart.crashed_at)) }

fn Timeline.back_times(self) -> List<Int> { @recoveries.map(found => Int(found.back_at)) }

fn Timeline.declared_times(self) -> List<Size> {
  var times = List<Size>()
  for at, verdict in @verdicts {
    if verdict.status is :declared { times.push(@restarts[at].time()) }
  }

  times
}

type Tiny = Int where 0 <= it <= 12

// Each span gives the gap before an outage, and its length.
fn spread_out(spans: [(Tiny, Tiny)]) -> Outages {
  var outages = List<Outage>(), from = 0
  for (gap, extra) in spans {
    outages.push(Outage { from: from + gap, to: from + gap + 1 + extra })
    from += gap + extra + 2
  }

  outages
}

// A policy with jitter and a history, both small enough that their times often coincide.
data Drawn { crashes: List<Tiny>, spans: List<(Tiny, Tiny)>, extra_life: Tiny, base: Tiny }

fn Drawn.policy(self) -> Policy {
  Policy { base: @base, multiplier: 1.5, cap: 20, jitter: 1, burst: 2, window: 9 }
}

fn Drawn.history(self) -> History {
  History {
    crashes: @crashes.map(crash => Millis(9 * crash)).sorted(),
    outages: spread_out(@spans),
    life: 1 + @extra_life,
  }
}

test "each restart waits longer, and the one over the limit is declared" {
  timeline = timeline_of(doubling, [0, 1000, 2000, 3000])
  expect timeline.times() == [100, 1200, 2400, 3800]
  expect timeline.first_declared() == 2400
  expect timeline.downtime() == 1500
}

test "no crashes make an empty timeline" {
  timeline = timeline_of(doubling, [])
  expect timeline.restarts.is_empty() and timeline.first_declared() is none
  expect timeline.downtime() == 0
}

test "staying up for a whole window resets the backoff" {
  expect timeline_of(doubling, [0, 5099]).restarts[1].delay == 200
  expect timeline_of(doubling, [0, 5100]).restarts[1].delay == 100
}

test "a crash is skipped while the service is down, but not at the moment that it's back" {
  timeline = timeline_of(doubling, [0, 0, 99, 100])
  expect timeline.times() == [100, 300]
  expect timeline.restarts.map(restart => restart.skipped) == [2, 0]
}

test "the seed decides the jitter" {
  jittery = Policy { ..doubling, jitter: 0.5 }
  crashes: List<Millis> = [0, 2000, 4000, 6000]
  expect timeline_of(jittery, crashes, seed: 7) == timeline_of(jittery, crashes, seed: 7)
  expect timeline_of(jittery, crashes, seed: 7) != timeline_of(jittery, crashes, seed: 8)
}

// The delay has a billion possible values, so these seeds only share one if a bit is ignored.
test "every bit of the seed counts" {
  wide = Policy { ..doubling, base: 500_000_000, cap: 500_000_000, jitter: 1 }
  seeds = List.filled_by(63, bit => 1 << bit) + [0, Int.min_value()]
  expect Set.of(seeds.map(seed => timeline_of(wide, [0], seed: seed).downtime())).size == seeds.size
}

// A random pattern relies on this, to keep its own stream apart.
test "jitter draws from stream 0 of the seed as it was given" (seed: Int) {
  wide = Policy { ..doubling, base: 500_000_000, cap: 500_000_000, jitter: 1 }
  var rng = random.stream(seed, 0)
  expect timeline_of(wide, [0], seed: seed).downtime() == rng.between(0, 1_000_000_000)
}

test "each restart draws its own jitter" {
  jittery = Policy { ..doubling, base: 10, multiplier: 1, jitter: 0.2 }
  delays = timeline_of(jittery, List.filled_by(200, at => Millis(at * 20))).restarts
    .map(restart => Int(restart.delay))
  expect Set.of(delays).keys().sorted() == [8, 9, 10, 11, 12]
}

// The model lives through every millisecond, as a supervisor would.
test "agrees with a supervisor that ticks" (
  gaps: List<Tiny>,
  spans: List<(Tiny, Tiny)>,
  extra_life: Tiny,
  base: Tiny,
  cap: Tiny,
  burst: Tiny,
  extra_window: Tiny,
  startup_time: Tiny,
) {
  var crashes = List<Millis>()
  for gap in gaps { crashes.push((crashes.last() else 0) + gap) }
  window = 1 + extra_window
  life = 1 + extra_life
  outages = each([], spread_out(spans))

  var times = List<Int>(), declared = List<Int>(), downtime = 0, wait = 0, uptime = 0, failures = 0
  var failed_starts = List<Int>(), is_failing = false, skipped = 0
  var began_serving = List<Int>()
  for now in 0..=max(crashes.last() else 0, outages.last()?.to else 0) + life + cap + startup_time {
    is_away = outages.any(away => away.from <= now < away.to)
    if not times.is_empty()
        and wait == 0
        and uptime == startup_time
        and not is_failing
        and not is_away {
      began_serving.push(now)
    }

    var pending = crashes.count(crash => crash == now) + outages.count(away => away.from == now)
    if pending == 0 and is_failing and uptime == life { pending = 1 }
    while wait == 0 and pending > 0 {
      if uptime >= window { failures = 0 }
      wait = min(cap, base * 2.pow(min(failures, 10)))  // Ten doublings pass any cap here.
      was_within = times.count(time => time > now + wait - window) <= burst
      times.push(now + wait)
      if was_within and times.count(time => time > now + wait - window) > burst {
        declared.push(now + wait)
      }

      is_failing = outages.any(away => away.from <= now + wait < away.to)
      if is_failing { failed_starts.push(now + wait) }
      if wait == 0 and startup_time == 0 and not is_failing { began_serving.push(now) }
      failures += 1
      uptime = 0
      pending -= 1
    }

    skipped += pending
    is_starting = not times.is_empty() and uptime < startup_time
    is_down = wait > 0 or is_failing or is_starting
    expect is_down or not is_away
    if is_down { downtime += 1 }
    if wait > 0 { wait -= 1 } else { uptime += 1 }
  }

  policy = Policy { base, multiplier: 2, cap, jitter: 0, burst, window }
  timeline = replay(policy, History { crashes, outages, life }, startup_time, 1)
  expect timeline.times() == times
  expect timeline.declared_times() == declared
  expect timeline.first_declared() == declared.first()
  expect timeline.downtime() == downtime
  expect timeline.skipped() == skipped
  expect timeline.restarts
      .filter(restart => restart.is_failed_start())
      .map(restart => restart.time())
    == failed_starts
  expect timeline.recoveries == outages.map(away => Recovery {
    outage: away,
    failed_starts: failed_starts.count(time => away.from <= time < away.to),
    back_at: began_serving.first_where(time => time >= away.to) else panic("it's back"),
  })
}

test "a failed start crashes a life later, even if the outage is over" {
  timeline = timeline_of(level, [], [Outage { from: 0, to: 26 }])
  expect timeline.crash_times() == [0, 15, 30]
  expect timeline.restarts.map(restart => restart.is_failed_start()) == [true, true, false]
  expect timeline.downtime() == 40
}

test "a restart at an outage's end succeeds" {
  expect timeline_of(level, [], [Outage { from: 0, to: 25 }]).times() == [10, 25]
}

test "a restart at an outage's start fails at once" {
  timeline = timeline_of(level, [0], [Outage { from: 10, to: 11 }])
  expect timeline.crash_times() == [0, 10]
  expect timeline.restarts[0].fails_after == 0
}

test "an outage's start is skipped if the service is down" {
  timeline = timeline_of(level, [0], [Outage { from: 9, to: 11 }])
  expect timeline.crash_times() == [0, 15] and timeline.skipped() == 1
}

test "a listed crash that comes by the end of a life is the only one" {
  crash = each(10, 14, 15)
  timeline = timeline_of(level, [crash], [Outage { from: 0, to: 11 }])
  expect timeline.crash_times() == [0, crash] and timeline.skipped() == 0
  expect timeline.downtime() == crash + 10
}

test "a restart that fails in a later outage doesn't bring the service back" {
  outages: Outages = [
    Outage { from: 0, to: 2 },
    Outage { from: 8, to: 12 },
    Outage { from: 20, to: 25 },
  ]
  timeline = timeline_of(level, [], outages)
  expect timeline.recoveries.map(found => (found.failed_starts, found.back_at, found.lag()))
    == [(0, 25, 23), (1, 25, 13), (0, 25, 0)]
  expect timeline.worst_lag() == 23
  expect timeline_of(level, [0]).worst_lag() is none
}

test "the backoff keeps growing through an outage" {
  expect timeline_of(doubling, [], [Outage { from: 0, to: 3000 }]).restarts
      .map(restart => Int(restart.delay))
    == [100, 200, 400, 800, 1000, 1000]
}

test "the longest life and delay at the latest time don't overflow" {
  slow = Policy { ..level, base: max_ms - 1, cap: max_ms }
  history = History { crashes: [], outages: [Outage { from: 0, to: max_ms }], life: max_ms }
  expect replay(slow, history, 0, 1).times() == [max_ms - 1, 3 * max_ms - 2]
}

test "the crashes that a policy met give it the same timeline as a plain list" (
  drawn: Drawn,
  seed: Int,
) {
  policy = drawn.policy()
  history = drawn.history()
  timeline = replay(policy, history, 0, seed)
  met = history.fixed_crashes()
    + timeline.restarts
      .filter(restart => restart.cause is :end_of_life)
      .map(restart => Millis(restart.crashed_at))
  plain = timeline_of(policy, met.sorted(), seed: seed)
  expect plain.crash_times() == timeline.crash_times() and plain.times() == timeline.times()
  expect plain.verdicts == timeline.verdicts and plain.skipped() == timeline.skipped()
}

test "a start-up is downtime, until a crash cuts it short" {
  expect timeline_of(level, [0, 100], startup_time: 7).downtime() == 34
  expect timeline_of(level, [0, 13], startup_time: 7).downtime() == 30
  expect timeline_of(level, [0, 10], startup_time: 7).downtime() == 27
  expect timeline_of(level, [], startup_time: 7).downtime() == 0
}

test "a crash that's skipped doesn't cut a start-up short" {
  expect timeline_of(level, [0, 9], startup_time: 7).downtime() == 17
}

test "a failed start is down for its life, however long a start-up is" {
  startup_time = each(2, 5, 50)
  expect timeline_of(level, [], [Outage { from: 0, to: 11 }], startup_time: startup_time).downtime()
    == 25 + startup_time
}

test "the service is back once a start-up has run to its end" {
  (crash, back_at) = each((9, 17), (10, 27), (16, 33), (17, 17), (18, 17))
  timeline = timeline_of(level, [crash], [Outage { from: 0, to: 4 }], startup_time: 7)
  expect timeline.back_times() == [back_at] and timeline.worst_lag() == back_at - 4
}

test "a start-up that ends just as the next outage begins doesn't bring the service back" {
  first = Outage { from: 0, to: 4 }
  expect timeline_of(level, [], [first, Outage { from: 17, to: 19 }], startup_time: 7).back_times()
    == [34, 34]
  expect timeline_of(level, [], [first, Outage { from: 18, to: 19 }], startup_time: 7).back_times()
    == [17, 35]
}

test "a failed start doesn't serve, even if it outlasts its start-up and the outage" {
  expect timeline_of(level, [], [Outage { from: 0, to: 11 }], startup_time: 2).back_times() == [27]
}

test "a longer start-up changes nothing for the supervisor, and never shows less downtime or lag" (
  drawn: Drawn,
  startup_time: Tiny,
  extra_startup: Tiny,
  seed: Int,
) {
  policy = drawn.policy()
  history = drawn.history()
  shorter = each(0, startup_time)
  quick = replay(policy, history, shorter, seed)
  slow = replay(policy, history, shorter + extra_startup, seed)
  expect slow.restarts == quick.restarts and slow.verdicts == quick.verdicts
  expect slow.downtime() >= quick.downtime()
  for at, found in slow.recoveries { expect found.lag() >= quick.recoveries[at].lag() }
}
