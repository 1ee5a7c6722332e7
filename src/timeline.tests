const doubling = Policy { base: 100, multiplier: 2, cap: 1000, jitter: 0, burst: 2, window: 5000 }

fn Timeline.times(self) -> List<Size> { @restarts.map(restart => restart.time()) }

fn Timeline.declared_times(self) -> List<Size> {
  var times = List<Size>()
  for at, verdict in @verdicts {
    if verdict.status is :declared { times.push(@restarts[at].time()) }
  }

  times
}

test "each restart waits longer, and the one over the limit is declared" {
  timeline = replay(doubling, [0, 1000, 2000, 3000], 1)
  expect timeline.times() == [100, 1200, 2400, 3800]
  expect timeline.first_declared() == 2400
  expect timeline.downtime() == 1500
}

test "no crashes make an empty timeline" {
  timeline = replay(doubling, [], 1)
  expect timeline.restarts.is_empty() and timeline.first_declared() is none
  expect timeline.downtime() == 0
}

test "staying up for a whole window resets the backoff" {
  expect replay(doubling, [0, 5099], 1).restarts[1].delay == 200
  expect replay(doubling, [0, 5100], 1).restarts[1].delay == 100
}

test "a crash is skipped while the service is down, but not at the moment that it's back" {
  timeline = replay(doubling, [0, 0, 99, 100], 1)
  expect timeline.times() == [100, 300]
  expect timeline.restarts.map(restart => restart.skipped) == [2, 0]
}

test "the seed decides the jitter" {
  jittery = Policy { ..doubling, jitter: 0.5 }
  crashes: List<Millis> = [0, 2000, 4000, 6000]
  expect replay(jittery, crashes, 7) == replay(jittery, crashes, 7)
  expect replay(jittery, crashes, 7) != replay(jittery, crashes, 8)
}

// The delay has a billion possible values, so these seeds only share one if a bit is ignored.
test "every bit of the seed counts" {
  wide = Policy { ..doubling, base: 500_000_000, cap: 500_000_000, jitter: 1 }
  seeds = List.filled_by(63, bit => 1 << bit) + [0, Int.min_value()]
  expect Set.of(seeds.map(seed => replay(wide, [0], seed).downtime())).size == seeds.size
}

// A random pattern relies on this, to keep its own stream apart.
test "jitter draws from stream 0 of the seed as it was given" (seed: Int) {
  wide = Policy { ..doubling, base: 500_000_000, cap: 500_000_000, jitter: 1 }
  var rng = random.stream(seed, 0)
  expect replay(wide, [0], seed).downtime() == rng.between(0, 1_000_000_000)
}

test "each restart draws its own jitter" {
  level = Policy { ..doubling, base: 10, multiplier: 1, jitter: 0.2 }
  delays = replay(level, List.filled_by(200, at => Millis(at * 20)), 1).restarts
    .map(restart => Int(restart.delay))
  expect Set.of(delays).keys().sorted() == [8, 9, 10, 11, 12]
}

type Tiny = Int where 0 <= it <= 12

// The model lives through every millisecond, as a supervisor would.
test "agrees with a supervisor that ticks" (
  gaps: List<Tiny>,
  base: Tiny,
  cap: Tiny,
  burst: Tiny,
  extra_window: Tiny,
) {
  var crashes = List<Millis>()
  for gap in gaps { crashes.push((crashes.last() else 0) + gap) }
  window = 1 + extra_window

  var times = List<Int>(), declared = List<Int>(), downtime = 0, wait = 0, uptime = 0, failures = 0
  for now in 0..=(crashes.last() else 0) + cap {
    var pending = crashes.count(crash => crash == now)
    while wait == 0 and pending > 0 {
      if uptime >= window { failures = 0 }
      wait = min(cap, base * 2.pow(min(failures, 10)))  // Ten doublings pass any cap here.
      was_within = times.count(time => time > now + wait - window) <= burst
      times.push(now + wait)
      if was_within and times.count(time => time > now + wait - window) > burst {
        declared.push(now + wait)
      }

      failures += 1
      uptime = 0
      pending -= 1
    }

    if wait > 0 {
      wait -= 1
      downtime += 1
    } else {
      uptime += 1
    }
  }

  timeline = replay(Policy { base, multiplier: 2, cap, jitter: 0, burst, window }, crashes, 1)
  expect timeline.times() == times
  expect timeline.declared_times() == declared
  expect timeline.first_declared() == declared.first()
  expect timeline.downtime() == downtime
}
