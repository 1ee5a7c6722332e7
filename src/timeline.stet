// Replays a crash history under one policy.
import random
import ./backoff { JitteredDelay }
import ./crash_loop { Verdict }
import ./policy { Millis, Policy }

pub data Restart {
  crash_number: Size,  // the position in the history of the crash that caused it
  crashed_at: Millis,
  failures: Size,   // how many consecutive failures came before that crash
  backoff: Millis,  // the delay before jitter
  delay: JitteredDelay,
  skipped: Size,  // how many of the following crashes fell while the service was down
}

pub fn Restart.time(self) -> Size {
  // The claims below call this too, so without this line a slip here would change them to match.
  claim result == @crashed_at + @delay

  @crashed_at + @delay
}

// There's one verdict for each restart.
pub data Timeline { restarts: List<Restart>, verdicts: List<Verdict> }

// Each replay starts its own generator, so that no policy's jitter depends on another's.
pub fn replay(policy: Policy, crashes: [Millis], seed: Int) -> Timeline uses nothing {
  require crashes.is_sorted()
  claim follows_policy(result.restarts, policy)
  claim follows_history(result.restarts, crashes)
  claim next_crash(result.restarts, result.restarts.size) == crashes.size
  claim result.verdicts.size == result.restarts.size
  claim every at, verdict in result.verdicts {
    crash_loop.is_right(verdict, result.restarts.map(restart => restart.time()), at, policy)
  }

  // A service that's down never crashes, so no downtime is counted twice.
  claim every at in 1..result.restarts.size {
    result.restarts[at - 1].time() <= result.restarts[at].crashed_at
  }

  // The restarts and the skipped crashes add up to the crashes that were given.
  claim result.restarts.size + total_skipped(result.restarts) == crashes.size

  // The service is never said to be down for longer than from its first crash to its last restart.
  claim if result.restarts.last() is some(last) {
    total_delay(result.restarts) <= last.time() - crashes[0]
  }

  // The summary names the first restart that's over the burst limit, and "never" means that none
  // is.
  claim is_first_over_limit(
    result.first_declared(),
    result.restarts.map(restart => restart.time()),
    policy,
  )

  claim never panics except ["deep recursion"]  // The library of big numbers recurses.
  claim terminates

  restarts = schedule_restarts(policy, crashes, seed)
  verdicts = crash_loop.judge(restarts.map(restart => restart.time()), policy)
  proof crash_loop.healthy_until_declared(
    verdicts,
    restarts.map(restart => restart.time()),
    policy,
    verdicts.find_where(verdict => verdict.status is :declared) else verdicts.size,
  )
  Timeline { restarts, verdicts }
}

fn schedule_restarts(policy: Policy, crashes: [Millis], seed: Int) -> List<Restart> {
  proved require crashes.is_sorted()
  claim follows_policy(result, policy)
  claim follows_history(result, crashes)
  claim next_crash(result, result.size) == crashes.size
  claim every at in 1..result.size { result[at - 1].time() <= result[at].crashed_at }
  claim result.size + total_skipped(result) == crashes.size
  claim if result.last() is some(last) { total_delay(result) <= last.time() - crashes[0] }

  backoffs = backoff.delays(policy, crashes.size)
  var rng = random.new(seed), restarts = List<Restart>(), next = 0
  while next < crashes.size {
    invariant follows_policy(restarts, policy)
    invariant follows_history(restarts, crashes)
    invariant next == next_crash(restarts, restarts.size)
    invariant every at in 1..restarts.size { restarts[at - 1].time() <= restarts[at].crashed_at }
    invariant if restarts.last() is some(last) { last.failures < next }
    invariant restarts.size + total_skipped(restarts) == next
    invariant if restarts.last() is some(last) { total_delay(restarts) <= last.time() - crashes[0] }

    crashed_at = crashes[next]
    failures = if restarts.last() is some(last) {
      failures_after(last, crashed_at, policy)
    } else {
      0
    }

    delay = backoff.add_jitter(backoffs[failures], policy.jitter, edit rng)
    skipped = count_before(crashes[next + 1..], crashed_at + delay)
    restarts.push(Restart {
      crash_number: next,
      crashed_at,
      failures,
      backoff: backoffs[failures],
      delay,
      skipped,
    })

    next += 1 + skipped
  }

  restarts
}

// Staying up for a whole window ends a run of consecutive failures.
fn failures_after(previous: Restart, crashed_at: Millis, policy: Policy) -> Size {
  if crashed_at - previous.time() >= policy.window { 0 } else { previous.failures + 1 }
}

fn count_before(crashes: [Millis], time: Int) -> Size {
  crashes.find_where(crash => crash >= time) else crashes.size
}

// Each restart has the right count of failures, the exact backoff for it, and bounded jitter.
pub spec fn follows_policy(restarts: [Restart], policy: Policy) -> Bool {
  every at, restart in restarts {
    is_consecutive = at > 0 and restart.crashed_at < restarts[at - 1].time() + policy.window
    restart.failures == (if is_consecutive { restarts[at - 1].failures + 1 } else { 0 })
      and restart.backoff == backoff.exact_delay(policy, restart.failures)
      and backoff.is_within_fraction(restart.delay, restart.backoff, policy.jitter)
  }
}

// Each restart answers the next crash in the history, and skips only those before its own time.
pub spec fn follows_history(restarts: [Restart], crashes: [Millis]) -> Bool {
  every at, restart in restarts {
    first = restart.crash_number
    first == next_crash(restarts, at)
      and first + restart.skipped < crashes.size
      and restart.crashed_at == crashes[first]
      and every later in first + 1..crashes.size {
        (crashes[later] < restart.time()) == (later <= first + restart.skipped)
      }
  }
}

// The position of the first crash that the first `count` restarts don't account for.
pub spec fn next_crash(restarts: [Restart], count: Int) -> Int {
  previous = restarts.get(count - 1) else return 0
  previous.crash_number + 1 + previous.skipped
}

pub spec fn is_first_over_limit(time: Size?, times: [Size], policy: Policy) -> Bool {
  some(declared) = time
    else return every at in 0..times.size { not crash_loop.is_over_limit(times, at, policy) }

  any at in 0..times.size {
    times[at] == declared
      and crash_loop.is_over_limit(times, at, policy)
      and every before in 0..at { not crash_loop.is_over_limit(times, before, policy) }
  }
}

pub spec fn total_delay(restarts: [Restart]) -> Int { restarts.sum(restart => restart.delay) }

pub spec fn total_skipped(restarts: [Restart]) -> Int { restarts.sum(restart => restart.skipped) }

// Returns the time of the restart at which the service was first declared crash-looping.
pub fn Timeline.first_declared(self) -> Size? {
  at = try @verdicts.find_where(verdict => verdict.status is :declared)
  @restarts[at].time()
}

pub fn Timeline.downtime(self) -> Int {
  claim result == total_delay(@restarts)

  @restarts.sum(restart => Int(restart.delay))
}

pub fn Timeline.skipped(self) -> Int {
  claim result == total_skipped(@restarts)

  @restarts.sum(restart => Int(restart.skipped))
}
