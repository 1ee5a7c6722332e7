// Replays a crash history under one policy.
import random
import ./backoff
import ./crash_loop { Verdict }
import ./history { History, Life }
import ./outage { Outages }
import ./policy { Millis, Policy }
import ./recovery { Recovery }
import ./restart { Cause, CrashTime, Restart }
import ./schedule_rules as rules
import ./startup

pub const max_failed_starts = 1_000_000

pub data TooManyFailedStarts {}

// There's one verdict and one start-up for each restart, and one recovery for each outage.
pub data Timeline {
  restarts: List<Restart>,
  verdicts: List<Verdict>,
  startups: List<Millis>,  // how long each restart spent starting up
  recoveries: List<Recovery>,
}

// Each replay starts its own generator, so that no policy's jitter depends on another's.
pub fn replay(policy: Policy, history: History, seed: Int) -> Timeline uses nothing {
  spec crashes = history.fixed_crashes()

  // A history with no outage is never refused.
  claim if history.outages.is_empty() { succeeds }
  claim if succeeds {
    rules.total_failed_starts(result.restarts) <= max_failed_starts
  }

  claim if succeeds {
    rules.follows_policy(result.restarts, policy)
      and rules.follows_history(result.restarts, crashes)
      and rules.follows_outages(result.restarts, history.outages, history.life)
      and rules.is_complete(result.restarts, crashes)
  }

  claim if succeeds { result.verdicts.size == result.restarts.size }
  claim if succeeds {
    every at, verdict in result.verdicts {
      crash_loop.is_right(verdict, result.restarts.map(restart => restart.time()), at, policy)
    }
  }

  claim if succeeds {
    startup.is_right(result.startups, result.restarts, history.startup_time)
  }

  claim if succeeds { result.recoveries.size == history.outages.size }
  claim if succeeds {
    every at, found in result.recoveries {
      found.outage == history.outages[at]
        and recovery.is_right(found, result.restarts, history.outages, history.startup_time)
    }
  }

  // The service is never said to be serving during an outage.
  claim if succeeds {
    every away in history.outages {
      every time in away.from..away.to { rules.is_waiting_or_failing(result.restarts, time) }
    }
  }

  // Nor is it said to be back before it has had a whole start-up since the outage ended.
  claim if succeeds {
    every found in result.recoveries { found.lag() >= history.startup_time }
  }

  // A service that's down never crashes, so no downtime is counted twice.
  claim if succeeds { rules.never_overlap(result.restarts) }

  // The fixed crashes that caused a restart and those that were skipped add up to all of them.
  claim if succeeds {
    rules.total_fixed(result.restarts) + rules.total_skipped(result.restarts) == crashes.size
  }

  // The service is never said to be down for longer than from its first crash to its last restart,
  // or with the start-ups, to the end of the last one.
  claim if succeeds and result.restarts.last() is some(last) {
    rules.total_waiting_or_failing(result.restarts) <= last.time() - crashes[0]
  }

  claim if succeeds and result.restarts.last() is some(last) {
    rules.total_waiting_or_failing(result.restarts) + result.startups.sum()
      <= last.time() + history.startup_time - crashes[0]
  }

  // The summary names the first restart that's over the burst limit, and "never" means that none
  // is.
  claim if succeeds {
    crash_loop.is_first_over_limit(
      result.first_declared(),
      result.restarts.map(restart => restart.time()),
      policy,
    )
  }

  claim never panics except ["deep recursion"]  // The library of big numbers recurses.
  claim terminates

  restarts = schedule_restarts(policy, history.fixed_crashes(), history.outages, history.life, seed)
  verdicts = crash_loop.judge(restarts.map(restart => restart.time()), policy)
  proof crash_loop.healthy_until_declared(
    verdicts,
    restarts.map(restart => restart.time()),
    policy,
    verdicts.find_where(verdict => verdict.status is :declared) else verdicts.size,
  )
  prove every away in history.outages { crashes.has(away.from) }
  prove every away in history.outages {
    every time in away.from..away.to { rules.is_waiting_or_failing(restarts, time) }
  } by {
    rules.reaches_wait_or_failure(
      restarts,
      crashes,
      history.outages,
      history.life,
      crashes.find(away.from) else 0,
      time,
      0,
    )
  }

  startups = startup.measure(restarts, history.startup_time)
  recoveries = recovery.measure(restarts, history.outages, history.startup_time)
  prove every found in recoveries { found.lag() >= history.startup_time } by {
    recovery.lag_has_a_startup(found, restarts, history.outages, history.startup_time)
  }

  prove if restarts.last() is some(last) {
    rules.total_waiting_or_failing(restarts) + startups.sum()
      <= last.time() + history.startup_time - crashes[0]
  } by {
    startup.fits_between_crashes(startups, restarts, history.startup_time, restarts.size)
    prove restarts[0].crashed_at == crashes[0]
  }

  Timeline { restarts, verdicts, startups, recoveries }
}

fn schedule_restarts(
  policy: Policy,
  crashes: [Millis],
  outages: Outages,
  life: Life,
  seed: Int,
) -> List<Restart> {
  proved require crashes.is_sorted()
  claim if outages.is_empty() { succeeds }
  claim if succeeds {
    rules.total_failed_starts(result) <= max_failed_starts
      and rules.follows_policy(result, policy)
      and rules.follows_history(result, crashes)
      and rules.follows_outages(result, outages, life)
      and rules.is_complete(result, crashes)
      and rules.never_overlap(result)
      and rules.total_fixed(result) + rules.total_skipped(result) == crashes.size
  }

  claim if succeeds and result.last() is some(last) {
    rules.total_waiting_or_failing(result) <= last.time() - crashes[0]
  }

  var backoffs = backoff.delays(policy, crashes.size)
  var rng = random.new(seed), restarts = List<Restart>(), next = 0, failed_starts = 0
  while coming_crash(restarts, crashes.get(next)) is some((cause, crashed_at)) {
    decreases (crashes.size - next)
      + (max_failed_starts - failed_starts)
      + rules.owed_restarts(restarts)
    invariant every count, delay in backoffs { delay == backoff.exact_delay(policy, count) }
    invariant rules.follows_policy(restarts, policy)
    invariant rules.follows_history(restarts, crashes)
    invariant rules.follows_outages(restarts, outages, life)
    invariant 0 <= next <= crashes.size
    invariant restarts.size + rules.owed_restarts(restarts) <= next + failed_starts
    invariant if restarts.last() is some(last) {
      last.failures < restarts.size
        and (every done in 0..next { crashes[done] <= last.time() })
        and (every later in next..crashes.size {
          last.waiting_or_failing_until() <= crashes[later]
        })
        and (not last.is_failed_start()
          or last.fails_after == life
          or crashes.get(next) == last.waiting_or_failing_until())
    }

    invariant next == rules.next_crash(restarts, restarts.size)
    invariant rules.never_overlap(restarts)
    invariant failed_starts == rules.total_failed_starts(restarts) <= max_failed_starts
    invariant rules.total_fixed(restarts) + rules.total_skipped(restarts) == next
    invariant if restarts.last() is some(last) {
      rules.total_waiting_or_failing(restarts) <= last.waiting_or_failing_until() - crashes[0]
    }

    failures = if restarts.last() is some(last) {
      failures_after(last, crashed_at, policy)
    } else {
      0
    }

    // Failed starts can make a run of failures longer than the list of crashes.
    if failures >= backoffs.size { backoffs = backoff.delays(policy, 2 * failures + 1) }

    delay = backoff.add_jitter(backoffs[failures], policy.jitter, edit rng)
    time = crashed_at + delay
    fixed_before = next
    if cause is :fixed { next += 1 }
    skipped = count_before(crashes[next..], time)
    next += skipped

    is_failed = outage.includes(outages, time)
    if is_failed { failed_starts += 1 }
    if failed_starts > max_failed_starts { fail TooManyFailedStarts {} }

    restarts.push(Restart {
      cause,
      fixed_before,
      crashed_at,
      failures,
      backoff: backoffs[failures],
      delay,
      skipped,
      fails_after: if is_failed { lifespan(time, life, crashes.get(next)) } else { none },
    })
  }

  restarts
}

// If a fixed crash comes just as a failed start's life ends, only the fixed one happens.
fn coming_crash(restarts: [Restart], next_fixed: Millis?) -> (Cause, CrashTime)? {
  if restarts.last() is some(last)
      and last.is_failed_start()
      and next_fixed != last.waiting_or_failing_until() {
    return (:end_of_life, last.waiting_or_failing_until())
  }

  (:fixed, try next_fixed)
}

// How long a failed start lasts, which the next fixed crash can cut short.
fn lifespan(started_at: Size, life: Life, next_fixed: Millis?) -> Millis {
  if next_fixed is some(crash) { min(life, crash - started_at) } else { life }
}

// Staying up for a whole window ends a run of consecutive failures.
fn failures_after(previous: Restart, crashed_at: CrashTime, policy: Policy) -> Size {
  if crashed_at - previous.time() >= policy.window { 0 } else { previous.failures + 1 }
}

fn count_before(crashes: [Millis], time: Int) -> Size {
  crashes.find_where(crash => crash >= time) else crashes.size
}

// Returns the time of the restart at which the service was first declared crash-looping.
pub fn Timeline.first_declared(self) -> Size? {
  at = try @verdicts.find_where(verdict => verdict.status is :declared)
  @restarts[at].time()
}

pub fn Timeline.downtime(self) -> Int {
  claim result == rules.total_waiting_or_failing(@restarts) + @startups.sum()

  @restarts.sum(restart => Int(restart.delay) + (restart.fails_after else 0))
    + @startups.sum(length => Int(length))
}

// Returns none if there was no outage.
pub fn Timeline.worst_lag(self) -> Size? {
  claim every found in @recoveries { result is some(worst) and found.lag() <= worst }
  claim if result is some(worst) { @recoveries.any(found => found.lag() == worst) }

  @recoveries.map(found => found.lag()).max()
}

pub fn Timeline.skipped(self) -> Int {
  claim result == rules.total_skipped(@restarts)

  @restarts.sum(restart => Int(restart.skipped))
}
