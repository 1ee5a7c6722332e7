// Replays a crash history under one policy.
import random
import ./backoff { JitteredDelay }
import ./crash_loop { Verdict }
import ./history { History, Life }
import ./outage { Outage, Outages }
import ./policy { Millis, Policy, max_ms }
import ./recovery { Recovery }
import ./startup

pub const max_failed_starts = 1_000_000

pub data TooManyFailedStarts {}

// A failed start can crash up to a whole life after the last time that can be listed.
pub type CrashTime = Int where 0 <= it <= 2 * max_ms

// A crash is one of the history's fixed crashes, or else a failed start reached the end of its
// life.
pub type Cause = fixed | end_of_life

pub data Restart {
  cause: Cause,
  fixed_before: Size,  // how many fixed crashes came before the crash that caused it
  crashed_at: CrashTime,
  failures: Size,   // how many consecutive failures came before that crash
  backoff: Millis,  // the delay before jitter
  delay: JitteredDelay,
  skipped: Size,         // how many of the following fixed crashes fell while the service was down
  fails_after: Millis?,  // if it's a failed start, how long it lasts
}

pub fn Restart.time(self) -> Size {
  // The claims below call this too, so without this line a slip here would change them to match.
  claim result == @crashed_at + @delay

  @crashed_at + @delay
}

pub fn Restart.is_failed_start(self) -> Bool { @fails_after is not none }

// A failed start serves nobody, so the service counts as down until it crashes. Any other restart
// still has its start-up ahead of it at this time.
pub fn Restart.waiting_or_failing_until(self) -> Size {
  claim result == @crashed_at + @delay + (@fails_after else 0)  // The claims call this too.

  @time() + (@fails_after else 0)
}

// There's one verdict and one start-up for each restart, and one recovery for each outage.
pub data Timeline {
  restarts: List<Restart>,
  verdicts: List<Verdict>,
  startups: List<Millis>,  // how long each restart spent starting up
  recoveries: List<Recovery>,
}

// Each replay starts its own generator, so that no policy's jitter depends on another's.
pub fn replay(policy: Policy, history: History, seed: Int) -> Timeline uses nothing {
  spec crashes = history.fixed_crashes()

  // A history with no outage is never refused.
  claim if history.outages.is_empty() { succeeds }
  claim if succeeds { total_failed_starts(result.restarts) <= max_failed_starts }

  claim if succeeds {
    follows_policy(result.restarts, policy)
      and follows_history(result.restarts, crashes)
      and follows_outages(result.restarts, history.outages, history.life)
      and is_complete(result.restarts, crashes)
  }

  claim if succeeds { result.verdicts.size == result.restarts.size }
  claim if succeeds {
    every at, verdict in result.verdicts {
      crash_loop.is_right(verdict, result.restarts.map(restart => restart.time()), at, policy)
    }
  }

  claim if succeeds {
    startup.is_right(result.startups, result.restarts, history.startup_time)
  }

  claim if succeeds { result.recoveries.size == history.outages.size }
  claim if succeeds {
    every at, found in result.recoveries {
      found.outage == history.outages[at]
        and recovery.is_right(found, result.restarts, history.outages, history.startup_time)
    }
  }

  // The service is never said to be serving during an outage.
  claim if succeeds {
    every away in history.outages {
      every time in away.from..away.to { is_waiting_or_failing(result.restarts, time) }
    }
  }

  // Nor is it said to be back before it has had a whole start-up since the outage ended.
  claim if succeeds {
    every found in result.recoveries { found.lag() >= history.startup_time }
  }

  // A service that's down never crashes, so no downtime is counted twice.
  claim if succeeds { never_overlap(result.restarts) }

  // The fixed crashes that caused a restart and those that were skipped add up to all of them.
  claim if succeeds {
    total_fixed(result.restarts) + total_skipped(result.restarts) == crashes.size
  }

  // The service is never said to be down for longer than from its first crash to its last restart,
  // or with the start-ups, to the end of the last one.
  claim if succeeds and result.restarts.last() is some(last) {
    total_waiting_or_failing(result.restarts) <= last.time() - crashes[0]
  }

  claim if succeeds and result.restarts.last() is some(last) {
    total_waiting_or_failing(result.restarts) + result.startups.sum()
      <= last.time() + history.startup_time - crashes[0]
  }

  // The summary names the first restart that's over the burst limit, and "never" means that none
  // is.
  claim if succeeds {
    is_first_over_limit(
      result.first_declared(),
      result.restarts.map(restart => restart.time()),
      policy,
    )
  }

  claim never panics except ["deep recursion"]  // The library of big numbers recurses.
  claim terminates

  restarts = schedule_restarts(policy, history.fixed_crashes(), history.outages, history.life, seed)
  verdicts = crash_loop.judge(restarts.map(restart => restart.time()), policy)
  proof crash_loop.healthy_until_declared(
    verdicts,
    restarts.map(restart => restart.time()),
    policy,
    verdicts.find_where(verdict => verdict.status is :declared) else verdicts.size,
  )
  prove every away in history.outages { crashes.has(away.from) }
  prove every away in history.outages {
    every time in away.from..away.to { is_waiting_or_failing(restarts, time) }
  } by {
    reaches_wait_or_failure(
      restarts,
      crashes,
      history.outages,
      history.life,
      crashes.find(away.from) else 0,
      time,
      0,
    )
  }

  startups = startup.measure(restarts, history.startup_time)
  recoveries = recovery.measure(restarts, history.outages, history.startup_time)
  prove every found in recoveries { found.lag() >= history.startup_time } by {
    recovery.lag_has_a_startup(found, restarts, history.outages, history.startup_time)
  }

  prove if restarts.last() is some(last) {
    total_waiting_or_failing(restarts) + startups.sum()
      <= last.time() + history.startup_time - crashes[0]
  } by {
    startup.fits_between_crashes(startups, restarts, history.startup_time, restarts.size)
    prove restarts[0].crashed_at == crashes[0]
  }

  Timeline { restarts, verdicts, startups, recoveries }
}

fn schedule_restarts(
  policy: Policy,
  crashes: [Millis],
  outages: Outages,
  life: Life,
  seed: Int,
) -> List<Restart> {
  proved require crashes.is_sorted()
  claim if outages.is_empty() { succeeds }
  claim if succeeds {
    total_failed_starts(result) <= max_failed_starts
      and follows_policy(result, policy)
      and follows_history(result, crashes)
      and follows_outages(result, outages, life)
      and is_complete(result, crashes)
      and never_overlap(result)
      and total_fixed(result) + total_skipped(result) == crashes.size
  }

  claim if succeeds and result.last() is some(last) {
    total_waiting_or_failing(result) <= last.time() - crashes[0]
  }

  var backoffs = backoff.delays(policy, crashes.size)
  var rng = random.new(seed), restarts = List<Restart>(), next = 0, failed_starts = 0
  while coming_crash(restarts, crashes.get(next)) is some((cause, crashed_at)) {
    decreases (crashes.size - next) + (max_failed_starts - failed_starts) + owed_restarts(restarts)
    invariant every count, delay in backoffs { delay == backoff.exact_delay(policy, count) }
    invariant follows_policy(restarts, policy)
    invariant follows_history(restarts, crashes)
    invariant follows_outages(restarts, outages, life)
    invariant 0 <= next <= crashes.size
    invariant restarts.size + owed_restarts(restarts) <= next + failed_starts
    invariant if restarts.last() is some(last) {
      last.failures < restarts.size
        and (every done in 0..next { crashes[done] <= last.time() })
        and (every later in next..crashes.size {
          last.waiting_or_failing_until() <= crashes[later]
        })
        and (not last.is_failed_start()
          or last.fails_after == life
          or crashes.get(next) == last.waiting_or_failing_until())
    }

    invariant next == next_crash(restarts, restarts.size)
    invariant never_overlap(restarts)
    invariant failed_starts == total_failed_starts(restarts) <= max_failed_starts
    invariant total_fixed(restarts) + total_skipped(restarts) == next
    invariant if restarts.last() is some(last) {
      total_waiting_or_failing(restarts) <= last.waiting_or_failing_until() - crashes[0]
    }

    failures = if restarts.last() is some(last) {
      failures_after(last, crashed_at, policy)
    } else {
      0
    }

    // Failed starts can make a run of failures longer than the list of crashes.
    if failures >= backoffs.size { backoffs = backoff.delays(policy, 2 * failures + 1) }

    delay = backoff.add_jitter(backoffs[failures], policy.jitter, edit rng)
    time = crashed_at + delay
    fixed_before = next
    if cause is :fixed { next += 1 }
    skipped = count_before(crashes[next..], time)
    next += skipped

    is_failed = outage.includes(outages, time)
    if is_failed { failed_starts += 1 }
    if failed_starts > max_failed_starts { fail TooManyFailedStarts {} }

    restarts.push(Restart {
      cause,
      fixed_before,
      crashed_at,
      failures,
      backoff: backoffs[failures],
      delay,
      skipped,
      fails_after: if is_failed { lifespan(time, life, crashes.get(next)) } else { none },
    })
  }

  restarts
}

// If a fixed crash comes just as a failed start's life ends, only the fixed one happens.
fn coming_crash(restarts: [Restart], next_fixed: Millis?) -> (Cause, CrashTime)? {
  if restarts.last() is some(last)
      and last.is_failed_start()
      and next_fixed != last.waiting_or_failing_until() {
    return (:end_of_life, last.waiting_or_failing_until())
  }

  (:fixed, try next_fixed)
}

// How long a failed start lasts, which the next fixed crash can cut short.
fn lifespan(started_at: Size, life: Life, next_fixed: Millis?) -> Millis {
  if next_fixed is some(crash) { min(life, crash - started_at) } else { life }
}

// Staying up for a whole window ends a run of consecutive failures.
fn failures_after(previous: Restart, crashed_at: CrashTime, policy: Policy) -> Size {
  if crashed_at - previous.time() >= policy.window { 0 } else { previous.failures + 1 }
}

fn count_before(crashes: [Millis], time: Int) -> Size {
  crashes.find_where(crash => crash >= time) else crashes.size
}

// Each restart has the right count of failures, the exact backoff for it, and bounded jitter.
pub spec fn follows_policy(restarts: [Restart], policy: Policy) -> Bool {
  every at, restart in restarts {
    is_consecutive = at > 0 and restart.crashed_at < restarts[at - 1].time() + policy.window
    restart.failures == (if is_consecutive { restarts[at - 1].failures + 1 } else { 0 })
      and restart.backoff == backoff.exact_delay(policy, restart.failures)
      and backoff.is_within_fraction(restart.delay, restart.backoff, policy.jitter)
  }
}

// Each restart answers the next fixed crash, or one that comes sooner, and skips only those before
// its own time.
pub spec fn follows_history(restarts: [Restart], crashes: [Millis]) -> Bool {
  every at, restart in restarts {
    first = restart.fixed_before
    following = if restart.cause is :fixed { first + 1 } else { first }
    first == next_crash(restarts, at)
      and following + restart.skipped <= crashes.size
      and (restart.cause is :fixed) == (crashes.get(first) == restart.crashed_at)
      and every later in following..crashes.size {
        restart.crashed_at <= crashes[later]
          and (crashes[later] < restart.time()) == (later < following + restart.skipped)
      }
  }
}

// The restarts in an outage are the failed starts. Each lasts until the next crash, which comes
// `life` later unless it's a fixed one that comes sooner. Any other crash is a fixed one.
pub spec fn follows_outages(restarts: [Restart], outages: [Outage], life: Int) -> Bool {
  every at, restart in restarts {
    restart.is_failed_start() == outage.is_covered(outages, restart.time())
      and (restart.fails_after else 0) <= life
      and (at == 0
        or not restarts[at - 1].is_failed_start()
        or restart.crashed_at == restarts[at - 1].waiting_or_failing_until())
      and (restart.cause is :fixed or (at > 0 and restarts[at - 1].fails_after == life))
  }
}

// A timeline that ends with a failed start needs one more restart.
spec fn owed_restarts(restarts: [Restart]) -> Int {
  if restarts.last() is some(last) and last.is_failed_start() { 1 } else { 0 }
}

// The last restart succeeds, and no crash is left after it.
pub spec fn is_complete(restarts: [Restart], crashes: [Millis]) -> Bool {
  next_crash(restarts, restarts.size) == crashes.size
    and if restarts.last() is some(last) {
      not last.is_failed_start() and every crash in crashes { crash <= last.time() }
    }
}

pub spec fn is_waiting_or_failing(restarts: [Restart], time: Int) -> Bool {
  any restart in restarts {
    restart.crashed_at <= time < restart.waiting_or_failing_until()
  }
}

// Follows the restarts from `at` on, until one is down at `time`. The outage that includes that
// time starts with the fixed crash at position `start`.
proof fn reaches_wait_or_failure(
  restarts: [Restart],
  crashes: [Millis],
  outages: [Outage],
  life: Int,
  start: Int,
  time: Int,
  at: Int,
) {
  require crashes.is_sorted(), 0 <= start < crashes.size, 0 <= at <= restarts.size
  require follows_history(restarts, crashes),
    follows_outages(restarts, outages, life),
    is_complete(restarts, crashes)
  require any away in outages { away.from == crashes[start] and away.from <= time < away.to }
  require next_crash(restarts, at) <= start
    or (at < restarts.size and crashes[start] <= restarts[at].crashed_at <= time)
  decreases restarts.size - at
  claim is_waiting_or_failing(restarts, time)

  if restarts[at].waiting_or_failing_until() <= time {
    reaches_wait_or_failure(restarts, crashes, outages, life, start, time, at + 1)
  }
}

pub spec fn never_overlap(restarts: [Restart]) -> Bool {
  every at in 1..restarts.size {
    restarts[at - 1].waiting_or_failing_until() <= restarts[at].crashed_at
  }
}

// From a restart that isn't a failed start until the next crash, the supervisor sees the service
// up.
pub proof fn is_up_between(restarts: [Restart], at: Int, time: Int) {
  require never_overlap(restarts),
    0 <= at < restarts.size,
    restarts[at].waiting_or_failing_until() <= time
  require at + 1 == restarts.size or time < restarts[at + 1].crashed_at
  claim not is_waiting_or_failing(restarts, time)
}

// The position of the first fixed crash that the first `count` restarts don't account for.
pub spec fn next_crash(restarts: [Restart], count: Int) -> Int {
  previous = restarts.get(count - 1) else return 0
  previous.fixed_before + (if previous.cause is :fixed { 1 } else { 0 }) + previous.skipped
}

pub spec fn is_first_over_limit(time: Size?, times: [Size], policy: Policy) -> Bool {
  some(declared) = time
    else return every at in 0..times.size { not crash_loop.is_over_limit(times, at, policy) }

  any at in 0..times.size {
    times[at] == declared
      and crash_loop.is_over_limit(times, at, policy)
      and every before in 0..at { not crash_loop.is_over_limit(times, before, policy) }
  }
}

pub spec fn total_waiting_or_failing(restarts: [Restart]) -> Int {
  restarts.sum(restart => restart.waiting_or_failing_until() - restart.crashed_at)
}

pub spec fn total_fixed(restarts: [Restart]) -> Int {
  restarts.count(restart => restart.cause is :fixed)
}

pub spec fn total_failed_starts(restarts: [Restart]) -> Int {
  restarts.count(restart => restart.is_failed_start())
}

pub spec fn total_skipped(restarts: [Restart]) -> Int { restarts.sum(restart => restart.skipped) }

// Returns the time of the restart at which the service was first declared crash-looping.
pub fn Timeline.first_declared(self) -> Size? {
  at = try @verdicts.find_where(verdict => verdict.status is :declared)
  @restarts[at].time()
}

pub fn Timeline.downtime(self) -> Int {
  claim result == total_waiting_or_failing(@restarts) + @startups.sum()

  @restarts.sum(restart => Int(restart.delay) + (restart.fails_after else 0))
    + @startups.sum(length => Int(length))
}

// Returns none if there was no outage.
pub fn Timeline.worst_lag(self) -> Size? {
  claim every found in @recoveries { result is some(worst) and found.lag() <= worst }
  claim if result is some(worst) { @recoveries.any(found => found.lag() == worst) }

  @recoveries.map(found => found.lag()).max()
}

pub fn Timeline.skipped(self) -> Int {
  claim result == total_skipped(@restarts)

  @restarts.sum(restart => Int(restart.skipped))
}
