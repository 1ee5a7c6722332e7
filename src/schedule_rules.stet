// What a list of restarts has to be like. The claims are written in these terms, and the code that
// they check never calls them.
import ./backoff
import ./outage { Outage }
import ./policy { Millis, Policy }
import ./restart { Restart }

// Each restart has the right count of failures, the exact backoff for it, and bounded jitter.
pub spec fn follows_policy(restarts: [Restart], policy: Policy) -> Bool {
  every at, restart in restarts {
    is_consecutive = at > 0 and restart.crashed_at < restarts[at - 1].time() + policy.window
    restart.failures == (if is_consecutive { restarts[at - 1].failures + 1 } else { 0 })
      and restart.backoff == backoff.exact_delay(policy, restart.failures)
      and backoff.is_within_fraction(restart.delay, restart.backoff, policy.jitter)
  }
}

// Each restart answers the next fixed crash, or one that comes sooner, and skips only those before
// its own time.
pub spec fn follows_history(restarts: [Restart], crashes: [Millis]) -> Bool {
  every at, restart in restarts {
    first = restart.fixed_before
    following = if restart.cause is :fixed { first + 1 } else { first }
    first == next_crash(restarts, at)
      and following + restart.skipped <= crashes.size
      and (restart.cause is :fixed) == (crashes.get(first) == restart.crashed_at)
      and every later in following..crashes.size {
        restart.crashed_at <= crashes[later]
          and (crashes[later] < restart.time()) == (later < following + restart.skipped)
      }
  }
}

// The restarts in an outage are the failed starts. Each lasts until the next crash, which comes
// `life` later unless it's a fixed one that comes sooner. Any other crash is a fixed one.
pub spec fn follows_outages(restarts: [Restart], outages: [Outage], life: Int) -> Bool {
  every at, restart in restarts {
    restart.is_failed_start() == outage.is_covered(outages, restart.time())
      and (restart.fails_after else 0) <= life
      and (at == 0
        or not restarts[at - 1].is_failed_start()
        or restart.crashed_at == restarts[at - 1].waiting_or_failing_until())
      and (restart.cause is :fixed or (at > 0 and restarts[at - 1].fails_after == life))
  }
}

// A timeline that ends with a failed start needs one more restart.
pub spec fn owed_restarts(restarts: [Restart]) -> Int {
  if restarts.last() is some(last) and last.is_failed_start() { 1 } else { 0 }
}

// The last restart succeeds, and no crash is left after it.
pub spec fn is_complete(restarts: [Restart], crashes: [Millis]) -> Bool {
  next_crash(restarts, restarts.size) == crashes.size
    and if restarts.last() is some(last) {
      not last.is_failed_start() and every crash in crashes { crash <= last.time() }
    }
}

pub spec fn is_waiting_or_failing(restarts: [Restart], time: Int) -> Bool {
  any restart in restarts {
    restart.crashed_at <= time < restart.waiting_or_failing_until()
  }
}

// Follows the restarts from `at` on, until one is down at `time`. The outage that includes that
// time starts with the fixed crash at position `start`.
pub proof fn reaches_wait_or_failure(
  restarts: [Restart],
  crashes: [Millis],
  outages: [Outage],
  life: Int,
  start: Int,
  time: Int,
  at: Int,
) {
  require crashes.is_sorted(), 0 <= start < crashes.size, 0 <= at <= restarts.size
  require follows_history(restarts, crashes),
    follows_outages(restarts, outages, life),
    is_complete(restarts, crashes)
  require any away in outages { away.from == crashes[start] and away.from <= time < away.to }
  require next_crash(restarts, at) <= start
    or (at < restarts.size and crashes[start] <= restarts[at].crashed_at <= time)
  decreases restarts.size - at
  claim is_waiting_or_failing(restarts, time)

  if restarts[at].waiting_or_failing_until() <= time {
    reaches_wait_or_failure(restarts, crashes, outages, life, start, time, at + 1)
  }
}

pub spec fn never_overlap(restarts: [Restart]) -> Bool {
  every at in 1..restarts.size {
    restarts[at - 1].waiting_or_failing_until() <= restarts[at].crashed_at
  }
}

// From a restart that isn't a failed start until the next crash, the supervisor sees the service
// up.
pub proof fn is_up_between(restarts: [Restart], at: Int, time: Int) {
  require never_overlap(restarts),
    0 <= at < restarts.size,
    restarts[at].waiting_or_failing_until() <= time
  require at + 1 == restarts.size or time < restarts[at + 1].crashed_at
  claim not is_waiting_or_failing(restarts, time)
}

// The position of the first fixed crash that the first `count` restarts don't account for.
pub spec fn next_crash(restarts: [Restart], count: Int) -> Int {
  previous = restarts.get(count - 1) else return 0
  previous.fixed_before + (if previous.cause is :fixed { 1 } else { 0 }) + previous.skipped
}

pub spec fn total_waiting_or_failing(restarts: [Restart]) -> Int {
  restarts.sum(restart => restart.waiting_or_failing_until() - restart.crashed_at)
}

pub spec fn total_fixed(restarts: [Restart]) -> Int {
  restarts.count(restart => restart.cause is :fixed)
}

pub spec fn total_failed_starts(restarts: [Restart]) -> Int {
  restarts.count(restart => restart.is_failed_start())
}

pub spec fn total_skipped(restarts: [Restart]) -> Int { restarts.sum(restart => restart.skipped) }
