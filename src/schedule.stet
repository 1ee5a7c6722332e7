// Decides when the supervisor restarts the service.
import random
import ./backoff
import ./history { Life }
import ./outage { Outages }
import ./policy { Millis, Policy }
import ./restart { Cause, CrashTime, Restart }
import ./schedule_rules as rules

pub const max_failed_starts = 1_000_000

pub data TooManyFailedStarts {}

// Each call starts its own generator, so that no policy's jitter depends on another's.
pub fn schedule_restarts(
  policy: Policy,
  crashes: [Millis],
  outages: Outages,
  life: Life,
  seed: Int,
) -> List<Restart> {
  proved require crashes.is_sorted()
  claim if outages.is_empty() { succeeds }
  claim if succeeds {
    rules.total_failed_starts(result) <= max_failed_starts
      and rules.follows_policy(result, policy)
      and rules.follows_history(result, crashes)
      and rules.follows_outages(result, outages, life)
      and rules.is_complete(result, crashes)
      and rules.never_overlap(result)
      and rules.total_fixed(result) + rules.total_skipped(result) == crashes.size
  }

  var backoffs = backoff.delays(policy, crashes.size)
  var rng = random.new(seed), restarts = List<Restart>(), next = 0, failed_starts = 0
  while coming_crash(restarts, crashes.get(next)) is some((cause, crashed_at)) {
    decreases (crashes.size - next)
      + (max_failed_starts - failed_starts)
      + rules.owed_restarts(restarts)
    invariant every count, delay in backoffs { delay == backoff.exact_delay(policy, count) }
    invariant rules.follows_policy(restarts, policy)
    invariant rules.follows_history(restarts, crashes)
    invariant rules.follows_outages(restarts, outages, life)
    invariant 0 <= next <= crashes.size
    invariant restarts.size + rules.owed_restarts(restarts) <= next + failed_starts
    invariant if restarts.last() is some(last) {
      last.failures < restarts.size
        and (every done in 0..next { crashes[done] <= last.time() })
        and (every later in next..crashes.size {
          last.waiting_or_failing_until() <= crashes[later]
        })
        and (not last.is_failed_start()
          or last.fails_after == life
          or crashes.get(next) == last.waiting_or_failing_until())
    }

    invariant next == rules.next_crash(restarts, restarts.size)
    invariant rules.never_overlap(restarts)
    invariant failed_starts == rules.total_failed_starts(restarts) <= max_failed_starts
    invariant rules.total_fixed(restarts) + rules.total_skipped(restarts) == next

    failures = if restarts.last() is some(last) {
      failures_after(last, crashed_at, policy)
    } else {
      0
    }

    // Failed starts can make a run of failures longer than the list of crashes.
    if failures >= backoffs.size { backoffs = backoff.delays(policy, 2 * failures + 1) }

    delay = backoff.add_jitter(backoffs[failures], policy.jitter, edit rng)
    time = crashed_at + delay
    fixed_before = next
    if cause is :fixed { next += 1 }
    skipped = count_before(crashes[next..], time)
    next += skipped

    is_failed = outage.includes(outages, time)
    if is_failed { failed_starts += 1 }
    if failed_starts > max_failed_starts { fail TooManyFailedStarts {} }

    restarts.push(Restart {
      cause,
      fixed_before,
      crashed_at,
      failures,
      backoff: backoffs[failures],
      delay,
      skipped,
      fails_after: if is_failed { lifespan(time, life, crashes.get(next)) } else { none },
    })
  }

  restarts
}

// If a fixed crash comes just as a failed start's life ends, only the fixed one happens.
fn coming_crash(restarts: [Restart], next_fixed: Millis?) -> (Cause, CrashTime)? {
  if restarts.last() is some(last)
      and last.is_failed_start()
      and next_fixed != last.waiting_or_failing_until() {
    return (:end_of_life, last.waiting_or_failing_until())
  }

  (:fixed, try next_fixed)
}

// How long a failed start lasts, which the next fixed crash can cut short.
fn lifespan(started_at: Size, life: Life, next_fixed: Millis?) -> Millis {
  if next_fixed is some(crash) { min(life, crash - started_at) } else { life }
}

// Staying up for a whole window ends a run of consecutive failures.
fn failures_after(previous: Restart, crashed_at: CrashTime, policy: Policy) -> Size {
  if crashed_at - previous.time() >= policy.window { 0 } else { previous.failures + 1 }
}

fn count_before(crashes: [Millis], time: Int) -> Size {
  crashes.find_where(crash => crash >= time) else crashes.size
}
