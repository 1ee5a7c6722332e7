// Replays a crash history under one policy, and says what's proved about the result.
import ./crash_loop
import ./history { History }
import ./policy { Millis, Policy }
import ./recovery
import ./schedule { max_failed_starts, schedule_restarts }
import ./schedule_rules as rules
import ./startup
import ./timeline { Timeline }

// The claims follow the timeline's parts: its restarts, marks, start-ups and recoveries, and then
// the downtime that they add up to.
pub fn replay(policy: Policy, history: History, startup_time: Millis, seed: Int) -> Timeline
    uses nothing {
  spec crashes = history.fixed_crashes()

  // It always ends. A history with no outage is never refused, and no timeline is over the limit.
  claim terminates
  claim never panics except ["deep recursion"]  // The library of big numbers recurses.
  claim if history.outages.is_empty() { succeeds }
  claim if succeeds {
    rules.total_failed_starts(result.restarts) <= max_failed_starts
  }

  // Restarts: each has the right cause, delay and time, and none is missing.
  claim if succeeds {
    rules.follows_policy(result.restarts, policy)
      and rules.follows_history(result.restarts, crashes)
      and rules.follows_outages(result.restarts, history.outages, history.life)
      and rules.is_complete(result.restarts, crashes)
  }

  // The fixed crashes that caused a restart and those that were skipped add up to all of them.
  claim if succeeds {
    rules.total_fixed(result.restarts) + rules.total_skipped(result.restarts) == crashes.size
  }

  // Marks: each restart has the one that the count in its window calls for.
  claim if succeeds { result.verdicts.size == result.restarts.size }
  claim if succeeds {
    every at, verdict in result.verdicts {
      crash_loop.is_right(verdict, result.restarts.map(restart => restart.time()), at, policy)
    }
  }

  // The summary names the first restart that's over the burst limit, and "never" means that none
  // is.
  claim if succeeds {
    crash_loop.is_first_over_limit(
      result.first_declared(),
      result.restarts.map(restart => restart.time()),
      policy,
    )
  }

  // Start-ups: each takes its whole time, or ends with the next crash.
  claim if succeeds {
    startup.is_right(result.startups, result.restarts, startup_time)
  }

  // Recoveries: each outage has its failed starts, and the time when the service was back.
  claim if succeeds { result.recoveries.size == history.outages.size }
  claim if succeeds {
    every at, found in result.recoveries {
      found.outage == history.outages[at]
        and recovery.is_right(found, result.restarts, history.outages, startup_time)
    }
  }

  // The service is never said to be back before it has had a whole start-up since the outage ended.
  claim if succeeds {
    every found in result.recoveries { found.lag() >= startup_time }
  }

  // Downtime: the service is never said to be serving during an outage.
  claim if succeeds {
    every away in history.outages {
      every time in away.from..away.to { rules.is_waiting_or_failing(result.restarts, time) }
    }
  }

  // A service that's waiting or failing has no other crash, so no downtime is counted twice.
  claim if succeeds { rules.never_overlap(result.restarts) }

  // It's never down for longer than from its first crash to the end of its last start-up.
  claim if succeeds and result.restarts.last() is some(last) {
    rules.total_waiting_or_failing(result.restarts) + result.startups.sum()
      <= last.time() + startup_time - crashes[0]
  }

  restarts = schedule_restarts(policy, history.fixed_crashes(), history.outages, history.life, seed)
  verdicts = crash_loop.judge(restarts.map(restart => restart.time()), policy)
  proof crash_loop.healthy_until_declared(
    verdicts,
    restarts.map(restart => restart.time()),
    policy,
    verdicts.find_where(verdict => verdict.status is :declared) else verdicts.size,
  )
  prove every away in history.outages { crashes.has(away.from) }
  prove every away in history.outages {
    every time in away.from..away.to { rules.is_waiting_or_failing(restarts, time) }
  } by {
    rules.reaches_wait_or_failure(
      restarts,
      crashes,
      history.outages,
      history.life,
      crashes.find(away.from) else 0,
      time,
      0,
    )
  }

  startups = startup.measure(restarts, startup_time)
  recoveries = recovery.measure(restarts, history.outages, startup_time)
  prove every found in recoveries { found.lag() >= startup_time } by {
    recovery.lag_has_a_startup(found, restarts, history.outages, startup_time)
  }

  prove if restarts.last() is some(last) {
    rules.total_waiting_or_failing(restarts) + startups.sum()
      <= last.time() + startup_time - crashes[0]
  } by {
    startup.fits_between_crashes(startups, restarts, startup_time, restarts.size)
    prove restarts[0].crashed_at == crashes[0]
  }

  Timeline { restarts, verdicts, startups, recoveries }
}

// A start-up time never changes the restarts, their delays or their marks, or has a replay refused.
pub proof fn is_hidden_from_supervisor(
  policy: Policy,
  history: History,
  one: Millis,
  other: Millis,
  seed: Int,
) {
  claim (replay(policy, history, one, seed) returns _)
    == (replay(policy, history, other, seed) returns _)
  claim if replay(policy, history, one, seed) returns first
      and replay(policy, history, other, seed) returns second {
    first.restarts == second.restarts and first.verdicts == second.verdicts
  }
}

// With everything else the same, a longer start-up never shows less downtime or less lag.
pub proof fn slower_is_no_better(
  policy: Policy,
  history: History,
  quick: Millis,
  slow: Millis,
  seed: Int,
) {
  require quick <= slow
  claim if replay(policy, history, quick, seed) returns first
      and replay(policy, history, slow, seed) returns second {
    first.downtime() <= second.downtime()
  }

  claim if replay(policy, history, quick, seed) returns first
      and replay(policy, history, slow, seed) returns second {
    every at, found in first.recoveries { found.lag() <= second.recoveries[at].lag() }
  }

  claim if replay(policy, history, quick, seed) returns first
      and replay(policy, history, slow, seed) returns second {
    (first.worst_lag() else 0) <= (second.worst_lag() else 0)
  }

  if replay(policy, history, quick, seed) returns first
      and replay(policy, history, slow, seed) returns second {
    prove first.restarts == second.restarts
    sum_grows(first.startups, second.startups)
    prove every at, found in first.recoveries {
      found.back_at <= second.recoveries[at].back_at
    } by {
      recovery.slower_is_back_later(
        found,
        second.recoveries[at],
        first.restarts,
        history.outages,
        quick,
        slow,
      )
    }
  }
}

proof fn sum_grows(shorter: [Millis], longer: [Millis]) {
  require shorter.size == longer.size, every at, length in shorter { length <= longer[at] }
  claim shorter.sum() <= longer.sum()
}
