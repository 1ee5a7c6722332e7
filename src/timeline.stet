// Replays a crash history under one policy.
import ./crash_loop { Verdict }
import ./history { History }
import ./policy { Millis, Policy }
import ./recovery { Recovery }
import ./restart { Restart }
import ./schedule { max_failed_starts, schedule_restarts }
import ./schedule_rules as rules
import ./startup

// There's one verdict and one start-up for each restart, and one recovery for each outage.
pub data Timeline {
  restarts: List<Restart>,
  verdicts: List<Verdict>,
  startups: List<Millis>,  // how long each restart spent starting up
  recoveries: List<Recovery>,
}

pub fn replay(policy: Policy, history: History, seed: Int) -> Timeline uses nothing {
  spec crashes = history.fixed_crashes()

  // A history with no outage is never refused.
  claim if history.outages.is_empty() { succeeds }
  claim if succeeds {
    rules.total_failed_starts(result.restarts) <= max_failed_starts
  }

  claim if succeeds {
    rules.follows_policy(result.restarts, policy)
      and rules.follows_history(result.restarts, crashes)
      and rules.follows_outages(result.restarts, history.outages, history.life)
      and rules.is_complete(result.restarts, crashes)
  }

  claim if succeeds { result.verdicts.size == result.restarts.size }
  claim if succeeds {
    every at, verdict in result.verdicts {
      crash_loop.is_right(verdict, result.restarts.map(restart => restart.time()), at, policy)
    }
  }

  claim if succeeds {
    startup.is_right(result.startups, result.restarts, history.startup_time)
  }

  claim if succeeds { result.recoveries.size == history.outages.size }
  claim if succeeds {
    every at, found in result.recoveries {
      found.outage == history.outages[at]
        and recovery.is_right(found, result.restarts, history.outages, history.startup_time)
    }
  }

  // The service is never said to be serving during an outage.
  claim if succeeds {
    every away in history.outages {
      every time in away.from..away.to { rules.is_waiting_or_failing(result.restarts, time) }
    }
  }

  // Nor is it said to be back before it has had a whole start-up since the outage ended.
  claim if succeeds {
    every found in result.recoveries { found.lag() >= history.startup_time }
  }

  // A service that's down never crashes, so no downtime is counted twice.
  claim if succeeds { rules.never_overlap(result.restarts) }

  // The fixed crashes that caused a restart and those that were skipped add up to all of them.
  claim if succeeds {
    rules.total_fixed(result.restarts) + rules.total_skipped(result.restarts) == crashes.size
  }

  // The service is never said to be down for longer than from its first crash to its last restart,
  // or with the start-ups, to the end of the last one.
  claim if succeeds and result.restarts.last() is some(last) {
    rules.total_waiting_or_failing(result.restarts) <= last.time() - crashes[0]
  }

  claim if succeeds and result.restarts.last() is some(last) {
    rules.total_waiting_or_failing(result.restarts) + result.startups.sum()
      <= last.time() + history.startup_time - crashes[0]
  }

  // The summary names the first restart that's over the burst limit, and "never" means that none
  // is.
  claim if succeeds {
    crash_loop.is_first_over_limit(
      result.first_declared(),
      result.restarts.map(restart => restart.time()),
      policy,
    )
  }

  claim never panics except ["deep recursion"]  // The library of big numbers recurses.
  claim terminates

  restarts = schedule_restarts(policy, history.fixed_crashes(), history.outages, history.life, seed)
  verdicts = crash_loop.judge(restarts.map(restart => restart.time()), policy)
  proof crash_loop.healthy_until_declared(
    verdicts,
    restarts.map(restart => restart.time()),
    policy,
    verdicts.find_where(verdict => verdict.status is :declared) else verdicts.size,
  )
  prove every away in history.outages { crashes.has(away.from) }
  prove every away in history.outages {
    every time in away.from..away.to { rules.is_waiting_or_failing(restarts, time) }
  } by {
    rules.reaches_wait_or_failure(
      restarts,
      crashes,
      history.outages,
      history.life,
      crashes.find(away.from) else 0,
      time,
      0,
    )
  }

  startups = startup.measure(restarts, history.startup_time)
  recoveries = recovery.measure(restarts, history.outages, history.startup_time)
  prove every found in recoveries { found.lag() >= history.startup_time } by {
    recovery.lag_has_a_startup(found, restarts, history.outages, history.startup_time)
  }

  prove if restarts.last() is some(last) {
    rules.total_waiting_or_failing(restarts) + startups.sum()
      <= last.time() + history.startup_time - crashes[0]
  } by {
    startup.fits_between_crashes(startups, restarts, history.startup_time, restarts.size)
    prove restarts[0].crashed_at == crashes[0]
  }

  Timeline { restarts, verdicts, startups, recoveries }
}

// Returns the time of the restart at which the service was first declared crash-looping.
pub fn Timeline.first_declared(self) -> Size? {
  at = try @verdicts.find_where(verdict => verdict.status is :declared)
  @restarts[at].time()
}

pub fn Timeline.downtime(self) -> Int {
  claim result == rules.total_waiting_or_failing(@restarts) + @startups.sum()

  @restarts.sum(restart => Int(restart.delay) + (restart.fails_after else 0))
    + @startups.sum(length => Int(length))
}

// Returns none if there was no outage.
pub fn Timeline.worst_lag(self) -> Size? {
  claim every found in @recoveries { result is some(worst) and found.lag() <= worst }
  claim if result is some(worst) { @recoveries.any(found => found.lag() == worst) }

  @recoveries.map(found => found.lag()).max()
}

pub fn Timeline.skipped(self) -> Int {
  claim result == rules.total_skipped(@restarts)

  @restarts.sum(restart => Int(restart.skipped))
}
