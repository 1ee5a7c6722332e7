// How long the service takes to serve after each restart. The supervisor knows nothing of this, so
// it's worked out from restarts that have already been scheduled.
import ./history { History }
import ./policy { Millis, Policy }
import ./recovery
import ./restart { Restart }
import ./schedule_rules as rules
import ./timeline { replay }

// Returns how long each restart spends starting up, which the next crash can cut short. It's 0 for
// a failed start, whose whole life is downtime already.
pub fn measure(restarts: [Restart], startup_time: Millis) -> List<Millis> {
  proved require rules.never_overlap(restarts)
  claim is_right(result, restarts, startup_time)

  var lengths = List<Millis>()
  for at, restart in restarts {
    lengths.push(
      if restart.is_failed_start() {
        0
      } else if restarts.get(at + 1) is some(next) {
        min(startup_time, next.crashed_at - restart.time())
      } else {
        startup_time
      }
    )
  }

  lengths
}

// A start-up takes its whole time, unless it ends sooner with the next crash.
pub spec fn is_right(lengths: [Millis], restarts: [Restart], startup_time: Int) -> Bool {
  lengths.size == restarts.size and every at, restart in restarts {
    if restart.is_failed_start() {
      lengths[at] == 0
    } else {
      end = restart.time() + lengths[at]
      lengths[at] <= startup_time
        and (lengths[at] == startup_time or restarts.get(at + 1)?.crashed_at == end)
        and (at + 1 == restarts.size or end <= restarts[at + 1].crashed_at)
    }
  }
}

// Each start-up ends by the next crash, so the first `count` of them fit beside the other downtime.
pub proof fn fits_between_crashes(
  lengths: [Millis],
  restarts: [Restart],
  startup_time: Int,
  count: Int,
) {
  require 1 <= count <= restarts.size
  require is_right(lengths, restarts, startup_time), rules.never_overlap(restarts)
  claim rules.total_waiting_or_failing(restarts[..count]) + lengths[..count].sum()
    <= restarts[count - 1].waiting_or_failing_until() + lengths[count - 1] - restarts[0].crashed_at

  if count > 1 {
    fits_between_crashes(lengths, restarts, startup_time, count - 1)
  }
}

// A start-up time never changes the restarts, their delays or their marks, or has a replay refused.
pub proof fn is_hidden_from_supervisor(policy: Policy, one: History, other: History, seed: Int) {
  require other == History { ..one, startup_time: other.startup_time }
  claim (replay(policy, one, seed) returns _) == (replay(policy, other, seed) returns _)
  claim if replay(policy, one, seed) returns first and replay(policy, other, seed) returns second {
    first.restarts == second.restarts and first.verdicts == second.verdicts
  }
}

// With everything else the same, a longer start-up never shows less downtime or less lag.
pub proof fn slower_is_no_better(policy: Policy, quick: History, slow: History, seed: Int) {
  require slow == History { ..quick, startup_time: slow.startup_time },
    quick.startup_time <= slow.startup_time
  claim if replay(policy, quick, seed) returns first and replay(policy, slow, seed) returns second {
    first.downtime() <= second.downtime()
  }

  claim if replay(policy, quick, seed) returns first and replay(policy, slow, seed) returns second {
    every at, found in first.recoveries { found.lag() <= second.recoveries[at].lag() }
  }

  claim if replay(policy, quick, seed) returns first and replay(policy, slow, seed) returns second {
    (first.worst_lag() else 0) <= (second.worst_lag() else 0)
  }

  if replay(policy, quick, seed) returns first and replay(policy, slow, seed) returns second {
    prove first.restarts == second.restarts
    sum_grows(first.startups, second.startups)
    prove every at, found in first.recoveries {
      found.back_at <= second.recoveries[at].back_at
    } by {
      recovery.slower_is_back_later(
        found,
        second.recoveries[at],
        first.restarts,
        quick.outages,
        quick.startup_time,
        slow.startup_time,
      )
    }
  }
}

proof fn sum_grows(shorter: [Millis], longer: [Millis]) {
  require shorter.size == longer.size, every at, length in shorter { length <= longer[at] }
  claim shorter.sum() <= longer.sum()
}
