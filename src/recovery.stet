// How the service came through each outage.
import ./outage { Outage, Outages }
import ./policy { Millis }
import ./restart { Restart }
import ./schedule_rules as rules

pub data Recovery { outage: Outage, failed_starts: Size, back_at: Size } where outage.to <= back_at

pub fn Recovery.lag(self) -> Size {
  claim result == @back_at - @outage.to

  @back_at - @outage.to
}

// A restart begins to serve `startup_time` later, unless it's a failed start, it crashes before
// then, or that moment is in an outage.
pub spec fn begins_serving(
  restarts: [Restart],
  at: Int,
  outages: [Outage],
  startup_time: Int,
) -> Bool {
  restart = restarts.get(at) else return false
  not restart.is_failed_start()
    and not outage.is_covered(outages, restart.time() + startup_time)
    and if restarts.get(at + 1) is some(next) { restart.time() + startup_time <= next.crashed_at }
}

// The failed starts are the restarts in the outage. The service is back at the first moment, at or
// after the outage's end, when it begins to serve.
pub spec fn is_right(
  recovery: Recovery,
  restarts: [Restart],
  outages: [Outage],
  startup_time: Int,
) -> Bool {
  Outage { from, to } = recovery.outage
  recovery.failed_starts == restarts.count(restart => from <= restart.time() < to)
    and (any at, restart in restarts {
      begins_serving(restarts, at, outages, startup_time)
        and restart.time() + startup_time == recovery.back_at
    })
    and every at, restart in restarts {
      if begins_serving(restarts, at, outages, startup_time)
          and restart.time() + startup_time >= to {
        recovery.back_at <= restart.time() + startup_time
      }
    }
}

// Returns a recovery for each of the outages.
pub fn measure(restarts: [Restart], outages: Outages, startup_time: Millis) -> List<Recovery> {
  proved require restarts.map(restart => restart.time()).is_sorted()
  proved require every outage in outages {
    restarts.last() is some(last) and last.time() >= outage.to and not last.is_failed_start()
  }

  claim result.size == outages.size
  claim every at, recovery in result {
    recovery.outage == outages[at] and is_right(recovery, restarts, outages, startup_time)
  }

  // One restart can end many outages, so `back` never moves backward.
  var recoveries = List<Recovery>(), back = 0
  for done, outage in outages {
    invariant 0 <= back and (back == 0 or (done > 0 and back < restarts.size))
    invariant every passed in 0..back {
      restarts[passed].time() + startup_time < outages[done - 1].to
        or not begins_serving(restarts, passed, outages, startup_time)
    }

    while restarts[back].time() + startup_time < outage.to
        or not serves(restarts, back, outages, startup_time) {
      back += 1
    }

    first = count_before(restarts, outage.from)
    end = count_before(restarts, outage.to)
    proof counts_a_range(restarts, outage, first, end)
    failed_starts = end - first
    recoveries.push(Recovery {
      outage,
      failed_starts,
      back_at: restarts[back].time() + startup_time,
    })
  }

  recoveries
}

// A crash just as the start-up ends finds the service serving, unless an outage begins then.
fn serves(restarts: [Restart], at: Size, outages: Outages, startup_time: Millis) -> Bool {
  proved require at < restarts.size
  claim result == begins_serving(restarts, at, outages, startup_time)

  ready_at = restarts[at].time() + startup_time
  crashes_sooner = restarts.get(at + 1) is some(next) and next.crashed_at < ready_at
  not restarts[at].is_failed_start()
    and not crashes_sooner
    and not outage.includes(outages, ready_at)
}

fn count_before(restarts: [Restart], time: Int) -> Size {
  proved require restarts.map(restart => restart.time()).is_sorted()
  claim result <= restarts.size
  claim every at, restart in restarts { (restart.time() < time) == (at < result) }

  restarts.partition_point(restart => restart.time() < time)
}

proof fn counts_a_range(restarts: [Restart], outage: Outage, first: Int, end: Int) {
  require 0 <= first <= end <= restarts.size
  require every at, restart in restarts {
    (outage.from <= restart.time() < outage.to) == (first <= at < end)
  }

  claim restarts.count(restart => outage.from <= restart.time() < outage.to) == end - first
}

// A restart from before the outage's end would have crashed by then, so it can't be the one that
// serves.
pub proof fn lag_has_a_startup(
  recovery: Recovery,
  restarts: [Restart],
  outages: [Outage],
  startup_time: Millis,
) {
  require is_right(recovery, restarts, outages, startup_time), rules.never_overlap(restarts)
  require rules.is_waiting_or_failing(restarts, recovery.outage.to - 1)
  claim recovery.lag() >= startup_time
}

// The restart that brings the service back with the longer start-up serves with the shorter too.
pub proof fn slower_is_back_later(
  first: Recovery,
  second: Recovery,
  restarts: [Restart],
  outages: [Outage],
  quick: Millis,
  slow: Millis,
) {
  require first.outage == second.outage, quick <= slow, second.lag() >= slow
  require is_right(first, restarts, outages, quick), is_right(second, restarts, outages, slow)
  require rules.never_overlap(restarts)
  require every away in outages {
    every time in away.from..away.to { rules.is_waiting_or_failing(restarts, time) }
  }

  claim first.back_at <= second.back_at

  prove every at, restart in restarts {
    if begins_serving(restarts, at, outages, slow) { begins_serving(restarts, at, outages, quick) }
  } by {
    if quick < slow { rules.is_up_between(restarts, at, restart.time() + quick) }
  }
}
