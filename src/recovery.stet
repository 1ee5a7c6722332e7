// How the service came through each outage.
import ./outage { Outage, Outages }
import ./timeline { Restart }

pub data Recovery { outage: Outage, failed_starts: Size, back_at: Size } where outage.to <= back_at

pub fn Recovery.lag(self) -> Size {
  claim result == @back_at - @outage.to

  @back_at - @outage.to
}

// The failed starts are the restarts in the outage. The service is back at the first restart, at or
// after the outage's end, that isn't a failed start.
pub spec fn is_right(recovery: Recovery, restarts: [Restart]) -> Bool {
  Outage { from, to } = recovery.outage
  recovery.failed_starts == restarts.count(restart => from <= restart.time() < to)
    and restarts
        .first_where(restart => restart.time() >= to and not restart.is_failed_start())
        ?.time()
      == recovery.back_at
}

// Returns a recovery for each of the outages.
pub fn measure(restarts: [Restart], outages: Outages) -> List<Recovery> {
  proved require restarts.map(restart => restart.time()).is_sorted()
  proved require every outage in outages {
    restarts.last() is some(last) and last.time() >= outage.to and not last.is_failed_start()
  }

  claim result.size == outages.size
  claim every at, recovery in result {
    recovery.outage == outages[at] and is_right(recovery, restarts)
  }

  // One restart can end many outages, so `back` never moves backward.
  var recoveries = List<Recovery>(), back = 0
  for done, outage in outages {
    invariant 0 <= back and (back == 0 or (done > 0 and back < restarts.size))
    invariant every passed in 0..back {
      restarts[passed].time() < outages[done - 1].to or restarts[passed].is_failed_start()
    }

    while restarts[back].time() < outage.to or restarts[back].is_failed_start() { back += 1 }

    first = count_before(restarts, outage.from)
    end = count_before(restarts, outage.to)
    proof counts_a_range(restarts, outage, first, end)
    failed_starts = end - first
    recoveries.push(Recovery { outage, failed_starts, back_at: restarts[back].time() })
  }

  recoveries
}

fn count_before(restarts: [Restart], time: Int) -> Size {
  proved require restarts.map(restart => restart.time()).is_sorted()
  claim result <= restarts.size
  claim every at, restart in restarts { (restart.time() < time) == (at < result) }

  restarts.partition_point(restart => restart.time() < time)
}

proof fn counts_a_range(restarts: [Restart], outage: Outage, first: Int, end: Int) {
  require 0 <= first <= end <= restarts.size
  require every at, restart in restarts {
    (outage.from <= restart.time() < outage.to) == (first <= at < end)
  }

  claim restarts.count(restart => outage.from <= restart.time() < outage.to) == end - first
}
