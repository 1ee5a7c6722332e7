// How long the service takes to serve after each restart. The supervisor knows nothing of this, so
// it's worked out from restarts that have already been scheduled.
import ./policy { Millis }
import ./restart { Restart }
import ./schedule_rules as rules

// Returns how long each restart spends starting up, which the next crash can cut short. It's 0 for
// a failed start, whose whole life is downtime already.
pub fn measure(restarts: [Restart], startup_time: Millis) -> List<Millis> {
  proved require rules.never_overlap(restarts)
  claim is_right(result, restarts, startup_time)

  var lengths = List<Millis>()
  for at, restart in restarts {
    lengths.push(
      if restart.is_failed_start() {
        0
      } else if restarts.get(at + 1) is some(next) {
        min(startup_time, next.crashed_at - restart.time())
      } else {
        startup_time
      }
    )
  }

  lengths
}

// A start-up takes its whole time, unless it ends sooner with the next crash.
pub spec fn is_right(lengths: [Millis], restarts: [Restart], startup_time: Int) -> Bool {
  lengths.size == restarts.size and every at, restart in restarts {
    if restart.is_failed_start() {
      lengths[at] == 0
    } else {
      end = restart.time() + lengths[at]
      lengths[at] <= startup_time
        and (lengths[at] == startup_time or restarts.get(at + 1)?.crashed_at == end)
        and (at + 1 == restarts.size or end <= restarts[at + 1].crashed_at)
    }
  }
}

// Each start-up ends by the next crash, so the first `count` of them fit beside the other downtime.
pub proof fn fits_between_crashes(
  lengths: [Millis],
  restarts: [Restart],
  startup_time: Int,
  count: Int,
) {
  require 1 <= count <= restarts.size
  require is_right(lengths, restarts, startup_time), rules.never_overlap(restarts)
  claim rules.total_waiting_or_failing(restarts[..count]) + lengths[..count].sum()
    <= restarts[count - 1].waiting_or_failing_until() + lengths[count - 1] - restarts[0].crashed_at

  if count > 1 {
    fits_between_crashes(lengths, restarts, startup_time, count - 1)
  }
}
