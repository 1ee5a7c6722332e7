// How long the service takes to serve after each restart. The supervisor knows nothing of this, so
// it's worked out from restarts that have already been scheduled.
import ./policy { Millis }
import ./timeline { Restart }

// Returns how long each restart spends starting up, which the next crash can cut short. It's 0 for
// a failed start, whose whole life is downtime already.
pub fn measure(restarts: [Restart], startup: Millis) -> List<Millis> {
  proved require timeline.never_overlap(restarts)
  claim is_right(result, restarts, startup)

  var lengths = List<Millis>()
  for at, restart in restarts {
    lengths.push(
      if restart.is_failed_start() {
        0
      } else if restarts.get(at + 1) is some(next) {
        min(startup, next.crashed_at - restart.time())
      } else {
        startup
      }
    )
  }

  lengths
}

// A start-up takes its whole time, unless it ends sooner with the next crash.
pub spec fn is_right(lengths: [Millis], restarts: [Restart], startup: Int) -> Bool {
  lengths.size == restarts.size and every at, restart in restarts {
    if restart.is_failed_start() {
      lengths[at] == 0
    } else {
      end = restart.time() + lengths[at]
      lengths[at] <= startup
        and (lengths[at] == startup or restarts.get(at + 1)?.crashed_at == end)
        and (at + 1 == restarts.size or end <= restarts[at + 1].crashed_at)
    }
  }
}
