// One restart, and the crash that caused it.
import ./backoff { JitteredDelay }
import ./policy { Millis, max_ms }

// A failed start can crash up to a whole life after the last time that can be listed.
pub type CrashTime = Int where 0 <= it <= 2 * max_ms

// A crash is one of the history's fixed crashes, or else a failed start reached the end of its
// life.
pub type Cause = fixed | end_of_life

pub data Restart {
  cause: Cause,
  fixed_before: Size,  // how many fixed crashes came before the crash that caused it
  crashed_at: CrashTime,
  failures: Size,   // how many consecutive failures came before that crash
  backoff: Millis,  // the delay before jitter
  delay: JitteredDelay,
  skipped: Size,         // how many of the following fixed crashes fell while the service was down
  fails_after: Millis?,  // if it's a failed start, how long it lasts
}

pub fn Restart.time(self) -> Size {
  // The claims call this too, so without this line a slip here would change them to match.
  claim result == @crashed_at + @delay

  @crashed_at + @delay
}

pub fn Restart.is_failed_start(self) -> Bool { @fails_after is not none }

// A failed start serves nobody, so the service counts as down until it crashes. Any other restart
// still has its start-up ahead of it at this time.
pub fn Restart.waiting_or_failing_until(self) -> Size {
  claim result == @crashed_at + @delay + (@fails_after else 0)  // The claims call this too.

  @time() + (@fails_after else 0)
}
