// What one policy made of a crash history, and the figures that sum it up.
import ./crash_loop { Verdict }
import ./policy { Millis }
import ./recovery { Recovery }
import ./restart { Restart }
import ./schedule_rules as rules

// There's one verdict and one start-up for each restart, and one recovery for each outage.
pub data Timeline {
  restarts: List<Restart>,
  verdicts: List<Verdict>,
  startups: List<Millis>,  // how long each restart spent starting up
  recoveries: List<Recovery>,
}

// Returns the time of the restart at which the service was first declared crash-looping.
pub fn Timeline.first_declared(self) -> Size? {
  at = try @verdicts.find_where(verdict => verdict.status is :declared)
  @restarts[at].time()
}

// The downtime that the report shows: the delays, the failed starts and the start-ups.
pub fn Timeline.downtime(self) -> Int {
  claim result == rules.total_waiting_or_failing(@restarts) + @startups.sum()

  @restarts.sum(restart => Int(restart.delay) + (restart.fails_after else 0))
    + @startups.sum(length => Int(length))
}

// Returns none if there was no outage.
pub fn Timeline.worst_lag(self) -> Size? {
  claim every found in @recoveries { result is some(worst) and found.lag() <= worst }
  claim if result is some(worst) { @recoveries.any(found => found.lag() == worst) }

  @recoveries.map(found => found.lag()).max()
}

pub fn Timeline.skipped(self) -> Int {
  claim result == rules.total_skipped(@restarts)

  @restarts.sum(restart => Int(restart.skipped))
}
