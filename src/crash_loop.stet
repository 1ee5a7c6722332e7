// Decides which restarts find the service crash-looping.
import ./policy { BurstLimit, Policy }

// `declared` is a restart that takes the count in its window over the burst limit. If the count is
// over the limit even without it, the service is `still_looping`.
pub type Status = healthy | declared | still_looping

// `in_window` counts the restarts in the trailing window, including this one.
pub data Verdict { in_window: Size, status: Status }

// A restart that's exactly one window old has left the window.
pub spec fn count_in_window(times: [Size], at: Int, policy: Policy) -> Int {
  if not 0 <= at < times.size { return 0 }
  times[..at + 1].count(time => times[at] - time < policy.window)
}

pub spec fn is_over_limit(times: [Size], at: Int, policy: Policy) -> Bool {
  count_in_window(times, at, policy) > policy.burst
}

pub spec fn is_first_over_limit(time: Size?, times: [Size], policy: Policy) -> Bool {
  some(declared) = time
    else return every at in 0..times.size { not is_over_limit(times, at, policy) }

  any at in 0..times.size {
    times[at] == declared
      and is_over_limit(times, at, policy)
      and every before in 0..at { not is_over_limit(times, before, policy) }
  }
}

// Returns a verdict for each of the restart times.
pub fn judge(times: [Size], policy: Policy) -> List<Verdict> {
  proved require times.is_sorted()
  claim result.size == times.size
  claim every at, verdict in result { is_right(verdict, times, at, policy) }

  // A service that has restarted no more often than its policy allows is never blamed.
  claim every at, verdict in result {
    if at < policy.burst { verdict.status is :healthy }
  }

  // The count can't jump past the limit, so no declaration is missed.
  claim every at in 1..times.size { result[at].in_window <= result[at - 1].in_window + 1 }

  // A service that has gone a whole window without a restart is never said to be still looping.
  claim every at in 1..times.size {
    if times[at] - times[at - 1] >= policy.window { result[at].status is not :still_looping }
  }

  var verdicts = List<Verdict>(), oldest = 0
  for at, time in times {
    // The restarts before `oldest` had left the window already, so it never has to move back.
    invariant every gone in 0..oldest { times[at - 1] - times[gone] >= policy.window }

    while time - times[oldest] >= policy.window { oldest += 1 }

    in_window = at - oldest + 1
    proof window_is_a_suffix(times, oldest, at, policy)
    verdicts.push(Verdict { in_window, status: status_at(in_window, policy.burst) })
  }

  verdicts
}

fn status_at(in_window: Size, burst: BurstLimit) -> Status {
  if in_window <= burst { return :healthy }
  if in_window - 1 == burst { :declared } else { :still_looping }
}

pub spec fn is_right(verdict: Verdict, times: [Size], at: Int, policy: Policy) -> Bool {
  count = count_in_window(times, at, policy)
  verdict.in_window == count
    and (verdict.status is :healthy) == not is_over_limit(times, at, policy)
    and (verdict.status is :declared) == (count - 1 <= policy.burst < count)
}

proof fn window_is_a_suffix(times: [Size], oldest: Int, at: Int, policy: Policy) {
  require 0 <= oldest <= at < times.size
  require every i in 0..=at { (times[at] - times[i] < policy.window) == (i >= oldest) }
  claim count_in_window(times, at, policy) == at - oldest + 1
}

// A service can't be over the limit without having been declared.
pub proof fn healthy_until_declared(verdicts: [Verdict], times: [Size], policy: Policy, end: Int) {
  require 0 <= end <= verdicts.size
  require every at, verdict in verdicts { is_right(verdict, times, at, policy) }
  require every at in 1..verdicts.size { verdicts[at].in_window <= verdicts[at - 1].in_window + 1 }
  require every at in 0..end { verdicts[at].status is not :declared }
  claim every at in 0..end { not is_over_limit(times, at, policy) }

  if end > 0 { healthy_until_declared(verdicts, times, policy, end - 1) }
}
