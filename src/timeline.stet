// Replays a crash history under one policy.
import random
import ./backoff { JitteredDelay }
import ./crash_loop { Verdict }
import ./policy { Millis, Policy }

pub data Restart {
  crash_number: Size,  // the position in the history of the crash that caused it
  crashed_at: Millis,
  failures: Size,   // how many consecutive failures came before that crash
  backoff: Millis,  // the delay before jitter
  delay: JitteredDelay,
  skipped: Size,  // how many of the following crashes fell while the service was down
}

pub fn Restart.time(self) -> Size { @crashed_at + @delay }

// There's one verdict for each restart.
pub data Timeline { restarts: List<Restart>, verdicts: List<Verdict> }

// Each replay starts its own generator, so that no policy's jitter depends on another's.
pub fn replay(policy: Policy, crashes: [Millis], seed: Int) -> Timeline uses nothing {
  require crashes.is_sorted()
  claim follows_policy(result.restarts, policy)
  claim follows_history(result.restarts, crashes)
  claim next_crash(result.restarts, result.restarts.size) == crashes.size
  claim result.verdicts.size == result.restarts.size
  claim every at, verdict in result.verdicts {
    crash_loop.is_right(verdict, result.restarts.map(restart => restart.time()), at, policy)
  }

  // A service that's down never crashes, so no downtime is counted twice.
  claim every at in 1..result.restarts.size {
    result.restarts[at - 1].time() <= result.restarts[at].crashed_at
  }

  restarts = schedule_restarts(policy, crashes, seed)
  verdicts = crash_loop.judge(restarts.map(restart => restart.time()), policy)
  Timeline { restarts, verdicts }
}

fn schedule_restarts(policy: Policy, crashes: [Millis], seed: Int) -> List<Restart> {
  proved require crashes.is_sorted()
  claim follows_policy(result, policy)
  claim follows_history(result, crashes)
  claim next_crash(result, result.size) == crashes.size
  claim every at in 1..result.size { result[at - 1].time() <= result[at].crashed_at }

  backoffs = backoff.delays(policy, crashes.size)
  var rng = random.new(seed), restarts = List<Restart>(), next = 0
  while next < crashes.size {
    invariant follows_policy(restarts, policy)
    invariant follows_history(restarts, crashes)
    invariant next == next_crash(restarts, restarts.size)
    invariant every at in 1..restarts.size { restarts[at - 1].time() <= restarts[at].crashed_at }
    invariant if restarts.last() is some(last) { last.failures < next }

    crashed_at = crashes[next]
    failures = if restarts.last() is some(last) {
      failures_after(last, crashed_at, policy)
    } else {
      0
    }

    delay = backoff.add_jitter(backoffs[failures], policy.jitter, edit rng)
    skipped = count_before(crashes[next + 1..], crashed_at + delay)
    restarts.push(Restart {
      crash_number: next,
      crashed_at,
      failures,
      backoff: backoffs[failures],
      delay,
      skipped,
    })

    next += 1 + skipped
  }

  restarts
}

// Staying up for a whole window ends a run of consecutive failures.
fn failures_after(previous: Restart, crashed_at: Millis, policy: Policy) -> Size {
  if crashed_at - previous.time() >= policy.window { 0 } else { previous.failures + 1 }
}

fn count_before(crashes: [Millis], time: Int) -> Size {
  crashes.find_where(crash => crash >= time) else crashes.size
}

// Each restart has the right count of failures, the exact backoff for it, and bounded jitter.
pub spec fn follows_policy(restarts: [Restart], policy: Policy) -> Bool {
  every at, restart in restarts {
    is_consecutive = at > 0 and restart.crashed_at < restarts[at - 1].time() + policy.window
    restart.failures == (if is_consecutive { restarts[at - 1].failures + 1 } else { 0 })
      and restart.backoff == backoff.exact_delay(policy, restart.failures)
      and backoff.is_within_fraction(restart.delay, restart.backoff, policy.jitter)
  }
}

// Each restart answers the next crash in the history, and skips only those before its own time.
pub spec fn follows_history(restarts: [Restart], crashes: [Millis]) -> Bool {
  every at, restart in restarts {
    first = restart.crash_number
    first == next_crash(restarts, at)
      and first + restart.skipped < crashes.size
      and restart.crashed_at == crashes[first]
      and every later in first + 1..crashes.size {
        (crashes[later] < restart.time()) == (later <= first + restart.skipped)
      }
  }
}

// The position of the first crash that the first `count` restarts don't account for.
pub spec fn next_crash(restarts: [Restart], count: Int) -> Int {
  previous = restarts.get(count - 1) else return 0
  previous.crash_number + 1 + previous.skipped
}

// Returns the time of the restart at which the service was first declared crash-looping.
pub fn Timeline.first_declared(self) -> Size? {
  at = try @verdicts.find_where(verdict => verdict.status is :declared)
  @restarts[at].time()
}

pub fn Timeline.downtime(self) -> Int { @restarts.sum(restart => Int(restart.delay)) }

pub fn Timeline.skipped(self) -> Int { @restarts.sum(restart => Int(restart.skipped)) }
