// Replays of plain crashes, with no outage and no start-up time.
import server/scenarios { CommandResult }
import ../main { with_tool }
import ./helpers { run_script }

test "a script defines, picks and replays" with scenarios {
  script = """
    # Blank lines and comments are ignored.

    policy fast base=100ms burst=1
    policy slow base=30s
    policy fast cap=150ms  # The other settings are kept.
    pick fast
    policies
    seed 7
    replay 2s, 0s
    quit
    never read
    """
  output = """
    fast: base=100ms multiplier=2 cap=1m jitter=0 burst=1 window=5m
    slow: base=30s multiplier=2 cap=1m jitter=0 burst=5 window=5m
    fast: base=100ms multiplier=2 cap=150ms jitter=0 burst=1 window=5m
    comparing fast
    policy  base   multiplier  cap    jitter  burst  window  picked
    fast    100ms  2           150ms  0       1      5m      yes
    slow    30s    2           1m     0       5      5m      no
    seed 7
    2 crashes, seed 7

    policy  restarts  skipped  downtime  crash-looping
    fast           2        0     250ms  declared at 0:00:02.150

    fast: base=100ms multiplier=2 cap=150ms jitter=0 burst=1 window=5m
    #     crash at  n  backoff  delay   restart at  in window
    1  0:00:00.000  0    100ms  100ms  0:00:00.100          1
    2  0:00:02.000  1    150ms  150ms  0:00:02.150          2  CRASH-LOOPING

    """
  with_tool(() => {
    expect run_script(script) == CommandResult { stdout: output }
  })
}

test "a seed gives the timeline that README.md shows" with scenarios {
  script = """
    policy eager base=200ms jitter=0.2 burst=3
    policy patient base=5s burst=3
    replay 0s 1s 3s 7s 20m
    """
  output = """
    eager: base=200ms multiplier=2 cap=1m jitter=0.2 burst=3 window=5m
    patient: base=5s multiplier=2 cap=1m jitter=0 burst=3 window=5m
    5 crashes, seed 1

    policy   restarts  skipped  downtime  crash-looping
    eager           5        0    3.189s  declared at 0:00:08.530
    patient         3        2       20s  never

    eager: base=200ms multiplier=2 cap=1m jitter=0.2 burst=3 window=5m
    #     crash at  n  backoff  delay   restart at  in window
    1  0:00:00.000  0    200ms  216ms  0:00:00.216          1
    2  0:00:01.000  1    400ms  403ms  0:00:01.403          2
    3  0:00:03.000  2    800ms  824ms  0:00:03.824          3
    4  0:00:07.000  3     1.6s  1.53s  0:00:08.530          4  CRASH-LOOPING
    5  0:20:00.000  0    200ms  216ms  0:20:00.216          1

    patient: base=5s multiplier=2 cap=1m jitter=0 burst=3 window=5m
    #     crash at  n  backoff  delay   restart at  in window
    1  0:00:00.000  0       5s     5s  0:00:05.000          1  2 skipped
    2  0:00:07.000  1      10s    10s  0:00:17.000          2
    3  0:20:00.000  0       5s     5s  0:20:05.000          1

    """
  with_tool(() => {
    expect run_script(script) == CommandResult { stdout: output }
  })
}

test "crashes given as timestamps are reported as timestamps, in UTC" with scenarios {
  script = "policy web burst=1\nreplay 2026-03-01T00:59:59.25+01:00 2026-02-28T23:59:50Z"
  output = """
    web: base=1s multiplier=2 cap=1m jitter=0 burst=1 window=5m
    2 crashes, seed 1

    policy  restarts  skipped  downtime  crash-looping
    web            2        0        3s  declared at 2026-03-01T00:00:01.250Z

    web: base=1s multiplier=2 cap=1m jitter=0 burst=1 window=5m
    #                  crash at  n  backoff  delay                restart at  in window
    1  2026-02-28T23:59:50.000Z  0       1s     1s  2026-02-28T23:59:51.000Z          1
    2  2026-02-28T23:59:59.250Z  1       2s     2s  2026-03-01T00:00:01.250Z          2  CRASH-LOOPING

    """
  with_tool(() => {
    expect run_script(script) == CommandResult { stdout: output }
  })
}
