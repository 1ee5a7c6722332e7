// Replays of plain crashes, with no outage and no start-up time.
import server/scenarios { CommandResult }
import ../main { with_tool }
import ./helpers { run_script }

test "a script defines, picks and replays" with scenarios {
  script = """
    # Blank lines and comments are ignored.

    policy fast base=100ms burst=1
    policy slow base=30s
    policy fast cap=150ms  # The other settings are kept.
    pick fast
    policies
    seed 7
    replay 2s, 0s
    quit
    never read
    """
  output = """
    fast: base=100ms multiplier=2 cap=1m jitter=0 burst=1 window=5m
    slow: base=30s multiplier=2 cap=1m jitter=0 burst=5 window=5m
    fast: base=100ms multiplier=2 cap=150ms jitter=0 burst=1 window=5m
    comparing fast
    policy  base   multiplier  cap    jitter  burst  window  picked
    fast    100ms  2           150ms  0       1      5m      yes
    slow    30s    2           1m     0       5      5m      no
    seed 7
    2 crashes, seed 7

    policy  restarts  skipped  downtime  crash-looping
    fast           2        0     250ms  declared at 0:00:02.150

    fast: base=100ms multiplier=2 cap=150ms jitter=0 burst=1 window=5m
    #     crash at  n  backoff  delay   restart at  in window
    1  0:00:00.000  0    100ms  100ms  0:00:00.100          1
    2  0:00:02.000  1    150ms  150ms  0:00:02.150          2  CRASH-LOOPING

    """
  with_tool(() => {
    expect run_script(script) == CommandResult { stdout: output }
  })
}

test "a seed gives the timeline that README.md shows" with scenarios {
  script = """
    policy eager base=200ms jitter=0.2 burst=3
    policy patient base=5s burst=3
    replay 0s 1s 3s 7s 20m
    """
  output = """
    eager: base=200ms multiplier=2 cap=1m jitter=0.2 burst=3 window=5m
    patient: base=5s multiplier=2 cap=1m jitter=0 burst=3 window=5m
    5 crashes, seed 1

    policy   restarts  skipped  downtime  crash-looping
    eager           5        0    3.189s  declared at 0:00:08.530
    patient         3        2       20s  never

    eager: base=200ms multiplier=2 cap=1m jitter=0.2 burst=3 window=5m
    #     crash at  n  backoff  delay   restart at  in window
    1  0:00:00.000  0    200ms  216ms  0:00:00.216          1
    2  0:00:01.000  1    400ms  403ms  0:00:01.403          2
    3  0:00:03.000  2    800ms  824ms  0:00:03.824          3
    4  0:00:07.000  3     1.6s  1.53s  0:00:08.530          4  CRASH-LOOPING
    5  0:20:00.000  0    200ms  216ms  0:20:00.216          1

    patient: base=5s multiplier=2 cap=1m jitter=0 burst=3 window=5m
    #     crash at  n  backoff  delay   restart at  in window
    1  0:00:00.000  0       5s     5s  0:00:05.000          1  2 skipped
    2  0:00:07.000  1      10s    10s  0:00:17.000          2
    3  0:20:00.000  0       5s     5s  0:20:05.000          1

    """
  with_tool(() => {
    expect run_script(script) == CommandResult { stdout: output }
  })
}

test "crashes given as timestamps are reported as timestamps, in UTC" with scenarios {
  script = "policy web burst=1\nreplay 2026-03-01T00:59:59.25+01:00 2026-02-28T23:59:50Z"
  output = """
    web: base=1s multiplier=2 cap=1m jitter=0 burst=1 window=5m
    2 crashes, seed 1

    policy  restarts  skipped  downtime  crash-looping
    web            2        0        3s  declared at 2026-03-01T00:00:01.250Z

    web: base=1s multiplier=2 cap=1m jitter=0 burst=1 window=5m
    #                  crash at  n  backoff  delay                restart at  in window
    1  2026-02-28T23:59:50.000Z  0       1s     1s  2026-02-28T23:59:51.000Z          1
    2  2026-02-28T23:59:59.250Z  1       2s     2s  2026-03-01T00:00:01.250Z          2  CRASH-LOOPING

    """
  with_tool(() => {
    expect run_script(script) == CommandResult { stdout: output }
  })
}

test "picked policies keep their order, and changing another doesn't pick it" with scenarios {
  script = """
    policy slow base=30s
    policy mid
    policy fast base=100ms
    pick fast slow
    policy mid base=2s
    policies
    seed 7
    replay 0s 10s
    quit
    never read
    """
  output = """
    slow: base=30s multiplier=2 cap=1m jitter=0 burst=5 window=5m
    mid: base=1s multiplier=2 cap=1m jitter=0 burst=5 window=5m
    fast: base=100ms multiplier=2 cap=1m jitter=0 burst=5 window=5m
    comparing slow, fast
    mid: base=2s multiplier=2 cap=1m jitter=0 burst=5 window=5m
    policy  base   multiplier  cap  jitter  burst  window  picked
    slow    30s    2           1m   0       5      5m      yes
    mid     2s     2           1m   0       5      5m      no
    fast    100ms  2           1m   0       5      5m      yes
    seed 7
    2 crashes, seed 7

    policy  restarts  skipped  downtime  crash-looping
    slow           1        1       30s  never
    fast           2        0     300ms  never

    slow: base=30s multiplier=2 cap=1m jitter=0 burst=5 window=5m
    #     crash at  n  backoff  delay   restart at  in window
    1  0:00:00.000  0      30s    30s  0:00:30.000          1  1 skipped

    fast: base=100ms multiplier=2 cap=1m jitter=0 burst=5 window=5m
    #     crash at  n  backoff  delay   restart at  in window
    1  0:00:00.000  0    100ms  100ms  0:00:00.100          1
    2  0:00:10.000  1    200ms  200ms  0:00:10.200          2

    """
  with_tool(() => {
    expect run_script(script) == CommandResult { stdout: output }
  })
}

test "a delay is rounded down only once, and a base above the cap is capped" with scenarios {
  script = """
    policy fine base=1ms multiplier=1.5 cap=6ms burst=9
    policy over base=2s cap=500ms burst=9
    replay steady count=6 gap=1s
    """
  output = """
    fine: base=1ms multiplier=1.5 cap=6ms jitter=0 burst=9 window=5m
    over: base=2s multiplier=2 cap=500ms jitter=0 burst=9 window=5m
    steady count=6 gap=1s, seed 1

    policy  restarts  skipped  downtime  crash-looping
    fine           6        0      18ms  never
    over           6        0        3s  never

    fine: base=1ms multiplier=1.5 cap=6ms jitter=0 burst=9 window=5m
    #     crash at  n  backoff  delay   restart at  in window
    1  0:00:00.000  0      1ms    1ms  0:00:00.001          1
    2  0:00:01.000  1      1ms    1ms  0:00:01.001          2
    3  0:00:02.000  2      2ms    2ms  0:00:02.002          3
    4  0:00:03.000  3      3ms    3ms  0:00:03.003          4
    5  0:00:04.000  4      5ms    5ms  0:00:04.005          5
    6  0:00:05.000  5      6ms    6ms  0:00:05.006          6

    over: base=2s multiplier=2 cap=500ms jitter=0 burst=9 window=5m
    #     crash at  n  backoff  delay   restart at  in window
    1  0:00:00.000  0    500ms  500ms  0:00:00.500          1
    2  0:00:01.000  1    500ms  500ms  0:00:01.500          2
    3  0:00:02.000  2    500ms  500ms  0:00:02.500          3
    4  0:00:03.000  3    500ms  500ms  0:00:03.500          4
    5  0:00:04.000  4    500ms  500ms  0:00:04.500          5
    6  0:00:05.000  5    500ms  500ms  0:00:05.500          6

    """
  with_tool(() => {
    expect run_script(script) == CommandResult { stdout: output }
  })
}

test "a service is declared anew by each restart that takes it over the limit" with scenarios {
  script = """
    policy web base=0 burst=2 window=1s
    replay 0, 500, 900, 1400, 1450, 2400, 3400
    """
  output = """
    web: base=0s multiplier=2 cap=1m jitter=0 burst=2 window=1s
    7 crashes, seed 1

    policy  restarts  skipped  downtime  crash-looping
    web            7        0        0s  declared at 0:00:00.900

    web: base=0s multiplier=2 cap=1m jitter=0 burst=2 window=1s
    #     crash at  n  backoff  delay   restart at  in window
    1  0:00:00.000  0       0s     0s  0:00:00.000          1
    2  0:00:00.500  1       0s     0s  0:00:00.500          2
    3  0:00:00.900  2       0s     0s  0:00:00.900          3  CRASH-LOOPING
    4  0:00:01.400  3       0s     0s  0:00:01.400          3  CRASH-LOOPING
    5  0:00:01.450  4       0s     0s  0:00:01.450          4  still looping
    6  0:00:02.400  5       0s     0s  0:00:02.400          2
    7  0:00:03.400  0       0s     0s  0:00:03.400          1

    """
  with_tool(() => {
    expect run_script(script) == CommandResult { stdout: output }
  })
}

test "a seed gives a random pattern and its jitter" with scenarios {
  script = """
    policy web base=2s jitter=0.5 burst=3
    seed 42
    replay random count=5
    """
  output = """
    web: base=2s multiplier=2 cap=1m jitter=0.5 burst=3 window=5m
    seed 42
    random count=5 gap=10s, seed 42

    policy  restarts  skipped  downtime  crash-looping
    web            4        1    36.92s  declared at 0:01:06.782

    web: base=2s multiplier=2 cap=1m jitter=0.5 burst=3 window=5m
    #     crash at  n  backoff    delay   restart at  in window
    1  0:00:00.000  0       2s   1.167s  0:00:01.167          1
    2  0:00:19.875  1       4s   3.516s  0:00:23.391          2
    3  0:00:29.859  2       8s   9.441s  0:00:39.300          3
    4  0:00:43.986  3      16s  22.796s  0:01:06.782          4  CRASH-LOOPING, 1 skipped

    """
  with_tool(() => {
    expect run_script(script) == CommandResult { stdout: output }
  })
}
