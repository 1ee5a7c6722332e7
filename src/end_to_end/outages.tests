// Replays of outages, whether they are listed or found by `join`.
import server/scenarios { CommandResult }
import ../main { with_tool }
import ./helpers { refused_replay, run_replay, run_script }

test "an outage makes an eager policy loop" with scenarios {
  script = """
    policy eager base=1s multiplier=1 burst=3 window=1m
    policy patient base=4s burst=3 window=1m
    replay 0s..14s 5m life=2s
    """
  output = """
    eager: base=1s multiplier=1 cap=1m jitter=0 burst=3 window=1m
    patient: base=4s multiplier=2 cap=1m jitter=0 burst=3 window=1m
    1 crash, 1 outage, life=2s, seed 1

    policy   restarts  skipped  downtime  worst lag  crash-looping
    eager           7        0       17s         2s  declared at 0:00:10.000
    patient         3        0       18s         0s  never

    eager: base=1s multiplier=1 cap=1m jitter=0 burst=3 window=1m
    outage         from           to  failed starts      back at  lag
         1  0:00:00.000  0:00:14.000              5  0:00:16.000   2s

    #     crash at  n  backoff  delay   restart at  in window
    1  0:00:00.000  0       1s     1s  0:00:01.000          1  failed start
    2  0:00:03.000  1       1s     1s  0:00:04.000          2  failed start
    3  0:00:06.000  2       1s     1s  0:00:07.000          3  failed start
    4  0:00:09.000  3       1s     1s  0:00:10.000          4  CRASH-LOOPING, failed start
    5  0:00:12.000  4       1s     1s  0:00:13.000          5  still looping, failed start
    6  0:00:15.000  5       1s     1s  0:00:16.000          6  still looping
    7  0:05:00.000  0       1s     1s  0:05:01.000          1

    patient: base=4s multiplier=2 cap=1m jitter=0 burst=3 window=1m
    outage         from           to  failed starts      back at  lag
         1  0:00:00.000  0:00:14.000              1  0:00:14.000   0s

    #     crash at  n  backoff  delay   restart at  in window
    1  0:00:00.000  0       4s     4s  0:00:04.000          1  failed start
    2  0:00:06.000  1       8s     8s  0:00:14.000          2
    3  0:05:00.000  0       4s     4s  0:05:04.000          1

    """
  with_tool(() => {
    expect run_script(script) == CommandResult { stdout: output }
  })
}

test "a fast policy loops 21 seconds into an outage, and is down throughout" with scenarios {
  with_tool(() => {
    script = "policy a base=100ms multiplier=1 burst=10 window=1m\nreplay 0s..10m life=2s\n"
    expect run_script(script).stdout.contains("10m0.7s      700ms  declared at 0:00:21.100\n")
  })
}

test "outages are merged, and replayed again under a changed policy" with scenarios {
  script = """
    policy web base=2s multiplier=1
    replay 8s..14s 0s..5s 4s..8s
    policy web base=3s
    replay
    """
  output = """
    web: base=2s multiplier=1 cap=1m jitter=0 burst=5 window=5m
    0 crashes, 1 outage, life=1s, seed 1

    policy  restarts  skipped  downtime  worst lag  crash-looping
    web            5        0       14s         0s  never

    web: base=2s multiplier=1 cap=1m jitter=0 burst=5 window=5m
    outage         from           to  failed starts      back at  lag
         1  0:00:00.000  0:00:14.000              4  0:00:14.000   0s

    #     crash at  n  backoff  delay   restart at  in window
    1  0:00:00.000  0       2s     2s  0:00:02.000          1  failed start
    2  0:00:03.000  1       2s     2s  0:00:05.000          2  failed start
    3  0:00:06.000  2       2s     2s  0:00:08.000          3  failed start
    4  0:00:09.000  3       2s     2s  0:00:11.000          4  failed start
    5  0:00:12.000  4       2s     2s  0:00:14.000          5
    web: base=3s multiplier=1 cap=1m jitter=0 burst=5 window=5m
    0 crashes, 1 outage, life=1s, seed 1

    policy  restarts  skipped  downtime  worst lag  crash-looping
    web            4        0       15s         1s  never

    web: base=3s multiplier=1 cap=1m jitter=0 burst=5 window=5m
    outage         from           to  failed starts      back at  lag
         1  0:00:00.000  0:00:14.000              3  0:00:15.000   1s

    #     crash at  n  backoff  delay   restart at  in window
    1  0:00:00.000  0       3s     3s  0:00:03.000          1  failed start
    2  0:00:04.000  1       3s     3s  0:00:07.000          2  failed start
    3  0:00:08.000  2       3s     3s  0:00:11.000          3  failed start
    4  0:00:12.000  3       3s     3s  0:00:15.000          4

    """
  with_tool(() => {
    expect run_script(script) == CommandResult { stdout: output }
  })
}

test "listed crashes cut failed starts short" with scenarios {
  script = """
    policy web base=1s multiplier=1
    replay life=4s 0s..12s 3s 3.5s 8s
    """
  output = """
    web: base=1s multiplier=1 cap=1m jitter=0 burst=5 window=5m
    3 crashes, 1 outage, life=4s, seed 1

    policy  restarts  skipped  downtime  worst lag  crash-looping
    web            4        1       14s         2s  never

    web: base=1s multiplier=1 cap=1m jitter=0 burst=5 window=5m
    outage         from           to  failed starts      back at  lag
         1  0:00:00.000  0:00:12.000              3  0:00:14.000   2s

    #     crash at  n  backoff  delay   restart at  in window
    1  0:00:00.000  0       1s     1s  0:00:01.000          1  failed start
    2  0:00:03.000  1       1s     1s  0:00:04.000          2  1 skipped, failed start
    3  0:00:08.000  2       1s     1s  0:00:09.000          3  failed start
    4  0:00:13.000  3       1s     1s  0:00:14.000          4

    """
  with_tool(() => {
    expect run_script(script) == CommandResult { stdout: output }
  })
}

test "a long delay can pass over an outage" with scenarios {
  script = """
    policy web base=2s
    replay 0s..5s 9s..20s 25s..26s life=2s
    """
  output = """
    web: base=2s multiplier=2 cap=1m jitter=0 burst=5 window=5m
    0 crashes, 3 outages, life=2s, seed 1

    policy  restarts  skipped  downtime  worst lag  crash-looping
    web            4        1       34s        15s  never

    web: base=2s multiplier=2 cap=1m jitter=0 burst=5 window=5m
    outage         from           to  failed starts      back at  lag
         1  0:00:00.000  0:00:05.000              1  0:00:08.000   3s
         2  0:00:09.000  0:00:20.000              1  0:00:35.000  15s
         3  0:00:25.000  0:00:26.000              0  0:00:35.000   9s

    #     crash at  n  backoff  delay   restart at  in window
    1  0:00:00.000  0       2s     2s  0:00:02.000          1  failed start
    2  0:00:04.000  1       4s     4s  0:00:08.000          2
    3  0:00:09.000  2       8s     8s  0:00:17.000          3  failed start
    4  0:00:19.000  3      16s    16s  0:00:35.000          4  1 skipped

    """
  with_tool(() => {
    expect run_script(script) == CommandResult { stdout: output }
  })
}

test "join finds an outage among timestamps" with scenarios {
  script = """
    policy web
    replay 2026-03-01T09:30:00Z 2026-03-01T09:30:03Z 2026-03-01T09:30:07Z 2026-03-01T09:45:00Z 2026-03-01T10:00:00Z..2026-03-01T10:00:02Z join=4s life=2s
    """
  output = """
    web: base=1s multiplier=2 cap=1m jitter=0 burst=5 window=5m
    4 crashes (3 joined), 2 outages, life=2s, seed 1

    policy  restarts  skipped  downtime  worst lag  crash-looping
    web            6        0       17s         4s  never

    web: base=1s multiplier=2 cap=1m jitter=0 burst=5 window=5m
    outage                      from                        to  failed starts                   back at  lag
         1  2026-03-01T09:30:00.000Z  2026-03-01T09:30:07.000Z              2  2026-03-01T09:30:11.000Z   4s
         2  2026-03-01T10:00:00.000Z  2026-03-01T10:00:02.000Z              1  2026-03-01T10:00:05.000Z   3s

    #                  crash at  n  backoff  delay                restart at  in window
    1  2026-03-01T09:30:00.000Z  0       1s     1s  2026-03-01T09:30:01.000Z          1  failed start
    2  2026-03-01T09:30:03.000Z  1       2s     2s  2026-03-01T09:30:05.000Z          2  failed start
    3  2026-03-01T09:30:07.000Z  2       4s     4s  2026-03-01T09:30:11.000Z          3
    4  2026-03-01T09:45:00.000Z  0       1s     1s  2026-03-01T09:45:01.000Z          1
    5  2026-03-01T10:00:00.000Z  0       1s     1s  2026-03-01T10:00:01.000Z          1  failed start
    6  2026-03-01T10:00:03.000Z  1       2s     2s  2026-03-01T10:00:05.000Z          2

    """
  with_tool(() => {
    expect run_script(script) == CommandResult { stdout: output }
  })
}

test "settings change nothing if there's no outage" with scenarios {
  script = """
    policy web
    replay 0s 0s 10s join=5s life=2s
    """
  output = """
    web: base=1s multiplier=2 cap=1m jitter=0 burst=5 window=5m
    3 crashes, seed 1

    policy  restarts  skipped  downtime  crash-looping
    web            2        1        3s  never

    web: base=1s multiplier=2 cap=1m jitter=0 burst=5 window=5m
    #     crash at  n  backoff  delay   restart at  in window
    1  0:00:00.000  0       1s     1s  0:00:01.000          1  1 skipped
    2  0:00:10.000  1       2s     2s  0:00:12.000          2

    """
  with_tool(() => {
    expect run_script(script) == CommandResult { stdout: output }
  })
}

test "an empty outage is refused" with scenarios {
  with_tool(() => {
    expect run_replay("10s..10s")
      == refused_replay("outage: '10s..10s' has to start before it ends")
  })
}

test "an outage that's likely to be misread is refused" with scenarios {
  plus = "has a plus sign, but an outage is written FROM..TO, as in 10m..25m for one that lasts 15m"
  (outage, reason) = each(
    ("10..15m", "has a unit only on its end, so give its start one too, as in 10m..15m"),
    ("10m..+15m", plus),
    ("2026-03-01T09:30:00Z..+15m", plus),
  )
  with_tool(() => {
    expect run_replay(outage) == refused_replay("outage: '{outage}' {reason}")
  })
}
