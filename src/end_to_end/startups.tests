// Replays that count the time that the service takes to start up.
import server/scenarios { CommandResult }
import ../main { with_tool }
import ./helpers { refused_replay, run_replay, run_script }

test "a slow start-up narrows the gap between an eager policy and a patient one" with scenarios {
  script = """
    policy eager base=100ms
    policy patient base=5s
    replay 0s 10m 20m startup=20s
    """
  output = """
    eager: base=100ms multiplier=2 cap=1m jitter=0 burst=5 window=5m
    patient: base=5s multiplier=2 cap=1m jitter=0 burst=5 window=5m
    3 crashes, startup=20s, seed 1

    policy   restarts  skipped  downtime  crash-looping
    eager           3        0    1m0.3s  never
    patient         3        0     1m15s  never

    eager: base=100ms multiplier=2 cap=1m jitter=0 burst=5 window=5m
    #     crash at  n  backoff  delay   restart at  in window
    1  0:00:00.000  0    100ms  100ms  0:00:00.100          1
    2  0:10:00.000  0    100ms  100ms  0:10:00.100          1
    3  0:20:00.000  0    100ms  100ms  0:20:00.100          1

    patient: base=5s multiplier=2 cap=1m jitter=0 burst=5 window=5m
    #     crash at  n  backoff  delay   restart at  in window
    1  0:00:00.000  0       5s     5s  0:00:05.000          1
    2  0:10:00.000  0       5s     5s  0:10:05.000          1
    3  0:20:00.000  0       5s     5s  0:20:05.000          1

    """
  with_tool(() => {
    expect run_script(script) == CommandResult { stdout: output }
  })
}

test "the lag includes the start-up" with scenarios {
  script = """
    policy web base=10s
    replay startup=5s 0s..4s 10m
    """
  output = """
    web: base=10s multiplier=2 cap=1m jitter=0 burst=5 window=5m
    1 crash, 1 outage, life=1s, startup=5s, seed 1

    policy  restarts  skipped  downtime  worst lag  crash-looping
    web            2        0       30s        11s  never

    web: base=10s multiplier=2 cap=1m jitter=0 burst=5 window=5m
    outage         from           to  failed starts      back at  lag
         1  0:00:00.000  0:00:04.000              0  0:00:15.000  11s

    #     crash at  n  backoff  delay   restart at  in window
    1  0:00:00.000  0      10s    10s  0:00:10.000          1
    2  0:10:00.000  0      10s    10s  0:10:10.000          1

    """
  with_tool(() => {
    expect run_script(script) == CommandResult { stdout: output }
  })
}

test "a start-up time can stand among timestamps" with scenarios {
  script = """
    policy web base=4s burst=1 window=1m
    replay 2026-03-01T09:30:00Z 2026-03-01T09:30:02Z startup=1500 2026-03-01T09:31:04Z 2026-03-01T09:31:30Z
    """
  output = """
    web: base=4s multiplier=2 cap=1m jitter=0 burst=1 window=1m
    4 crashes, startup=1.5s, seed 1

    policy  restarts  skipped  downtime  crash-looping
    web            3        1     20.5s  declared at 2026-03-01T09:31:38.000Z

    web: base=4s multiplier=2 cap=1m jitter=0 burst=1 window=1m
    #                  crash at  n  backoff  delay                restart at  in window
    1  2026-03-01T09:30:00.000Z  0       4s     4s  2026-03-01T09:30:04.000Z          1  1 skipped
    2  2026-03-01T09:31:04.000Z  0       4s     4s  2026-03-01T09:31:08.000Z          1
    3  2026-03-01T09:31:30.000Z  1       8s     8s  2026-03-01T09:31:38.000Z          2  CRASH-LOOPING

    """
  with_tool(() => {
    expect run_script(script) == CommandResult { stdout: output }
  })
}

test "a start-up time of 0 isn't shown" with scenarios {
  script = """
    policy web base=4s
    replay 0s..14s life=2s startup=0
    """
  output = """
    web: base=4s multiplier=2 cap=1m jitter=0 burst=5 window=5m
    0 crashes, 1 outage, life=2s, seed 1

    policy  restarts  skipped  downtime  worst lag  crash-looping
    web            2        0       14s         0s  never

    web: base=4s multiplier=2 cap=1m jitter=0 burst=5 window=5m
    outage         from           to  failed starts      back at  lag
         1  0:00:00.000  0:00:14.000              1  0:00:14.000   0s

    #     crash at  n  backoff  delay   restart at  in window
    1  0:00:00.000  0       4s     4s  0:00:04.000          1  failed start
    2  0:00:06.000  1       8s     8s  0:00:14.000          2

    """
  with_tool(() => {
    expect run_script(script) == CommandResult { stdout: output }
  })
}

test "a pattern's start-up time is replayed again, and a new pattern starts from 0" with scenarios {
  script = """
    policy web
    replay steady startup=5s count=3 gap=1m
    policy web base=2s
    replay
    replay steady count=2 gap=1m
    """
  output = """
    web: base=1s multiplier=2 cap=1m jitter=0 burst=5 window=5m
    steady count=3 gap=1m, startup=5s, seed 1

    policy  restarts  skipped  downtime  crash-looping
    web            3        0       22s  never

    web: base=1s multiplier=2 cap=1m jitter=0 burst=5 window=5m
    #     crash at  n  backoff  delay   restart at  in window
    1  0:00:00.000  0       1s     1s  0:00:01.000          1
    2  0:01:00.000  1       2s     2s  0:01:02.000          2
    3  0:02:00.000  2       4s     4s  0:02:04.000          3
    web: base=2s multiplier=2 cap=1m jitter=0 burst=5 window=5m
    steady count=3 gap=1m, startup=5s, seed 1

    policy  restarts  skipped  downtime  crash-looping
    web            3        0       29s  never

    web: base=2s multiplier=2 cap=1m jitter=0 burst=5 window=5m
    #     crash at  n  backoff  delay   restart at  in window
    1  0:00:00.000  0       2s     2s  0:00:02.000          1
    2  0:01:00.000  1       4s     4s  0:01:04.000          2
    3  0:02:00.000  2       8s     8s  0:02:08.000          3
    steady count=2 gap=1m, seed 1

    policy  restarts  skipped  downtime  crash-looping
    web            2        0        6s  never

    web: base=2s multiplier=2 cap=1m jitter=0 burst=5 window=5m
    #     crash at  n  backoff  delay   restart at  in window
    1  0:00:00.000  0       2s     2s  0:00:02.000          1
    2  0:01:00.000  1       4s     4s  0:01:04.000          2

    """
  with_tool(() => {
    expect run_script(script) == CommandResult { stdout: output }
  })
}

test "each crash in a burst is followed by a start-up" with scenarios {
  script = """
    policy web
    replay bursts count=4 gap=30s size=2 pause=10m startup=10s
    """
  output = """
    web: base=1s multiplier=2 cap=1m jitter=0 burst=5 window=5m
    bursts count=4 gap=30s size=2 pause=10m, startup=10s, seed 1

    policy  restarts  skipped  downtime  crash-looping
    web            4        0       46s  never

    web: base=1s multiplier=2 cap=1m jitter=0 burst=5 window=5m
    #     crash at  n  backoff  delay   restart at  in window
    1  0:00:00.000  0       1s     1s  0:00:01.000          1
    2  0:00:30.000  1       2s     2s  0:00:32.000          2
    3  0:10:30.000  0       1s     1s  0:10:31.000          1
    4  0:11:00.000  1       2s     2s  0:11:02.000          2

    """
  with_tool(() => {
    expect run_script(script) == CommandResult { stdout: output }
  })
}

test "a start-up can end after 1000 years" with scenarios {
  with_tool(() => {
    result = run_script("policy a base=1h cap=1h\nreplay 0..2h life=1000y startup=1000y\n")
    expect result.exit_code == 0 and result.stdout.contains(" 17520002:00:00.000  730000d\n")
  })
}

test "a start-up time that's given twice or alone is refused" with scenarios {
  (list, message) = each(
    ("0s 1m startup=5s startup=5s", "startup is given twice"),
    ("startup=5s", "give crash times or outages too, as in: replay 0s..10m 25m life=2s"),
  )
  with_tool(() => { expect run_replay(list) == refused_replay(message) })
}

test "a crash just as a start-up ends finds the service back, unless it's an outage"
    with scenarios {
  script = """
    policy web base=10s multiplier=1
    replay 0s..4s 15s startup=5s
    replay 0s..4s 14999ms startup=5s
    replay 0s..4s 15s..16s startup=5s
    """
  output = """
    web: base=10s multiplier=1 cap=1m jitter=0 burst=5 window=5m
    1 crash, 1 outage, life=1s, startup=5s, seed 1

    policy  restarts  skipped  downtime  worst lag  crash-looping
    web            2        0       30s        11s  never

    web: base=10s multiplier=1 cap=1m jitter=0 burst=5 window=5m
    outage         from           to  failed starts      back at  lag
         1  0:00:00.000  0:00:04.000              0  0:00:15.000  11s

    #     crash at  n  backoff  delay   restart at  in window
    1  0:00:00.000  0      10s    10s  0:00:10.000          1
    2  0:00:15.000  1      10s    10s  0:00:25.000          2
    1 crash, 1 outage, life=1s, startup=5s, seed 1

    policy  restarts  skipped  downtime  worst lag  crash-looping
    web            2        0   29.999s    25.999s  never

    web: base=10s multiplier=1 cap=1m jitter=0 burst=5 window=5m
    outage         from           to  failed starts      back at      lag
         1  0:00:00.000  0:00:04.000              0  0:00:29.999  25.999s

    #     crash at  n  backoff  delay   restart at  in window
    1  0:00:00.000  0      10s    10s  0:00:10.000          1
    2  0:00:14.999  1      10s    10s  0:00:24.999          2
    0 crashes, 2 outages, life=1s, startup=5s, seed 1

    policy  restarts  skipped  downtime  worst lag  crash-looping
    web            2        0       30s        26s  never

    web: base=10s multiplier=1 cap=1m jitter=0 burst=5 window=5m
    outage         from           to  failed starts      back at  lag
         1  0:00:00.000  0:00:04.000              0  0:00:30.000  26s
         2  0:00:15.000  0:00:16.000              0  0:00:30.000  14s

    #     crash at  n  backoff  delay   restart at  in window
    1  0:00:00.000  0      10s    10s  0:00:10.000          1
    2  0:00:15.000  1      10s    10s  0:00:25.000          2

    """
  with_tool(() => {
    expect run_script(script) == CommandResult { stdout: output }
  })
}
