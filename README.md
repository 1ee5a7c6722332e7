# backoff

A shell that shows what a restart policy would do to a service's crash history: each restart's delay
and time, when the service was declared crash-looping, and how long it was down.

## Running it

Build it with `stet build`, and start `tmp/main`. Then type:

    policy eager base=200ms jitter=0.2 burst=3
    policy patient base=5s burst=3
    replay 0s 1s 3s 7s 20m

The replay prints:

    5 crashes, seed 1

    policy   restarts  skipped  downtime  crash-looping
    eager           5        0    3.189s  declared at 0:00:08.530
    patient         3        2       20s  never

    eager: base=200ms multiplier=2 cap=1m jitter=0.2 burst=3 window=5m
    #     crash at  n  backoff  delay   restart at  in window
    1  0:00:00.000  0    200ms  216ms  0:00:00.216          1
    2  0:00:01.000  1    400ms  403ms  0:00:01.403          2
    3  0:00:03.000  2    800ms  824ms  0:00:03.824          3
    4  0:00:07.000  3     1.6s  1.53s  0:00:08.530          4  CRASH-LOOPING
    5  0:20:00.000  0    200ms  216ms  0:20:00.216          1

    patient: base=5s multiplier=2 cap=1m jitter=0 burst=3 window=5m
    #     crash at  n  backoff  delay   restart at  in window
    1  0:00:00.000  0       5s     5s  0:00:05.000          1  2 skipped
    2  0:00:07.000  1      10s    10s  0:00:17.000          2
    3  0:20:00.000  0       5s     5s  0:20:05.000          1

`n` is the number of consecutive failures before the crash, which goes back to 0 once the service has
stayed up for a whole window. `backoff` is the delay before jitter. A crash is *skipped* if the
service was already down. A report that doesn't fit on the terminal opens in your pager.

| Command | What it does |
|-|-|
| `policy NAME` | Defines or changes a policy, one question at a time |
| `policy NAME base=1s multiplier=2 cap=1m jitter=0 burst=5 window=5m` | The same in one line |
| `policies` | Lists the policies |
| `pick`, `pick NAME...` | Picks the policies to compare, from a menu or by name |
| `replay 0s 5s 1m30s` | Replays crashes at these times |
| `replay 2026-03-01T09:30:00Z 2026-03-01T09:30:12Z` | The same with RFC 3339 timestamps |
| `replay steady count=20 gap=10s` | Replays evenly spaced crashes |
| `replay random count=20 gap=10s` | Replays crashes whose gaps are from 0 to twice `gap` |
| `replay bursts count=20 gap=10s size=5 pause=10m` | Replays bursts of `size` crashes |
| `replay` | Replays the last crashes again |
| `seed`, `seed 42` | Shows or sets the seed, which starts at 1 |
| `help`, `quit` | |

Any `SETTING=VALUE` can be left out, and the values shown are the defaults. A time is written as
`250ms`, `1.5s` or `1h30m`, and a plain number is milliseconds. Commands can be piped in too, and then
the first mistake ends the run with exit code 1:

    printf 'policy web jitter=0.1\nreplay random count=50\n' | tmp/main

## What's proved

For every policy, seed and sorted list of crash times, in the timeline that's computed:
- A delay before jitter is exactly base × multiplier ^ n, rounded down to a millisecond, or the cap if
  that's less. It never shrinks as n grows.
- Jitter keeps a delay within its fraction, and never below zero.
- A restart is marked crash-looping if and only if the count in its trailing window is over the burst
  limit, and is the declaring one if and only if the restart before it wasn't over.
- Each crash either causes one restart or fell while the service was down, and no two downtimes overlap.

It's also proved that a command that's refused or canceled leaves the policies, the picks, the seed and
the last crashes as they were. The compiler checks that a replay reads no clock, outside randomness or
other input.

## What's only tested

Reading what you type, the generated patterns, the summary and the printed tables, the prompts, the
menu and the pager. So is that a seed repeats its timeline whatever it's compared with, and that jitter
uses its whole range. The proofs cover calls that return: arithmetic that would overflow is checked at
run time, and the tests try the largest values.
