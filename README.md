# backoff

Before you change how a supervisor restarts a flaky service, `backoff` shows you what the new policy would
do to the service's crash history. You define one or more policies in its shell, and replay a list of
crash times or a generated pattern. It prints each restart's delay and time, when the service was declared
crash-looping, and how long it was down.

## A first replay

Build the program with `stet build`. This command then compares two policies on five crashes:

    tmp/main <<'END'
    policy eager base=200ms jitter=0.2 burst=3
    policy patient base=5s burst=3
    replay 0s 1s 3s 7s 20m
    END

It prints each policy's settings, a summary, and a timeline for each policy:

    eager: base=200ms multiplier=2 cap=1m jitter=0.2 burst=3 window=5m
    patient: base=5s multiplier=2 cap=1m jitter=0 burst=3 window=5m
    5 crashes, seed 1

    policy   restarts  skipped  downtime  crash-looping
    eager           5        0    3.189s  declared at 0:00:08.530
    patient         3        2       20s  never

    eager: base=200ms multiplier=2 cap=1m jitter=0.2 burst=3 window=5m
    #     crash at  n  backoff  delay   restart at  in window
    1  0:00:00.000  0    200ms  216ms  0:00:00.216          1
    2  0:00:01.000  1    400ms  403ms  0:00:01.403          2
    3  0:00:03.000  2    800ms  824ms  0:00:03.824          3
    4  0:00:07.000  3     1.6s  1.53s  0:00:08.530          4  CRASH-LOOPING
    5  0:20:00.000  0    200ms  216ms  0:20:00.216          1

    patient: base=5s multiplier=2 cap=1m jitter=0 burst=3 window=5m
    #     crash at  n  backoff  delay   restart at  in window
    1  0:00:00.000  0       5s     5s  0:00:05.000          1  2 skipped
    2  0:00:07.000  1      10s    10s  0:00:17.000          2
    3  0:20:00.000  0       5s     5s  0:20:05.000          1

The eager policy has less downtime, but its fourth restart in five minutes is over its burst limit of 3.

`n` is the number of consecutive failures before the crash, which goes back to 0 once the service has
stayed up for a whole window. `backoff` is the delay before jitter. A crash is *skipped* if the
service was already down. `CRASH-LOOPING` marks each restart that takes the count in the window over
the burst limit, and `still looping` one that finds it over already.

To type the same commands at a prompt, start `tmp/main` by itself. A report that doesn't fit on the
terminal opens in your pager.

## What you can rely on

These four promises are proved, for every policy, seed and history:
1. A delay before jitter is exactly base × multiplier ^ n, rounded down to a millisecond, or the cap if
   that's less. Computing it never overflows.
2. Jitter keeps a delay within its fraction, and never below zero.
3. The service is first declared crash-looping at exactly the restart that takes the count in its trailing
   window over the burst limit, and never if there's none.
4. The same seed and inputs always give the same timeline. A report depends only on the picked policies,
   the list or pattern with its settings, and the seed.

The proofs are about the timeline that's computed. Reading what you type, printing the report and using
the terminal are for the most part only tested. [The full lists](#whats-proved-and-whats-tested) are below.

## Commands

| Command | What it does |
|-|-|
| `policy NAME` | Defines or changes a policy, one question at a time |
| `policy NAME base=1s multiplier=2 cap=1m jitter=0 burst=5 window=5m` | The same in one line |
| `policies` | Lists the policies |
| `pick`, `pick NAME...` | Picks the policies to compare, from a menu or by name |
| `replay 0s 5s 1m30s` | Replays crashes at these times |
| `replay 2026-03-01T09:30:00Z 2026-03-01T09:30:12Z` | The same with RFC 3339 timestamps |
| `replay 0s..10m 25m life=1s` | Replays outages, among any crashes |
| `replay 0s 3s 7s 25m join=5s` | Finds outages in a recorded history, and replays them |
| `replay steady count=20 gap=10s` | Replays evenly spaced crashes |
| `replay random count=20 gap=10s` | Replays crashes whose gaps are from 0 to twice `gap` |
| `replay bursts count=20 gap=10s size=5 pause=10m` | Replays bursts of `size` crashes |
| `replay 0s 10m startup=0`, `replay steady startup=0` | Counts the time that the service takes to start up |
| `replay` | Replays the last crashes, outages and settings again |
| `seed`, `seed 42` | Shows or sets the seed, which starts at 1 |
| `help` | Explains the commands |
| `quit` | Leaves the shell |

Any `SETTING=VALUE` can be left out, and the values shown are the defaults, except that nothing is
joined without `join`. A time is written as `250ms`, `1.5s` or `1h30m`, and a plain number is
milliseconds. Ctrl-C while a replay is being computed ends the shell, and the policies are lost.

Spaces or commas part a list's entries. But in a list, settings included, a comma with a digit directly
on each side is refused, unless it directly follows a whole timestamp, zone and all. So write `1500` for
`1,500`, and `0, 1000, 5000` or `0s,1s,5s` for `0,1000,5000`.

## Outages

In an outage, such as when a dependency is away, the service dies after each start. So when it crashes
depends on the policy, which a list of fixed times can't show. Write an outage as `FROM..TO`:

    policy patient base=4s burst=3 window=1m
    replay 0s..14s 5m life=2s

The replay prints:

    1 crash, 1 outage, life=2s, seed 1

    policy   restarts  skipped  downtime  worst lag  crash-looping
    patient         3        0       18s         0s  never

    patient: base=4s multiplier=2 cap=1m jitter=0 burst=3 window=1m
    outage         from           to  failed starts      back at  lag
         1  0:00:00.000  0:00:14.000              1  0:00:14.000   0s

    #     crash at  n  backoff  delay   restart at  in window
    1  0:00:00.000  0       4s     4s  0:00:04.000          1  failed start
    2  0:00:06.000  1       8s     8s  0:00:14.000          2
    3  0:05:00.000  0       4s     4s  0:05:04.000          1

- An outage includes FROM but not TO. Each is a time or a timestamp, and FROM must be before TO. Outages
  that overlap or touch become one.
- TO can't begin with a plus sign, since it isn't a length. If TO has a unit, FROM needs one too, unless
  it's 0. So `10m..+15m` and `10..15m` are refused, but `0..5s`, `9000..12000` and `1s..5000` aren't.
- FROM acts as a listed crash, and is skipped if the service is down.
- A restart in an outage is a *failed start*. It crashes `life` later, even if the outage is over by
  then. If a listed crash comes sooner, or at that moment, only the listed one happens. The supervisor
  can't tell these crashes from others, so n, delays, jitter and marks follow the same rules.
- A failed start serves nobody, so its time until it crashes counts as downtime, along with the delays.
- The service is *back at* the first moment, at or after TO, when it begins to serve. With no `startup`,
  that's the first restart from TO on that isn't a failed start. The *lag* is from TO until then, and the
  summary has the worst one.
- If a policy would make over 1,000,000 failed starts, the replay is refused, and that policy is named.

A list takes two settings for outages. Each may stand anywhere in it, once, and patterns take neither. A
bare `replay` repeats them, and a new list starts from the defaults.
- `life=TIME` is how long a start lasts in an outage: 1s by default, and at least 1ms.
- `join=TIME` replaces each run of listed crashes, each at most TIME after the one before, by an outage
  from its first to its last. A run that's all at one instant stays as it is. The report's first line
  says how many crashes were joined, as in `5 crashes (3 joined), 2 outages, life=2s, seed 1`.

`join` can only estimate when an outage ended. A history shows the last crash, and not when the cause
went away, which may have been any time up to the next start. If you know when, write `FROM..TO`.

## Starting up

A service may need a while after each restart before it serves anyone. Give that as `startup=TIME`:

    policy eager base=100ms
    policy patient base=5s
    replay 0s 10m 20m startup=20s

The report begins:

    3 crashes, startup=20s, seed 1

    policy   restarts  skipped  downtime  crash-looping
    eager           3        0    1m0.3s  never
    patient         3        0     1m15s  never

Without `startup`, those downtimes would be 300ms and 15s.

- It may stand anywhere in a list, or among a pattern's settings, once. A bare `replay` repeats it, and
  a new list or pattern starts from 0. At 0 the first line leaves it out.
- Time spent starting up counts as downtime, and after an outage the service is only back once a
  start-up has run to its end.
- A crash cuts a start-up short, and only the time until then counts. One at the very millisecond when
  a start-up ends finds the service back, unless an outage begins then.
- A failed start never serves, so it's down until it crashes, however short `startup` is.
- The supervisor knows nothing of it. A crash during a start-up causes a restart like any other, and each
  timeline's table, and the summary's restarts, skipped and crash-looping, are as they'd be without it.

## Piping commands in

When commands are piped in, the first mistake ends the run with exit code 1. A script can be as short as
this:

    printf 'policy web jitter=0.1\nreplay random count=50\n' | tmp/main

Piped times have to be on the `replay` line. If a file has a column of them, put it there like this,
which takes out each line's comment before it joins the lines:

    { echo 'policy web'; printf 'replay '; tr '\r' '\n' < crashes.txt | cut -d '#' -f 1 | tr '\n' ' '; } | tmp/main

## Limits at a terminal

### Pasting

You can paste several commands at the prompt, or a column of times after `replay`, however long. But a
paste that comes before the prompt, or that the terminal doesn't mark, is taken line by line, like typing.

Unless the line editor is reading, a terminal keeps only the first 4,095 bytes of a line. So a line of
4,095 bytes or more is refused, since it may have been cut, in these two cases:
- That much of it came before the prompt, as during a replay. Paste it again at the prompt.
- There's no line editor, as with `TERM=dumb` or while the output goes to a pipe. Pipe the command in.

Don't erase from the end of such a line before the shell has it, since that hides the cut.

If a report opens in the pager, the lines that you entered before then are kept for the shell. A line
that has no Enter yet is lost, and what you type from then on goes to the pager.

### Piping the output

If you start the shell on a terminal with its output going to a pipe, as in `tmp/main | tee log`, commands
are read with no line editor, which would garble the report. That has these costs:
- There are no arrow keys or history, a paste is taken line by line, and a long line is refused as above.
- The prompt has a line of its own. It comes a moment after the report, or among its lines if the program
  that prints them is slow.
- Ctrl-C at the prompt reaches `tee` too, and the shell ends when it next prints. Discard a line with
  Ctrl-U, or use `tee -i`.

A policy's questions and the menu work as usual, so open them once the last report is on the screen. With
the output going to a file, as in `tmp/main > log`, the line editor stays.

## What's proved and what's tested

`stet prove` checks the proofs, and `stet test --scripts` runs the tests. The scripts that use a
real terminal need Linux and Python 3.11.

### What's proved besides the four promises

These hold in the timeline that's computed, for every policy, seed, start-up time and history of crashes
and outages:
- A delay before jitter never shrinks as n grows.
- A restart is marked exactly when the count in its trailing window is over the burst limit. The mark is
  `CRASH-LOOPING` if this restart took the count over, and otherwise `still looping`.
- Each listed crash that wasn't joined, and each outage's start, is counted once. It causes one restart,
  or is skipped because the service was waiting for one.
- The failed starts are exactly the restarts in an outage. Each crashes `life` later, unless a listed
  crash or an outage's start comes first, and there's no other kind of crash.
- Every moment of an outage is downtime, and no moment counts twice. The downtime is the sum of the
  delays, the failed starts' times and the other restarts' start-ups. It's never more than the time from
  the first crash to the end of the last start-up.
- A restart that isn't a failed start spends `startup` starting up, or until the next crash if that's
  sooner.
- Each outage's failed starts, back at and lag are as described above, and the worst lag is the longest.
  The service is never back during an outage, and a lag is never less than `startup`.
- A start-up time never changes the restarts, their delays or their marks, or whether there are too many
  failed starts.
- With everything else the same, a longer start-up never gives less downtime, less lag for any outage or
  a smaller worst lag.
- A timeline has at most 1,000,000 failed starts, and a history with no outage is never refused. That one
  with outages goes through whenever it's within that limit is only tested.
- Computing a timeline always ends, and never overflows. It could still run out of memory or stack.

These hold for the crashes that go in, once your line has been split into words and each has been read:
- Every crash in an accepted list is either kept or joined. If none is joined, as with no `join`, they're
  sorted with none lost, repeated or moved.
- Merging outages adds no moment and loses none, and leaves no two that overlap or touch.
- `join` removes exactly the crashes that have another within its time, at a different instant. It adds
  to the outages exactly the moments between two crashes that are that close.
- A pattern has `count` crashes from time zero, and each gap is one that its shape allows. It's never
  refused if it would fit in 1000 years with every gap at its longest.

These hold for the report:
- Each policy in a report gets the tables of its own outages and timeline, whichever others are there.
- Each restart gets one row, with its crash time, n, backoff, delay, restart time and count under the
  right headings. So does each outage, with its ends, failed starts, back at and lag.
- Making a report reads no clock, outside randomness or other input, which the compiler checks.

These hold for the session:
- Defining a policy changes no other, and picks it if it's new. Picking takes exactly the names given,
  and is refused only if there are none or one is unknown. Exactly the picked policies are compared,
  once each.
- A command that's refused or canceled leaves the policies, the picks, the seed and the last crashes as
  they were. That the shell then goes on is only tested.

### What's checked at run time

The proofs cover calls that return. Outside the computing of a timeline, an overflow or a value out of
its range would stop the program, and the tests try the largest values.

### What's only tested

- Splitting a line into words, reading each value, the prompts and the menu are only tested.
- Tests show that a good command is carried out, and a good list is accepted.
- They show that a comma inside a number, an outage that could be misread and a line that may have been
  cut are refused, and that the command above for piping in a file replays all of its times.
- They show that the report is made from the policies that you picked, and the crashes, outages and
  settings that you typed, including `startup`, and that `startup` moves no listed or generated crash.
- They show that the seed reaches the jitter and the random gaps, that each uses its whole range, and that
  one doesn't echo the other.
- They show that the crashes which a policy met in outages, replayed as a plain list with the same seed,
  give it the same restarts, delays and marks. That's promised only for times that a list can hold.
- Printing the report is only tested: its first line, the summary, the row numbers, the remarks such as
  CRASH-LOOPING, writing each value as text and laying out the rows. Generated reports are read back and
  compared with their timelines, and the first example above is compared in full.
- Tests show that the report is readable on the screen through `tee`.
- They show when the pager opens, that it's given the whole report, and what happens when it fails or you
  leave it.

## Finding your way in the code

A command passes through these modules in `src/`:
1. `dialog` and `keyboard` read a line, `words` splits it, and `shell` runs the command on the `session`.
2. For a replay, `source` reads a `crash_list` or a `pattern`, and either gives a `history`.
3. `simulation` makes a `timeline` for each policy, and has the main claims. It gets the restarts from
   `schedule`, the marks from `crash_loop`, and the rest from `startup` and `recovery`.
4. `report` lays the timelines out, and `dialog` prints or pages them.

A module's tests are beside it. The tests in `src/end_to_end/` run the whole program on a simulated
machine, with a file for each subject, and the scripts in `test/` run the built program.
