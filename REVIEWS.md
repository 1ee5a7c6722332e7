# Reviews

## 2027-01-07, at a6d86aa
Two small bugs, both in how a list of crashes gets in. I found none in the timelines.

### What I tried
- 6,000 random replays against a model written apart from the code, with jitter, ties, outages, `life`,
  `join` and `startup`. Every timeline row, downtime, back at and worst lag agreed.
- About 85 odd inputs: commas, units, zones, a leap second, 1000 years and the largest settings. None
  panicked.
- A million crashes, failed starts or outages, each in under 2 s and 750 MB, and 20,000 policies.
- On a real terminal: the questions, the menu, pastes, Ctrl-C, Ctrl-D, redirected streams, `TERM=dumb`,
  `less`, `more`, and pagers that fail or leave early.

### Bugs, worst first
1. **README.md's way to pipe in a file drops every crash after the file's first comment.**

       printf '0s # deploy\n5s\n9s\n12s\n30s\n1m\n90s\n2m\n' > crashes.txt
       { echo 'policy web'; printf 'replay '; tr '\r\n' '  ' < crashes.txt; } | tmp/main

   - Right: 8 crashes, 1m3s of downtime and `declared at 0:02:02.000`, or else a refusal. NOTES.md allows
     comments, and a column with comments is read whole when it's pasted at the prompt.
   - Seen: `1 crash`, 1s of downtime and crash-looping `never`, with no warning and exit code 0.
   - If the file begins with a comment, and the script has replayed another list before, it prints that
     earlier list's report again.

2. **A number with a comma is split in two if a setting or an outage follows it with no space.**

       policy a
       replay 0s 1m startup=1,500,life=2s

   - Right: a refusal. NOTES.md says that what could be one number is refused as the value of `life`,
     `join` or `startup`, and at an end of an outage. `life=2s,startup=1,500` is refused.
   - Seen: `3 crashes, startup=1ms`, with a crash at 500ms that was never listed.
   - Likewise `replay 0s..10m life=1,5s,startup=2s` gives `life=1ms` and an extra crash, and
     `replay 0s..1,5s,10s..20s` gives an extra crash. `replay 1,500ms,2,500ms` is read as 4 crashes.

### For the owner to decide
These follow README.md or NOTES.md, or could be wanted, but each could hurt a user.
1. **The service can be "back" without serving for a millisecond.** This is NOTES.md's open question. With
   `base=10s`, `replay 0s..4s 15s startup=5s` shows a lag of 11s, though nobody is served until 40s. With
   the crash at 14999ms, the lag is 35.999s.
2. **Some terminals don't mark a paste, and NOTES.md's rules for pastes don't hold there.** That includes
   `TERM=dumb`. A column after `replay 0s` replays one crash, and each later line is "not a command".
   After a refused `policy` line, the pasted `replay` still runs, with the old policies. Where the line
   editor runs, an unmarked line of 3,000 timestamps took 66 s to take in, against 0.1 s when marked.
3. **A plain number is milliseconds, even beside a unit.** `replay 1..5m` is an outage from 1ms, and not
   from 1m. Unix times in seconds are replayed 1000 times too close together.
4. **`startup=1m 30s` is a start-up of 1m and a crash at 30s,** though a policy's questions read `1m 30s`
   as one time.
5. **Ctrl-C while a replay is being computed loses every policy,** though anywhere else it only cancels.
   Ten policies on a million crashes take 9 s and 1.7 GB.

## 2027-01-07, at 18ef37e
Three small bugs, in how text gets in and out. Again I found none in the timelines. The code hasn't
changed since the review above, so its bugs and questions still stand.

### What I tried
- 1,500 random cases, each checked four ways, and all agreed: timestamps in mixed zones across 1970
  against plain times, the crashes that a policy met against a plain list (NOTES.md's rule 8), a pattern
  against its own times, and a fresh session against one with other policies, seeds and replays before.
- About 90 more odd values, such as signs, ISO lengths, fractions of large units and other scripts'
  digits. Also the slowest multiplier in a 1000-year outage (0.4 s), closed, full and UTF-16 streams, and
  the program piped into itself. None panicked.
- In tmux: marked pastes of up to 250,000 timestamps (4 s, none lost), control characters in a paste,
  recalling a paste, typing ahead, Ctrl-Z in a question, the menu and the pager, the menu's filter, a
  12×3 window, a piped script with a pager, and `| tee`. Also a terminal that hangs up.

### Bugs, worst first
1. **A long list that's pasted while a replay is being computed loses its end, with no warning.** Start
   `tmp/main > out` on a terminal that marks pastes, and type:

       policy a base=0
       policy b base=0
       policy c base=0
       replay steady count=1000000

   Before the prompt comes back, paste the line that `echo replay $(seq -f %gs 0 10 9990)` prints, and
   press Enter.
   - Right: `1,000 crashes`, as when it's pasted at the prompt, or else a refusal. With `TERM=dumb` it's
     refused, "since the terminal may have cut it".
   - Seen, 5 times in 5: a report on `700 crashes`, the last at 6990s. Only the line's first 4,095 bytes
     were replayed. It happens with `tmp/main | tee log` too.

2. **With `tmp/main | tee log`, the report on the screen is usually unreadable.** On a terminal, type
   `policy web base=0`, and then `replay 0s 5s 20s` a few times.
   - Right: the table that `log` gets, which is intact.
   - Seen, in 23 of 30 replays of 3 to 300 crashes: each line starts in the column where the one before
     ended, so the rows wrap and no figure is under its heading.

3. **A number with a comma is split in two if it has a plus sign.**

       policy a
       replay +0s +1,5s +12,25s

   - Right: a refusal. `+1.5s` is read as a time, and NOTES.md says that what could be one number, such
     as `1,5s`, is refused.
   - Seen: `5 crashes`, at 0s, 1ms, 12ms, 5s and 25s.
   - Likewise `replay 0s 1m startup=+1,500` gives `3 crashes, startup=1ms`, and
     `replay 0s..10m life=+1,5s` gives `life=1ms` and an extra crash.

### For the owner to decide
1. **A paste that arrives while a replay is being computed isn't marked, on any terminal.** So NOTES.md's
   rules for pastes don't hold then: a column replays only its first crash, and a `replay` still runs
   after a refused `policy` line. If the report opens in the pager, `less` takes the paste as its keys.
2. **A plus sign is ignored.** `replay 10m..+15m` is an outage that ends at 15m, though it reads as one
   that lasts 15m.
3. **A decimal comma with no unit parts two words.** `replay 0s 1m startup=0,500` has no start-up and an
   extra crash at 500ms, and `startup=1,5` is 1ms and a crash at 5ms. Among a pattern's settings, a number
   with a comma is refused.
