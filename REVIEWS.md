# Reviews

## 2027-01-07, at a6d86aa
Two small bugs, both in how a list of crashes gets in. I found none in the timelines.

### What I tried
- 6,000 random replays against a model written apart from the code, with jitter, ties, outages, `life`,
  `join` and `startup`. Every timeline row, downtime, back at and worst lag agreed.
- About 85 odd inputs: commas, units, zones, a leap second, 1000 years and the largest settings. None
  panicked.
- A million crashes, failed starts or outages, each in under 2 s and 750 MB, and 20,000 policies.
- On a real terminal: the questions, the menu, pastes, Ctrl-C, Ctrl-D, redirected streams, `TERM=dumb`,
  `less`, `more`, and pagers that fail or leave early.

### Bugs, worst first
1. **README.md's way to pipe in a file drops every crash after the file's first comment.**

       printf '0s # deploy\n5s\n9s\n12s\n30s\n1m\n90s\n2m\n' > crashes.txt
       { echo 'policy web'; printf 'replay '; tr '\r\n' '  ' < crashes.txt; } | tmp/main

   - Right: 8 crashes, 1m3s of downtime and `declared at 0:02:02.000`, or else a refusal. NOTES.md allows
     comments, and a column with comments is read whole when it's pasted at the prompt.
   - Seen: `1 crash`, 1s of downtime and crash-looping `never`, with no warning and exit code 0.
   - If the file begins with a comment, and the script has replayed another list before, it prints that
     earlier list's report again.

2. **A number with a comma is split in two if a setting or an outage follows it with no space.**

       policy a
       replay 0s 1m startup=1,500,life=2s

   - Right: a refusal. NOTES.md says that what could be one number is refused as the value of `life`,
     `join` or `startup`, and at an end of an outage. `life=2s,startup=1,500` is refused.
   - Seen: `3 crashes, startup=1ms`, with a crash at 500ms that was never listed.
   - Likewise `replay 0s..10m life=1,5s,startup=2s` gives `life=1ms` and an extra crash, and
     `replay 0s..1,5s,10s..20s` gives an extra crash. `replay 1,500ms,2,500ms` is read as 4 crashes.

### For the owner to decide
These follow README.md or NOTES.md, or could be wanted, but each could hurt a user.
1. **The service can be "back" without serving for a millisecond.** This is NOTES.md's open question. With
   `base=10s`, `replay 0s..4s 15s startup=5s` shows a lag of 11s, though nobody is served until 40s. With
   the crash at 14999ms, the lag is 35.999s.
2. **Some terminals don't mark a paste, and NOTES.md's rules for pastes don't hold there.** That includes
   `TERM=dumb`. A column after `replay 0s` replays one crash, and each later line is "not a command".
   After a refused `policy` line, the pasted `replay` still runs, with the old policies. Where the line
   editor runs, an unmarked line of 3,000 timestamps took 66 s to take in, against 0.1 s when marked.
3. **A plain number is milliseconds, even beside a unit.** `replay 1..5m` is an outage from 1ms, and not
   from 1m. Unix times in seconds are replayed 1000 times too close together.
4. **`startup=1m 30s` is a start-up of 1m and a crash at 30s,** though a policy's questions read `1m 30s`
   as one time.
5. **Ctrl-C while a replay is being computed loses every policy,** though anywhere else it only cancels.
   Ten policies on a million crashes take 9 s and 1.7 GB.
