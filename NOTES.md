# Notes

## Rules that must always hold
1. A delay before jitter is exactly base × multiplier ^ consecutive failures, rounded down to a whole
   millisecond and never above the cap, however long the failures go on.
2. Jitter never moves a delay by more than the stated fraction, and never below zero.
3. My service is marked crash-looping at exactly the restart that takes the count in the trailing
   window over the burst limit, and never before.
4. Every crash that I list is joined, is skipped or causes one restart. Every moment of an outage
   counts as downtime, and no moment counts twice.
5. The same seed and inputs always give me the same timeline, whichever policies it's compared with
   and whatever I ran before.
6. A command that's refused or canceled changes nothing that I've set up.
7. During an outage my service is never up for longer than `life` at a stretch. It crashes only at a
   listed crash, at an outage's start, or `life` after a failed start.
8. Replaying the crashes that a policy met, skipped ones included, as a plain list with the same seed
   gives it the same restarts, delays and marks. That's promised only for times that a list can hold.
9. A start-up time never changes my restarts, delays or marks.
10. With everything else the same, a longer start-up never shows me less downtime or less lag.
11. A comma inside a number never gives me a crash that I didn't list.
12. A list that I give on one line is replayed whole, or refused. The one exception is a line that the
    terminal cut at 4,095 bytes, if I hide the cut by erasing from its end before the shell has it.

## Other rules
These are the ones that neither SPEC.md nor README.md gives.

### Restarts
- The supervisor never gives up. It marks a crash-looping service, and keeps restarting it.
- A skipped crash doesn't move the later ones. A crash at the very millisecond of a restart finds the
  service up, and so isn't skipped.
- Both `life` and the window that ends a run of failures count from the restart, even for a failed start
  or during a start-up.
- A restart that's exactly one window old has left the window.
- A service is declared anew by each restart that takes the count over the limit, even if the count only
  fell back since the restart before. It's "still looping" if it would be over without this restart.
- Jitter is applied after the cap, so a jittered delay can be above the cap. A base above the cap is
  allowed, and every delay before jitter is then the cap.

### Values
- A time is a whole number of milliseconds, up to 1000 years, and a window is at least 1ms. One with a
  fraction of a millisecond is refused, though digits past the nanosecond aren't read, so
  `0.30000000000000004s` is 300ms. That goes for an outage's ends and for settings too.
- Timestamps are shown in UTC, and a fraction of a millisecond in one is dropped.
- A multiplier is at least 1 and a jitter fraction is from 0 to 1, each with up to three decimal places.
- A generated pattern has at most 1,000,000 crashes, since its report is held in memory.

### Lists and outages
- Crash times can be in any order, and can repeat. One list can't mix times and timestamps, or have only
  settings.
- An outage with three dots is refused, since `0...5s` would end at half a second.
- An outage's FROM is never part of a run that `join` finds, and isn't counted among the crashes in a
  report's first line. The outages that `join` finds are merged with those that are listed.
- The limit on failed starts is for all of a policy's outages together. The first picked policy that's
  over it is named.
- A replay goes through even if a failed start crashes, or a start-up ends, after 1000 years.
- A replay with no outage shows nothing about outages, even if it has `life` or `join`.

### The shell
- Outside a list, a comma parts words too, but what looks like one number, such as `1,000` or `1,5s`, is
  refused. `pick 1,2` is two names.
- A word that begins with `#` starts a comment.
- In a paste that the terminal marks, a line that doesn't begin with a command continues the one before,
  and a mistake drops the rest of the paste.
- Changing a policy keeps the settings that aren't given.
- Piped commands are never prompted: `policy NAME` takes the defaults, and `pick` needs names.
- If the pager fails, the report is printed instead.
- No command reads a file, and nothing is saved when the shell ends.
