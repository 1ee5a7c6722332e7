# Notes

## Rules that must always hold
1. A delay before jitter is exactly base × multiplier ^ consecutive failures, rounded down to a whole
   millisecond and never above the cap, however long the failures go on.
2. Jitter never moves a delay by more than the stated fraction, and never below zero.
3. My service is marked crash-looping at exactly the restart that takes the count in the trailing
   window over the burst limit, and never before.
4. Every crash that I list is joined, is skipped or causes one restart. Every moment of an outage
   counts as downtime, and no moment counts twice.
5. The same seed and inputs always give me the same timeline, whichever policies it's compared with
   and whatever I ran before.
6. A command that's refused or canceled changes nothing that I've set up.
7. During an outage my service is never up for longer than `life` at a stretch. It crashes only at a
   listed crash, at an outage's start, or `life` after a failed start.
8. Replaying the crashes that a policy met, skipped ones included, as a plain list with the same seed
   gives it the same restarts, delays and marks. That's promised only for times that a list can hold.
9. A start-up time never changes my restarts, delays or marks.
10. With everything else the same, a longer start-up never shows me less downtime or less lag.
11. A comma inside a number never gives me a crash that I didn't list.
12. A list that I give on one line is replayed whole, or refused. The one exception is a line that the
    terminal cut at 4,095 bytes, if I hide the cut by erasing from its end before the shell has it.

## Other rules
- A crash doesn't count among its own consecutive failures, so the first restart waits the base delay.
- A run of consecutive failures ends once the service has stayed up for a whole window. The supervisor
  can't tell a failed start from another, so one that lasts a whole window ends the run too.
- The supervisor never gives up. It marks a crash-looping service, and keeps restarting it.
- A listed crash that falls while the service is down causes no restart, and is reported as skipped.
  Later crashes keep their listed times.
- A restart that's exactly one window old has left the window.
- A crash at the very millisecond of a restart finds the service up, and so counts.
- A service is declared anew by each restart that takes the count over the limit, even if the count only
  fell back since the restart before. It's "still looping" if it would be over without this restart.
- Jitter is applied after the cap, so a jittered delay can be above the cap.
- A base above the cap is allowed, and every delay is then the cap.
- A time is a whole number of milliseconds, up to 1000 years, and a window is at least 1ms. One with a
  fraction of a millisecond is refused, though digits past the nanosecond aren't read, so
  `0.30000000000000004s` is 300ms.
- A multiplier is at least 1 and a jitter fraction is from 0 to 1, each with up to three decimal places.
- A generated pattern starts at time zero, and has at most 1,000,000 crashes, since its report is held
  in memory.
- Crash times can be in any order, and can repeat. One list can't mix times and timestamps.
- Timestamps are shown in UTC, and a fraction of a millisecond in one is dropped.
- A comma parts words as a space does. README.md says when one is refused in a list. Elsewhere, what
  looks like one number, such as `1,000` or `1,5s`, is refused, but `pick 1,2` is two names.
- A word that begins with `#` starts a comment.
- In a paste that the terminal marks, a line that doesn't begin with a command continues the one before,
  and a mistake drops the rest of the paste.
- A new policy is picked at once. Changing a policy keeps the settings that aren't given.
- Piped commands are never prompted: `policy NAME` takes the defaults, and `pick` needs names.
- Piped crash times have to be on the `replay` line. A column of them is a mistake, and no command
  reads a file.
- Ctrl-C while a replay is being computed ends the shell.
- If the pager fails, the report is printed instead.
- Nothing is saved when the shell ends.

### Outages
- An outage `FROM..TO` includes FROM but not TO, and FROM must be before TO. Three dots are refused, since
  `0...5s` would end at half a second, and so are the plus sign and the missing unit that README.md gives.
  Otherwise each end is read or refused as a crash time is.
- `life` is 1s by default, and at least 1ms. `life` and `join` may each stand anywhere in a list, once.
  Settings alone are refused, and patterns take neither. A bare `replay` repeats them, and a new list
  starts from the defaults.
- `join` replaces each run of listed crashes, each at most that long after the one before, by an outage
  from its first to its last. A run that's all at one instant stays, and an outage's FROM is never part
  of a run. Then outages that overlap or touch become one.
- An outage's FROM acts as a listed crash: it can be skipped, and can cut a failed start short. It isn't
  counted among the crashes in a report's first line.
- A restart in an outage is a failed start. It crashes `life` later, even if the outage is over. If a
  listed crash comes sooner, or at that moment, only the listed one happens.
- Downtime is the delays, the time from each failed start to its crash, and the time that the other
  restarts spend starting up.
- After an outage, the service is back at the first moment, at or after TO, when it begins to serve.
  The lag is from TO until then.
- A replay goes through even if a failed start crashes, or a start-up ends, after 1000 years.
- A replay is refused if a picked policy would make over 1,000,000 failed starts, in all its outages
  together. The first such policy is named.
- A replay with no outage shows nothing about outages, even if it has `life` or `join`.

### Starting up
- `startup` is how long after a restart the service begins to serve. It's 0 by default, and may be 0. Its
  value is otherwise read or refused as `life`'s is.
- It may stand anywhere in a list, or among a pattern's settings, once. A bare `replay` repeats it, and
  a new list or pattern starts from 0.
- The first line gives it just before the seed, unless it's 0.
- The supervisor knows nothing of it. So a crash during a start-up isn't skipped, and both `life` and the
  window that ends a run of failures count from the restart.
- A crash during a start-up ends it. Only the time until that crash counts, and the service isn't back.
- A crash at the very millisecond when a start-up ends finds the service back, unless an outage begins
  then.
- A failed start never serves, even if it outlasts both `startup` and the outage.
