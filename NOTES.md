# Notes

## Open questions about the spec
1. **Does a crash count among its own "consecutive failures"?** Here it doesn't. The exponent is the
   number of failures in a row before it, so the first restart waits the base delay. If it counted,
   each delay below the cap would be longer by the multiplier.
2. **What ends a run of consecutive failures?** A policy has no setting for that. Here the count goes
   back to zero once the service has stayed up for a whole window.
3. **Does the supervisor give up on a crash-looping service?** Here it marks the service and keeps
   restarting it, so "how long it stayed down" is the sum of the delays. A supervisor that gives up
   would leave it down from the first mark on.
4. **What of a recorded crash that falls while the simulated service is down?** A stopped service
   can't crash, so here it causes no restart, and is reported as skipped. Later crashes keep their
   recorded times. So a slow policy skips more crashes, and is less likely to be marked. The
   alternative is to replay the gaps between crashes as time spent up.
5. **Should Ctrl-C cancel just a replay that's being computed?** Here it ends the shell, and the
   policies are lost. A million crashes take about a second for each policy. The alternative is to
   return to the prompt, which needs the replay to be computed in steps.
6. **Should a file of crash times be accepted?** Here piped times have to be on the `replay` line, and
   a column of them is a mistake, though it works in a paste. The alternative is `replay FILE`.
7. **Should a time with digits past the nanosecond be refused?** Here they aren't read, so
   `0.30000000000000004s` is 300ms, though `0.3004s` is refused. Refusing it needs a parser of our own.

## Rules that must always hold
1. A delay before jitter is exactly base × multiplier ^ consecutive failures, rounded down to a whole
   millisecond and never above the cap, however long the failures go on.
2. Jitter never moves a delay by more than the stated fraction, and never below zero.
3. My service is marked crash-looping at exactly the restart that takes the count in the trailing
   window over the burst limit, and never before.
4. Every crash that I give is accounted for: it causes one restart, or it fell while the service was
   already down. No moment of downtime is counted twice.
5. The same seed and inputs always give me the same timeline, whichever policies it's compared with
   and whatever I ran before.
6. A command that's refused or canceled changes nothing that I've set up.

## Other rules
- A restart that's exactly one window old has left the window.
- A crash at the very millisecond of a restart finds the service up, and so counts.
- A service is declared anew by each restart that takes the count over the limit, even if the count only
  fell back since the restart before. It's "still looping" if it would be over without this restart.
- Jitter is applied after the cap, so a jittered delay can be above the cap.
- A base above the cap is allowed, and every delay is then the cap.
- A time is a whole number of milliseconds, up to 1000 years, and a window is at least 1ms. One with a
  fraction of a millisecond is refused, though digits past the nanosecond aren't read.
- A multiplier is at least 1 and a jitter fraction is from 0 to 1, each with up to three decimal places.
- A generated pattern starts at time zero, and has at most 1,000,000 crashes, since its report is held
  in memory.
- Crash times can be in any order, and can repeat. One list can't mix times and timestamps.
- Timestamps are shown in UTC, and a fraction of a millisecond in one is dropped.
- A comma parts words as a space does, but what could be one number, such as `1,000`, `100,200,300` or
  `1,5s`, is refused.
- A word that begins with `#` starts a comment.
- In pasted text, a line that doesn't begin with a command continues the one before. A mistake drops
  the rest of the paste.
- A new policy is picked at once. Changing a policy keeps the settings that aren't given.
- On a terminal that can't run the line editor, such as `TERM=dumb`, a line of 4,095 bytes or more is
  refused, since the terminal may have cut it.
- Piped commands are never prompted: `policy NAME` takes the defaults, and `pick` needs names.
- If the pager fails, the report is printed instead.
- Nothing is saved when the shell ends.
