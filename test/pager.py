#!/usr/bin/env -S python3 -B
# Runs the built program on a real terminal with a real pager. The simulated terminal doesn't send
# Ctrl-C to a child process, so only this can show what that key does.
import subprocess
import sys

from real_terminal import CTRL_C, PROGRAM, Shell

COMMANDS = [b"policy a base=1 jitter=1", b"replay random count=5000"]

piped = subprocess.run([PROGRAM], input=b"\n".join(COMMANDS), capture_output=True, check=True)
report = piped.stdout.partition(b"\n")[2]

# The process that waits prints the cue itself, since sh can lose a Ctrl-C just before an exec.
shell = Shell(TERM="xterm", PAGER="cat > paged; echo the pager waits > cue; exec tail -f cue")
shell.press(COMMANDS[0] + b"\r", b"a: base=1ms", b"backoff>")
shell.press(COMMANDS[1] + b"\r", b"the pager waits")
with open("paged", "rb") as paged:
    if paged.read() != report:
        sys.exit("the pager wasn't given the report")

# Ctrl-C ends the pager alone, and the shell goes on with its policy.
shell.press(CTRL_C, b"backoff>")
shell.press(b"policies\r", b"yes", b"backoff>")
if b"in window" in shell.screen:
    sys.exit("the report was printed after the user left the pager")

shell.leave()
