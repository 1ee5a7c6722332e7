#!/usr/bin/env python3
# Runs the built program on a real terminal with a real pager. The simulated terminal doesn't send
# Ctrl-C to a child process, so only this can show what that key does.
import os
import pty
import signal
import subprocess
import sys
import termios

PROGRAM = os.environ["PROGRAM"]
COMMANDS = [b"policy a base=1 jitter=1", b"replay random count=5000"]

signal.alarm(60)  # A hang fails the test.
piped = subprocess.run([PROGRAM], input=b"\n".join(COMMANDS), capture_output=True, check=True)
report = piped.stdout.partition(b"\n")[2]

pid, terminal = pty.fork()
if pid == 0:
    termios.tcsetwinsize(0, (24, 80))
    pager = "cat > paged; echo the pager waits; exec sleep 60"
    os.execve(PROGRAM, [PROGRAM], {**os.environ, "TERM": "xterm", "PAGER": pager})

screen = b""


def press(keys, *expected):
    """Types the keys, and waits for each of the texts in turn."""
    global screen
    seen = len(screen)
    os.write(terminal, keys)
    for text in expected:
        while text not in screen[seen:]:
            screen += os.read(terminal, 65536)
        seen = screen.index(text, seen) + len(text)


press(b"", b"backoff>")
press(COMMANDS[0] + b"\r", b"a: base=1ms", b"backoff>")
press(COMMANDS[1] + b"\r", b"the pager waits")
with open("paged", "rb") as paged:
    if paged.read() != report:
        sys.exit("the pager wasn't given the report")

# Ctrl-C ends the pager alone, and the shell goes on with its policy.
press(b"\x03", b"backoff>")
press(b"policies\r", b"yes", b"backoff>")
if b"in window" in screen:
    sys.exit("the report was printed after the user left the pager")

os.write(terminal, b"quit\r")
sys.exit(os.waitstatus_to_exitcode(os.waitpid(pid, 0)[1]))
