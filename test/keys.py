#!/usr/bin/env -S python3 -B
# Where the line editor can't run, it's the terminal that handles Ctrl-C and Ctrl-D. The simulated
# one doesn't, so this runs the built program on a real one.
from real_terminal import CTRL_C, CTRL_D, Shell

for key in [CTRL_D, CTRL_C]:
    shell = Shell(TERM="dumb")
    shell.press(b"policy web base=3s\r", b"web: base=3s", b"backoff>")
    shell.press(b"policy new\r", b"Base delay [1s]:")
    shell.press(key, b"canceled", b"backoff>")
    shell.press(b"policies\r", b"web     3s", b"backoff>")
    shell.leave()
