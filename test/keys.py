#!/usr/bin/env -S python3 -B
# Where the line editor can't run, it's the terminal that handles Ctrl-C and Ctrl-D. The simulated
# one doesn't, so this runs the built program on a real one, with the editor and without.
from real_terminal import CTRL_C, CTRL_D, Shell

QUESTIONS = [b"Base delay", b"Multiplier", b"Cap", b"Jitter", b"Burst limit", b"Window length"]


def expect_unchanged(shell):
    row = b"web     3s    2           1m   0       5      5m      yes"
    shell.press(b"policies\r", row, b"backoff>")
    shell.press(b"seed\r", b"\nseed 7", b"backoff>")


for term in ["dumb", "xterm"]:
    shell = Shell(TERM=term)
    shell.press(b"seed 7\r", b"\nseed 7", b"backoff>")
    shell.press(b"policy web base=3s\r", b"web: base=3s", b"backoff>")

    # Backing out of any question, by either key, leaves a shell with all that was set up.
    for key in [CTRL_D, CTRL_C]:
        for answered in range(len(QUESTIONS)):
            shell.press(b"policy web\r", QUESTIONS[0], b"]: ")
            for question in QUESTIONS[1 : answered + 1]:
                shell.press(b"1\r", question, b"]: ")
            shell.press(key, b"canceled", b"backoff>")
            expect_unchanged(shell)

    # At the shell's own prompt, Ctrl-C discards the line, and Ctrl-D leaves.
    shell.press(b"seed 8", b"8")
    shell.press(CTRL_C, b"\n", b"backoff>")
    expect_unchanged(shell)
    shell.leave(CTRL_D)
