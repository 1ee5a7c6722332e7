#!/usr/bin/env -S python3 -B
# In `backoff | tee log`, it's tee that prints the report, and it may do so after the shell has
# gone on to its next prompt. The screen still has to show each line as the log has it.
import subprocess
from pathlib import Path

from real_terminal import CTRL_C, PROGRAM, Shell, marked_paste

POLICY = b"policy web base=0"


def expect_readable(pipeline, replays):
    shell = Shell(pipeline, TERM="xterm")
    shell.press(POLICY + b"\r", b"window=5m", b"\n")
    for replay in replays:
        piped = subprocess.run([PROGRAM], input=POLICY + b"\n" + replay, capture_output=True)
        shell.press(replay + b"\r", piped.stdout.splitlines()[-1], b"\n")

    shell.leave()

    # A line begins at the left edge only after CR LF. Prompts and typing may come between lines.
    on_screen = iter(shell.screen.split(b"\r\n"))
    for line in Path("log").read_bytes().splitlines():
        assert line in on_screen, (pipeline, line, shell.screen[-600:])


expect_readable("| tee log", [b"replay 0s 5s 20s"] * 30)

# It holds however late the lines come, and if the report takes many writes.
expect_readable("| tee log", [b"replay steady count=%d" % count for count in [3, 300, 3000]])
LATE = """| tee log | while IFS= read -r line; do sleep 0.1; printf '%s\\n' "$line"; done"""
expect_readable(LATE, [b"replay 0s 5s 20s", b"replay 0s..3s"])

# Only a pipe goes without the editor, and so without long pastes.
PASTE = b"replay 0".ljust(6000) + b"7"
shell = Shell("| tee log", TERM="xterm")
shell.press(PASTE + b"\r", b"may have cut", b"backoff>")
shell.leave()
shell = Shell("> log", TERM="xterm")
shell.press(marked_paste(POLICY + b"\n" + PASTE) + b"\r")
shell.leave()
assert b"\n2 crashes" in Path("log").read_bytes()

# The questions and the menu still take single keys, so canceling one doesn't end tee. A command
# that's typed before the menu has closed isn't left waiting for another Enter.
shell = Shell("| tee log", TERM="xterm")
shell.press(POLICY + b"\r", b"window=5m")
shell.press(b"policy web\r", b"Base delay")
shell.press(CTRL_C, b"canceled", b"backoff>")
shell.press(b"pick\r", b"Policies to compare", b"web")
shell.press(b"\rreplay 0s\r", b"comparing web", b"1 crash, seed 1")
shell.leave()
