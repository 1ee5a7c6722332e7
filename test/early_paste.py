#!/usr/bin/env -S python3 -B
# While a replay is being computed, a real terminal keeps only the start of a long line, and a pager
# may take the line as its keys. A list that's pasted then has to be replayed whole, or refused.
import re
from pathlib import Path

from real_terminal import Shell, marked_paste

THOUSAND = b"replay " + b" ".join(b"%ds" % time for time in range(0, 10_000, 10))

# This pager takes all the keys that are waiting, as less does.
GREEDY_PAGER = "cat >> out; exec < /dev/tty; stty -icanon min 0; cat > /dev/null; stty icanon"


def paste_during_replay(redirect, early, late=b"", **variables):
    """Returns how many crashes each list was replayed with, and whether one was refused."""
    out = Path("out")
    out.write_bytes(b"")
    shell = Shell(redirect, TERM="xterm", **variables)
    shell.press(b"policy a base=0\r", b"base=0\r", b"backoff>")
    shell.press(b"replay steady count=100000\r", b"count=100000\r")
    shell.press(early, b"backoff>")
    shell.leave(late + b"quit\r")
    counts = re.findall(rb"([\d,]+) crash(?:es)?, seed", shell.screen + out.read_bytes())
    return counts, b"may have cut" in shell.screen


outcome = paste_during_replay("> out", THOUSAND + b"\r")
assert outcome in [([b"1,000"], False), ([], True)], outcome

# Wherever one of these lines is cut, what's left is a valid command, without its last crash.
# Only a line that may have been cut can be refused.
for size in [100, 4096, 9000]:
    line = b"replay 0".ljust(size - 1) + b"7"
    whole, refused = ([b"2"], False), ([], True)
    allowed = [whole, refused] if size >= 4095 else [whole]
    for redirect in ["> out", "| cat > out"]:
        for early, late in [(line + b"\r", b""), (line, b"\r"), (b"seed\r" + line + b"\r", b"")]:
            outcome = paste_during_replay(redirect, early, late)
            assert outcome in allowed, (size, redirect, early[:8], late, outcome)

    outcome = paste_during_replay("", line + b"\r", PAGER=GREEDY_PAGER)
    assert outcome in allowed, (size, "pager", outcome)

# The terminal may not have stopped marking pastes yet, and may then drop the mark at the end.
outcome = paste_during_replay("> out", marked_paste(THOUSAND) + b"\r")
assert outcome in [([b"1,000"], False), ([], True)], outcome

# Up doesn't bring back a line that was cut.
counts, _ = paste_during_replay("> out", THOUSAND + b"\r", b"\x1b[A\r")
assert set(counts) <= {b"1,000"}, counts

# Each line of a marked paste is checked, when it has been kept from the pager.
paste = marked_paste(b"seed\r" + b"replay 0".ljust(9000) + b"7\rseed") + b"\r"
outcome = paste_during_replay("", paste, PAGER=GREEDY_PAGER)
assert outcome in [([b"2"], False), ([], True)], outcome
