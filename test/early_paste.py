#!/usr/bin/env -S python3 -B
# While a replay is being computed, a real terminal keeps only the start of a long line, and a pager
# may take the line as its keys. A list that's pasted then has to be replayed whole, or refused.
import re
from pathlib import Path

from real_terminal import Shell


def paste_during_replay(count, redirect, early, late=b"", **variables):
    """Returns how many crashes each list was replayed with, and whether one was refused."""
    out = Path("out")
    out.write_bytes(b"")
    shell = Shell(redirect, TERM="xterm", **variables)
    shell.press(b"policy a base=0\r", b"base=0\r", b"backoff>")
    shell.press(b"replay steady count=%d\r" % count, b"count=%d\r" % count)
    shell.press(early, b"backoff>")
    shell.leave(late + b"quit\r")
    counts = re.findall(rb"([\d,]+) crash(?:es)?, seed", shell.screen + out.read_bytes())
    return counts, b"may have cut" in shell.screen


THOUSAND = b"replay " + b" ".join(b"%ds" % time for time in range(0, 10_000, 10))
outcome = paste_during_replay(1_000_000, "> out", THOUSAND + b"\r")
assert outcome in [([b"1,000"], False), ([], True)], outcome
