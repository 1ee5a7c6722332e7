#!/usr/bin/env -S python3 -B
# Where the line editor can't run, a real terminal drops the end of a long line, and says nothing.
from real_terminal import Shell

shell = Shell(TERM="dumb")
shell.press(b"policy a base=1h cap=1h\r", b"a: base=1h", b"backoff>")
times = b" ".join(b"%d" % (at * 1000) for at in range(700))
shell.press(b"replay " + times + b"\r", b"backoff>")
assert b"crashes, seed" not in shell.screen, shell.screen[-400:]
shell.leave()
