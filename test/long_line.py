#!/usr/bin/env -S python3 -B
# Where the line editor can't run, a real terminal drops the end of a long line, and says nothing.
# Whatever its length, a list of crashes has to be replayed whole, or else refused.
from real_terminal import Shell, marked_paste

for term in ["dumb", "xterm"]:
    shell = Shell(TERM=term)
    shell.press(b"policy a base=1h cap=1h\r", b"a: base=1h", b"backoff>")
    for size in [6000, 4097, 4096, 4095, 4094, 100]:
        # Wherever this is cut, what's left is a valid command, without the crash at 2h.
        line = b"replay 0".ljust(size - 8) + b" 7200000"
        if term == "dumb" and size >= 4095:
            seen = len(shell.screen)
            shell.press(line + b"\r", b"backoff>")
            output = shell.screen[seen:]
            assert b"may have cut" in output and b"crash" not in output, (size, output[-400:])
        else:
            keys = line if term == "dumb" else marked_paste(line)
            shell.press(keys + b"\r", b"2 crashes", b"2:00:00.000", b"backoff>")

    shell.leave()
