# Runs the built program on a real terminal, for the scripts beside this file.
import contextlib
import os
import pty
import signal
import sys
import termios

PROGRAM = os.environ["PROGRAM"]
CTRL_C = b"\x03"
CTRL_D = b"\x04"


def marked_paste(text):
    """Returns the keys that a terminal sends for a paste, if it marks them."""
    return b"\x1b[200~" + text + b"\x1b[201~"


class Shell:
    def __init__(self, redirect="", **variables):
        """`redirect` says where the output goes, as in "> out" or "| tee log"."""
        signal.alarm(60)  # A hang fails the test.
        self.pid, self.terminal = pty.fork()
        if self.pid == 0:
            termios.tcsetwinsize(0, (24, 80))
            command = f'exec "$PROGRAM" {redirect}'
            os.execve("/bin/sh", ["sh", "-c", command], {**os.environ, **variables})

        self.screen = b""
        self.press(b"", b"backoff>")

    def press(self, keys, *expected):
        """Types the keys, and waits for each of the texts in turn."""
        seen = len(self.screen)
        os.write(self.terminal, keys)
        for text in expected:
            while text not in self.screen[seen:]:
                try:
                    self.screen += os.read(self.terminal, 65536)
                except OSError:
                    sys.exit(f"the shell ended before showing {text}: {self.screen[-200:]}")
            seen = self.screen.index(text, seen) + len(text)

    def leave(self, keys=b"quit\r"):
        self.press(keys)
        with contextlib.suppress(OSError):  # which is how Linux says that the terminal has closed
            while shown := os.read(self.terminal, 65536):
                self.screen += shown
        code = os.waitstatus_to_exitcode(os.waitpid(self.pid, 0)[1])
        if code != 0:
            sys.exit(f"the shell exited with {code}")
