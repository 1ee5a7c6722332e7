#!/usr/bin/env -S python3 -B
# Takes the command that pipes in a file of times from README.md, and runs it as it stands there.
import os
import subprocess
from pathlib import Path

PROGRAM = os.environ["PROGRAM"]
README = Path(__file__).resolve().parent.parent / "README.md"
[COMMAND] = [line for line in README.read_text().splitlines() if "< crashes.txt" in line]

os.mkdir("tmp")
os.symlink(PROGRAM, "tmp/main")


def replay_file(contents):
    Path("crashes.txt").write_bytes(contents)
    return subprocess.run(["sh", "-c", COMMAND], capture_output=True, check=True).stdout


for heading in [b"", b"# Tuesday\n"]:
    report = replay_file(heading + b"0s # deploy\n5s\n9s\n12s\n30s\n1m\n90s\n2m\n")
    assert b"\n8 crashes, seed 1\n" in report, report
    assert b" 1m3s  declared at 0:02:02.000\n" in report, report
