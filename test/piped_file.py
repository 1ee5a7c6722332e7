#!/usr/bin/env -S python3 -B
# Takes the command that pipes in a file of times from README.md, and runs it as it stands there.
import os
import random
import subprocess
from pathlib import Path

PROGRAM = os.environ["PROGRAM"]
README = Path(__file__).resolve().parent.parent / "README.md"
[COMMAND] = [line for line in README.read_text().splitlines() if "< crashes.txt" in line]

os.mkdir("tmp")
os.symlink(PROGRAM, "tmp/main")


def replay_file(contents):
    Path("crashes.txt").write_bytes(contents)
    return subprocess.run(["sh", "-c", COMMAND], capture_output=True, check=True).stdout


for heading in [b"", b"# Tuesday\n"]:
    report = replay_file(heading + b"0s # deploy\n5s\n9s\n12s\n30s\n1m\n90s\n2m\n")
    assert b"\n8 crashes, seed 1\n" in report, report
    assert b" 1m3s  declared at 0:02:02.000\n" in report, report

# However a file is laid out, it gives the report of its times typed on one line.
ENTRIES = [b"0s", b"5s", b"9000", b"1m30s", b"2m..3m"]
COMMENTS = [b"", b"", b"#", b"# deploy", b"#7s, 1,500 users # 8s", b"# caf\xc3\xa9", b"# caf\xe9"]
rng = random.Random(1)
for _ in range(200):
    lines = [rng.choices(ENTRIES, k=rng.randrange(3)) for _ in range(rng.randrange(6))]
    lines.insert(rng.randint(0, len(lines)), [rng.choice(ENTRIES)])
    ending = rng.choice([b"\n", b"\r\n", b"\r"])
    contents = ending.join(
        rng.choice([b" ", b"\t", b", "]).join(line + [rng.choice(COMMENTS)]) for line in lines
    )
    contents += rng.choice([b"", ending])

    script = b"policy web\nreplay " + b" ".join(entry for line in lines for entry in line)
    typed = subprocess.run([PROGRAM], input=script, capture_output=True, check=True)
    assert replay_file(contents) == typed.stdout, contents
