#!/usr/bin/env python3
# Runs the built program on scripts from real files and pipes, and on very long ones.
import array
import os
import subprocess
from pathlib import Path

COMMAND = [os.environ["PROGRAM"], "-o", "-", "-t", "A2 E3 A3", "--tempo", "1000"]


def direct(script, name="-"):
    command = [*COMMAND, "--script", name]
    return subprocess.run(command, input=script.encode(), capture_output=True, timeout=60)


# The opening comes back each time that the stalk is bare, and nothing clips on the way.
SCRIPT = "enter crab@1,weight=500\ncreep crab@100\npause 60\nexit crab\nenter sponge\n"
piped = direct(SCRIPT)
opening = direct("").stdout[44 + 2 * 8820 :]
assert piped.stdout.count(opening) == 3 and piped.stdout.endswith(opening), piped.stderr
assert max(map(abs, array.array("h", piped.stdout[44:]))) == 29000

Path("evening.txt").write_text(SCRIPT)
for ran in [direct("", "evening.txt"), direct(SCRIPT, "/dev/stdin")]:
    assert (ran.returncode, ran.stdout, ran.stderr) == (0, piped.stdout, piped.stderr), ran.stderr

os.mkdir("folder")
for name in ["missing.txt", "folder", "evening.txt/below"]:
    ran = direct("", name)
    assert (ran.returncode, ran.stdout) == (1, b""), ran.stderr

# A script that no WAV file could hold is refused, but a mistake at its very end is named first.
crowd = "enter crab\n" * 500_000 + "exit crab\n" * 500_000
for script, message in [
    (crowd + "exit crab\n", b"line 1000001: "),
    (crowd, b"13 hours"),
    ("enter crab\n" + "pause 60\nmove crab@5\n" * 800, b"13 hours"),
]:
    ran = direct(script)
    assert (ran.returncode, ran.stdout) == (2, b"") and message in ran.stderr, ran.stderr
