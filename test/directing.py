#!/usr/bin/env python3
# Runs the built program on scripts from real files and pipes, and on very long ones.
import array
import os
import re
import subprocess
from pathlib import Path

COMMAND = [os.environ["PROGRAM"], "-o", "-", "-t", "A2 E3 A3", "--tempo", "1000"]


def direct(script, name="-"):
    command = [*COMMAND, "--script", name]
    return subprocess.run(command, input=script.encode(), capture_output=True, timeout=60)


# The opening comes back each time that the stalk is bare, and nothing clips on the way.
SCRIPT = "enter crab@1,weight=500\ncreep crab@100\npause 60\nexit crab\nenter sponge\n"
piped = direct(SCRIPT)
opening = direct("").stdout[44 + 2 * 8820 :]
assert piped.stdout.count(opening) == 3 and piped.stdout.endswith(opening), piped.stderr
assert max(map(abs, array.array("h", piped.stdout[44:]))) == 29000

Path("evening.txt").write_text(SCRIPT)
for ran in [direct("", "evening.txt"), direct(SCRIPT, "/dev/stdin")]:
    assert (ran.returncode, ran.stdout, ran.stderr) == (0, piped.stdout, piped.stderr), ran.stderr

# Each time in the list is where a pause begins in the sound, or where the sound ends. This tune has
# no rests, and these guests ring on, so the only long silences are the pauses.
paced = direct(
    "tempo 20\nenter crab\npause 3\ntempo 47\ncreep crab@20\ntempo 999\nenter limpet\n"
    "tempo 31\nexit crab\nexit limpet\nenter urchin\n"
)
samples = array.array("h", paced.stdout[44:])
starts = [gap.start() for gap in re.finditer(b"\0{4410,}", bytes(map(bool, samples)))]
times = [60 * int(m) + int(s) for m, s in re.findall(rb"(?m)^ *(\d+):(\d\d)  ", paced.stderr)]
assert times == [at // 44100 for at in [*starts, len(samples)]] and len(times) == 9, paced.stderr
assert paced.stdout.count(opening) == 3 and paced.stdout.endswith(opening)
assert max(map(abs, samples)) == 29000

os.mkdir("folder")
for name in ["missing.txt", "folder", "evening.txt/below"]:
    ran = direct("", name)
    assert (ran.returncode, ran.stdout) == (1, b""), ran.stderr

# A script that no WAV file could hold is refused, but a mistake at its very end is named first.
crowd = "enter crab\n" * 500_000 + "exit crab\n" * 500_000
for script, message in [
    (crowd + "exit crab\n", b"line 1000001: "),
    (crowd, b"13 hours"),
    ("pause 1\n" + "tempo 20\n" * 1_000_000, b"line 1: "),
    ("enter crab\ntempo 20\n" + "move crab@5\n" * 5000, b"13 hours"),
    ("enter crab\n" + "pause 60\nmove crab@5\n" * 800, b"13 hours"),
]:
    ran = direct(script)
    assert (ran.returncode, ran.stdout) == (2, b"") and message in ran.stderr, ran.stderr
