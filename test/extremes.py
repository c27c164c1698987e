#!/usr/bin/env python3
# Runs the built program at the ends of its ranges.
import array
import os
import subprocess


def record(guests, *arguments):
    options = [f"--guest={guest}" for guest in guests]
    command = [os.environ["PROGRAM"], "-o", "-", *options, *arguments]
    return subprocess.run(command, capture_output=True)


def check(guests, *arguments):
    result = record(guests, *arguments)
    assert result.returncode == 0, result.stderr
    assert int.from_bytes(result.stdout[40:44], "little") == len(result.stdout) - 44
    samples = array.array("h", result.stdout[44:])
    assert max(max(samples), -min(samples)) == 29000
    assert result.stderr.count(b"Inedible: ") == len(guests)


# The heaviest guest on every seat, and then a heap on one.
check([f"crab@{seat},weight=500" for seat in range(1, 101)], "-t", "C1", "--tempo", "1000")
check(["sea-cucumber@100,weight=500"] * 40, "-t", "B6 C1", "--tempo", "1000")

# The longest ring.
check(["crab@100,weight=500"], "-t", "C1" + " -" * 12, "--tempo", "20")

# A crowd that no WAV file could hold is refused before anything is written.
crowd = record(["crab"] * 30000)
assert (crowd.returncode, crowd.stdout) == (2, b""), crowd.stderr
