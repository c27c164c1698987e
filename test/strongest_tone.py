#!/usr/bin/env python3
# Finds the strongest tone in what the built program writes, at any frequency.
import array
import cmath
import os
import subprocess

RATE = 44100
SIZE = 1 << 14  # A little over a third of a second.


def spectrum_of(values):
    if len(values) == 1:
        return values
    evens, odds = spectrum_of(values[::2]), spectrum_of(values[1::2])
    turned = [odd * cmath.exp(-2j * cmath.pi * at / len(values)) for at, odd in enumerate(odds)]
    return [a + b for a, b in zip(evens, turned)] + [a - b for a, b in zip(evens, turned)]


def strongest_hertz(guest, after):
    """Plays one A2 with the guest aboard, and listens from `after` seconds into the twang."""
    command = [os.environ["PROGRAM"], "-o", "-", "-t", "A2 - - - - -", "-g", guest]
    samples = array.array("h", subprocess.run(command, check=True, capture_output=True).stdout[44:])

    # The opening takes 3.2 s, and then she pauses.
    start = next(at for at in range(32 * RATE // 10, len(samples)) if samples[at])
    start += int(after * RATE)
    spectrum = spectrum_of(list(samples[start : start + SIZE]))
    return max(range(SIZE // 2), key=lambda at: abs(spectrum[at])) * RATE / SIZE


wrong = []
for guest, after, low, high in [
    # Each sits where an overtone leaves the stalk still, and so can't soak that one up.
    ("sea-cucumber@59", 0, 66, 78),
    ("sponge", 0, 55, 68),
    ("sea-pig@69", 0, 58, 71),
    # A hard weight by the root has an overtone of its own, and is its flywheel.
    ("crab@2,weight=500", 1, 104, 113),
]:
    hertz = strongest_hertz(guest, after)
    if not low <= hertz <= high:
        wrong.append(f"{guest} is heard at {hertz:.0f} Hz after {after} s")
assert not wrong, wrong
