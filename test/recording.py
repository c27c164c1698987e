#!/usr/bin/env python3
# Runs the built program, and measures what it writes, knowing nothing of how it was made.
import array
import cmath
import hashlib
import io
import math
import os
import subprocess
import wave

RATE = 44100


def run(*arguments):
    return subprocess.run([os.environ["PROGRAM"], *arguments], check=True, capture_output=True)


def samples_of(data):
    with wave.open(io.BytesIO(data)) as file:
        assert (file.getnchannels(), file.getsampwidth(), file.getframerate()) == (1, 2, RATE)
        assert len(data) == 44 + 2 * file.getnframes()
        return array.array("h", file.readframes(file.getnframes()))


def twangs_of(samples):
    """Returns the first two seconds of each sound that follows a tenth of a second of silence."""
    samples = samples + array.array("h", [0] * RATE)  # The last one ends with the file.
    twangs, quiet = [], 0
    for at, sample in enumerate(samples):
        if abs(sample) > 3 and quiet >= RATE // 10:
            twangs.append(samples[at : at + 2 * RATE])
        quiet = 0 if abs(sample) > 3 else quiet + 1
    return twangs


def pitch_of(twang):
    """Returns the strongest frequency from 55 to 440 Hz, in cents above 220 Hz."""
    coarse = [sum(twang[at : at + 20]) for at in range(0, RATE, 20)]

    def strength(cents):
        step = -2j * math.pi * 220 * 2 ** (cents / 1200) * 20 / RATE
        return abs(sum(value * cmath.exp(step * at) for at, value in enumerate(coarse)))

    return max(range(-2400, 1200, 4), key=strength)


def left_after(twang, seconds):
    """Returns the loudness after some time, as a share of the loudness at the start."""
    start = int(seconds * RATE)
    return math.hypot(*twang[start : start + RATE // 5]) / math.hypot(*twang[: RATE // 5])


usual = run()
with open("dinner.wav", "rb") as saved:
    dinner = saved.read()
assert max(map(abs, samples_of(dinner))) == 29000

opening = hashlib.sha256(dinner[44 : 44 + 2 * 6 * RATE]).hexdigest()
assert opening.startswith("ff7c2eff34e649e8d790050abd355f8c"), "the bare twang has changed"

# The crab's tune ends at 19.65 s.
regulars = hashlib.sha256(dinner[44 : 44 + 2 * 866_565]).hexdigest()
assert regulars.startswith("c9003cf08d31300df814710642865c52"), "the limpet or crab has changed"

piped = run("-o", "-")
assert piped.stdout == dinner, "the same command made another recording"
assert piped.stderr == usual.stdout, "the list goes to standard error when the sound is piped"

twangs = twangs_of(samples_of(run("-t", "A3 - -", "-o", "-").stdout))
lovely, sour, gong, thud, _, _, lovely_again = twangs
pitches = [pitch_of(twang) for twang in twangs[:4]]
assert pitches[0] == 0, f"A3 is 220 Hz: {pitches}"
assert -50 < pitches[1] < -20, f"a limpet is slightly sour: {pitches}"
assert pitches[3] < pitches[2] < -500, f"each arrival lowers the pitch: {pitches}"
assert left_after(gong, 1.4) > 2 * left_after(lovely, 1.4) > 0.1, "a gong rings on"
assert left_after(thud, 0.3) < 0.01, "a thud doesn't"
assert lovely_again == lovely, "the opening returns exactly"
