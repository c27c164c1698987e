#!/usr/bin/env python3
# Runs the built program, and reads what it writes with Python's own WAV reader.
import array
import io
import os
import subprocess
import wave

RATE = 44100


def run(*arguments):
    return subprocess.run([os.environ["PROGRAM"], *arguments], check=True, capture_output=True)


def samples_of(data):
    with wave.open(io.BytesIO(data)) as file:
        assert (file.getnchannels(), file.getsampwidth(), file.getframerate()) == (1, 2, RATE)
        assert len(data) == 44 + 2 * file.getnframes()
        return array.array("h", file.readframes(file.getnframes()))


run()
with open("dinner.wav", "rb") as saved:
    dinner = saved.read()
assert run("-o", "-").stdout == dinner, "the same command made another recording"
assert max(map(abs, samples_of(dinner))) == 29000

piped = run("-o", "-")
assert piped.stderr == run().stdout, "the list goes to standard error when the sound is piped"
