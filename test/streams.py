#!/usr/bin/env python3
# Checks where the sound and the guest list end up, with real pipes and files.
import os
import subprocess

COMMAND = [os.environ["PROGRAM"], "-t", "A2", "-g", "limpet"]

usual = subprocess.run(COMMAND, check=True, capture_output=True)
with open("dinner.wav", "rb") as saved:
    SOUND, LIST = saved.read(), usual.stdout

piped = subprocess.run([*COMMAND, "-o", "/dev/stdout"], check=True, capture_output=True)
assert piped.stdout == SOUND, f"the WAV file has {len(piped.stdout) - len(SOUND)} bytes too many"
assert piped.stderr == LIST
