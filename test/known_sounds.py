#!/usr/bin/env python3
# Checks that a few evenings keep every sample. Between them they have a seed, a clang, a plunk, a
# heap of jelly and a long script. A hash should change only if a ticket changes that sound.
import hashlib
import os
import shlex
import subprocess
from pathlib import Path

MOVES = "pause 60\nmove urchin@5\npause 59.99\nmove\turchin@45\n"
Path("evening.txt").write_bytes(("\ufefftempo\t090\nenter urchin\n" + 5 * MOVES).encode())

changed = []
for arguments, known in [
    ("--seed 7", "09bcc8ecbfb46ad09d09f170810203d1"),
    (
        "-t 'Bb2 . - C#3 -' --tempo 97 -g crab@2 -g 'Aunt Maud@40,weight=12,softness=60'"
        " -g Brittle_Star@100,weight=19",
        "c8f6f6ee52b13372ee55bcc9bd4a9d32",
    ),
    ("-t A2" + 4 * " -g sea-cucumber@100,weight=500", "504d13a0ec10cac0d22e1d9d75134d72"),
    ("--script evening.txt -t A2", "d22cc8967c5bcd5db75843f4212dd6d6"),
]:
    subprocess.run([os.environ["PROGRAM"], *shlex.split(arguments)], check=True, capture_output=True)
    if not hashlib.sha256(Path("dinner.wav").read_bytes()).hexdigest().startswith(known):
        changed.append(arguments)
assert not changed, changed
