#!/usr/bin/env python3
# Checks where the sound and the guest list end up, with real pipes and files.
import os
import subprocess
from pathlib import Path

COMMAND = [os.environ["PROGRAM"], "-t", "A2", "-g", "limpet"]


def take(name):
    data = Path(name).read_bytes()
    os.unlink(name)
    return data


LIST = subprocess.run(COMMAND, check=True, capture_output=True).stdout
SOUND = take("dinner.wav")


def outputs_of(out, redirect):
    """Runs with standard output in a pipe or a file, and returns what each place then holds."""
    command = COMMAND + (["-o", out] if out else [])
    if redirect:
        with open(redirect, "wb") as file:
            ran = subprocess.run(command, check=True, stdout=file, stderr=subprocess.PIPE)
        places = {"stdout": take(redirect), "stderr": ran.stderr}
    else:
        ran = subprocess.run(command, check=True, capture_output=True)
        places = {"stdout": ran.stdout, "stderr": ran.stderr}

    saved = [name for name in ["dinner.wav", "other.wav"] if Path(name).exists()]
    return places | {name: take(name) for name in saved}


os.symlink("/dev/stdout", "to-stdout")
os.symlink("other.wav", "to-other")

# However the output is named, and wherever standard output leads, one place gets just the sound and
# another just the list. The list goes to standard output unless the sound does.
wrong = []
stream_names = ["-", "/dev/stdout", "/dev/fd/1", "to-stdout", "/dev/stderr"]
for out in [None, "other.wav", "to-other", *stream_names]:
    for redirect in [None, "list.txt", "dinner.wav", "other.wav"]:
        places = outputs_of(out, redirect)
        list_place = "stderr" if places["stdout"] == SOUND else "stdout"
        if places.pop(list_place) != LIST or [held for held in places.values() if held] != [SOUND]:
            wrong.append(f"-o {out} > {redirect}")
assert not wrong, wrong

# If the sound or the list can't be written, the exit code says so.
with open("/dev/full", "wb") as full:
    for out, stream in [("other.wav", "stdout"), ("-", "stdout"), ("-", "stderr")]:
        streams = {"stdout": subprocess.PIPE, "stderr": subprocess.PIPE, stream: full}
        code = subprocess.run([*COMMAND, "-o", out], **streams).returncode
        assert code == 1, f"-o {out} exits with {code} when {stream} is full"
