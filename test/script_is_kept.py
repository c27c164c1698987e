#!/usr/bin/env python3
# Tries each way to name the script against each way to name the output, with real links and streams.
import os
import pty
import subprocess
import tempfile
from pathlib import Path

GOOD = b"# Written by hand.\nenter limpet\n"


def files_in(folder):
    paths = [path for path in Path(folder).rglob("*") if path.name != "to-stdin"]
    return {path.name: (path.is_symlink(), path.read_bytes()) for path in paths if path.is_file()}


def run(line, script=GOOD):
    """Runs a shell line in a new folder, with the script in dinner.wav. Returns what changed too."""
    with tempfile.TemporaryDirectory(dir=".") as folder:
        for name in ["dinner.wav", "copy"]:
            Path(folder, name).write_bytes(script)
        os.mkdir(f"{folder}/below")
        os.link(f"{folder}/dinner.wav", f"{folder}/hard")
        links = {"soft": "dinner.wav", "here": ".", "to-stdin": "/dev/stdin", "loop": "loop"}
        for name, target in links.items():
            os.symlink(target, f"{folder}/{name}")

        before = files_in(folder)
        shell = ["sh", "-c", f'play() {{ "$PROGRAM" -t A2 --tempo 1000 "$@"; }}; {line}']
        ran = subprocess.run(shell, cwd=folder, stdin=subprocess.DEVNULL, capture_output=True)
        after = files_in(folder)
        return ran, {name for name in before | after if before.get(name) != after.get(name)}


NAMES = ["dinner.wav", "./dinner.wav", "below/../dinner.wav", '"$PWD/dinner.wav"']
NAMES += ["soft", "hard", "here/dinner.wav"]
READERS = [f"play --script {name}" for name in NAMES] + [
    "play --script - < dinner.wav",
    "play --script - < hard",
    "play --script - <> dinner.wav",
    "exec < dinner.wav; read comment; play --script -",
    "play --script /dev/stdin < dinner.wav",
    "play --script to-stdin < soft",
]

wrong = []
for reader in READERS:
    # The script's own file is refused before any mistake in it, and nothing is changed.
    for out in ["", *[f"-o {name}" for name in NAMES], "-o /dev/stdout >> dinner.wav"]:
        for script in [GOOD, GOOD + b"dance\n"]:
            ran, changed = run(f"{reader} {out}", script)
            is_explained = b"would replace the script" in ran.stderr
            if (ran.returncode, ran.stdout, changed, is_explained) != (2, b"", set(), True):
                wrong.append(f"{reader} {out}")

    # Any other output is written, even a file that holds the same words.
    for out, saved in [("copy", {"copy"}), ("new", {"new"}), ("-", set()), ("/dev/null", set())]:
        ran, changed = run(f"{reader} -o {out}")
        if (ran.returncode, changed) != (0, saved) or b"Guests: 1." not in ran.stdout + ran.stderr:
            wrong.append(f"{reader} -o {out}")

for line, code, saved in [
    # Standard input is only the script if it's read as one, and only an ordinary file can be lost.
    ("play -o copy < copy", 0, {"copy"}),
    ("play --script hard -o copy < copy", 0, {"copy"}),
    ("cat copy | play --script - -o copy", 0, {"copy"}),
    ("play --script /dev/null -o /dev/null", 0, set()),
    ("play --script - -o /dev/null < /dev/null", 0, set()),
    # A script that can't be read is reported first, and an output that can't be written last.
    ("play --script missing -o missing", 1, set()),
    ("play --script below -o below", 1, set()),
    ("play --script - -o copy 0>> copy", 1, set()),
    ("play --script copy -o loop", 1, set()),
    ("echo dance | play --script - -o loop", 2, set()),
    ("echo dance > typo; play --script typo -o loop", 2, {"typo"}),
]:
    ran, changed = run(line)
    if (ran.returncode, changed) != (code, saved):
        wrong.append(line)
assert not wrong, f"{len(wrong)} went wrong, such as {wrong[:3]}"

# One terminal can give the script and take the sound.
keyboard, terminal = pty.openpty()
name = os.ttyname(terminal)
command = [os.environ["PROGRAM"], "-t", "A2", "--script", "-", "-o", name]
with subprocess.Popen(command, stdin=terminal, stdout=subprocess.DEVNULL) as program:
    os.close(terminal)
    os.write(keyboard, b"\x04")
    shown = b""
    try:
        while piece := os.read(keyboard, 1 << 16):
            shown += piece
    except OSError:  # That's how a terminal says that the program has closed it.
        pass
assert program.returncode == 0 and b"RIFF" in shown
