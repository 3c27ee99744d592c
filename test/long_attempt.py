#!/usr/bin/env python3
"""Lists, restarts, saves and loads an attempt of 100,000 slides in the built program."""
import os
import subprocess
from pathlib import Path

# On easy site 4, "b right 1" bolts B in the way. The rest only slide A back and forth.
SLIDES = ["a down 1", "a up 1"] * 25_000
SLIDES += ["a down 4", "b right 1"] + ["a up 1", "a down 1"] * 24_999
SAVE = "".join(f"{line}\n" for line in ["cottage easy 4", *SLIDES])
WARNING = [
    "A bolted piece is in the way, so this site can't be finished.",
    'Type "restart 50001" to go back to just before it went wrong.',
]


def run(*lines):
    """Returns the lines that it prints. Each run takes a fraction of a second."""
    command, typed = [os.environ["PROGRAM"], "--site", "4"], "\n".join(lines).encode()
    ended = subprocess.run(command, input=typed, capture_output=True, timeout=20)
    assert (ended.returncode, ended.stderr) == (0, b"")
    return ended.stdout.decode().splitlines()


Path("long.cottage").write_text(SAVE)
loaded = run("load long")
assert loaded[-3:] == ['You load "long", with 100000 slides.', *WARNING]
assert loaded.count("The site                  The plan") == 2, "once in the welcome, and once more"

listing = [f"{n}. {slide}{' (bolted)' * (n == 50_002)}" for n, slide in enumerate(SLIDES, 1)]
assert run("load long", "slides")[len(loaded) :] == listing
replayed = run("load long", "restart 99999")
assert replayed[-3:] == ["You begin again and replay 99999 slides.", *WARNING]
assert run("load long", "restart 50001")[-1] == "You begin again and replay 50001 slides."
assert run("load long", *["hint"] * 5_000)[len(loaded) :] == WARNING * 5_000

assert run("load long", "save copy")[-1] == 'Saved 100000 slides as "copy".'
assert Path("copy.cottage").read_text() == SAVE
assert run("load long", "save copy")[-1] == 'Saved 100000 slides as "copy".'
assert run("load long", "undo", "save copy")[-1] == 'Type "save copy anyway" to replace it.'
assert Path("copy.cottage").read_text() == SAVE

# Here each slide is typed in two parts.
PARTS = ["a down 1", "a down 2", "a up 2", "a up 1"] * 50_000
SPLIT = "".join(f"{line}\n" for line in ["cottage easy 4", *PARTS])
Path("long.cottage").write_text(SPLIT)
assert run("load long", "save copy anyway")[-1] == 'Saved 100000 slides as "copy".'
assert Path("copy.cottage").read_text() == SPLIT
assert run("load long", "slides")[-100_000:] == [
    f"{n}. a {'down' if n % 2 else 'up'} 3" for n in range(1, 100_001)
]
undone = run("load long", "restart 99999", "undo", "slides")
assert undone[-2:] == ["99998. a up 3", "99999. a down 1"]

assert sorted(os.listdir()) == ["copy.cottage", "long.cottage"], "a save left a file behind"
