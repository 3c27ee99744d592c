#!/usr/bin/env python3
"""Checks that a pipe that has a save's name, and that nobody writes to, can't hang the game."""
import os
import subprocess

os.mkfifo("pipe.cottage")
typed = b"load pipe\nsave pipe\nsave pipe anyway\n"
ended = subprocess.run([os.environ["PROGRAM"]], input=typed, capture_output=True, timeout=20)
assert (ended.returncode, ended.stderr) == (0, b"")

replies = ended.stdout.decode().splitlines()[-3:]
assert replies == ['Can\'t read "pipe".', 'Can\'t save "pipe".', 'Can\'t save "pipe".'], replies
assert os.listdir() == ["pipe.cottage"], "a save left a file behind"
