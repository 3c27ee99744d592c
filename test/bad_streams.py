#!/usr/bin/env python3
"""Checks that the built program says so if it can't read its input or write its output."""
import os
import subprocess


def run(stdin, stdout):
    ended = subprocess.run(
        [os.environ["PROGRAM"]], stdin=stdin, stdout=stdout, stderr=subprocess.PIPE, timeout=60
    )
    return ended.returncode, ended.stderr.decode()


folder = os.open(".", os.O_RDONLY)
assert run(folder, subprocess.DEVNULL) == (1, "cottage: \"standard input\": it's a folder\n")

with open("/dev/full", "wb") as full:
    outcome = run(subprocess.DEVNULL, full)
assert outcome == (101, "The program couldn't write its standard output.\n")
