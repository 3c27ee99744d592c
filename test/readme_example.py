#!/usr/bin/env python3
"""Checks that the first game in README.md runs as shown."""
import os
import subprocess
from pathlib import Path

readme = (Path(__file__).parent.parent / "README.md").read_text(encoding="utf-8")
section = readme.split("## A first game")[1].split("\n## ")[0]
_, command, *shown = [line[4:] for line in section.splitlines() if line.startswith("    ")]
typed = "".join(f"{line[2:]}\n" for line in shown if line.startswith("> "))

program = [os.environ["PROGRAM"], *command.split()[1:]]
ended = subprocess.run(program, input=typed.encode(), capture_output=True, timeout=20, check=True)
printed = [line for line in ended.stdout.decode().splitlines() if line]
assert printed == [line for line in shown if not line.startswith("> ")], printed
