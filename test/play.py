#!/usr/bin/env python3
"""Plays the built program through pipes, and judges it only by what it draws."""
import os
import re
import signal
import subprocess

signal.alarm(120)  # A reply that's never flushed would otherwise hang the test.
game = subprocess.Popen([os.environ["PROGRAM"]], stdin=subprocess.PIPE, stdout=subprocess.PIPE)


def read_until(start):
    lines = []
    while not lines or not lines[-1].startswith(start):
        line = game.stdout.readline().decode()
        assert line.endswith("\n") and len(line) <= 81, line
        lines.append(line)
    return lines


def ask(command, start):
    game.stdin.write(command + b"\n")
    game.stdin.flush()
    return read_until(start)


def panels(lines):
    """Returns the site and the plan, each with the three characters at every (column, row)."""
    top = next(i for i, line in enumerate(lines) if line.startswith("The site"))
    street = next(i for i, line in enumerate(lines) if line.startswith("= street"))
    rows = lines[top + 2 : street : 2]
    width = (len(rows[0]) - 8) // 8
    return [
        {(x, y): row[left + 4 * x + 1 :][:3] for y, row in enumerate(rows) for x in range(width)}
        for left in (0, 4 * width + 6)
    ]


def squares(panel, mark):
    return {square for square, tile in panel.items() if tile[1] == mark}


def can_walk_out(site, blocked):
    [(x, y)] = squares(site, "^")
    street = max(row for _, row in site)
    free = set(site) - blocked - {(x, y)}
    waiting = [(x, y + 1)]
    while waiting:
        x, y = waiting.pop()
        if (x, y) in free:
            if y == street:
                return True
            free.remove((x, y))
            waiting += [(x - 1, y), (x + 1, y), (x, y - 1), (x, y + 1)]
    return False


def check_slide(before, after, letter, direction, distance):
    dx, dy = {"up": (0, -1), "down": (0, 1), "left": (-1, 0), "right": (1, 0)}[direction]
    piece = squares(before, letter)
    assert all(before[square][0] != "#" for square in piece), "a bolted piece moved"
    others = set()
    for other in set("ABCDEFG") - {letter}:
        assert squares(after, other) == squares(before, other)
        others |= squares(before, other)
    for _ in range(distance):
        moved = {(x + dx, y + dy) for x, y in piece}
        assert moved <= set(before) - others - squares(before, "^"), "a piece had no room"
        assert can_walk_out(before, others | piece | moved), "the cottage was cut off"
        piece = moved
    assert squares(after, letter) == piece


def play(level, number):
    lines = ask(f"new {level} {number}".encode(), "Site ")
    par = int(re.search(r"Par: (\d+)", lines[-1])[1])
    site, plan = panels(lines)
    for _ in range(par):
        slide = ask(b"hint", "Try ")[-1].split('"')[1]
        letter, direction, distance = slide.split()
        after, _ = panels(ask(slide.encode(), ("You ", "That's ")))
        check_slide(site, after, letter.upper(), direction, int(distance))
        site = after
    for letter in "abcdefg":
        assert squares(site, letter.upper()) == squares(plan, letter)
    ask(b"hint", "Every piece is bolted down.")


read_until("Site ")
ask(b"\xff\x00\x1b[2J", "I don't know")
ask(b"a" * 10_000_000, "I don't know")
for level in ["easy", "medium", "hard"]:
    for number in [*range(1, 31), 2**63 - 1]:
        play(level, number)
game.stdin.close()
assert game.wait() == 0
