"""Runs the built program through pipes for a script, and reads its replies and drawings."""
import collections
import os
import re
import signal
import subprocess

# The slide is a piece's capital letter, a direction and a distance.
Hint = collections.namedtuple("Hint", "slide slides_left warnings")

signal.alarm(120)  # A reply that's never flushed would otherwise hang the test.
game = subprocess.Popen([os.environ["PROGRAM"]], stdin=subprocess.PIPE, stdout=subprocess.PIPE)


def read_until(start):
    lines = []
    while not lines or not lines[-1].startswith(start):
        line = game.stdout.readline().decode()
        assert line.endswith("\n") and len(line) <= 81, line
        lines.append(line)
    return lines


def ask(command):
    """Returns the lines of the reply. A surrogate in the command is sent as a raw byte."""
    # Replies vary in length, so this marks the end with a slide that's always refused.
    game.stdin.write(f"{command}\nz up\n".encode(errors="surrogateescape"))
    game.stdin.flush()
    return read_until("There's no piece Z.")[:-1]


def ask_for_hint():
    advice, *warnings = ask("hint")
    found = re.fullmatch(r'Try "(\w) (\w+) (\d+)"\. You can finish in (\d+) slides?\.\n', advice)
    assert found, advice
    letter, direction, distance, slides_left = found.groups()
    return Hint((letter.upper(), direction, int(distance)), int(slides_left), warnings)


def panels(lines):
    """Returns the site and the plan, each with the three characters at every (column, row)."""
    top = next(i for i, line in enumerate(lines) if line.startswith("The site"))
    street = next(i for i, line in enumerate(lines) if line.startswith("= street"))
    rows = lines[top + 2 : street : 2]
    width = (len(rows[0]) - 8) // 8
    return [
        {(x, y): row[left + 4 * x + 1 :][:3] for y, row in enumerate(rows) for x in range(width)}
        for left in (0, 4 * width + 6)
    ]


def outlines(lines):
    """Returns, for the site and the plan, the pairs of squares that have a line between them."""
    site, _ = panels(lines)
    top = next(i for i, line in enumerate(lines) if line.startswith("The site"))
    width = max(site)[0] + 1
    return [
        {
            ((x, y), (x + dx, y + dy))
            for x, y in site
            for dx, dy in [(1, 0), (0, 1)]
            if (x + dx, y + dy) in site
            and lines[top + 2 + 2 * y + dy][left + 4 * x + 2 + 2 * dx] in "│─∩"
        }
        for left in (0, 4 * width + 6)
    ]


def squares(panel, mark):
    return {square for square, tile in panel.items() if tile[1] == mark}


def deal(level, number):
    """Returns the site, its plan and its par."""
    lines = ask(f"new {level} {number}")
    return *panels(lines), int(re.search(r"Par: (\d+)", lines[-1])[1])


def leave():
    game.stdin.close()
    assert game.wait() == 0


read_until("Site ")
