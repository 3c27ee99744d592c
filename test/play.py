#!/usr/bin/env python3
"""Plays the built program through pipes, and judges it only by what it draws."""
from terminal import ask, deal, leave, panels, squares


def can_walk_out(site, blocked):
    [(x, y)] = squares(site, "^")
    street = max(row for _, row in site)
    free = set(site) - blocked - {(x, y)}
    waiting = [(x, y + 1)]
    while waiting:
        x, y = waiting.pop()
        if (x, y) in free:
            if y == street:
                return True
            free.remove((x, y))
            waiting += [(x - 1, y), (x + 1, y), (x, y - 1), (x, y + 1)]
    return False


def check_slide(before, after, letter, direction, distance):
    dx, dy = {"up": (0, -1), "down": (0, 1), "left": (-1, 0), "right": (1, 0)}[direction]
    piece = squares(before, letter)
    assert all(before[square][0] != "#" for square in piece), "a bolted piece moved"
    others = set()
    for other in set("ABCDEFG") - {letter}:
        assert squares(after, other) == squares(before, other)
        others |= squares(before, other)
    for _ in range(distance):
        moved = {(x + dx, y + dy) for x, y in piece}
        assert moved <= set(before) - others - squares(before, "^"), "a piece had no room"
        assert can_walk_out(before, others | piece | moved), "the cottage was cut off"
        piece = moved
    assert squares(after, letter) == piece


def play(level, number):
    site, plan, par = deal(level, number)
    for _ in range(par):
        slide = ask(b"hint", "Try ")[-1].split('"')[1]
        letter, direction, distance = slide.split()
        after, _ = panels(ask(slide.encode(), ("You ", "That's ")))
        check_slide(site, after, letter.upper(), direction, int(distance))
        site = after
    for letter in "abcdefg":
        assert squares(site, letter.upper()) == squares(plan, letter)
    ask(b"hint", "Every piece is bolted down.")


ask(b"\xff\x00\x1b[2J", "I don't know")
ask(b"a" * 10_000_000, "I don't know")
for level in ["easy", "medium", "hard"]:
    for number in [*range(1, 31), 2**63 - 1]:
        play(level, number)
leave()
