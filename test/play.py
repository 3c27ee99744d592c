#!/usr/bin/env python3
"""Plays the built program through pipes, and judges it only by what it draws."""
from rules import LETTERS, can_walk_out, is_bolted, name, pieces, trail
from terminal import ask, deal, leave, panels, squares


def play(level, number):
    site, plan, par = deal(level, number)
    assert not any(is_bolted(site, plan, letter) for letter in pieces(site))
    trodden = set().union(*pieces(site).values())
    for _ in range(par):
        # A hint has one line or two, so the reply to "z up" marks where it ends.
        hint, *warnings, _ = ask(b"hint\nz up", "There's no piece Z.")
        slide = hint.split('"')[1]
        letter, direction, distance = slide.split()
        places = trail(site, plan, letter.upper(), direction, int(distance))
        assert places, f"the hint {slide} breaks a rule"
        piece = name(site, letter.upper())
        warning = f"Type it in one go, since stopping on the way can bolt down {piece}.\n"
        assert warnings == [warning] * (squares(plan, letter) in places[1:-1]), (hint, warnings)
        after, _ = panels(ask(slide.encode(), ("You ", "That's ")))
        assert pieces(after) == {**pieces(site), letter.upper(): places[-1]}
        trodden = trodden.union(*places)
        site = after
    assert all(is_bolted(site, plan, letter) for letter in LETTERS)
    assert not can_walk_out(site, trodden), "one path stayed clear all through the solution"
    ask(b"hint", "Every piece is bolted down.")


ask(b"\xff\x00\x1b[2J", "I don't know")
ask(b"a" * 10_000_000, "I don't know")
for level in ["easy", "medium", "hard"]:
    for number in [*range(1, 31), 2**63 - 1]:
        play(level, number)
leave()
