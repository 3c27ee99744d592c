#!/usr/bin/env python3
"""Plays the built program through pipes, and judges it only by what it draws."""
from rules import LETTERS, can_walk_out, is_bolted, name, pieces, trail
from terminal import ask, ask_for_hint, deal, leave, panels, squares


def play(level, number):
    site, plan, par = deal(level, number)
    assert not any(is_bolted(site, plan, letter) for letter in pieces(site))
    trodden = set().union(*pieces(site).values())
    for _ in range(par):
        hint = ask_for_hint()
        letter, direction, distance = hint.slide
        places = trail(site, plan, *hint.slide)
        assert places, f"{hint} breaks a rule"
        piece = name(site, letter)
        warning = f"Type it in one go, since stopping on the way can bolt down {piece}.\n"
        assert hint.warnings == [warning] * (squares(plan, letter.lower()) in places[1:-1]), hint
        reply = ask(f"{letter.lower()} {direction} {distance}")
        assert reply[-1].startswith(("You ", "That's ")), reply
        after, _ = panels(reply)
        assert pieces(after) == {**pieces(site), letter: places[-1]}
        trodden = trodden.union(*places)
        site = after
    assert all(is_bolted(site, plan, letter) for letter in LETTERS)
    assert not can_walk_out(site, trodden), "one path stayed clear all through the solution"
    assert ask("hint") == ["Every piece is bolted down.\n"]


for nonsense in ["\udcff\x00\x1b[2J", "a" * 10_000_000]:
    assert ask(nonsense)[0].startswith("I don't know")
assert ask("help")[0].startswith("Slide each piece")  # Like any reply, it has to fit 80 columns.
for level in ["easy", "medium", "hard"]:
    for number in [*range(1, 31), 2**63 - 1]:
        play(level, number)
leave()
