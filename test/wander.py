#!/usr/bin/env python3
"""Plays the built program badly, and checks each reply and drawing against the plain rules.

The proofs say what each command does to the game once it's been read, but not how a line is read or
what's printed. This covers those, by judging the program only by what a player sees.
"""
import collections
import random

from rules import STEPS, attempt, can_walk_out, is_bolted, name, pieces, trail
from terminal import ask, ask_for_hint, deal, leave, outlines, panels, squares

HOPELESS = "A bolted piece is in the way, so this site can't be finished.\n"
# How many turns of each kind a game has, on average.
TURN_WEIGHTS = {
    "any slide": 45,  # Most of these are refused.
    "allowed slide": 68,
    "undo": 20,
    "hint": 17,
    "restart": 2,
    "restart N": 3,
    "save and load": 5,
}
# Between them, the games have to meet each of these often enough to have tried it.
EVENTS = [
    "refused", "joined", "bolted", "warned", "rescued", "finished",
    "undone", "part undone", "undo refused", "saved", "saved anyway", "loaded",
]

Part = collections.namedtuple("Part", "letter direction distance bolts before")
seen = collections.Counter()
saved = []  # What the one save holds: its level and number, and then each part.


def borders(panel, marks):
    """Returns the pairs of squares that a piece's or the cottage's edge runs between."""
    owners = {square: tile[1] if tile[1] in marks else None for square, tile in panel.items()}
    pairs = [((x, y), beyond) for x, y in panel for beyond in [(x + 1, y), (x, y + 1)]]
    return {(a, b) for a, b in pairs if b in panel and owners[a] != owners[b]}


def listed(parts):
    last, distance = parts[-1], sum(part.distance for part in parts)
    return f"{last.letter.lower()} {last.direction} {distance}" + " (bolted)" * last.bolts


class Player:
    def __init__(self, level, number):
        self.site, self.plan, self.par = deal(level, number)
        self.name = (level, number)
        self.start = pieces(self.site)
        self.slides = []  # Each slide that counts, as a list of the parts that were typed.
        self.safe_count = None  # Once the site is hopeless, how many slides came before that.

    def warning(self):
        return f'Type "restart {self.safe_count}" to go back to just before it went wrong.\n'

    def send(self, command, expected_pieces):
        """Returns the last line of the reply, and checks the drawing that "look" then gives."""
        *earlier, reply = ask(command)
        assert reply.startswith('Type "restart') == (earlier[-1:] == [HOPELESS]), command
        self.check_drawing(command, expected_pieces)
        return reply

    def check_drawing(self, command, expected_pieces):
        """Checks what "look" draws after this command, and remembers the site."""
        lines = ask("look")
        self.site, plan = panels(lines)
        assert pieces(self.site) == expected_pieces, command

        bolted = [letter for letter in self.start if is_bolted(self.site, self.plan, letter)]
        status = f"Slides: {len(self.slides)}   Par: {self.par}   Bolted: {len(bolted)} of "
        assert lines[-1].endswith(f"{status}{len(self.start)}\n"), (command, lines[-1])
        for letter, place in expected_pieces.items():
            assert squares(plan, letter.lower()) == squares(self.plan, letter.lower())
            assert {self.site[square][0] for square in place} == {"#" if letter in bolted else " "}
            uncovered = squares(plan, letter.lower()).difference(*expected_pieces.values())
            assert squares(self.site, letter.lower()) == uncovered, "a foundation is mismarked"
        assert outlines(lines) == [borders(self.site, "^ABCDEFG"), borders(plan, "^abcdefg")]
        off_path = {square for square, tile in self.site.items() if tile[0] != "░"}
        assert can_walk_out(self.site, off_path), "the path that's drawn doesn't lead out"

    def is_finished(self):
        return all(is_bolted(self.site, self.plan, letter) for letter in self.start)

    def slide(self, letter, direction, distance):
        before = pieces(self.site)
        places, reasons = attempt(self.site, self.plan, letter, direction, distance)
        command = f"{letter} {direction} {distance}"
        piece = name(self.site, letter)
        if reasons:
            reply = self.send(command, before)
            assert reply in [f"No: {piece} {reason}.\n" for reason in reasons], (command, reply)
            seen["refused"] += 1
            return

        bolts = places[-1] == squares(self.plan, letter.lower())
        part = Part(letter, direction, distance, bolts, before)
        if self.slides and self.slides[-1][-1][:2] == (letter, direction):
            self.slides[-1].append(part)
            seen["joined"] += 1
        else:
            self.slides.append([part])
        reply = self.send(command, {**before, letter: places[-1]})
        if self.is_finished():
            extra = len(self.slides) - self.par
            assert extra >= 0
            assert reply.startswith(f"That's {extra} over par." if extra else "That's par,"), reply
            seen["finished"] += 1
        elif not is_bolted(self.site, self.plan, letter):
            assert reply == f"You slide {piece} {direction} {distance}.\n", reply
        elif reply.startswith('Type "restart'):
            if self.safe_count is None:
                self.safe_count = len(self.slides) - 1
            assert reply == self.warning(), reply
            seen["warned"] += 1
        else:
            assert reply == f"You bolt down {piece}.\n" and self.safe_count is None, reply
            seen["bolted"] += 1

    def undo(self):
        if not self.slides:
            assert self.send("undo", pieces(self.site)) == "There's no slide to take back.\n"
        elif self.slides[-1][-1].bolts:
            assert self.send("undo", pieces(self.site)).startswith("That slide bolted")
            seen["undo refused"] += 1
        else:
            part = self.slides[-1].pop()
            if self.slides[-1]:
                seen["part undone"] += 1
            else:
                self.slides.pop()
            assert self.send("undo", part.before) == "You take back a slide.\n"
            seen["undone"] += 1

    def restart(self):
        self.slides, self.safe_count = [], None
        self.send("restart", self.start)

    def restart_keeping(self, kept):
        expected = self.slides[kept][0].before if kept < len(self.slides) else pieces(self.site)
        del self.slides[kept:]
        if self.safe_count is not None and kept <= self.safe_count:
            self.safe_count = None
            seen["rescued"] += 1
        reply = self.send(f"restart {kept}", expected)
        self.check_news(reply, f"You begin again and replay {self.count()}.\n")

    def save_and_load(self):
        current = [self.name, *(part[:3] for parts in self.slides for part in parts)]
        reply = self.send("save it", pieces(self.site))
        if current[: len(saved)] == saved:
            seen["saved"] += 1
        else:
            assert reply == 'Type "save it anyway" to replace it.\n', reply
            reply = self.send("save it anyway", pieces(self.site))
            seen["saved anyway"] += 1
        assert reply == f'Saved {self.count()} as "it".\n', reply
        saved[:] = current
        deal("easy", 99)
        reply = self.send("load it", pieces(self.site))
        self.check_news(reply, f'You load "it", with {self.count()}.\n')
        seen["loaded"] += 1

    def count(self):
        return "1 slide" if len(self.slides) == 1 else f"{len(self.slides)} slides"

    def check_news(self, reply, usual):
        """Checks the end of the reply to "restart N" or a load, and the slides that then count."""
        assert reply == (usual if self.safe_count is None else self.warning()), reply
        lines = [f"{n}. {listed(parts)}\n" for n, parts in enumerate(self.slides, 1)]
        lines = lines or ["No slides yet.\n"]
        assert ask("slides") == lines

    def hint(self):
        """Returns the hint, or none if the site is finished or the player has been warned."""
        before = pieces(self.site)
        if self.is_finished():
            assert self.send("hint", before) == "Every piece is bolted down.\n"
            return None
        if self.safe_count is not None:
            assert self.send("hint", before) == self.warning()
            return None
        hint = ask_for_hint()
        assert all(line.startswith("Type it in one go") for line in hint.warnings), hint
        self.check_drawing("hint", before)
        return hint


def shuffled_slides(player, rng):
    slides = [(p, way, far) for p in player.start for way in STEPS for far in (1, 2, 3, 5)]
    rng.shuffle(slides)
    return slides


def take_turn(player, rng):
    [kind] = rng.choices(list(TURN_WEIGHTS), TURN_WEIGHTS.values())
    if kind == "any slide":
        player.slide(*shuffled_slides(player, rng)[0])
    elif kind == "allowed slide":
        slides = shuffled_slides(player, rng)
        allowed = (slide for slide in slides if trail(player.site, player.plan, *slide))
        player.slide(*next(allowed, slides[0]))
    elif kind == "undo":
        player.undo()
    elif kind == "hint":
        player.hint()
    elif kind == "restart":
        player.restart()
    elif kind == "restart N":
        player.restart_keeping(rng.randint(0, len(player.slides)))
    else:
        player.save_and_load()


def wander(level, number):
    player, rng = Player(level, number), random.Random(f"{level} {number}")
    for _ in range(sum(TURN_WEIGHTS.values())):
        if player.is_finished():
            player.restart()
        take_turn(player, rng)

    # Wherever that has left the pieces, the hints finish the site in as many slides as they say.
    hint = player.hint()
    if not hint:
        player.restart()
        hint = player.hint()
    for slides_left in range(hint.slides_left, 0, -1):
        assert hint.slides_left == slides_left, hint
        player.slide(*hint.slide)
        hint = player.hint()
    assert player.is_finished()


for level in ["easy", "medium", "hard"]:
    for number in range(1, 13):
        wander(level, number)
leave()
for event in EVENTS:
    assert seen[event] >= 10, f"the games hardly tried this: {event}"
