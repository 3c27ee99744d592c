"""The rules again, written from SPEC.md and NOTES.md, for scripts to judge drawings by."""
from terminal import squares

LETTERS = "ABCDEFG"
STEPS = {"up": (0, -1), "down": (0, 1), "left": (-1, 0), "right": (1, 0)}


def pieces(site):
    return {letter: squares(site, letter) for letter in LETTERS if squares(site, letter)}


def is_bolted(site, plan, letter):
    return squares(site, letter) == squares(plan, letter.lower())


def can_walk_out(site, blocked):
    [(x, y)] = squares(site, "^")
    street = max(row for _, row in site)
    free = set(site) - blocked - {(x, y)}
    waiting = [(x, y + 1)]
    while waiting:
        x, y = waiting.pop()
        if (x, y) in free:
            if y == street:
                return True
            free.remove((x, y))
            waiting += [(x - 1, y), (x + 1, y), (x, y - 1), (x, y + 1)]
    return False


def name(site, letter):
    place = squares(site, letter)
    width, depth = len({x for x, _ in place}), len({y for _, y in place})
    if len(place) < width * depth:
        return f"stair unit {letter}"
    return f"beam {letter}" if 1 in (width, depth) else f"slab {letter}"


def attempt(site, plan, letter, direction, distance):
    """Returns where the piece stands at first and after each step, and each rule that stops it."""
    places = [squares(site, letter)]
    if is_bolted(site, plan, letter):
        return places, {"is bolted down for good"}
    dx, dy = STEPS[direction]
    others = set().union(*pieces(site).values()) - places[0]
    for _ in range(distance):
        moved = {(x + dx, y + dy) for x, y in places[-1]}
        reasons = {f"would hit {name(site, site[square][1])}" for square in moved & others}
        if moved - set(site):
            reasons.add("would leave the lot")
        if moved & squares(site, "^"):
            reasons.add("would hit the cottage")
        if not reasons and not can_walk_out(site, others | places[-1] | moved):
            reasons.add("would cut the cottage off from the street")
        if reasons:
            return places, reasons
        places.append(moved)
    return places, set()


def trail(site, plan, *slide):
    """Returns those places, or none if the slide breaks a rule."""
    places, reasons = attempt(site, plan, *slide)
    return None if reasons else places
