"""The rules again, written from SPEC.md and NOTES.md, for scripts to judge drawings by."""
from terminal import squares

LETTERS = "ABCDEFG"
STEPS = {"up": (0, -1), "down": (0, 1), "left": (-1, 0), "right": (1, 0)}


def pieces(site):
    return {letter: squares(site, letter) for letter in LETTERS if squares(site, letter)}


def is_bolted(site, plan, letter):
    return squares(site, letter) == squares(plan, letter.lower())


def can_walk_out(site, blocked):
    [(x, y)] = squares(site, "^")
    street = max(row for _, row in site)
    free = set(site) - blocked - {(x, y)}
    waiting = [(x, y + 1)]
    while waiting:
        x, y = waiting.pop()
        if (x, y) in free:
            if y == street:
                return True
            free.remove((x, y))
            waiting += [(x - 1, y), (x + 1, y), (x, y - 1), (x, y + 1)]
    return False


def trail(site, plan, letter, direction, distance):
    """Returns where the piece stands at first and after each step, or none if that breaks a rule."""
    if is_bolted(site, plan, letter):
        return None
    dx, dy = STEPS[direction]
    places = [squares(site, letter)]
    others = set().union(*pieces(site).values()) - places[0]
    for _ in range(distance):
        moved = {(x + dx, y + dy) for x, y in places[-1]}
        has_room = moved <= set(site) - others - squares(site, "^")
        if not has_room or not can_walk_out(site, others | places[-1] | moved):
            return None
        places.append(moved)
    return places
