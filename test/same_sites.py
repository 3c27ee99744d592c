#!/usr/bin/env python3
"""Checks that a level and a number still give the site that they always have.

Players pass these numbers around, so a new digest breaks the promise in README.md. A digest covers
the lot, the pieces, the plan and par, and not how they're drawn.
"""
import hashlib

from terminal import deal, leave, squares

NUMBERS = [*range(1, 101), 99_999, 2**32 + 1, 2**63 - 1]
DIGESTS = {"easy": "a7ec9f4d528c2529", "medium": "55cdd9a8f51f431b", "hard": "b7e948f8773a5217"}

for level, expected in DIGESTS.items():
    digest = hashlib.sha256()
    for number in NUMBERS:
        site, plan, par = deal(level, number)
        pieces = [sorted(squares(site, mark)) for mark in "^ABCDEFG"]
        foundations = [sorted(squares(plan, mark)) for mark in "abcdefg"]
        digest.update(repr((max(site), pieces, foundations, par)).encode())
    assert digest.hexdigest()[:16] == expected, f"the {level} sites have changed"
leave()
