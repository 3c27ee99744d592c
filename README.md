# The Cottage Stays Put

A sliding block puzzle for the terminal. A tower is going up around a woman who won't sell her
cottage. Slide the beams, slabs and stair units onto their foundations, and never cut her off from
the street. A piece that stops on its foundation is bolted down and becomes a wall, so the order
matters.

    stet build
    tmp/main                           # a random easy site
    tmp/main --level hard --site 12    # the same level and number always give the same site

This is easy site 1. `/^\` is the cottage, `∩` her door and `░` her path. Piece `A` belongs on the
squares marked `a`, and the plan shows the foundations that pieces are hiding. A bolted piece is
filled with `#`. The terminal has to show UTF-8.

    The site                  The plan
    ┌───┬───┬───────────┐     ┌───────────────┬───┐
    │   │ B │         c │     │               │ c │
    │   │   ├───┐   ·   │     ├───────┬───┬───┘   │
    │ d │ B │/^\│ c   c │     │ d   d │/^\│ c   c │
    ├───┴───┼─∩─┼───────┤     ├───┬───┴─∩─┼───────┤
    │ A   A │░░░│ D   D │     │ b │       │ a   a │
    ├───┐   │░░░└───┬───┤     │   │   ·   └───┐   │
    │ b │ A │░░░    │ C │     │ b │           │ a │
    │   └───┘░░░┌───┘   │     ├───┘   ·   ·   └───┤
    │        ░░░│ C   C │     │                   │
    ╵   ·   ·   └───────┘     ╵   ·   ·   ·   ·   ╵
    = street ============     = street ============
    Site 1 (easy)   Slides: 0   Par: 10   Bolted: 0 of 4

| Type | To |
|-|-|
| `d up 2`, or `du2` | slide piece D two squares `up`, `down`, `left` or `right`. With no number it goes one |
| `hint` | see the next slide of a shortest solution |
| `undo` | take back a slide, unless it bolted a piece down |
| `restart` | begin this site again |
| `new`, `new hard`, `new hard 12` | deal another site |
| `look`, `help`, `quit` | draw the site again, list the commands, or leave |

A slide counts once, however far it goes. Par is the fewest slides that finish the site: 7 to 11 on
`easy`, 14 to 22 on `medium`, and 26 to 60 on `hard`.

## How far you can trust it

**Proved,** for every site and slide (src/lot.stet, src/site.stet and src/game.stet):
- She always has a path from her door to the street. In each step of a slide, she has one that's
  clear of both the squares that the piece leaves and those that it enters.
- No slide or undo moves a bolted piece.
- Pieces keep their shapes, stay on the lot, and never share a square with each other or the
  cottage, even partway through a slide.
- A slide is allowed exactly when it breaks none of those rules. It moves that piece the whole
  distance and moves nothing else, and one that's refused moves nothing.
- A slide adds one to the count, an undo takes one off, and a refusal leaves it alone.

**Checked as it runs:** the solution to each deal, and the one behind each hint, is played through
the proved rules before it's used. The program would stop if one didn't bolt down every piece.

**Only tested:**
- That par and the hints are the shortest, and that a site is called hopeless exactly when it is.
  The search is compared with a plain one, from every reachable position of eleven small sites.
- That dealing ends. It tries random plans until one suits, which took at most about half a second
  on the first 600 sites of each level.
- That undo puts the piece back where it was.
- Reading commands, the wording of replies, and the drawing. test/play.py follows the hints through
  93 sites in the built program, and checks the rules again from the drawings alone.
