# The Cottage Stays Put

This is a sliding block puzzle for the terminal. A tower is going up around a woman who won't sell
her cottage. You slide the beams, slabs and stair units onto their foundations, in as few slides as
you can, and you must never cut her off from the street.

## A first game

Build the game, and deal easy site 1. Your terminal has to show UTF-8.

    stet build
    tmp/main --level easy --site 1

The lines marked `>` are what you type, without the `>`.

    THE COTTAGE STAYS PUT
    A tower is going up, and she isn't selling. Slide each piece (A) onto its
    foundation (a), where it's bolted down for good, and never cut her cottage off
    from the street. Type a slide, such as "a left 2", or "hint", or "help".

    The site                  The plan
    ┌───┬───┬───────────┐     ┌───────────────┬───┐
    │   │ B │         c │     │               │ c │
    │   │   ├───┐   ·   │     ├───────┬───┬───┘   │
    │ d │ B │/^\│ c   c │     │ d   d │/^\│ c   c │
    ├───┴───┼─∩─┼───────┤     ├───┬───┴─∩─┼───────┤
    │ A   A │░░░│ D   D │     │ b │       │ a   a │
    ├───┐   │░░░└───┬───┤     │   │   ·   └───┐   │
    │ b │ A │░░░    │ C │     │ b │           │ a │
    │   └───┘░░░┌───┘   │     ├───┘   ·   ·   └───┤
    │        ░░░│ C   C │     │                   │
    ╵   ·   ·   └───────┘     ╵   ·   ·   ·   ·   ╵
    = street ============     = street ============
    Site 1 (easy)   Slides: 0   Par: 10   Bolted: 0 of 4
    > d left
    No: beam D would cut the cottage off from the street.
    > hint
    Try "a down 1". You can finish in 10 slides.
    > a down 1

    The site                  The plan
    ┌───┬───┬───────────┐     ┌───────────────┬───┐
    │   │ B │         c │     │               │ c │
    │   │   ├───┐   ·   │     ├───────┬───┬───┘   │
    │ d │ B │/^\│ c   c │     │ d   d │/^\│ c   c │
    │   └───┴─∩─┼───────┤     ├───┬───┴─∩─┼───────┤
    │ b      ░░░│ D   D │     │ b │       │ a   a │
    ├───────┐░░░└───┬───┤     │   │   ·   └───┐   │
    │ A   A │░░░    │ C │     │ b │           │ a │
    ├───┐   │░░░┌───┘   │     ├───┘   ·   ·   └───┤
    │   │ A │░░░│ C   C │     │                   │
    ╵   └───┘   └───────┘     ╵   ·   ·   ·   ·   ╵
    = street ============     = street ============
    Site 1 (easy)   Slides: 1   Par: 10   Bolted: 0 of 4
    You slide stair unit A down 1.
    > quit

`/^\` is the cottage, `∩` is her door and `░` is her path. Piece `A` belongs on the squares marked
`a`, and the plan shows the foundations that pieces are hiding.

With no options, `tmp/main` deals a random easy site. The same level and number always give the same
site. Par is the fewest slides that finish it: 7 to 11 on `easy`, 14 to 22 on `medium`, and 26 to 60
on `hard`.

## How to play

| Type | To |
|-|-|
| `d up 2`, or `du2` | slide piece D two squares `up`, `down`, `left` or `right`. With no number it goes one |
| `hint` | see the next slide of a shortest solution |
| `undo` | take back the last slide or part that you typed, unless it bolted a piece down |
| `slides` | list the slides that count, and see which of them bolted a piece |
| `restart` | begin this site again |
| `restart 5` | begin again, keeping your first 5 slides whole and dropping the rest |
| `new`, `new hard`, `new hard 12` | deal another site |
| `save mine` | write this attempt to mine.cottage in the current folder, unless that would lose what an older one holds |
| `save mine anyway` | write it even so |
| `load mine` | replace the game with the one in mine.cottage, whose level becomes the current one |
| `look`, `help`, `quit` | draw the site again, list the commands, or leave |

**Bolting.** Every piece starts loose. One that stops exactly on its own foundation is bolted down
and filled with `#`, but one that slides across isn't. A bolted piece is a wall, so the order
matters. If it makes the site hopeless, the game says so at once, and names the latest `restart N`
from which you can still finish.

**Counting.** A slide counts once, however far it goes. If you move the same piece in the same
direction as your last slide that counts, the two join as parts of one slide. So `d left` and then
`d left 2` are listed as `d left 3`, and `undo` then leaves `d left 1`. Each part is judged by
itself, so one that stops on the foundation bolts the piece.

**Hints.** A hint is free, and doesn't make the slide. If slides that would join your last begin a
shortest solution, it suggests the shortest of them. Its number includes the slide that it suggests,
even one that joins. If stopping partway could bolt the piece, it tells you to type it in one go.

## Saves

Nothing is saved unless you ask. A name is 1 to 20 letters, digits or hyphens, and capitals are read
as lower case, so `save Mine` writes mine.cottage. But if the folder has nothing called that,
`load Mine` tries the name exactly as you typed it, and reads Mine.cottage.

A save is plain text, so you can edit it and swap solutions. It has the level and number, and then a
line for each part that counts:

    cottage easy 1
    a down 1
    b down 1

Case, extra spaces, blank lines and Windows line ends don't matter, and a slide may take any form
that you could type. `load` plays each line through the rules. If there's a problem, it tells you
the first, and your game goes on as it was.

`save mine` only replaces an older file if that loses nothing. The file has to load, name the same
level and number, and hold the first parts of your attempt, or all of them. Any other file, even an
empty or unreadable one, is left alone until you type `save mine anyway`. Neither form replaces a
folder, a link or a pipe. If a save fails, the older one stays whole.

## Limits

- `restart`, `new` and `load` drop an unsaved attempt without asking.
- A plain `save` may not notice one that's made elsewhere at the same moment, and can replace it.
- A file that was cut short in copying loads as whatever it now says.

## What's proved, and what's only tested

`stet prove` proves these for every site and every attempt:

- **The rules hold.** She always has a path, even in the middle of a slide. Pieces keep their
  shapes, stay on the lot and never overlap, and a bolted one stays put until you begin again or
  load. A slide is refused only if it breaks a rule, and then nothing changes.
- **Every deal is fair.** It can be finished in par, and in no fewer. Par is in its level's range.
- **The count is right.** It's the number of slides that `slides` lists, and the same route gets the
  same count however you split it into parts.
- **Going back is exact.** Undo restores the site from before your last part, unless that bolted a
  piece. `restart N` keeps just your first N slides.
- **Hints are the best there are.** Typing each in one go finishes with the lowest count that you
  can still get. The game knows exactly which slides would bolt a piece if they were cut short.
- **Hopeless means hopeless.** The game knows exactly when a site can't be finished, and the latest
  restart that can.
- **Files do no harm.** No file gives a site that allowed slides couldn't reach, and a failed load
  changes nothing. Only `save` writes, and without `anyway` it first has to find the name free, or
  load a game from it that yours carries on.

`stet test --scripts` tests the rest, which isn't proved:

- **What you type and see.** This covers reading a line, and every reply, number, warning and
  drawing. It also covers the step from `undo`, `hint`, `slides`, `new` or a plain `restart` to the
  proved code.
- **The files themselves.** The tests check which file is read or written, that a load gives back
  the game that was saved, and that a plain `save` goes ahead whenever it would lose nothing. They
  check that a full or failing disk, a kill, a power cut or two saves at once still leave a whole
  save.
- **Dealing.** The tests check that it ends and doesn't crash, that a level and number keep their
  site, and that no one path stays clear all through the dealt solution.
- **Speed.** The tests check that searches end, and that 100,000 slides list, restart, save and load
  within seconds. In trials of over 100,000 sites, the slowest deal took under a second.

## Finding your way in the code

In src/, site.stet has the rules, game.stet has an attempt, and talk.stet carries out commands and
words the replies. promises.stet says what would let a player down, and the long proofs are in
proofs/. Each .tests file is named for the rule or module that it tests, such as undo.tests or
older_saves.tests. The scripts in test/ run the built program. NOTES.md lists the rules that must
always hold, and the finer points that this page leaves out.
