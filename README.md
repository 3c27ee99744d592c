# The Cottage Stays Put

A sliding block puzzle for the terminal. A tower is going up around a woman who won't sell her
cottage. Slide the beams, slabs and stair units onto their foundations, and never cut her off from
the street. A piece that stops on its foundation is bolted down and becomes a wall, so the order
matters.

    stet build
    tmp/main                           # a random easy site
    tmp/main --level hard --site 12    # the same level and number always give the same site

This is easy site 1. `/^\` is the cottage, `∩` her door and `░` her path. Piece `A` belongs on the
squares marked `a`, and the plan shows the foundations that pieces are hiding. A bolted piece is
filled with `#`. The terminal has to show UTF-8.

    The site                  The plan
    ┌───┬───┬───────────┐     ┌───────────────┬───┐
    │   │ B │         c │     │               │ c │
    │   │   ├───┐   ·   │     ├───────┬───┬───┘   │
    │ d │ B │/^\│ c   c │     │ d   d │/^\│ c   c │
    ├───┴───┼─∩─┼───────┤     ├───┬───┴─∩─┼───────┤
    │ A   A │░░░│ D   D │     │ b │       │ a   a │
    ├───┐   │░░░└───┬───┤     │   │   ·   └───┐   │
    │ b │ A │░░░    │ C │     │ b │           │ a │
    │   └───┘░░░┌───┘   │     ├───┘   ·   ·   └───┤
    │        ░░░│ C   C │     │                   │
    ╵   ·   ·   └───────┘     ╵   ·   ·   ·   ·   ╵
    = street ============     = street ============
    Site 1 (easy)   Slides: 0   Par: 10   Bolted: 0 of 4

| Type | To |
|-|-|
| `d up 2`, or `du2` | slide piece D two squares `up`, `down`, `left` or `right`. With no number it goes one |
| `hint` | see the next slide of a shortest solution |
| `undo` | take back the last slide or part that you typed, unless it bolted a piece down |
| `slides` | list the slides that count, and see which of them bolted a piece |
| `restart` | begin this site again |
| `restart 5` | begin again, and replay the first 5 of those slides, each one whole. The rest are dropped |
| `new`, `new hard`, `new hard 12` | deal another site |
| `save mine` | write this attempt to mine.cottage in the current folder, unless that would lose what an older one holds |
| `save mine anyway` | write it even so |
| `load mine` | replace the game with the one in mine.cottage, whose level becomes the current one |
| `look`, `help`, `quit` | draw the site again, list the commands, or leave |

If a bolted piece makes the site hopeless, the game says so, and names the latest `restart N` from
which it can still be finished.

A slide counts once, however far it goes and however you type it. If it moves the same piece in the
same direction as the last slide that counts, it **joins** that one, and the count doesn't go up. So
`d left` and then `d left 2` are listed as `d left 3`, and `undo` then leaves `d left 1`. Only
another slide that counts keeps two apart. Each part is judged by itself, so one that stops on the
foundation bolts the piece.

If a hint slides a piece across its own foundation, it tells you to type it in one go, since
stopping on the way can bolt the piece down.

If a slide that would join your last begins a shortest solution, the hint suggests it, or the
shortest of them if there are several. So from anywhere, the hints finish with the lowest count
that you can still get. A hint's number includes the slide that it suggests, even one that joins.

Par is the fewest slides that finish the site: 7 to 11 on `easy`, 14 to 22 on `medium`, and 26 to 60
on `hard`.

## Saves

Nothing is saved unless you ask. A name is 1 to 20 letters, digits or hyphens, and capitals are read
as lower case. But if the folder has nothing called mine.cottage, `load Mine` tries the name exactly
as you typed it, and reads Mine.cottage. `save` only looks at and writes the lower-case file.

If a save fails, any older one stays whole. The file is plain text, so you can swap solutions. It
has the level and number, and then each slide that counts, with a line for each part that you typed:

    cottage easy 1
    a down 1
    b down 1

You may edit it. Case, extra spaces, blank lines and Windows line ends don't matter, and a slide may
take any form that you could type. `load` plays each slide through the rules, so they count and
join, and can be listed and undone. If there's a problem, it tells you the first, and your game goes
on as it was.

`save mine` only replaces an older file if that loses nothing: the file would load, it names the
same level and number, and its slides, part for part, are the first parts of your attempt, or all of
them. Any other file, even an empty or unreadable one, is left alone until you type
`save mine anyway`. Neither form replaces a folder, a link or a pipe.

There are three limits:
- `restart`, `new` and `load` drop an unsaved attempt without asking.
- A plain `save` may not notice one that's made elsewhere at the same moment, and can replace it.
- A file that was cut short in copying loads as whatever it now says.

## How far you can trust it

The proofs cover the game's rules and its search. Reading what you type is only tested, and so is
all that's printed, including the counts, the hints and the warning's number. So is the step from
typing `undo`, `hint`, `slides`, `new` or a plain `restart` to the code that carries it out.

**Proved,** for every site and slide (src/lot.stet, src/site.stet and src/game.stet):
- She always has a path from her door to the street. In each step of a slide, she has one that's
  clear of both the squares that the piece leaves and those that it enters.
- No slide or undo moves a bolted piece.
- Pieces keep their shapes, stay on the lot, and never share a square with each other or the
  cottage, even partway through a slide.
- A player's slide is allowed exactly when it breaks none of those rules. It moves that piece the
  whole distance and moves nothing else, and one that's refused changes nothing in the game.
- Undo gives back exactly the site from before the last part that was typed. It's refused only if
  there's nothing to take back or that part bolted a piece, and then changes nothing. Taking a part
  back can't crash the program.
- The pieces always stand where the slides that count have put them, and the lot and the foundations
  never change during an attempt.

**Proved** of slides that join (src/joining.stet, src/game.stet and src/talk.stet):
- A slide adds one to the count unless it joins the last, and undoing it takes off what it added.
- The same route gets the same count, however its slides are split. But not every split can be
  played, since a part that stops on the foundation bolts the piece there.
- The count is always the number of slides that `slides` lists.
- Each slide in that list has its parts' distances added, and the rules would allow it in one go. So
  joining never gets a player under par.

**Proved** of the search (src/search.stet, src/deal.stet and src/game.stet):
- Every site that's dealt can be finished in par, and no sequence of slides finishes it in fewer.
- A hint is always allowed, and if you type it in one go, the next hint has fewer slides left.
- The site can be finished in as many slides as a hint says, and in no fewer, counting the first
  even if it would join your last.
- Typing each hint in one go ends with the lowest count that any further slides could give. If a
  slide that joins your last begins a shortest solution, the hint is the shortest such slide.
- The check behind a hint's second line finds just those slides that would bolt the piece if they
  were cut short. Printing the line when it does is only tested.
- The search calls a site hopeless exactly when no sequence finishes it.
- The search can't crash the program, as a site is dealt or for a hint.
- Every piece starts loose, and par is within its level's range.

**Proved** of keeping an attempt (src/game.stet):
- On a hopeless site, the game knows how far back you have to go. A restart that keeps that many
  slides, or fewer, can be finished, and one that keeps more can't.
- No file, however it's edited, gives a site that allowed slides couldn't reach from a dealt one.
- The starting site and the slides that count decide where every piece stands.

**Proved** of each line, once it has been read as a command (src/talk.stet):
- The slide that was read is the one that's judged, made and counted.
- Only `restart`, `restart N`, `new` and `load` can lift a bolted piece.
- Only those four, a slide or `undo` changes the game. A hint, a list, a save or a typing mistake
  never does.
- `restart N` stays on the same site, and keeps just the first N slides, with all their parts.
  Unless N is from 0 to the count, it changes nothing.
- A load that fails changes nothing in the game.
- Only `save` writes a file, and only under the name that was read.
- Without `anyway`, it only writes after finding nothing under that name, or after loading the file
  and finding that it has the same level and number, and the first parts of your attempt (this is in
  src/saves.stet). Turning the name into a path, and reading and writing the text, are only tested.

**Only tested:**
- That dealing and searching end. Dealing tries random plans until one suits, which took at most
  about half a second on the first 99,999 easy sites, 29,000 medium and 8,000 hard.
- That laying out a random plan, and asking whether its solution moves her path, can't crash.
- That a level and a number always give the same site. test/same_sites.py pins 103 of each level.
- That no one path stays clear all through a dealt site's solution.
- That loading a save gives back exactly that game. Writing the file and reading it are tested on
  random games.
- That a save that fails leaves the older one whole. It's tried with a full or failing disk, a kill,
  a power cut, and two players saving at once.
- That a plain `save` goes ahead whenever it would lose nothing, and which file `load` reads.
- That 100,000 slides list, restart, save and load within seconds (test/long_attempt.py). On hard
  site 12, each took under half a second.
- Commands, replies and the drawing, including why a slide or a file is refused, which slides are
  marked as bolted, and when to warn that a site is hopeless. Two scripts play the built program and
  check the rules again from its drawings. test/play.py follows the hints through 93 sites, and
  test/wander.py plays 30 at random, with refusals, joins, undos, restarts, saves and loads.
  test/bad_streams.py gives it an unreadable input and a full disk.

The search is also compared with a plain one, from every reachable position of 3 drawn sites, 8 easy
ones, 8 medium and 5 hard.
