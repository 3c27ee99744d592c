# Reviews

## 2027-01-07, at 13d0686

**No bug found.**

What was tried, all in the built program:
- 180,000 random turns on 300 sites of all three levels, against a separate model with its own
  rules and search. It checked par, hints, whether each slide is allowed, joins, undo, `slides`,
  `restart N`, the warning's number, saves, loads, the score, and where pieces and her path are
  drawn. Nothing differed. The 13 given cases match byte for byte.
- 24,500 deals with numbers up to 2^63 - 1. None crashed or stalled, and each par was in range.
- Odd lines and options: numbers at and past 2^63 - 1, signs, tabs, bytes that aren't UTF-8, a line
  of 100 MB, and the program piped into itself.
- Odd saves: empty, cut short, doubled, binary, UTF-16, with Windows line ends or a byte order mark,
  and folders, pipes and links in a save's place. A million slides load, list, restart or save in
  under a second.
- Three players saving under one name while a fourth loads it, and 40 kills during repeated saves.
  Every save was whole.

### For the owner to decide
These follow the ticket, README.md or NOTES.md, but could hurt a player. The likeliest come first.

1. **A hint that's followed a square at a time can ruin the site.** On easy 4, after `a down 4`, the
   hint is `b right 2`. Typing `b right` bolts B on the way, the site is hopeless, and `undo` can't
   take it back. The warning does name `restart 1`. On 61 of the first 200 easy sites, some hint
   slides a piece across its own foundation like this. Should such a hint say to type it in one go?
2. **A hint can cost par partway through a slide.** On easy 1, type `ad`, `bd`, `bl`, `du2` and
   `dl`. Going on with `d left 2` would join, and can finish in 10, which is par. The hint is
   `c up 3`, and following the hints ends 1 over par. The ticket says that hints are unchanged.
   Should a hint prefer a slide that joins?
3. **One line can lose an attempt, with no question and no way back.** `save a` in place of `load a`
   at the start of a game replaces the save with one of 0 slides. `restart`, `new` and `load` drop
   an unsaved attempt in the same way.
4. **A save that was cut short in copying can load without warning.** If `a down 4` is cut to
   `a down`, it loads as `a down 1`, and missing lines aren't noticed. The game's own saves are
   never left like that, and the format has no end mark, since it may be edited.
5. **A swapped save with a capital in its file name can't be loaded,** on a disk that tells case
   apart. With Mine.cottage in the folder, `load Mine` says `Can't read "mine".`

## 2027-01-07, at 81f3979

**No bug found.** This review looked where the one above didn't. That one's five questions for the
owner are still open, and this one adds none.

What was tried, all in the built program:
- Every site that `new` can pick and README.md doesn't report on: medium 29,001 to 99,999, and hard
  8,001 to 99,999. Each was dealt with no piece bolted and par in range. The slowest, hard 68554,
  took 0.7 s on a busy machine.
- 12,400 drawings of 600 sites, with every wall, corner, fill and mark of both panels checked against
  a separate model, and the reason and piece names in 11,500 refusals. Nothing differed. Memory stayed
  near 3 MB over 150 sites in one sitting.
- A real terminal: Ctrl-C, Ctrl-D partway through a line, Ctrl-Z and `fg`, paused output, arrow keys,
  pasting, resizing, hanging up, a minute's idling, and 100,001 slides listed to a slow reader.
- Saving in about 30 odd folders, such as those with wildcards or bytes that aren't UTF-8 in their
  names, and in one that's renamed, replaced or removed during play. Also names such as `--` and `con`,
  a hard link, and low limits on file size and open files. The terminal and folder trials were
  repeated on a release build, which behaved the same.
- 420 runs that each made one system call fail, around a save and a load. `Saved` always meant that
  the new file was whole, `Can't save` that the old one was, and a failed load left the game as it
  was. In 24 of them, a failed save left its hidden temporary file in the folder.
- 20 saves edited by hand, with commands such as `quit` or `load`, a second heading, no-break spaces,
  control characters or lines pasted from `slides`. Each loaded rightly or was refused at the right
  line. One with 50 million blank lines loads in a second, though it takes about 800 MB.
