# Notes

## Rules that must always hold
1. She can always walk from her front door to the street, even in the middle of a slide.
2. A piece that is bolted down never moves again in that attempt. Restarting, or loading a save,
   begins a new attempt.
3. Pieces keep their shapes, stay on the lot, and never share a square with each other or with the
   cottage.
4. A slide that breaks none of these rules is never refused, and one that's refused changes nothing.
5. Every site that I'm dealt can be finished, and its par is the fewest slides that do it.
6. A level and a number always give the same site.
7. The count is always the number of slides that `slides` lists, and the same route gets the same
   count, however I split its slides.
8. Undo gives me back exactly the site that I had before the last part that I typed, unless that
   bolted a piece.
9. Wherever the site can still be finished, typing each hint in one go finishes it with the lowest
   count that further slides could give.
10. A hint warns me exactly when stopping partway through it could bolt the piece.
11. I'm only told that a site is hopeless when it is. The restart that the warning names can always
    be finished, and no later one can.
12. Nothing is saved unless I ask. A save that fails leaves any older one whole, and unless I say
    `anyway`, saving never loses a slide or a part that the older file held.
13. Loading what I saved gives back exactly that game, with its count and what I can undo.
14. No file, however it's edited, gives me a site that allowed slides couldn't reach, and a load
    that fails changes nothing.

## Other rules that a player would notice

### Sliding
- The street runs along the whole front of the lot. She walks up, down, left and right, never
  diagonally, and may cross empty foundations. Pieces can't go out into the street, or turn.
- "Even briefly" is strict. While a piece moves from one square to the next it stands on both, so it
  can't close her last path in the same step that opens another.
- A slide that's blocked partway is refused whole. It doesn't stop short.
- A slide or a part that's undone doesn't count, so it isn't listed, replayed or saved.
- A joined slide keeps its parts through `restart N`, `save` and `load`, so `undo` still takes back
  one part afterwards.

### Hopeless sites
- The player may still slide the other pieces. The warning comes again with each later bolt, a hint,
  and a `restart N` or `load` that ends there.
- If a joined slide makes the site hopeless, the warning's restart drops all of it.

### Saves
- If a plain `save` can't even find out whether there's an older file, it says `Can't save`.
- A save counts as made once it has replaced the older one, even if the disk can't confirm that.
- `load` only reads a plain file, or a link that leads to another save in the same folder.
- A folder, a pipe or a broken link called mine.cottage keeps `load Mine` from trying Mine.cottage.
- Bytes that aren't UTF-8 only spoil their own line of a save, and a byte order mark at the start is
  ignored.

### Commands, input and output
- Commands ignore case, apart from the name that `load` falls back on. An empty line draws the site
  again, and `h`, `u`, `?` and `q` stand for `hint`, `undo`, `help` and `quit`.
- `new` keeps the current level unless it's given one, and picks a number up to 99,999 unless it's
  given one. Two numbers may give the same site, as easy 39 and 3700 do.
- A site's number, or a distance, above 2^63 - 1 is refused as a typing mistake.
- `restart N` takes digits alone, so `+3` and `1,000` are refused. Counts are printed the same way,
  as in `Saved 100000 slides`.
- A line or a save may be of any length, and is held in memory whole.
- The end of the input ends the game, as `quit` does.
- If the input can't be read, the program says so and exits with 1. If the output can't be written,
  it plays on until `quit` or the end of the input, and then says so and exits with 101.
