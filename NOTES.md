# Notes

## Open questions about the spec
- **How brief is "even briefly"?** We take the strict reading. While a piece moves from one square
  to the next it stands on both, so one path has to be clear of both. A piece can't close her last
  path in the same step that opens another. The alternative is to look only at where each step
  ends. On about 9 sites in 10 that would allow a slide that's refused now, so it would change the
  numbered sites and their pars.
- **Who bolts a piece down?** The spec says that delivered pieces become walls, so a piece is bolted
  as soon as a slide ends with it exactly on its own foundation. Sliding across doesn't bolt it.
  The alternative is a command to bolt, which would let a piece rest there and move on.
- **May a player start over?** The spec says that a bolted piece never moves again. We treat
  `restart` as a new attempt at the same deal, so it's the only way to see one loose again. Without
  it, a player would leave a hopeless site by `new`.
- **Does a slide that's undone still count?** The spec has no undo. We take it off the count, so
  trying slides is free. The alternative is to count both the slide and the undo.

## Rules that must always hold
1. She can always walk from her front door to the street, even in the middle of a slide.
2. A piece that is bolted down never moves again.
3. Pieces keep their shapes, stay on the lot, and never share a square with each other or with the
   cottage.
4. Every site that I'm dealt can be finished, and its par is the fewest slides that do it.
5. A slide that breaks none of these rules is never refused, and one that's refused changes nothing.
6. Following the hints finishes the site, and I'm only told that it's hopeless when it is.
7. Undo gives me back exactly the site that I had before my last slide, unless that bolted a piece.
8. A level and a number always give the same site.

## Other rules that a player would notice
- The street runs along the whole front of the lot. She walks up, down, left and right, never
  diagonally, and may cross empty foundations. Pieces can't go out into the street, or turn.
- A slide that's blocked partway is refused whole. It doesn't stop short.
- Every piece starts loose, and no one path stays clear all through the dealt solution.
- The player is told as soon as bolting a piece makes the site hopeless, and may still slide the rest.
- A hint is free, and doesn't make the slide.
- `new` keeps the current level unless it's given one, and picks a number up to 99,999 unless it's
  given one. A site's number, or a distance, above 2^63 - 1 is refused as a typing mistake.
- Two numbers may give the same site, as easy 39 and 3700 do.
- Commands ignore case. An empty line draws the site again, and `h`, `u`, `?` and `q` stand for
  `hint`, `undo`, `help` and `quit`.
- The end of the input ends the game, as `quit` does, and nothing is saved.
- A line may be of any length, and is held in memory whole.
- If the input can't be read, the program says so and exits with 1. If the output can't be written,
  it plays on until `quit` or the end of the input, and then says so and exits with 101.
