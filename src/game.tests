import random
import ./deal { Level, SiteNumber }
import ./lot { Direction }
import ./random_play { random_game }

// Most slides are refused on a crowded site, so a generated list of them would hardly move.
test "in a long random game, undo restores the site exactly" (level: Level, number: SiteNumber) {
  var game = Game.new(Deal.new(level, number)), rng = random.new(number)
  var earlier = List<Site>()  // The sites since a piece was last bolted down.
  for _ in 0..500 {
    if rng.chance(0.05) {
      if earlier.pop() is some(site) {
        game.undo()
        expect game.site == site
      } else {
        expect game.undo() fails :no_slides | :bolted
      }

      continue
    }

    before = copy game.site
    piece = rng.below(level.piece_count)
    direction = Direction.all[rng.below(4)]
    game.slide(Slide { piece, direction, distance: rng.between(1, 3) }) catch _ { continue }
    if game.site.pieces[piece].is_bolted() { earlier.clear() } else { earlier.push(before) }
  }
}

test "a restart can be finished just if it keeps no more than the safe count" (
  level: Level,
  number: SiteNumber,
) {
  game = random_game(level, number)
  expect game.safe_count <= game.slide_count()
  var again = copy game
  for count in reverse 0..=game.slide_count() {
    again.restart(count)
    expect (again.solve() is not none) == (count <= game.safe_count)
  }
}
