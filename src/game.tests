import random
import ./deal { Level, SiteNumber }
import ./lot { Direction }

// Most slides are refused on a crowded site, so a generated list of them would hardly move.
test "in a long random game, undo restores the site exactly" (level: Level, number: SiteNumber) {
  var game = Game.new(Deal.new(level, number)), rng = random.new(number)
  var earlier = List<Site>()  // The sites since a piece was last bolted down.
  for _ in 0..500 {
    if rng.chance(0.05) {
      if earlier.pop() is some(site) {
        game.undo()
        expect game.site == site
      } else {
        expect game.undo() fails :no_slides | :bolted
      }

      continue
    }

    before = copy game.site
    piece = rng.below(level.piece_count)
    direction = Direction.all[rng.below(4)]
    game.slide(Slide { piece, direction, distance: rng.between(1, 3) }) catch _ { continue }
    if game.site.pieces[piece].is_bolted() { earlier.clear() } else { earlier.push(before) }
  }
}
