// Gives a test a game that's well under way.
import random
import ./deal { Deal, Level, SiteNumber }
import ./game { Game }
import ./lot { Direction }
import ./site { Slide }

// Returns a game that's been played at random, with undos and restarts.
pub fn random_game(level: Level, number: SiteNumber) -> Game {
  var game = Game.new(Deal.new(level, number)), rng = random.new(number)
  for _ in 0..rng.below(1_000) {
    if rng.chance(0.003) { game.restart(rng.between(0, game.slide_count)) }
    if rng.chance(0.02) {
      game.undo() catch _ {}
    }

    piece = rng.below(level.piece_count)
    direction = Direction.all[rng.below(4)]
    game.add_part(Slide { piece, direction, distance: rng.between(1, 3) }) catch _ {}
  }

  game
}
