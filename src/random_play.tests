// Plays at random, so that a test can have a game that's well under way.
import random { Rng }
import ./deal { Deal, Level, SiteNumber }
import ./game { Game }
import ./lot { Direction }
import ./site { Slide }

pub type Turn = add_part(Slide) | undo | restart(kept: Size)

// Most slides are refused on a crowded site, so it takes hundreds of these to get anywhere. That's
// why tests don't take a generated list of them.
pub fn random_turn(game: Game, edit rng: Rng, undo_chance: F64) -> Turn {
  if rng.chance(0.003) { return :restart(rng.between(0, game.slide_count)) }
  if rng.chance(undo_chance) { return :undo }
  piece = rng.below(game.site.pieces.size)
  :add_part(Slide { piece, direction: Direction.all[rng.below(4)], distance: rng.between(1, 3) })
}

// Returns a game that's been played at random, with undos and restarts.
pub fn random_game(level: Level, number: SiteNumber) -> Game {
  var game = Game.new(Deal.new(level, number)), rng = random.new(number)
  for _ in 0..rng.below(1_000) {
    match random_turn(game, edit rng, undo_chance: 0.02) {
      :add_part(part) => game.add_part(part) catch _ {}
      :undo => game.undo() catch _ {}
      :restart(kept) => game.restart(kept)
    }
  }

  game
}
