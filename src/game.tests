import random
import ./deal { Level, SiteNumber }
import ./hints
import ./random_play { random_game, random_turn }

test "in a long random game, undo restores the site exactly" (level: Level, number: SiteNumber) {
  var game = Game.new(Deal.new(level, number)), rng = random.new(number)
  var earlier = List<Site?>()  // The site before each part, or none if that part bolted a piece.
  for _ in 0..500 {
    match random_turn(game, edit rng, undo_chance: 0.05) {
      :add_part(part) => {
        before = copy game.site
        game.add_part(part) catch _ { continue }
        earlier.push(if game.site.pieces[part.piece].is_bolted() { none } else { before })
      }
      :undo => if earlier.last() is some(some(site)) {
        game.undo()
        expect game.site == site
        _ = earlier.pop()
      } else {
        expect game.undo() fails :no_slides | :bolted
      }
      :restart(kept) => {
        game.restart(kept)
        earlier.truncate(game.parts.size)
      }
    }
  }
}

test "a restart can be finished just if it keeps no more than the safe count" (
  level: Level,
  number: SiteNumber,
) {
  game = random_game(level, number)
  expect game.safe_count <= game.slide_count
  var again = copy game
  for kept in reverse 0..=game.slide_count {
    again.restart(kept)
    expect again.slides() == game.slides()[..kept]
    expect (hints.best_solution(again) is not none) == (kept <= game.safe_count)
    expect again.is_hopeless() == (kept > game.safe_count)
  }
}
