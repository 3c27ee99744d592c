import random
import ./deal { Level, SiteNumber }
import ./hints
import ./lot { Direction }
import ./random_play { random_game }

// Most slides are refused on a crowded site, so a generated list of them would hardly move.
test "in a long random game, undo restores the site exactly" (level: Level, number: SiteNumber) {
  var game = Game.new(Deal.new(level, number)), rng = random.new(number)
  var earlier = List<Site>()  // The sites since a piece was last bolted down.
  for _ in 0..500 {
    if rng.chance(0.05) {
      if earlier.pop() is some(site) {
        game.undo()
        expect game.site == site
      } else {
        expect game.undo() fails :no_slides | :bolted
      }

      continue
    }

    before = copy game.site
    piece = rng.below(level.piece_count)
    direction = Direction.all[rng.below(4)]
    game.add_part(Slide { piece, direction, distance: rng.between(1, 3) }) catch _ { continue }
    if game.site.pieces[piece].is_bolted() { earlier.clear() } else { earlier.push(before) }
  }
}

test "a restart can be finished just if it keeps no more than the safe count" (
  level: Level,
  number: SiteNumber,
) {
  game = random_game(level, number)
  expect game.safe_count <= game.slide_count
  var again = copy game
  for kept in reverse 0..=game.slide_count {
    again.restart(kept)
    expect again.slides() == game.slides()[..kept]
    expect (hints.best_solution(again) is not none) == (kept <= game.safe_count)
    expect again.is_hopeless() == (kept > game.safe_count)
  }
}

test "the same route gets the same slides and count, however it's split" (
  level: Level,
  number: SiteNumber,
) {
  game = random_game(level, number)
  expect game.slides().size == game.slide_count

  var whole = Game.new(game.deal), split = Game.new(game.deal)
  for slide in game.slides() {
    whole.add_part(slide)
    split.slide_by_squares(slide)
  }

  for other in [whole, split] {
    expect other.site == game.site and other.slides() == game.slides()
    expect other.slide_count == game.slide_count and other.safe_count == game.safe_count
  }
}

// Goes a square at a time, but steps over the piece's foundation, where a stop would bolt it.
fn Game.slide_by_squares(edit self, slide: Slide) {
  var left = slide.distance
  while left > 0 {
    piece = @site.pieces[slide.piece]
    is_home_next = piece.squares[0].moved(slide.direction) == piece.foundation[0]
    distance = if is_home_next { min(2, left) } else { 1 }
    @add_part(Slide { ..slide, distance })
    left -= distance
  }
}
