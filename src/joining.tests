// When two parts join into one slide, and how that's counted and listed.
import server/scenarios { write_file }
import ./deal { Level, SiteNumber }
import ./game { Game }
import ./main { replies, with_program }
import ./random_play { random_game }
import ./talk { first_site, say, solution }

test "a slide counts once, however far it goes" {
  var game = first_site()
  expect say(edit game, ["d up 2"])
    .ends_with("Slides: 1   Par: 10   Bolted: 0 of 4\nYou slide beam D up 2.")
}

test "a slide joins the last one if it moves the same piece the same way" {
  var game = first_site()
  _ = say(edit game, solution[..4])
  expect say(edit game, ["d left", "d left 2"])
    .ends_with("Slides: 5   Par: 10   Bolted: 0 of 4\nYou slide beam D left 2.")
  expect say(edit game, ["slides"]).ends_with("\n4. d up 2\n5. d left 3")
  expect say(edit game, ["undo", "slides"]).ends_with("\n4. d up 2\n5. d left 1")
  expect say(edit game, ["undo", "slides"]).ends_with("\n4. d up 2")
}

test "another piece or another direction keeps two slides apart" with scenarios {
  with_program(() => {
    lines = ["ad", "bd", "bl", "du", "dd", "du", "bu", "du", "slides"]
    expect replies("--level easy --site 1", lines) == """
      Site 1 (easy)   Slides: 1   Par: 10   Bolted: 0 of 4
      You slide stair unit A down 1.
      Site 1 (easy)   Slides: 2   Par: 10   Bolted: 0 of 4
      You slide beam B down 1.
      Site 1 (easy)   Slides: 3   Par: 10   Bolted: 0 of 4
      You slide beam B left 1.
      Site 1 (easy)   Slides: 4   Par: 10   Bolted: 0 of 4
      You slide beam D up 1.
      Site 1 (easy)   Slides: 5   Par: 10   Bolted: 0 of 4
      You slide beam D down 1.
      Site 1 (easy)   Slides: 6   Par: 10   Bolted: 0 of 4
      You slide beam D up 1.
      Site 1 (easy)   Slides: 7   Par: 10   Bolted: 0 of 4
      You slide beam B up 1.
      Site 1 (easy)   Slides: 8   Par: 10   Bolted: 0 of 4
      You slide beam D up 1.
      1. a down 1
      2. b down 1
      3. b left 1
      4. d up 1
      5. d down 1
      6. d up 1
      7. b up 1
      8. d up 1
      """
  })
}

test "a hint, a refusal or a look doesn't keep two slides apart" with scenarios {
  with_program(() => {
    lines = [
      "a down 1", "b down 1", "b left 1", "d up 1", "hint", "d up 5", "look", "slides", "d up 1",
      "d left 1", "d left 2", "slides",
    ]
    expect replies("--level easy --site 1", lines) == """
      Site 1 (easy)   Slides: 1   Par: 10   Bolted: 0 of 4
      You slide stair unit A down 1.
      Site 1 (easy)   Slides: 2   Par: 10   Bolted: 0 of 4
      You slide beam B down 1.
      Site 1 (easy)   Slides: 3   Par: 10   Bolted: 0 of 4
      You slide beam B left 1.
      Site 1 (easy)   Slides: 4   Par: 10   Bolted: 0 of 4
      You slide beam D up 1.
      Try "d up 1". You can finish in 7 slides.
      No: beam D would leave the lot.
      Site 1 (easy)   Slides: 4   Par: 10   Bolted: 0 of 4
      1. a down 1
      2. b down 1
      3. b left 1
      4. d up 1
      Site 1 (easy)   Slides: 4   Par: 10   Bolted: 0 of 4
      You slide beam D up 1.
      Site 1 (easy)   Slides: 5   Par: 10   Bolted: 0 of 4
      You slide beam D left 1.
      Site 1 (easy)   Slides: 5   Par: 10   Bolted: 0 of 4
      You slide beam D left 2.
      1. a down 1
      2. b down 1
      3. b left 1
      4. d up 2
      5. d left 3
      """
  })
}

test "slides in a file join, and a problem still has the file's line number" with scenarios {
  with_program(() => {
    write_file(
      "steps.cottage",
      "cottage easy 1\na down 1\nb down 1\nb left 1\nd up 1\n\nd up 1\nd left 1\nd left 1\n",
    )
    write_file("far.cottage", "cottage easy 1\nad\nbd\nbl\ndu\ndu\ndu\n")
    lines = ["load steps", "slides", "load far", "dl", "slides"]
    expect replies("--level easy --site 2", lines) == """
      Site 1 (easy)   Slides: 5   Par: 10   Bolted: 0 of 4
      You load "steps", with 5 slides.
      1. a down 1
      2. b down 1
      3. b left 1
      4. d up 2
      5. d left 2
      Can't load "far": line 7 is refused.
      No: beam D would leave the lot.
      Site 1 (easy)   Slides: 5   Par: 10   Bolted: 0 of 4
      You slide beam D left 1.
      1. a down 1
      2. b down 1
      3. b left 1
      4. d up 2
      5. d left 3
      """
  })
}

test "the best route is par, even a square at a time" with scenarios {
  with_program(() => {
    lines = [
      "ad", "bd", "bl", "du", "du", "dl", "dl", "dl", "cu", "cu", "cu", "ar", "ar", "ar", "au",
      "bd", "dd", "slides",
    ]
    expect replies("--level easy --site 1", lines) == """
      Site 1 (easy)   Slides: 1   Par: 10   Bolted: 0 of 4
      You slide stair unit A down 1.
      Site 1 (easy)   Slides: 2   Par: 10   Bolted: 0 of 4
      You slide beam B down 1.
      Site 1 (easy)   Slides: 3   Par: 10   Bolted: 0 of 4
      You slide beam B left 1.
      Site 1 (easy)   Slides: 4   Par: 10   Bolted: 0 of 4
      You slide beam D up 1.
      Site 1 (easy)   Slides: 4   Par: 10   Bolted: 0 of 4
      You slide beam D up 1.
      Site 1 (easy)   Slides: 5   Par: 10   Bolted: 0 of 4
      You slide beam D left 1.
      Site 1 (easy)   Slides: 5   Par: 10   Bolted: 0 of 4
      You slide beam D left 1.
      Site 1 (easy)   Slides: 5   Par: 10   Bolted: 0 of 4
      You slide beam D left 1.
      Site 1 (easy)   Slides: 6   Par: 10   Bolted: 0 of 4
      You slide stair unit C up 1.
      Site 1 (easy)   Slides: 6   Par: 10   Bolted: 0 of 4
      You slide stair unit C up 1.
      Site 1 (easy)   Slides: 6   Par: 10   Bolted: 1 of 4
      You bolt down stair unit C.
      Site 1 (easy)   Slides: 7   Par: 10   Bolted: 1 of 4
      You slide stair unit A right 1.
      Site 1 (easy)   Slides: 7   Par: 10   Bolted: 1 of 4
      You slide stair unit A right 1.
      Site 1 (easy)   Slides: 7   Par: 10   Bolted: 1 of 4
      You slide stair unit A right 1.
      Site 1 (easy)   Slides: 8   Par: 10   Bolted: 2 of 4
      You bolt down stair unit A.
      Site 1 (easy)   Slides: 9   Par: 10   Bolted: 3 of 4
      You bolt down beam B.
      Site 1 (easy)   Slides: 10   Par: 10   Bolted: 4 of 4
      The tower goes up, and the cottage stays put! You took 10 slides.
      That's par, and it can't be done in fewer. Type "new" for another site.
      1. a down 1
      2. b down 1
      3. b left 1
      4. d up 2
      5. d left 3
      6. c up 3 (bolted)
      7. a right 3
      8. a up 1 (bolted)
      9. b down 1 (bolted)
      10. d down 1 (bolted)
      """
  })
}

// Goes a square at a time, but steps over the piece's foundation, where a stop would bolt it.
fn slide_by_squares(edit game: Game, slide: Slide) {
  var left = slide.distance
  while left > 0 {
    piece = game.site.pieces[slide.piece]
    is_home_next = piece.squares[0].moved(slide.direction) == piece.foundation[0]
    distance = if is_home_next { min(2, left) } else { 1 }
    game.add_part(Slide { ..slide, distance })
    left -= distance
  }
}

test "the same route gets the same slides and count, however it's split" (
  level: Level,
  number: SiteNumber,
) {
  game = random_game(level, number)
  expect game.slides().size == game.slide_count

  var whole = Game.new(game.deal), split = Game.new(game.deal)
  for slide in game.slides() {
    whole.add_part(slide)
    slide_by_squares(edit split, slide)
  }

  for other in [whole, split] {
    expect other.site == game.site and other.slides() == game.slides()
    expect other.slide_count == game.slide_count and other.safe_count == game.safe_count
  }
}
