// What undo takes back, and when it's refused.
import random
import server/scenarios
import ./deal { Deal, Level, SiteNumber }
import ./game { Game }
import ./main { replies, with_program }
import ./random_play { random_turn }
import ./site { Site }
import ./talk { first_site, say, solution }

test "undo takes back slides as far as the last piece that was bolted down" {
  var game = first_site()
  expect say(edit game, ["undo"]) == "There's no slide to take back."
  _ = say(edit game, solution[..6])
  bolted = say(edit game, ["look"])
  expect say(edit game, ["ar3", "al", "undo", "u"]) == "{bolted}\nYou take back a slide."
  expect say(edit game, ["undo"]).starts_with("That slide bolted a piece down for good.")
  expect say(edit game, ["look"]) == bolted
}

test "undo takes back one part, and an undone slide keeps nothing apart" with scenarios {
  with_program(() => {
    lines = [
      "ad", "bd", "bl", "du 2", "dl", "dl 2", "undo", "slides", "undo", "slides", "du", "dd",
      "undo", "dl", "cu", "undo", "dl 2", "cu 2", "cu", "undo", "slides",
    ]
    expect replies("--level easy --site 1", lines) == """
      Site 1 (easy)   Slides: 1   Par: 10   Bolted: 0 of 4
      You slide stair unit A down 1.
      Site 1 (easy)   Slides: 2   Par: 10   Bolted: 0 of 4
      You slide beam B down 1.
      Site 1 (easy)   Slides: 3   Par: 10   Bolted: 0 of 4
      You slide beam B left 1.
      Site 1 (easy)   Slides: 4   Par: 10   Bolted: 0 of 4
      You slide beam D up 2.
      Site 1 (easy)   Slides: 5   Par: 10   Bolted: 0 of 4
      You slide beam D left 1.
      Site 1 (easy)   Slides: 5   Par: 10   Bolted: 0 of 4
      You slide beam D left 2.
      Site 1 (easy)   Slides: 5   Par: 10   Bolted: 0 of 4
      You take back a slide.
      1. a down 1
      2. b down 1
      3. b left 1
      4. d up 2
      5. d left 1
      Site 1 (easy)   Slides: 4   Par: 10   Bolted: 0 of 4
      You take back a slide.
      1. a down 1
      2. b down 1
      3. b left 1
      4. d up 2
      No: beam D would leave the lot.
      Site 1 (easy)   Slides: 5   Par: 10   Bolted: 0 of 4
      You slide beam D down 1.
      Site 1 (easy)   Slides: 4   Par: 10   Bolted: 0 of 4
      You take back a slide.
      Site 1 (easy)   Slides: 5   Par: 10   Bolted: 0 of 4
      You slide beam D left 1.
      Site 1 (easy)   Slides: 6   Par: 10   Bolted: 0 of 4
      You slide stair unit C up 1.
      Site 1 (easy)   Slides: 5   Par: 10   Bolted: 0 of 4
      You take back a slide.
      Site 1 (easy)   Slides: 5   Par: 10   Bolted: 0 of 4
      You slide beam D left 2.
      Site 1 (easy)   Slides: 6   Par: 10   Bolted: 0 of 4
      You slide stair unit C up 2.
      Site 1 (easy)   Slides: 6   Par: 10   Bolted: 1 of 4
      You bolt down stair unit C.
      That slide bolted a piece down for good. Type "restart" to begin again.
      1. a down 1
      2. b down 1
      3. b left 1
      4. d up 2
      5. d left 3
      6. c up 3 (bolted)
      """
  })
}

test "in a long random game, undo restores the site exactly" (level: Level, number: SiteNumber) {
  var game = Game.new(Deal.new(level, number)), rng = random.new(number)
  var earlier = List<Site?>()  // The site before each part, or none if that part bolted a piece.
  for _ in 0..500 {
    match random_turn(game, edit rng, undo_chance: 0.05) {
      :add_part(part) => {
        before = copy game.site
        game.add_part(part) catch _ { continue }
        earlier.push(if game.site.pieces[part.piece].is_bolted() { none } else { before })
      }
      :undo => if earlier.last() is some(some(site)) {
        game.undo()
        expect game.site == site
        _ = earlier.pop()
      } else {
        expect game.undo() fails :no_slides | :bolted
      }
      :restart(kept) => {
        game.restart(kept)
        earlier.truncate(game.parts.size)
      }
    }
  }
}
