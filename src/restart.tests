// What "restart" and "restart N" keep. hopeless.tests has the restart that the warning names.
import server/scenarios
import ./main { replies, with_program }
import ./talk { first_site, say, solution }

test "restart begins the same site again" {
  var game = first_site()
  start = say(edit game, ["look"])
  _ = say(edit game, solution)
  expect say(edit game, ["restart"]) == start
  expect say(edit game, ["undo"]) == "There's no slide to take back."
}

test "restart with a number gives the game as it was after that many slides" {
  kept = each(0..=10)
  var game = first_site(), earlier = first_site()
  _ = say(edit earlier, solution[..kept])
  _ = say(edit game, solution)
  _ = say(edit game, ["restart {kept}"])
  expect game.site == earlier.site and game.parts == earlier.parts
  expect say(edit game, ["undo"]) == say(edit earlier, ["undo"])
}

test "restart with anything but a number up to the count changes nothing" {
  var game = first_site()
  before = say(edit game, ["ad", "bd", "look"])
  kept = each("3", "-1", "-0", "+1", "1.0", "x", "1 1", "99999999999999999999")
  expect say(edit game, ["restart {kept}"]) == "Say how many slides to keep, from 0 to 2."
  expect say(edit game, ["look"]) == before
}

test "a restart that finishes the site is scored again" {
  var game = first_site()
  expect say(edit game, solution).cut_text("Bolted: 4 of 4\n").1 is some(score)
    and say(edit game, ["restart 10"]).ends_with("You begin again and replay 10 slides.\n{score}")
}

test "a player lists an attempt, and goes back into it" with scenarios {
  with_program(() => {
    lines = [
      "slides", "a right 1", "c up 1", "a up 1", "d up 1", "undo", "slides", "restart 4",
      "restart x", "restart -1", "restart 2", "undo", "RESTART 1", "restart 2", "undo", "slides",
    ]
    expect replies("--level easy --site 3", lines) == """
      No slides yet.
      Site 3 (easy)   Slides: 1   Par: 8   Bolted: 0 of 4
      You slide beam A right 1.
      Site 3 (easy)   Slides: 2   Par: 8   Bolted: 1 of 4
      You bolt down beam C.
      Site 3 (easy)   Slides: 3   Par: 8   Bolted: 2 of 4
      You bolt down beam A.
      Site 3 (easy)   Slides: 4   Par: 8   Bolted: 2 of 4
      You slide beam D up 1.
      Site 3 (easy)   Slides: 3   Par: 8   Bolted: 2 of 4
      You take back a slide.
      1. a right 1
      2. c up 1 (bolted)
      3. a up 1 (bolted)
      Say how many slides to keep, from 0 to 3.
      Say how many slides to keep, from 0 to 3.
      Say how many slides to keep, from 0 to 3.
      Site 3 (easy)   Slides: 2   Par: 8   Bolted: 1 of 4
      You begin again and replay 2 slides.
      That slide bolted a piece down for good. Type "restart" to begin again.
      Site 3 (easy)   Slides: 1   Par: 8   Bolted: 0 of 4
      You begin again and replay 1 slide.
      Say how many slides to keep, from 0 to 1.
      Site 3 (easy)   Slides: 0   Par: 8   Bolted: 0 of 4
      You take back a slide.
      No slides yet.
      """
  })
}

test "a restart keeps a joined slide whole, and undo still takes back its last part" {
  var game = first_site()
  _ = say(edit game, ["ad", "bd", "bl", "du2", "dl", "dl2", "cu"])
  expect say(edit game, ["restart 5", "slides"]).ends_with("\n5. d left 3")
  expect say(edit game, ["undo", "slides"]).ends_with("\n5. d left 1")
}

test "a restart counts joined slides, and the next slide may join the last one replayed"
    with scenarios {
  with_program(() => {
    lines = [
      "a right 1", "c up 1", "a up 1", "d up 1", "br", "br", "br", "dd", "dd", "restart 7",
      "restart 5", "slides", "dd", "restart 6", "dd", "dr 2", "du",
    ]
    expect replies("--level easy --site 3", lines) == """
      Site 3 (easy)   Slides: 1   Par: 8   Bolted: 0 of 4
      You slide beam A right 1.
      Site 3 (easy)   Slides: 2   Par: 8   Bolted: 1 of 4
      You bolt down beam C.
      Site 3 (easy)   Slides: 3   Par: 8   Bolted: 2 of 4
      You bolt down beam A.
      Site 3 (easy)   Slides: 4   Par: 8   Bolted: 2 of 4
      You slide beam D up 1.
      Site 3 (easy)   Slides: 5   Par: 8   Bolted: 2 of 4
      You slide stair unit B right 1.
      Site 3 (easy)   Slides: 5   Par: 8   Bolted: 2 of 4
      You slide stair unit B right 1.
      Site 3 (easy)   Slides: 5   Par: 8   Bolted: 3 of 4
      You bolt down stair unit B.
      Site 3 (easy)   Slides: 6   Par: 8   Bolted: 3 of 4
      You slide beam D down 1.
      Site 3 (easy)   Slides: 6   Par: 8   Bolted: 3 of 4
      You slide beam D down 1.
      Say how many slides to keep, from 0 to 6.
      Site 3 (easy)   Slides: 5   Par: 8   Bolted: 3 of 4
      You begin again and replay 5 slides.
      1. a right 1
      2. c up 1 (bolted)
      3. a up 1 (bolted)
      4. d up 1
      5. b right 3 (bolted)
      Site 3 (easy)   Slides: 6   Par: 8   Bolted: 3 of 4
      You slide beam D down 1.
      Site 3 (easy)   Slides: 6   Par: 8   Bolted: 3 of 4
      You begin again and replay 6 slides.
      Site 3 (easy)   Slides: 6   Par: 8   Bolted: 3 of 4
      You slide beam D down 1.
      Site 3 (easy)   Slides: 7   Par: 8   Bolted: 3 of 4
      You slide beam D right 2.
      Site 3 (easy)   Slides: 8   Par: 8   Bolted: 4 of 4
      The tower goes up, and the cottage stays put! You took 8 slides.
      That's par, and it can't be done in fewer. Type "new" for another site.
      """
  })
}
