// Refusals, bolting, the score, "slides", "new" and "help". Other rules' tests share the helpers.
import server/scenarios
import ./main { replies, with_program }

// A shortest solution to easy site 1.
pub const solution = ["ad", "bd", "bl", "du2", "dl3", "cu3", "ar3", "au", "bd", "dd"]

pub fn first_site() -> Game { Game.new(Deal.new(:easy, 1)) }

// Returns the reply to the last line.
pub fn say(edit game: Game, lines: [Str]) -> Text {
  var reply = ""
  for line in lines {
    reply = respond(edit game, line) else panic("the game ended")
  }

  reply
}

test "a refusal says why, and changes nothing" {
  var game = first_site()
  before = say(edit game, ["look"])
  expect say(edit game, ["a left"]) == "No: stair unit A would leave the lot."
  expect say(edit game, ["b right"]) == "No: beam B would hit the cottage."
  expect say(edit game, ["b down"]) == "No: beam B would hit stair unit A."
  expect say(edit game, ["d left"]) == "No: beam D would cut the cottage off from the street."
  expect say(edit game, ["e left"]) == "There's no piece E."
  expect say(edit game, ["look"]) == before
}

test "a line that isn't a command gets advice, and changes nothing" {
  var game = first_site()
  before = say(edit game, ["a down", "look"])
  expect say(edit game, ["a north"]).starts_with("I don't know that command.")
  expect say(edit game, ["a up 0"]).starts_with("Say how many squares to slide")
  expect say(edit game, ["new tricky"]).starts_with("Choose easy, medium or hard")
  expect say(edit game, ["look"]) == before
}

test "refusals, typing mistakes and short commands change nothing, and q ends the game"
    with scenarios {
  with_program(() => {
    lines = [
      "u",
      "b right",
      "b down",
      "e left",
      "a north",
      "quit now",
      "a down 0",
      "a down 9223372036854775808",
      "a down 9223372036854775807",
      "",
      "h",
      "q",
      "ad",
    ]
    expect replies("--level easy --site 1", lines) == """
      There's no slide to take back.
      No: beam B would hit the cottage.
      No: beam B would hit stair unit A.
      There's no piece E.
      I don't know that command. Try "a left 2", or "help".
      I don't know that command. Try "a left 2", or "help".
      Say how many squares to slide, from 1 up, as in "a left 2".
      Say how many squares to slide, from 1 up, as in "a left 2".
      No: stair unit A would leave the lot.
      Site 1 (easy)   Slides: 0   Par: 10   Bolted: 0 of 4
      Try "a down 1". You can finish in 10 slides.
      """
  })
}

test "a delivered piece is bolted down" {
  var game = first_site()
  expect say(edit game, solution[..6]).ends_with("Bolted: 1 of 4\nYou bolt down stair unit C.")
  expect say(edit game, ["c down"]) == "No: stair unit C is bolted down for good."
}

test "a finished site is scored against par" {
  var game = first_site()
  expect say(edit game, solution).ends_with(
    "You took 10 slides.\nThat's par, and it can't be done in fewer. Type \"new\" for another site."
  )

  game = first_site()
  _ = say(edit game, ["bl", "br"])
  expect say(edit game, solution)
    .ends_with("You took 12 slides.\nThat's 2 over par. Type \"new\" for another site.")
}

test "slides lists those that count, and marks the one that bolted each piece" {
  var game = first_site()
  expect say(edit game, ["slides"]) == "No slides yet."
  expect say(edit game, ["ad", "al", "bd", "undo", "slides"]) == "1. a down 1"
  _ = say(edit game, solution[1..])
  expect say(edit game, ["slides"]) == """
    1. a down 1
    2. b down 1
    3. b left 1
    4. d up 2
    5. d left 3
    6. c up 3 (bolted)
    7. a right 3
    8. a up 1 (bolted)
    9. b down 1 (bolted)
    10. d down 1 (bolted)
    """
}

test "new deals another site, at the same level unless it's told otherwise" {
  var game = first_site()
  expect say(edit game, ["ad", "new medium 3"]).contains("Site 3 (medium)   Slides: 0")
  expect say(edit game, ["new 4"]).contains("Site 4 (medium)")

  Random.below.answer_next(41)
  expect say(edit game, ["new"]).contains("Site 42 (medium)")
}

test "new takes any number from 1 to the largest, and refuses anything else" with scenarios {
  with_program(() => {
    lines = [
      "new 2",
      "new tricky",
      "new 0",
      "new easy 9223372036854775808",
      "NEW Easy 9223372036854775807",
      "slides",
    ]
    expect replies("--level hard --site 12", lines) == """
      Site 2 (hard)   Slides: 0   Par: 30   Bolted: 0 of 7
      Choose easy, medium or hard, and a number from 1 up, as in "new hard 12".
      Choose easy, medium or hard, and a number from 1 up, as in "new hard 12".
      Choose easy, medium or hard, and a number from 1 up, as in "new hard 12".
      Site 9223372036854775807 (easy)   Slides: 0   Par: 10   Bolted: 0 of 4
      No slides yet.
      """
  })
}

test "help covers keeping an attempt, hints and slides that join" {
  var game = first_site()
  phrase = each(
    "\n  slides  ",
    "\n  restart 5  ",
    "\n  save mine  ",
    "\n  load mine  ",
    `unless you type "save mine anyway"`,
    "reads Mine.cottage, if there's no mine.cottage",
    "one that joins your last",
    "stopping partway",
    "same piece in the same direction joins your last one",
  )
  expect say(edit game, ["help"]).contains(phrase)
}
