// When the player is warned that a site can't be finished, and which restart the warning names.
import server/scenarios { write_file }
import ./deal { Deal, Level, SiteNumber }
import ./game { Game }
import ./hints
import ./main { replies, with_program }
import ./random_play { random_game }
import ./talk { say }

test "the player is told as soon as a bolted piece makes the site hopeless" {
  var game = Game.new(Deal.new(:easy, 2))
  hopeless = """
    A bolted piece is in the way, so this site can't be finished.
    Type "restart 1" to go back to just before it went wrong.
    """
  expect say(edit game, ["cd", "cr"]).ends_with("You bolt down stair unit C.\n{hopeless}")
  expect say(edit game, ["hint"]) == hopeless
}

test "the warning names the same restart after the player has played on" with scenarios {
  with_program(() => {
    lines = [
      "a down 4", "b right 1", "c down 1", "hint", "restart 2", "restart 1", "hint", "restart 0",
      "c down 1",
    ]
    expect replies("--level easy --site 4", lines) == """
      Site 4 (easy)   Slides: 1   Par: 8   Bolted: 0 of 4
      You slide beam A down 4.
      Site 4 (easy)   Slides: 2   Par: 8   Bolted: 1 of 4
      You bolt down beam B.
      A bolted piece is in the way, so this site can't be finished.
      Type "restart 1" to go back to just before it went wrong.
      Site 4 (easy)   Slides: 3   Par: 8   Bolted: 2 of 4
      You bolt down beam C.
      A bolted piece is in the way, so this site can't be finished.
      Type "restart 1" to go back to just before it went wrong.
      A bolted piece is in the way, so this site can't be finished.
      Type "restart 1" to go back to just before it went wrong.
      Site 4 (easy)   Slides: 2   Par: 8   Bolted: 1 of 4
      You begin again and replay 2 slides.
      A bolted piece is in the way, so this site can't be finished.
      Type "restart 1" to go back to just before it went wrong.
      Site 4 (easy)   Slides: 1   Par: 8   Bolted: 0 of 4
      You begin again and replay 1 slide.
      Try "b right 2". You can finish in 7 slides.
      Type it in one go, since stopping on the way can bolt down beam B.
      Site 4 (easy)   Slides: 0   Par: 8   Bolted: 0 of 4
      You begin again and replay 0 slides.
      Site 4 (easy)   Slides: 1   Par: 8   Bolted: 1 of 4
      You bolt down beam C.
      A bolted piece is in the way, so this site can't be finished.
      Type "restart 0" to go back to just before it went wrong.
      """
  })
}

test "the warning's restart drops the whole of a joined slide that went wrong" {
  var game = Game.new(Deal.new(:easy, 24))
  expect say(edit game, ["du", "dd", "du", "du"])
    .ends_with("Type \"restart 2\" to go back to just before it went wrong.")
  expect say(edit game, ["restart 3", "hint"]).contains("Type \"restart 2\"")
  expect say(edit game, ["restart 2", "hint"]).ends_with("You can finish in 7 slides.")
}

test "a restart that keeps a joined slide that went wrong gets the warning again" with scenarios {
  with_program(() => {
    lines = ["du", "dd", "du", "du", "slides", "restart 3", "restart 2"]
    expect replies("--level easy --site 24", lines) == """
      Site 24 (easy)   Slides: 1   Par: 7   Bolted: 0 of 4
      You slide beam D up 1.
      Site 24 (easy)   Slides: 2   Par: 7   Bolted: 0 of 4
      You slide beam D down 1.
      Site 24 (easy)   Slides: 3   Par: 7   Bolted: 0 of 4
      You slide beam D up 1.
      Site 24 (easy)   Slides: 3   Par: 7   Bolted: 1 of 4
      You bolt down beam D.
      A bolted piece is in the way, so this site can't be finished.
      Type "restart 2" to go back to just before it went wrong.
      1. d up 1
      2. d down 1
      3. d up 2 (bolted)
      Site 24 (easy)   Slides: 3   Par: 7   Bolted: 1 of 4
      You begin again and replay 3 slides.
      A bolted piece is in the way, so this site can't be finished.
      Type "restart 2" to go back to just before it went wrong.
      Site 24 (easy)   Slides: 2   Par: 7   Bolted: 0 of 4
      You begin again and replay 2 slides.
      """
  })
}

test "a hopeless save gets the warning, and a folder can be neither saved over nor loaded"
    with scenarios {
  with_program(() => {
    write_file(
      "stuck.cottage",
      "cottage medium 2\nb left 1\nc up 3\ne right 1\nc down 3\ne up 2\ne right 1\nb right 1\nc left 1\ne down 2\n",
    )
    write_file("taken.cottage/keep.txt", "a folder has this name\n")
    lines = ["load stuck", "save taken", "load taken", "restart 7", "hint"]
    expect replies("--level easy --site 1", lines) == """
      Site 2 (medium)   Slides: 9   Par: 14   Bolted: 2 of 6
      You load "stuck", with 9 slides.
      A bolted piece is in the way, so this site can't be finished.
      Type "restart 7" to go back to just before it went wrong.
      Can't save "taken".
      Can't read "taken".
      Site 2 (medium)   Slides: 7   Par: 14   Bolted: 0 of 6
      You begin again and replay 7 slides.
      Try "d right 1". You can finish in 7 slides.
      """
  })
}

test "a restart can be finished just if it keeps no more than the safe count" (
  level: Level,
  number: SiteNumber,
) {
  game = random_game(level, number)
  expect game.safe_count <= game.slide_count
  var again = copy game
  for kept in reverse 0..=game.slide_count {
    again.restart(kept)
    expect again.slides() == game.slides()[..kept]
    expect (hints.best_solution(again) is not none) == (kept <= game.safe_count)
    expect again.is_hopeless() == (kept > game.safe_count)
  }
}
