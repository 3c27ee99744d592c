// Which slide a hint suggests, and when it warns the player to type it in one go.
import server/scenarios { write_file }
import ./command
import ./deal { Deal, Level, SiteNumber }
import ./drawing { piece_letter }
import ./main { replies, with_program }
import ./random_play { random_game }
import ./site { allowed_slides }
import ./talk { first_site, say, solution }

// Returns a game that's been played at random, but can still be finished.
fn hopeful_game(level: Level, number: SiteNumber) -> Game {
  var game = random_game(level, number)
  game.restart(game.safe_count)
  game
}

// Returns the slide that a hint suggests.
fn suggested(reply: Str) -> Slide {
  :slide(slide) = command.parse(reply.split('"').list()[1]) else panic("a hint names a slide")
  slide
}

test "a hint names the next slide, and doesn't make it" {
  var game = first_site()
  expect say(edit game, ["hint"]) == `Try "a down 1". You can finish in 10 slides.`
  expect game.slide_count == 0
  _ = say(edit game, solution)
  expect say(edit game, ["hint"]) == "Every piece is bolted down."
}

test "typing each hint finishes a site at par" (level: Level, number: SiteNumber) {
  var game = Game.new(Deal.new(level, number))
  for _ in 0..game.deal.par() {
    suggestion = say(edit game, ["hint"]).split('"').list()[1]
    _ = say(edit game, [suggestion])
  }

  expect game.site.is_finished() and game.slide_count == game.deal.par()
}

// Tries every slide. Returns each that leaves hope, with the count at which it lets the site be
// finished. One that's typed in parts needn't be tried, since it costs the same in one go.
fn final_counts(game: Game) -> List<(Slide, Int)> {
  var counts = List<(Slide, Int)>()
  for (slide, next) in allowed_slides(game.site) {
    rest = game.deal.survey.solve(next) else continue
    counts.push((slide, joining.join(game.parts + [slide]).size + rest.size))
  }

  counts
}

fn count_after_hints(take game: Game) -> Int {
  while not game.site.is_finished() { game.add_part(suggested(say(edit game, ["hint"]))) }
  game.slide_count
}

test "from anywhere, typing each hint finishes with the lowest count there is" (
  level: Level,
  number: SiteNumber,
) {
  var game = hopeful_game(level, number)
  while final_counts(game).min_by(((_, count)) => count) is some((best, lowest)) {
    expect count_after_hints(game) == lowest

    // Where it's safe, this goes on by just one square, since random play seldom stops partway.
    game.add_part(
      if game.site.bolts_if_cut_short(best) { best } else { Slide { ..best, distance: 1 } }
    )
  }

  expect game.site.is_finished()
}

test "a hint goes on with the last slide, if that begins a shortest solution" with scenarios {
  with_program(() => {
    lines = [
      "ad", "bd", "bl", "du2", "dl", "hint", "dl", "hint", "dl", "hint", "cu3", "ar3", "au", "bd",
      "dd",
    ]
    expect replies("--level easy --site 1", lines) == """
      Site 1 (easy)   Slides: 1   Par: 10   Bolted: 0 of 4
      You slide stair unit A down 1.
      Site 1 (easy)   Slides: 2   Par: 10   Bolted: 0 of 4
      You slide beam B down 1.
      Site 1 (easy)   Slides: 3   Par: 10   Bolted: 0 of 4
      You slide beam B left 1.
      Site 1 (easy)   Slides: 4   Par: 10   Bolted: 0 of 4
      You slide beam D up 2.
      Site 1 (easy)   Slides: 5   Par: 10   Bolted: 0 of 4
      You slide beam D left 1.
      Try "d left 2". You can finish in 6 slides.
      Site 1 (easy)   Slides: 5   Par: 10   Bolted: 0 of 4
      You slide beam D left 1.
      Try "d left 1". You can finish in 6 slides.
      Site 1 (easy)   Slides: 5   Par: 10   Bolted: 0 of 4
      You slide beam D left 1.
      Try "c up 3". You can finish in 5 slides.
      Site 1 (easy)   Slides: 6   Par: 10   Bolted: 1 of 4
      You bolt down stair unit C.
      Site 1 (easy)   Slides: 7   Par: 10   Bolted: 1 of 4
      You slide stair unit A right 3.
      Site 1 (easy)   Slides: 8   Par: 10   Bolted: 2 of 4
      You bolt down stair unit A.
      Site 1 (easy)   Slides: 9   Par: 10   Bolted: 3 of 4
      You bolt down beam B.
      Site 1 (easy)   Slides: 10   Par: 10   Bolted: 4 of 4
      The tower goes up, and the cottage stays put! You took 10 slides.
      That's par, and it can't be done in fewer. Type "new" for another site.
      """
  })
}

test "of two slides that would join and do as well, a hint suggests the shorter" {
  var game = Game.new(Deal.new(:easy, 87))
  expect say(edit game, ["dr", "bu", "hint"]) == `Try "b up 1". You can finish in 9 slides.`
  expect say(edit game, ["bu2", "hint"]).contains("You can finish in 8 slides.")
}

test "a hint doesn't go on with the last slide just because that's free" {
  var game = first_site()
  expect say(edit game, ["du2", "cu", "hint"]) == `Try "a down 1". You can finish in 9 slides.`
  expect say(edit game, ["cu", "hint"]).contains("You can finish in 9 slides.")
}

test "a hint knows the last slide after a load, an undo or a restart" with scenarios {
  with_program(() => {
    write_file("part.cottage", "cottage easy 1\na down 1\nb down 1\nb left 1\nd up 2\nd left 1\n")
    lines = ["load part", "hint", "undo", "hint", "restart 2", "hint"]
    expect replies("--level easy --site 2", lines) == """
      Site 1 (easy)   Slides: 5   Par: 10   Bolted: 0 of 4
      You load "part", with 5 slides.
      Try "d left 2". You can finish in 6 slides.
      Site 1 (easy)   Slides: 4   Par: 10   Bolted: 0 of 4
      You take back a slide.
      Try "d left 3". You can finish in 6 slides.
      Site 1 (easy)   Slides: 2   Par: 10   Bolted: 0 of 4
      You begin again and replay 2 slides.
      Try "b left 1". You can finish in 8 slides.
      """
  })
}

test "after a load, a hint joins by the shorter slide, and not just because it's free"
    with scenarios {
  with_program(() => {
    write_file("tie.cottage", "cottage easy 87\nd right 1\nb up 1\n")
    write_file("free.cottage", "cottage easy 1\nd up 2\nc up 1\n")
    expect replies("--level easy --site 2", ["load tie", "hint", "load free", "hint"]) == """
      Site 87 (easy)   Slides: 2   Par: 10   Bolted: 0 of 4
      You load "tie", with 2 slides.
      Try "b up 1". You can finish in 9 slides.
      Site 1 (easy)   Slides: 2   Par: 10   Bolted: 0 of 4
      You load "free", with 2 slides.
      Try "a down 1". You can finish in 9 slides.
      """
  })
}

test "a hint that crosses the piece's foundation says to type it in one go" with scenarios {
  with_program(() => {
    lines = ["hint", "a down 4", "hint", "b right 2", "hint"]
    expect replies("--level easy --site 4", lines) == """
      Try "a down 4". You can finish in 8 slides.
      Site 4 (easy)   Slides: 1   Par: 8   Bolted: 0 of 4
      You slide beam A down 4.
      Try "b right 2". You can finish in 7 slides.
      Type it in one go, since stopping on the way can bolt down beam B.
      Site 4 (easy)   Slides: 2   Par: 8   Bolted: 0 of 4
      You slide beam B right 2.
      Try "c up 1". You can finish in 6 slides.
      """
  })
}

test "a hint warns just if going a square at a time would bolt the piece too soon" (
  level: Level,
  number: SiteNumber,
) {
  var game = hopeful_game(level, number)
  while not game.site.is_finished() {
    reply = say(edit game, ["hint"])
    slide = suggested(reply)
    var careful = copy game.site, warnings = List<Text>()
    for _ in 1..slide.distance {
      careful.slide(Slide { ..slide, distance: 1 })
      if careful.pieces[slide.piece].is_bolted() {
        name = "{careful.pieces[slide.piece].kind.noun} {piece_letter(slide.piece)}"
        warnings.push("Type it in one go, since stopping on the way can bolt down {name}.")
        break
      }
    }

    expect reply.lines()[1..].join("\n") == warnings.join("\n")
    game.add_part(slide)
  }
}
