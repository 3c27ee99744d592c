// What a save holds, and what load makes of a file. older_saves.tests has what a save may replace.
import system { FakeDisk }
import server/scenarios { read_file, write_file }
import ./deal { Level, SiteNumber }
import ./main { replies, with_program }
import ./random_play { random_game }
import ./talk

pub fn saved_text(game: Game) -> Text { encode(game) }

test "a save has the site and the slides that count, and can replace a longer one" with scenarios {
  with_program(() => {
    write_file("mine.cottage", "an older save, which is longer than the new one\n")
    expect replies("--site 1", ["save none", "ad", "bd", "bl", "u", "Save MINE anyway", "ar3"])
      .contains("Saved 2 slides as \"mine\".")
    expect read_file("none.cottage") == "cottage easy 1\n"
    expect read_file("mine.cottage") == "cottage easy 1\na down 1\nb down 1\n"
  })
}

test "a save gives back exactly that game" (level: Level, number: SiteNumber) {
  game = random_game(level, number)
  loaded = decode(encode(game))
  expect loaded.deal.level == level and loaded.deal.number == number
  expect loaded.site == game.site and loaded.parts == game.parts
  expect loaded.safe_count == game.safe_count and loaded.slide_count == game.slide_count
}

test "a joined slide is saved in its parts, so undo takes back one of them after a load" {
  text = "cottage easy 1\nd up 2\nd down 1\nd down 1\n"
  var game = decode(text)
  expect game.slide_count == 2 and encode(game) == text
  game.undo()
  expect game.slides().map(slide => command.spell(slide)) == ["d up 2", "d down 1"]
}

test "a save is loaded in a later run, and its level becomes the current one" with scenarios {
  with_program(() => {
    lines = [
      "f down 1",
      "save mine",
      "e left 2",
      "c left 2",
      "undo",
      "Save MINE",
      "save",
      "save ../mine",
      "save two words",
      "load aaaaaaaaaaaaaaaaaaaaa",
      "c left 2",
    ]
    expect replies("--level medium --site 1", lines) == """
      Site 1 (medium)   Slides: 1   Par: 19   Bolted: 0 of 6
      You slide stair unit F down 1.
      Saved 1 slide as "mine".
      Site 1 (medium)   Slides: 2   Par: 19   Bolted: 0 of 6
      You slide beam E left 2.
      Site 1 (medium)   Slides: 3   Par: 19   Bolted: 0 of 6
      You slide beam C left 2.
      Site 1 (medium)   Slides: 2   Par: 19   Bolted: 0 of 6
      You take back a slide.
      Saved 2 slides as "mine".
      Give a name of up to 20 letters, digits or hyphens, as in "save mine".
      Give a name of up to 20 letters, digits or hyphens, as in "save mine".
      Give a name of up to 20 letters, digits or hyphens, as in "save mine".
      Give a name of up to 20 letters, digits or hyphens, as in "save mine".
      Site 1 (medium)   Slides: 3   Par: 19   Bolted: 0 of 6
      You slide beam C left 2.
      """

    later_lines = ["load mine", "slides", "hint", "undo", "new 2"]
    expect replies("--level easy --site 1", later_lines) == """
      Site 1 (medium)   Slides: 2   Par: 19   Bolted: 0 of 6
      You load "mine", with 2 slides.
      1. f down 1
      2. e left 2
      Try "c left 2". You can finish in 17 slides.
      Site 1 (medium)   Slides: 1   Par: 19   Bolted: 0 of 6
      You take back a slide.
      Site 2 (medium)   Slides: 0   Par: 14   Bolted: 0 of 6
      """
  })
}

test "a loaded game can be finished over par, and then nothing moves" with scenarios {
  with_program(() => {
    write_file("long.cottage", "cottage easy 1\nbl\nbr\nad\nbd\nbl\ndu2\ndl3\ncu3\nar3\nau\nbd\n")
    expect replies("--level easy --site 2", ["load long", "dd", "hint", "du", "undo"]) == """
      Site 1 (easy)   Slides: 11   Par: 10   Bolted: 3 of 4
      You load "long", with 11 slides.
      Site 1 (easy)   Slides: 12   Par: 10   Bolted: 4 of 4
      The tower goes up, and the cottage stays put! You took 12 slides.
      That's 2 over par. Type "new" for another site.
      Every piece is bolted down.
      No: beam D is bolted down for good.
      That slide bolted a piece down for good. Type "restart" to begin again.
      """
  })
}

test "a save may be edited by hand" with scenarios {
  with_program(() => {
    write_file(
      "by-hand.cottage",
      "\r\n Cottage  EASY 1\r\nad\r\nB down\r\n\r\nbl1\r\n  d  up  2 \r\ndl3\r\ncu3\r\nar3\r\nau\r\nbd\r\nd down 1",
    )
    lines = ["load by-hand", "restart 9"]
    expect replies("--level easy --site 2", lines) == """
      Site 1 (easy)   Slides: 10   Par: 10   Bolted: 4 of 4
      You load "by-hand", with 10 slides.
      The tower goes up, and the cottage stays put! You took 10 slides.
      That's par, and it can't be done in fewer. Type "new" for another site.
      Site 1 (easy)   Slides: 9   Par: 10   Bolted: 3 of 4
      You begin again and replay 9 slides.
      """
  })
}

test "a byte order mark is ignored, and bytes that are not UTF-8 only spoil their line"
    with scenarios {
  with_program(() => {
    write_file("odd.cottage", concat(["\u{feff}cottage easy 1\nad\nbd", [0xff], "\n"]))
    expect replies("--site 2", ["load odd"]) == "Can't load \"odd\": line 3 isn't a slide."
  })
}

test "a load that fails gives its first problem, and play goes on" with scenarios {
  with_program(() => {
    write_file("empty.cottage", "")
    write_file("zero.cottage", "cottage easy 0\n")
    write_file("undone.cottage", "cottage easy 1\na down 1\n\nundo\n")
    write_file("cut.cottage", "cottage easy 1\na down 1\na right 1\nnonsense\n")
    write_file(
      "lifted.cottage",
      "cottage easy 1\na down 1\nb down 1\nb left 1\nd up 2\nd left 3\nc up 3\nc down 3\n",
    )
    lines = [
      "c down 1", "load gone", "load empty", "load zero", "load undone", "load cut", "load lifted",
      "slides", "look",
    ]
    expect replies("--level easy --site 2", lines) == """
      Site 2 (easy)   Slides: 1   Par: 9   Bolted: 0 of 4
      You slide stair unit C down 1.
      Can't read "gone".
      Can't load "empty": it isn't a saved game.
      Can't load "zero": it isn't a saved game.
      Can't load "undone": line 4 isn't a slide.
      Can't load "cut": line 3 is refused.
      No: stair unit A would cut the cottage off from the street.
      Can't load "lifted": line 8 is refused.
      No: stair unit C is bolted down for good.
      1. c down 1
      Site 2 (easy)   Slides: 1   Par: 9   Bolted: 0 of 4
      """
  })
}

test "the first line that isn't blank has to name a site, and nothing else" {
  heading = each(
    " \t",
    "ad",
    "cottage",
    "cottage easy",
    "cottage 1",
    "cottage 1 easy",
    "cottage tricky 1",
    "cottage easy -1",
    "cottage easy 9223372036854775808",
    "cottage easy 1 ad",
    "new easy 1",
  )
  expect decode("\n{heading}\nad\n") fails :not_a_save
}

test "each later line has to be a slide, and blank lines are counted" {
  line = each("look", "u", "q", "restart 0", "save x", "load x", "cottage easy 1", "ad0", "ad bd")
  expect decode("\r\n \ncottage easy 1\n\n{line}\nz up\n") fails :not_a_slide(5)
}

test "a piece that the site doesn't have is refused by the rules" {
  expect decode("cottage easy 1\nz up\nundo") fails :refused(2, _, _, :no_such_piece)
}

test "a save with a capital in its name is loaded by that spelling, and never written"
    with scenarios {
  with_program(() => {
    write_file("Mine.cottage", "cottage easy 1\na down 1\nb down 1\nb left 1\nd up 2\n")
    write_file("Bad.cottage", "cottage easy 1\nundo\n")
    lines = [
      "load Mine", "load mine", "load MINE", "load Bad", "restart 1", "save Mine", "restart",
      "load Mine",
    ]
    expect replies("--level easy --site 2", lines) == """
      Site 1 (easy)   Slides: 4   Par: 10   Bolted: 0 of 4
      You load "mine", with 4 slides.
      Can't read "mine".
      Can't read "mine".
      Can't load "bad": line 2 isn't a slide.
      Site 1 (easy)   Slides: 1   Par: 10   Bolted: 0 of 4
      You begin again and replay 1 slide.
      Saved 1 slide as "mine".
      Site 1 (easy)   Slides: 0   Par: 10   Bolted: 0 of 4
      Site 1 (easy)   Slides: 1   Par: 10   Bolted: 0 of 4
      You load "mine", with 1 slide.
      """
    expect read_file("Mine.cottage") == "cottage easy 1\na down 1\nb down 1\nb left 1\nd up 2\n"
  })
}

const spellings: List<Text> = ["ab", "Ab", "aB", "AB"]

test "of any files, load reads the lower-case one, or else the one that was typed" (
  is_there: [Bool; 4],
) with Fs, Disk, FileInfo, FileControl = FakeDisk.new() {
  // Each file has its own site, which shows which was read.
  for at, spelling in spellings {
    if is_there[at] { io.save("./{spelling}.cottage", "cottage easy {at + 1}\n") }
  }

  for typed, spelling in spellings {
    var game = Game.new(Deal.new(:easy, 9))
    reply = talk.respond(edit game, "load {spelling}") else panic("the game ended")
    if [0, typed].first_where(at => is_there[at]) is some(at) {
      expect game.deal.number == at + 1 and reply.ends_with(`You load "ab", with 0 slides.`)
    } else {
      expect game.deal.number == 9 and reply == `Can't read "ab".`
    }
  }
}

test "anything that has the lower-case name keeps load from trying the typed one"
    with Fs, Disk, FileInfo, FileControl = FakeDisk.new() {
  io.save(path_of("Ab"), "cottage easy 1\n")
  match each("folder", "pipe", "broken link", "junk") {
    "folder" => io.make_folders(path_of("ab"))
    "pipe" => file_details.make_pipe(path_of("ab"), 0o600)
    "broken link" => file_details.make_symlink("missing.cottage", path_of("ab"))
    else => io.save(path_of("ab"), "buy milk")
  }

  expect load("ab", as_typed: "Ab") fails :unreadable | :not_a_save
}

test "a twin site's save is kept, a folder hides a capital, and a marked or cut save loads"
    with scenarios {
  with_program(() => {
    write_file("twin.cottage", "cottage easy 39\n")
    write_file("Mine.cottage", "cottage easy 1\n")
    write_file("mine.cottage/keep.txt", "a folder has this name\n")
    write_file("marked.cottage", "\u{feff}cottage easy 1\na down 1\n")
    write_file("cut.cottage", "cottage easy 4\na down")
    lines = ["save twin", "load Mine", "load marked", "load cut", "slides"]
    expect replies("--level easy --site 3700", lines) == """
      Not saved: "twin" holds something that this attempt doesn't.
      Type "save twin anyway" to replace it.
      Can't read "mine".
      Site 1 (easy)   Slides: 1   Par: 10   Bolted: 0 of 4
      You load "marked", with 1 slide.
      Site 4 (easy)   Slides: 1   Par: 8   Bolted: 0 of 4
      You load "cut", with 1 slide.
      1. a down 1
      """
  })
}
