import system { FakeDisk }
import ./deal { Level, SiteNumber }
import ./random_play { random_game }
import ./talk

pub fn saved_text(game: Game) -> Text { encode(game) }

test "a save gives back exactly that game" (level: Level, number: SiteNumber) {
  game = random_game(level, number)
  loaded = decode(encode(game))
  expect loaded.deal.level == level and loaded.deal.number == number
  expect loaded.site == game.site and loaded.parts == game.parts
  expect loaded.safe_count == game.safe_count and loaded.slide_count == game.slide_count
}

test "a joined slide is saved in its parts, so undo takes back one of them after a load" {
  text = "cottage easy 1\nd up 2\nd down 1\nd down 1\n"
  var game = decode(text)
  expect game.slide_count == 2 and encode(game) == text
  game.undo()
  expect game.slides().map(slide => command.spell(slide)) == ["d up 2", "d down 1"]
}

test "the first line that isn't blank has to name a site, and nothing else" {
  heading = each(
    " \t",
    "ad",
    "cottage",
    "cottage easy",
    "cottage 1",
    "cottage 1 easy",
    "cottage tricky 1",
    "cottage easy -1",
    "cottage easy 9223372036854775808",
    "cottage easy 1 ad",
    "new easy 1",
  )
  expect decode("\n{heading}\nad\n") fails :not_a_save
}

test "each later line has to be a slide, and blank lines are counted" {
  line = each("look", "u", "q", "restart 0", "save x", "load x", "cottage easy 1", "ad0", "ad bd")
  expect decode("\r\n \ncottage easy 1\n\n{line}\nz up\n") fails :not_a_slide(5)
}

test "a piece that the site doesn't have is refused by the rules" {
  expect decode("cottage easy 1\nz up\nundo") fails :refused(2, _, _, :no_such_piece)
}

const spellings: List<Text> = ["ab", "Ab", "aB", "AB"]

test "of any files, load reads the lower-case one, or else the one that was typed" (
  is_there: [Bool; 4],
) with Fs, Disk, FileInfo, FileControl = FakeDisk.new() {
  // Each file has its own site, which shows which was read.
  for at, spelling in spellings {
    if is_there[at] { io.save("./{spelling}.cottage", "cottage easy {at + 1}\n") }
  }

  for typed, spelling in spellings {
    var game = Game.new(Deal.new(:easy, 9))
    reply = talk.respond(edit game, "load {spelling}") else panic("the game ended")
    if [0, typed].first_where(at => is_there[at]) is some(at) {
      expect game.deal.number == at + 1 and reply.ends_with(`You load "ab", with 0 slides.`)
    } else {
      expect game.deal.number == 9 and reply == `Can't read "ab".`
    }
  }
}

test "anything that has the lower-case name keeps load from trying the typed one"
    with Fs, Disk, FileInfo, FileControl = FakeDisk.new() {
  io.save(path_of("Ab"), "cottage easy 1\n")
  match each("folder", "pipe", "broken link", "junk") {
    "folder" => io.make_folders(path_of("ab"))
    "pipe" => file_details.make_pipe(path_of("ab"), 0o600)
    "broken link" => file_details.make_symlink("missing.cottage", path_of("ab"))
    else => io.save(path_of("ab"), "buy milk")
  }

  expect load("ab", as_typed: "Ab") fails :unreadable | :not_a_save
}
