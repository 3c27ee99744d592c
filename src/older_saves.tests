// Saving never loses an older save, unless the player says "anyway" and the new one is made.
import file_details
import io
import system { FakeDisk }
import server/scenarios { check_all_or_nothing, check_concurrent, read_file, write_file }
import ./deal { Deal }
import ./game { Game }
import ./main { replies, with_program }
import ./saves { WouldLoseWork, load, save, saved_text }
import ./talk

fn file_of(name: Str) -> Path { "./{name}.cottage" }

// Returns "" if there's no such save.
fn text_in(name: Str) -> Text {
  io.read_text(file_of(name)) catch io.Error { reason: :missing, .. } { "" }
}

test "a save only replaces a file that this attempt carries on from" with scenarios {
  with_program(() => {
    write_file("a.cottage", "cottage easy 1\na down 1\nb down 1\nb left 1\nd up 2\n")
    lines = [
      "save a", "load a", "save a", "dl", "save a", "dl", "save a", "undo", "SAVE A", "restart",
      "save a", "load a", "slides",
    ]
    expect replies("--level easy --site 2", lines) == """
      Not saved: "a" holds something that this attempt doesn't.
      Type "save a anyway" to replace it.
      Site 1 (easy)   Slides: 4   Par: 10   Bolted: 0 of 4
      You load "a", with 4 slides.
      Saved 4 slides as "a".
      Site 1 (easy)   Slides: 5   Par: 10   Bolted: 0 of 4
      You slide beam D left 1.
      Saved 5 slides as "a".
      Site 1 (easy)   Slides: 5   Par: 10   Bolted: 0 of 4
      You slide beam D left 1.
      Saved 5 slides as "a".
      Site 1 (easy)   Slides: 5   Par: 10   Bolted: 0 of 4
      You take back a slide.
      Not saved: "a" holds something that this attempt doesn't.
      Type "save a anyway" to replace it.
      Site 1 (easy)   Slides: 0   Par: 10   Bolted: 0 of 4
      Not saved: "a" holds something that this attempt doesn't.
      Type "save a anyway" to replace it.
      Site 1 (easy)   Slides: 5   Par: 10   Bolted: 0 of 4
      You load "a", with 5 slides.
      1. a down 1
      2. b down 1
      3. b left 1
      4. d up 2
      5. d left 2
      """
  })
}

test "anyway replaces a save that has the same slides in other parts" with scenarios {
  with_program(() => {
    write_file(
      "a.cottage",
      "cottage easy 1\na down 1\nb down 1\nb left 1\nd up 2\nd left 1\nd left 1\n",
    )
    lines = [
      "ad", "bd", "bl", "du", "du", "dl", "dl", "save a", "Save A ANYWAY", "restart 4", "load a",
      "undo", "undo", "undo", "slides", "save fresh anyway", "save anyway", "save a please",
      "save a anyway now", "load a anyway", "load anyway",
    ]
    expect replies("--level easy --site 1", lines) == """
      Site 1 (easy)   Slides: 1   Par: 10   Bolted: 0 of 4
      You slide stair unit A down 1.
      Site 1 (easy)   Slides: 2   Par: 10   Bolted: 0 of 4
      You slide beam B down 1.
      Site 1 (easy)   Slides: 3   Par: 10   Bolted: 0 of 4
      You slide beam B left 1.
      Site 1 (easy)   Slides: 4   Par: 10   Bolted: 0 of 4
      You slide beam D up 1.
      Site 1 (easy)   Slides: 4   Par: 10   Bolted: 0 of 4
      You slide beam D up 1.
      Site 1 (easy)   Slides: 5   Par: 10   Bolted: 0 of 4
      You slide beam D left 1.
      Site 1 (easy)   Slides: 5   Par: 10   Bolted: 0 of 4
      You slide beam D left 1.
      Not saved: "a" holds something that this attempt doesn't.
      Type "save a anyway" to replace it.
      Saved 5 slides as "a".
      Site 1 (easy)   Slides: 4   Par: 10   Bolted: 0 of 4
      You begin again and replay 4 slides.
      Site 1 (easy)   Slides: 5   Par: 10   Bolted: 0 of 4
      You load "a", with 5 slides.
      Site 1 (easy)   Slides: 5   Par: 10   Bolted: 0 of 4
      You take back a slide.
      Site 1 (easy)   Slides: 4   Par: 10   Bolted: 0 of 4
      You take back a slide.
      Site 1 (easy)   Slides: 4   Par: 10   Bolted: 0 of 4
      You take back a slide.
      1. a down 1
      2. b down 1
      3. b left 1
      4. d up 1
      Saved 4 slides as "fresh".
      Saved 4 slides as "anyway".
      Give a name of up to 20 letters, digits or hyphens, as in "save mine".
      Give a name of up to 20 letters, digits or hyphens, as in "save mine".
      Give a name of up to 20 letters, digits or hyphens, as in "save mine".
      Site 1 (easy)   Slides: 4   Par: 10   Bolted: 0 of 4
      You load "anyway", with 4 slides.
      """
  })
}

test "a plain save keeps a file that won't load, or is of another site" with scenarios {
  with_program(() => {
    write_file("empty.cottage", "")
    write_file("notes.cottage", "buy milk\n")
    write_file("typo.cottage", "cottage easy 1\na down 1\nb dwon 1\n")
    write_file("other.cottage", "cottage easy 2\n")
    write_file("level.cottage", "cottage medium 1\n")
    write_file("by-hand.cottage", "\r\nCottage  EASY 1\r\nAD")
    write_file("taken.cottage/keep.txt", "a folder has this name\n")
    lines = [
      "ad", "bd", "save empty", "save notes", "save typo", "save other", "save level",
      "save by-hand", "save taken", "save taken anyway", "load typo", "save typo anyway",
      "load typo", "load other",
    ]
    expect replies("--level easy --site 1", lines) == """
      Site 1 (easy)   Slides: 1   Par: 10   Bolted: 0 of 4
      You slide stair unit A down 1.
      Site 1 (easy)   Slides: 2   Par: 10   Bolted: 0 of 4
      You slide beam B down 1.
      Not saved: "empty" holds something that this attempt doesn't.
      Type "save empty anyway" to replace it.
      Not saved: "notes" holds something that this attempt doesn't.
      Type "save notes anyway" to replace it.
      Not saved: "typo" holds something that this attempt doesn't.
      Type "save typo anyway" to replace it.
      Not saved: "other" holds something that this attempt doesn't.
      Type "save other anyway" to replace it.
      Not saved: "level" holds something that this attempt doesn't.
      Type "save level anyway" to replace it.
      Saved 2 slides as "by-hand".
      Can't save "taken".
      Can't save "taken".
      Can't load "typo": line 3 isn't a slide.
      Saved 2 slides as "typo".
      Site 1 (easy)   Slides: 2   Par: 10   Bolted: 0 of 4
      You load "typo", with 2 slides.
      Site 2 (easy)   Slides: 0   Par: 9   Bolted: 0 of 4
      You load "other", with 0 slides.
      """
    expect read_file("empty.cottage") == "" and read_file("notes.cottage") == "buy milk\n"
    expect read_file("level.cottage") == "cottage medium 1\n"
  })
}

// These are few, so that an attempt often has something in common with the one that was saved.
table Turn     | line: Str {
  one_square   | "d up 1"
  two_squares  | "d up 2"
  back         | "d down 1"
  other_piece  | "a down 1"
  undo         | "undo"
  restart      | "restart"
  first_site   | "new easy 1"
  other_number | "new easy 2"
  other_level  | "new medium 1"
  load         | "load a"
  save         | "save a"
  save_anyway  | "save a anyway"
}

// Each save deals the older file's site again, so a much longer game would be slow.
type Turns = List<Turn> where it.size <= 30

test "a plain save is made just if it loses nothing, whatever is played" (turns: Turns)
    with Fs, Disk, FileInfo, FileControl = FakeDisk.new() {
  var game = Game.new(Deal.new(:easy, 1)), held = ""
  for turn in turns.flat_map(turn => [turn, :save]) {
    reply = talk.respond(edit game, turn.line) else panic("the game ended")
    if turn is :save | :save_anyway {
      may_save = turn is :save_anyway or saved_text(game).starts_with(held)
      expect reply.starts_with(if may_save { "Saved " } else { "Not saved: " })
      if may_save { held = saved_text(game) }
    }

    expect text_in("a") == held
  }
}

test "a plain save keeps a file of the same site that has another number"
    with Fs, Disk, FileInfo, FileControl = FakeDisk.new() {
  game = Game.new(Deal.new(:easy, 3700))
  expect game.site == Deal.new(:easy, 39).start
  io.save(file_of("a"), "cottage easy 39\n")
  expect save(game, "a", anyway: false) fails WouldLoseWork
}

test "a plain save keeps a file that it can't read"
    with Fs, Disk, FileInfo, FileControl = FakeDisk.new() {
  game = Game.new(Deal.new(:easy, 1))
  io.save(file_of("a"), saved_text(game))
  file_details.chmod(file_of("a"), 0o200)
  expect save(game, "a", anyway: false) fails WouldLoseWork
  save(game, "a", anyway: true)
}

test "where the disk ignores case, a plain save keeps a file with a capital in its name"
    with Fs, Disk, FileInfo, FileControl = FakeDisk.new() {
  Fs.ignores_case = true
  io.save(file_of("Ab"), "cottage easy 2\n")
  expect save(Game.new(Deal.new(:easy, 1)), "ab", anyway: false) fails WouldLoseWork
  expect load("ab", as_typed: "aB").deal.number == 2
}

test "if it can't look for an older file, a plain save fails"
    with Fs, Disk, FileInfo, FileControl = FakeDisk.new() {
  io.save(file_of("a"), "buy milk")
  FileInfo.stat.answer_next(:failed(:busy))
  expect save(Game.new(Deal.new(:easy, 1)), "a", anyway: false) fails io.Error
  expect text_in("a") == "buy milk"
}

test "a link is never saved over, wherever it leads"
    with Fs, Disk, FileInfo, FileControl = FakeDisk.new() {
  io.save(file_of("same"), "cottage easy 1\n")
  io.save(file_of("other"), "cottage easy 2\n")
  target: Path = each("same.cottage", "other.cottage", "missing.cottage", "a.cottage")
  file_details.make_symlink(target, file_of("a"))
  expect save(Game.new(Deal.new(:easy, 1)), "a", anyway: each(false, true)) fails io.Error
  expect file_details.metadata(file_of("a"), follow: false)?.kind == :link
  expect text_in("same") == "cottage easy 1\n" and text_in("other") == "cottage easy 2\n"
}

// Each of these lines would replace its file, after "ad" on easy site 1. The last two files already
// have the text that's to be saved, so only the reply shows whether the save was made.
const older_files_and_saves: List<(Text, Text)> = [
  ("cottage hard 12\n", "save mine anyway"),
  ("Cottage Easy 1\n", "save mine"),
  ("cottage easy 1\na down 1\n", "save mine anyway"),
  ("cottage easy 1\na down 1\n", "save mine"),
]

test "a save on a full disk says so, and leaves the older one whole" with scenarios {
  with_program(() => {
    (older, save) = each(older_files_and_saves)
    write_file("mine.cottage", older)
    scenarios.set_disk_fault(:full)
    expect replies("--site 1", ["ad", save, "slides"])
      .ends_with("Can't save \"mine\".\n1. a down 1")
    expect read_file("mine.cottage") == older
  })
}

test "a save that is cut short leaves the older one or the new one" with scenarios {
  with_program(() => {
    (older, save) = each(older_files_and_saves)
    write_file("mine.cottage", older)

    // This takes exit code 0 to mean that it saved, but play goes on after a disk error. So the
    // next test has those, and goes by what the player is told.
    check_all_or_nothing("--site 1", input: "ad\n{save}\n", except: [:error])
  })
}

test "whichever disk call fails, the reply says which save is there" with scenarios {
  with_program(() => {
    (older, save) = each(older_files_and_saves)
    write_file("mine.cottage", older)
    scenarios.set_disk_fault(:error_after(each(0..8)), optional: true)
    reply = replies("--site 1", ["ad", save]).lines()[2]
    is_saved = reply == "Saved 1 slide as \"mine\"."
    expect is_saved or reply == "Can't save \"mine\"."
    expect read_file("mine.cottage") == if is_saved { "cottage easy 1\na down 1\n" } else { older }
  })
}

test "if two players save under one name at once, one of the saves is left whole" with scenarios {
  with_program(() => {
    check_concurrent(
      "--site 1",
      "--site 2",
      first_input: "ad\nbd\nsave mine anyway\n",
      second_input: each("cd\nsave mine anyway\n", "cd\nsave mine\n"),
    )
  })
}
