// These tests run the real main on a simulated machine.
import server/scenarios { CommandResult, read_file, run_command, write_file }

// Runs a scene on a simulated machine that has the real main installed.
pub fn with_program(scene: fn()) { scenarios.run(main, autostart: false, scene) }

// Returns what it prints after the welcome. Of each drawing, only the status line is kept.
pub fn replies(options: Str, lines: [Str]) -> Text {
  run = run_command(options, input: lines.join("\n"))
  expect run.exit_code == 0 and run.stderr == ""
  var kept = List<Str>(), is_drawing = false
  for line in run.stdout.lines() {
    if line.is_empty() { is_drawing = true }
    if line.starts_with("Site ") { is_drawing = false }
    if not is_drawing { kept.push(line) }
  }

  kept[5..].join("\n")
}

test "it plays the site that's asked for, until the player quits" with scenarios {
  with_program(() => {
    run = run_command("--level medium --site 7", input: "help\nquit\nz up\n")
    expect run.exit_code == 0 and run.stderr == ""
    expect run.stdout.contains("Site 7 (medium)   Slides: 0")
    expect run.stdout.ends_with("quit           leave\n")
  })
}

test "it deals an easy site by default, and stops at the end of the input" with scenarios {
  with_program(() => {
    run = run_command("", input: "z up")
    expect run.exit_code == 0
    expect run.stdout.contains("(easy)") and run.stdout.ends_with("There's no piece Z.\n")
  })
}

test "with no number, it picks a site at random" with scenarios {
  with_program(() => { expect run_command("").stdout != run_command("").stdout })
}

test "a bad option is refused" with scenarios {
  with_program(() => {
    expect run_command("--site 0")
      == CommandResult { exit_code: 2, stderr: "cottage: --site must be at least 1 (see --help)\n" }
    expect run_command("--level impossible").exit_code == 2
  })
}

test "a save has the site and the slides that count, and can replace a longer one" with scenarios {
  with_program(() => {
    write_file("mine.cottage", "an older save, which is longer than the new one\n")
    expect replies("--site 1", ["save none", "ad", "bd", "bl", "u", "Save MINE anyway", "ar3"])
      .contains("Saved 2 slides as \"mine\".")
    expect read_file("none.cottage") == "cottage easy 1\n"
    expect read_file("mine.cottage") == "cottage easy 1\na down 1\nb down 1\n"
  })
}

test "a save is loaded in a later run, and its level becomes the current one" with scenarios {
  with_program(() => {
    lines = [
      "f down 1",
      "save mine",
      "e left 2",
      "c left 2",
      "undo",
      "Save MINE",
      "save",
      "save ../mine",
      "save two words",
      "load aaaaaaaaaaaaaaaaaaaaa",
      "c left 2",
    ]
    expect replies("--level medium --site 1", lines) == """
      Site 1 (medium)   Slides: 1   Par: 19   Bolted: 0 of 6
      You slide stair unit F down 1.
      Saved 1 slide as "mine".
      Site 1 (medium)   Slides: 2   Par: 19   Bolted: 0 of 6
      You slide beam E left 2.
      Site 1 (medium)   Slides: 3   Par: 19   Bolted: 0 of 6
      You slide beam C left 2.
      Site 1 (medium)   Slides: 2   Par: 19   Bolted: 0 of 6
      You take back a slide.
      Saved 2 slides as "mine".
      Give a name of up to 20 letters, digits or hyphens, as in "save mine".
      Give a name of up to 20 letters, digits or hyphens, as in "save mine".
      Give a name of up to 20 letters, digits or hyphens, as in "save mine".
      Give a name of up to 20 letters, digits or hyphens, as in "save mine".
      Site 1 (medium)   Slides: 3   Par: 19   Bolted: 0 of 6
      You slide beam C left 2.
      """

    later_lines = ["load mine", "slides", "hint", "undo", "new 2"]
    expect replies("--level easy --site 1", later_lines) == """
      Site 1 (medium)   Slides: 2   Par: 19   Bolted: 0 of 6
      You load "mine", with 2 slides.
      1. f down 1
      2. e left 2
      Try "c left 2". You can finish in 17 slides.
      Site 1 (medium)   Slides: 1   Par: 19   Bolted: 0 of 6
      You take back a slide.
      Site 2 (medium)   Slides: 0   Par: 14   Bolted: 0 of 6
      """
  })
}

test "a save may be edited by hand" with scenarios {
  with_program(() => {
    write_file(
      "by-hand.cottage",
      "\r\n Cottage  EASY 1\r\nad\r\nB down\r\n\r\nbl1\r\n  d  up  2 \r\ndl3\r\ncu3\r\nar3\r\nau\r\nbd\r\nd down 1",
    )
    lines = ["load by-hand", "restart 9"]
    expect replies("--level easy --site 2", lines) == """
      Site 1 (easy)   Slides: 10   Par: 10   Bolted: 4 of 4
      You load "by-hand", with 10 slides.
      The tower goes up, and the cottage stays put! You took 10 slides.
      That's par, and it can't be done in fewer. Type "new" for another site.
      Site 1 (easy)   Slides: 9   Par: 10   Bolted: 3 of 4
      You begin again and replay 9 slides.
      """
  })
}

test "a load that fails gives its first problem, and play goes on" with scenarios {
  with_program(() => {
    write_file("empty.cottage", "")
    write_file("zero.cottage", "cottage easy 0\n")
    write_file("undone.cottage", "cottage easy 1\na down 1\n\nundo\n")
    write_file("cut.cottage", "cottage easy 1\na down 1\na right 1\nnonsense\n")
    write_file(
      "lifted.cottage",
      "cottage easy 1\na down 1\nb down 1\nb left 1\nd up 2\nd left 3\nc up 3\nc down 3\n",
    )
    lines = [
      "c down 1", "load gone", "load empty", "load zero", "load undone", "load cut", "load lifted",
      "slides", "look",
    ]
    expect replies("--level easy --site 2", lines) == """
      Site 2 (easy)   Slides: 1   Par: 9   Bolted: 0 of 4
      You slide stair unit C down 1.
      Can't read "gone".
      Can't load "empty": it isn't a saved game.
      Can't load "zero": it isn't a saved game.
      Can't load "undone": line 4 isn't a slide.
      Can't load "cut": line 3 is refused.
      No: stair unit A would cut the cottage off from the street.
      Can't load "lifted": line 8 is refused.
      No: stair unit C is bolted down for good.
      1. c down 1
      Site 2 (easy)   Slides: 1   Par: 9   Bolted: 0 of 4
      """
  })
}

test "a byte order mark is ignored, and bytes that are not UTF-8 only spoil their line"
    with scenarios {
  with_program(() => {
    write_file("odd.cottage", concat(["\u{feff}cottage easy 1\nad\nbd", [0xff], "\n"]))
    expect replies("--site 2", ["load odd"]) == "Can't load \"odd\": line 3 isn't a slide."
  })
}

test "a save with a capital in its name is loaded by that spelling, and never written"
    with scenarios {
  with_program(() => {
    write_file("Mine.cottage", "cottage easy 1\na down 1\nb down 1\nb left 1\nd up 2\n")
    write_file("Bad.cottage", "cottage easy 1\nundo\n")
    lines = [
      "load Mine", "load mine", "load MINE", "load Bad", "restart 1", "save Mine", "restart",
      "load Mine",
    ]
    expect replies("--level easy --site 2", lines) == """
      Site 1 (easy)   Slides: 4   Par: 10   Bolted: 0 of 4
      You load "mine", with 4 slides.
      Can't read "mine".
      Can't read "mine".
      Can't load "bad": line 2 isn't a slide.
      Site 1 (easy)   Slides: 1   Par: 10   Bolted: 0 of 4
      You begin again and replay 1 slide.
      Saved 1 slide as "mine".
      Site 1 (easy)   Slides: 0   Par: 10   Bolted: 0 of 4
      Site 1 (easy)   Slides: 1   Par: 10   Bolted: 0 of 4
      You load "mine", with 1 slide.
      """
    expect read_file("Mine.cottage") == "cottage easy 1\na down 1\nb down 1\nb left 1\nd up 2\n"
  })
}

test "refusals, typing mistakes and short commands change nothing, and q ends the game"
    with scenarios {
  with_program(() => {
    lines = [
      "u",
      "b right",
      "b down",
      "e left",
      "a north",
      "quit now",
      "a down 0",
      "a down 9223372036854775808",
      "a down 9223372036854775807",
      "",
      "h",
      "q",
      "ad",
    ]
    expect replies("--level easy --site 1", lines) == """
      There's no slide to take back.
      No: beam B would hit the cottage.
      No: beam B would hit stair unit A.
      There's no piece E.
      I don't know that command. Try "a left 2", or "help".
      I don't know that command. Try "a left 2", or "help".
      Say how many squares to slide, from 1 up, as in "a left 2".
      Say how many squares to slide, from 1 up, as in "a left 2".
      No: stair unit A would leave the lot.
      Site 1 (easy)   Slides: 0   Par: 10   Bolted: 0 of 4
      Try "a down 1". You can finish in 10 slides.
      """
  })
}

test "a loaded game can be finished over par, and then nothing moves" with scenarios {
  with_program(() => {
    write_file("long.cottage", "cottage easy 1\nbl\nbr\nad\nbd\nbl\ndu2\ndl3\ncu3\nar3\nau\nbd\n")
    expect replies("--level easy --site 2", ["load long", "dd", "hint", "du", "undo"]) == """
      Site 1 (easy)   Slides: 11   Par: 10   Bolted: 3 of 4
      You load "long", with 11 slides.
      Site 1 (easy)   Slides: 12   Par: 10   Bolted: 4 of 4
      The tower goes up, and the cottage stays put! You took 12 slides.
      That's 2 over par. Type "new" for another site.
      Every piece is bolted down.
      No: beam D is bolted down for good.
      That slide bolted a piece down for good. Type "restart" to begin again.
      """
  })
}

test "new takes any number from 1 to the largest, and refuses anything else" with scenarios {
  with_program(() => {
    lines = [
      "new 2",
      "new tricky",
      "new 0",
      "new easy 9223372036854775808",
      "NEW Easy 9223372036854775807",
      "slides",
    ]
    expect replies("--level hard --site 12", lines) == """
      Site 2 (hard)   Slides: 0   Par: 30   Bolted: 0 of 7
      Choose easy, medium or hard, and a number from 1 up, as in "new hard 12".
      Choose easy, medium or hard, and a number from 1 up, as in "new hard 12".
      Choose easy, medium or hard, and a number from 1 up, as in "new hard 12".
      Site 9223372036854775807 (easy)   Slides: 0   Par: 10   Bolted: 0 of 4
      No slides yet.
      """
  })
}

test "a twin site's save is kept, a folder hides a capital, and a marked or cut save loads"
    with scenarios {
  with_program(() => {
    write_file("twin.cottage", "cottage easy 39\n")
    write_file("Mine.cottage", "cottage easy 1\n")
    write_file("mine.cottage/keep.txt", "a folder has this name\n")
    write_file("marked.cottage", "\u{feff}cottage easy 1\na down 1\n")
    write_file("cut.cottage", "cottage easy 4\na down")
    lines = ["save twin", "load Mine", "load marked", "load cut", "slides"]
    expect replies("--level easy --site 3700", lines) == """
      Not saved: "twin" holds something that this attempt doesn't.
      Type "save twin anyway" to replace it.
      Can't read "mine".
      Site 1 (easy)   Slides: 1   Par: 10   Bolted: 0 of 4
      You load "marked", with 1 slide.
      Site 4 (easy)   Slides: 1   Par: 8   Bolted: 0 of 4
      You load "cut", with 1 slide.
      1. a down 1
      """
  })
}
