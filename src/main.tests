// These tests run the real main on a simulated machine.
import server/scenarios {
  CommandResult, check_all_or_nothing, check_concurrent, read_file, run_command, write_file,
}

fn with_program(scene: fn()) { scenarios.run(main, autostart: false, scene) }

test "it plays the site that's asked for, until the player quits" with scenarios {
  with_program(() => {
    run = run_command("--level medium --site 7", input: "help\nquit\nz up\n")
    expect run.exit_code == 0 and run.stderr == ""
    expect run.stdout.contains("Site 7 (medium)   Slides: 0")
    expect run.stdout.ends_with("quit           leave\n")
  })
}

test "it deals an easy site by default, and stops at the end of the input" with scenarios {
  with_program(() => {
    run = run_command("", input: "z up")
    expect run.exit_code == 0
    expect run.stdout.contains("(easy)") and run.stdout.ends_with("There's no piece Z.\n")
  })
}

test "with no number, it picks a site at random" with scenarios {
  with_program(() => { expect run_command("").stdout != run_command("").stdout })
}

test "a bad option is refused" with scenarios {
  with_program(() => {
    expect run_command("--site 0")
      == CommandResult { exit_code: 2, stderr: "cottage: --site must be at least 1 (see --help)\n" }
    expect run_command("--level impossible").exit_code == 2
  })
}

// Returns what it prints after the welcome. Of each drawing, only the status line is kept.
fn replies(options: Str, lines: [Str]) -> Text {
  run = run_command(options, input: lines.join("\n"))
  expect run.exit_code == 0 and run.stderr == ""
  var kept = List<Str>(), is_drawing = false
  for line in run.stdout.lines() {
    if line.is_empty() { is_drawing = true }
    if line.starts_with("Site ") { is_drawing = false }
    if not is_drawing { kept.push(line) }
  }

  kept[5..].join("\n")
}

test "a player lists an attempt, and goes back into it" with scenarios {
  with_program(() => {
    lines = [
      "slides", "a right 1", "c up 1", "a up 1", "d up 1", "undo", "slides", "restart 4",
      "restart x", "restart -1", "restart 2", "undo", "RESTART 1", "restart 2", "undo", "slides",
    ]
    expect replies("--level easy --site 3", lines) == """
      No slides yet.
      Site 3 (easy)   Slides: 1   Par: 8   Bolted: 0 of 4
      You slide beam A right 1.
      Site 3 (easy)   Slides: 2   Par: 8   Bolted: 1 of 4
      You bolt down beam C.
      Site 3 (easy)   Slides: 3   Par: 8   Bolted: 2 of 4
      You bolt down beam A.
      Site 3 (easy)   Slides: 4   Par: 8   Bolted: 2 of 4
      You slide beam D up 1.
      Site 3 (easy)   Slides: 3   Par: 8   Bolted: 2 of 4
      You take back a slide.
      1. a right 1
      2. c up 1 (bolted)
      3. a up 1 (bolted)
      Say how many slides to keep, from 0 to 3.
      Say how many slides to keep, from 0 to 3.
      Say how many slides to keep, from 0 to 3.
      Site 3 (easy)   Slides: 2   Par: 8   Bolted: 1 of 4
      You begin again and replay 2 slides.
      That slide bolted a piece down for good. Type "restart" to begin again.
      Site 3 (easy)   Slides: 1   Par: 8   Bolted: 0 of 4
      You begin again and replay 1 slide.
      Say how many slides to keep, from 0 to 1.
      Site 3 (easy)   Slides: 0   Par: 8   Bolted: 0 of 4
      You take back a slide.
      No slides yet.
      """
  })
}

test "the warning names the same restart after the player has played on" with scenarios {
  with_program(() => {
    lines = [
      "a down 4", "b right 1", "c down 1", "hint", "restart 2", "restart 1", "hint", "restart 0",
      "c down 1",
    ]
    expect replies("--level easy --site 4", lines) == """
      Site 4 (easy)   Slides: 1   Par: 8   Bolted: 0 of 4
      You slide beam A down 4.
      Site 4 (easy)   Slides: 2   Par: 8   Bolted: 1 of 4
      You bolt down beam B.
      A bolted piece is in the way, so this site can't be finished.
      Type "restart 1" to go back to just before it went wrong.
      Site 4 (easy)   Slides: 3   Par: 8   Bolted: 2 of 4
      You bolt down beam C.
      A bolted piece is in the way, so this site can't be finished.
      Type "restart 1" to go back to just before it went wrong.
      A bolted piece is in the way, so this site can't be finished.
      Type "restart 1" to go back to just before it went wrong.
      Site 4 (easy)   Slides: 2   Par: 8   Bolted: 1 of 4
      You begin again and replay 2 slides.
      A bolted piece is in the way, so this site can't be finished.
      Type "restart 1" to go back to just before it went wrong.
      Site 4 (easy)   Slides: 1   Par: 8   Bolted: 0 of 4
      You begin again and replay 1 slide.
      Try "b right 2". You can finish in 7 slides.
      Site 4 (easy)   Slides: 0   Par: 8   Bolted: 0 of 4
      You begin again and replay 0 slides.
      Site 4 (easy)   Slides: 1   Par: 8   Bolted: 1 of 4
      You bolt down beam C.
      A bolted piece is in the way, so this site can't be finished.
      Type "restart 0" to go back to just before it went wrong.
      """
  })
}

test "a save has the site and the slides that count, and replaces an older one" with scenarios {
  with_program(() => {
    write_file("mine.cottage", "an older save, which is longer than the new one\n")
    expect replies("--site 1", ["save none", "ad", "bd", "bl", "u", "Save MINE", "ar3"])
      .contains("Saved 2 slides as \"mine\".")
    expect read_file("none.cottage") == "cottage easy 1\n"
    expect read_file("mine.cottage") == "cottage easy 1\na down 1\nb down 1\n"
  })
}

test "a save on a full disk says so, and leaves the older one whole" with scenarios {
  with_program(() => {
    write_file("mine.cottage", "cottage hard 12\n")
    scenarios.set_disk_fault(:full)
    expect replies("--site 1", ["ad", "save mine", "slides"])
      .ends_with("Can't save \"mine\".\n1. a down 1")
    expect read_file("mine.cottage") == "cottage hard 12\n"
  })
}

test "a save that is cut short leaves the older one or the new one" with scenarios {
  with_program(() => {
    write_file("mine.cottage", "cottage hard 12\n")

    // This takes exit code 0 to mean that it saved, but play goes on after a disk error. So the
    // next test has those, and goes by what the player is told.
    check_all_or_nothing("--site 1", input: "ad\nsave mine\n", except: [:error])
  })
}

test "whichever disk call fails, the reply says which save is there" with scenarios {
  with_program(() => {
    write_file("mine.cottage", "cottage hard 12\n")
    scenarios.set_disk_fault(:error_after(each(0..8)), optional: true)
    reply = replies("--site 1", ["save mine"]).lines()[0]
    expect (reply, read_file("mine.cottage")) is ("Can't save \"mine\".", some("cottage hard 12\n"))
      | ("Saved 0 slides as \"mine\".", some("cottage easy 1\n"))
  })
}

test "if two players save under one name at once, one of the saves is left whole" with scenarios {
  with_program(() => {
    check_concurrent(
      "--site 1",
      "--site 2",
      first_input: "ad\nbd\nsave mine\n",
      second_input: "cd\nsave mine\n",
    )
  })
}
