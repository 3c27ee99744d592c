// The options, and how a game starts and ends. Other rules' tests share the helpers.
import server/scenarios { CommandResult, run_command }

// Runs a scene on a simulated machine that has the real main installed.
pub fn with_program(scene: fn()) { scenarios.run(main, autostart: false, scene) }

// Returns what it prints after the welcome. Of each drawing, only the status line is kept.
pub fn replies(options: Str, lines: [Str]) -> Text {
  run = run_command(options, input: lines.join("\n"))
  expect run.exit_code == 0 and run.stderr == ""
  var kept = List<Str>(), is_drawing = false
  for line in run.stdout.lines() {
    if line.is_empty() { is_drawing = true }
    if line.starts_with("Site ") { is_drawing = false }
    if not is_drawing { kept.push(line) }
  }

  kept[5..].join("\n")
}

test "it plays the site that's asked for, until the player quits" with scenarios {
  with_program(() => {
    run = run_command("--level medium --site 7", input: "help\nquit\nz up\n")
    expect run.exit_code == 0 and run.stderr == ""
    expect run.stdout.contains("Site 7 (medium)   Slides: 0")
    expect run.stdout.ends_with("quit           leave\n")
  })
}

test "it deals an easy site by default, and stops at the end of the input" with scenarios {
  with_program(() => {
    run = run_command("", input: "z up")
    expect run.exit_code == 0
    expect run.stdout.contains("(easy)") and run.stdout.ends_with("There's no piece Z.\n")
  })
}

test "with no number, it picks a site at random" with scenarios {
  with_program(() => { expect run_command("").stdout != run_command("").stdout })
}

test "a bad option is refused" with scenarios {
  with_program(() => {
    expect run_command("--site 0")
      == CommandResult { exit_code: 2, stderr: "cottage: --site must be at least 1 (see --help)\n" }
    expect run_command("--level impossible").exit_code == 2
  })
}
