// These tests run the real main on a simulated machine, with a terminal and a disk.
import extra/tui
import server/scenarios { CommandResult, HostProcess, becomes_true, run_command, start_command }
import ./fixtures

fn with_skirmish(settings: [Str] = [], scene: fn()) {
  scenarios.run(
    main,
    autostart: false,
    settings: settings,
    files: [("game.json", fixtures.skirmish)],
    scene,
  )
}

fn screen(program: HostProcess) -> Text {
  var pane = tui.Pane.new(80, 24, 0)
  _ = pane.push(program.terminal_output().bytes)
  pane.frame(0).text()
}

// Types the keys, and waits for the screen to show the text.
fn press(program: HostProcess, keys: Str, expected: Str) {
  program.type_text(keys)
  _ = becomes_true(5s, () => screen(program).contains(expected))
  expect screen(program).contains(expected)
}

fn start() -> HostProcess {
  program = start_command("game.json", has_terminal: true)
  press(program, "", "to review")
  program
}

fn is_terminal_restored(program: HostProcess) -> Bool {
  program.terminal_output().contains("\x1b[?1049l")
}

test "q quits, and the terminal is put back" with scenarios {
  with_skirmish(() => {
    program = start()
    press(program, "", "Map: Red and green teams · 1 of 8")
    program.type_text("q")
    expect program.wait_for_exit(5s) == 0 and is_terminal_restored(program)
  })
}

test "the README's first review goes as it says" with scenarios {
  with_skirmish(() => {
    program = start()
    press(program, "", "#fd799e Δ12.35")
    press(program, "\r", "Changed team-red from #e5534b to #fd799e.")
    expect screen(program).contains("unsaved · 6 to review")
    expect screen(program).contains("Loot: Rare and epic gems · 1 of 6")
    press(program, "s", "Saved the palette and the findings.")
    program.type_text("q")
    expect program.wait_for_exit(5s) == 0

    saved = scenarios.read_file("game.json") else panic("the file is gone")
    expect saved.contains(`{"name":"team-red","value":"#fd799e","locked":false},`)
    expect saved.contains("#fd799e. Fixed Map: Red and green teams; HUD: Low health.")
    expect saved.contains(`"metric":"contrast","target":4.50,"scores":{"Protanopia":4.46}}`)
    expect saved.count(`"status":"needs_review"`) == 6
  })
}

test "Ctrl-C isn't a success, and leaves no file if there's nothing to keep" with scenarios {
  with_skirmish(() => {
    program = start()
    program.type_text("\x03")
    expect program.wait_for_exit(5s) == 130
    expect scenarios.read_file("tooclose-unsaved-1.json") is none
  })
}

test "the terminal is put back after SIGTERM" with scenarios {
  with_skirmish(() => {
    program = start()
    program.signal(:term)
    expect program.wait_for_exit(5s) == 143 and is_terminal_restored(program)
  })
}

test "it says why it can't start" with scenarios {
  with_skirmish(() => {
    no_terminal = run_command("game.json")
    expect no_terminal.exit_code == 1 and no_terminal.stderr.contains("can't use the terminal")
    expect run_command("").exit_code == 2
    expect run_command("x")
      == CommandResult { exit_code: 1, stderr: "tooclose: \"x\": no such file or folder\n" }
    scenarios.write_file("x", `{"colors": []}`)
    expect run_command("x") == CommandResult {
      exit_code: 1,
      stderr: "tooclose: that isn't a valid palette: \"pairs\": is needed\n",
    }
  })
}

fn queue_size(name: Str) -> Int? {
  saved = palette_file.parse(try scenarios.read_file(name)) catch _ { return none }
  saved.palette.queue().size
}

test "a saved review carries on where it stopped" with scenarios {
  with_skirmish(() => {
    first = start()
    press(first, "rshapes\rs", "Saved")
    first.signal(:kill)
    press(start(), "", "7 to review · 1 with a symbol")
  })
}

test "one tester's save doesn't replace another's unless they say so" with scenarios {
  with_skirmish(() => {
    (first, second) = (start(), start())
    press(first, "r\r", "7 to review")
    press(second, "r\rr\r", "6 to review")
    first.type_text("s")
    second.type_text("s")
    expect becomes_true(
      5s,
      () => [first, second].all(
        each => screen(each).contains("Saved") or screen(each).contains("Not saved")
      ),
    )
    (late, kept, refused) = if screen(first).contains("Saved") {
      (second, 7, 6)
    } else {
      (first, 6, 7)
    }

    expect screen(late).contains("has changed the file") and queue_size("game.json") == kept
    press(late, "o", "Saved")
    expect queue_size("game.json") == refused
  })
}

test "save and quit still quits if it has to ask about overwriting" with scenarios {
  with_skirmish(() => {
    program = start()
    press(program, "\r", "Fixed")
    scenarios.write_file("game.json", "theirs")
    press(program, "qs", "has changed the file")
    program.type_text("o")
    expect program.wait_for_exit(5s) == 0
    expect scenarios.read_file("game.json") is some(saved) and saved.contains("Changed team-")
  })
}

test "interrupted work goes in a new file each time, and the palette is left alone" with scenarios {
  with_skirmish(() => {
    first = start()
    press(first, "r\r", "7 to review")
    first.signal(:hup)
    expect first.wait_for_exit(5s) == 129

    second = start()
    second.type_text("r\rr\r\x03")
    expect second.wait_for_exit(5s) == 130
    expect queue_size("tooclose-unsaved-1.json") == 7 and queue_size("tooclose-unsaved-2.json") == 6
    expect scenarios.read_file("game.json") == fixtures.skirmish.utf8_lossy()
  })
}

test "the scores and the findings are the same whatever the terminal can show" with scenarios {
  setting = each("COLORTERM=truecolor", "TERM=xterm-256color", "TERM=xterm", "NO_COLOR=1")
  with_skirmish(["TERM=xterm", setting], () => {
    program = start()
    press(program, "", "✗ 0.44")
    expect screen(program).contains("swatches aren't exact") == (setting != "COLORTERM=truecolor")
    press(program, "s", "Saved")
    expect scenarios.read_file("game.json") == palette_file.parse(fixtures.skirmish).to_json()
  })
}

// It has no repairs to search for, which keeps each simulated run short.
const one_locked_pair = `
  {
    "colors": [{"name": "a", "value": "#000000", "locked": true}, {"name": "b", "value": "#111111", "locked": true}],
    "pairs": [{"screen": "HUD", "name": "Score", "front": "a", "back": "b", "contrast": 3}]
  }
  `

fn start_with_unsaved_symbol() -> HostProcess {
  scenarios.write_file("game.json", one_locked_pair)
  program = start()
  press(program, "rstar\r", "0 to review")
  program
}

fn has_finished_saving(program: HostProcess) -> Bool {
  reports = ["Saved", "Not saved", "may be the old one or the new", "A bug stopped the last change"]
  program.exit_code() is not none or reports.any(report => screen(program).contains(report))
}

test "whatever fails, the file is whole, and is the one that the screen says" with scenarios {
  with_skirmish(() => {
    program = start_with_unsaved_symbol()
    simulate(() => {
      program.type_text("s")
      _ = becomes_true(5s, () => screen(program).contains("Saved"))
    })

    // The simulation can hold the save up for as long as it lasts.
    expect becomes_true(5s, () => has_finished_saving(program))
    marked = palette_file.parse(one_locked_pair).palette.with_symbol(0, "star")
    is_new = scenarios.read_file("game.json") == palette_file.Document { palette: marked }.to_json()
    is_old = scenarios.read_file("game.json") == one_locked_pair
    shown = screen(program)
    if shown.contains("Saved") {
      expect is_new
    } else if shown.contains("Not saved") {
      expect is_old
    } else {
      // Only a crash, a panic or a second failure can leave it open which of the two is there.
      expect is_old or is_new
    }
  })
}

test "a save that's canceled can still tell that the file is as it was" with scenarios {
  with_skirmish(() => {
    program = start_with_unsaved_symbol()
    simulate(replay: "cancel(Disk.sync_yielding, 1)", () => press(program, "s", "Not saved"))
    expect scenarios.read_file("game.json") == one_locked_pair
  })
}
