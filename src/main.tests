// These tests run the real main on a simulated machine, with a terminal and a disk.
import extra/tui
import server/scenarios { CommandResult, HostProcess, becomes_true, run_command, start_command }
import ./fixtures

fn with_example(scene: fn()) {
  scenarios.run(
    main,
    autostart: false,
    files: [("game.json", fixtures.example.utf8_lossy())],
    scene,
  )
}

fn screen(program: HostProcess) -> Text {
  var pane = tui.Pane.new(80, 24, 0)
  _ = pane.push(program.terminal_output().bytes)
  pane.frame(0).text()
}

// Types the keys, and waits for the screen to show the text.
fn press(program: HostProcess, keys: Str, expected: Str) {
  program.type_text(keys)
  _ = becomes_true(5s, () => screen(program).contains(expected))
  expect screen(program).contains(expected)
}

fn start() -> HostProcess {
  program = start_command("game.json", has_terminal: true)
  press(program, "", "to review")
  program
}

fn is_terminal_restored(program: HostProcess) -> Bool {
  program.terminal_output().contains("\x1b[?1049l")
}

test "q quits, and the terminal is put back" with scenarios {
  with_example(() => {
    program = start()
    press(program, "", "Map: Red and green teams · 1 of 8")
    program.type_text("q")
    expect program.wait_for_exit(5s) == 0 and is_terminal_restored(program)
  })
}

test "Ctrl-C isn't a success" with scenarios {
  with_example(() => {
    program = start()
    program.type_text("\x03")
    expect program.wait_for_exit(5s) == 130
  })
}

test "the terminal is put back after SIGTERM" with scenarios {
  with_example(() => {
    program = start()
    program.signal(:term)
    expect program.wait_for_exit(5s) == 143 and is_terminal_restored(program)
  })
}

test "it says why it can't start" with scenarios {
  with_example(() => {
    no_terminal = run_command("game.json")
    expect no_terminal.exit_code == 1 and no_terminal.stderr.contains("can't use the terminal")
    expect run_command("").exit_code == 2
    expect run_command("x")
      == CommandResult { exit_code: 1, stderr: "tooclose: \"x\": no such file or folder\n" }
    scenarios.write_file("x", `{"colors": []}`)
    expect run_command("x") == CommandResult {
      exit_code: 1,
      stderr: "tooclose: that isn't a valid palette: \"pairs\": is needed\n",
    }
  })
}
