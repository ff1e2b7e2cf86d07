// tooclose FILE
//
// A review queue for the color pairs in a game's palette.
import cli
import io
import screen_io { ScreenIo }
import system
import terminal
import extra/term_ui as ui
import ./app { App }
import ./palette_file
import ./view

// Reviews the color pairs in FILE, which is a palette in JSON.
data Options { file: cli.File }

Options is cli.Cli { file as "FILE" }

// How long the program has to finish after a signal such as SIGTERM.
const time_to_stop = 5s

// Takes over the terminal, runs the view until it ends, and then puts the terminal back.
fn run_on_screen(edit app: App) -> ui.Ending {
  has_true_color = terminal.palette(:output) is :true_color
  (ending, received) = terminal.full_screen(time_to_stop, screen => with ScreenIo = screen.io() {
    ui.run(edit app, (edit draft, edit provider) => with ui.View = edit provider {
      view.show(edit draft, has_true_color)
    })
  })

  // If a signal stopped the program, it exits by that signal once main has returned.
  if received is some(signal) { Signals.exit_with_signal(signal) }
  ending
}

fn main() -> u8 {
  options = cli.read<Options>("tooclose") catch e { return cli.report(e) }
  path = options.file.path()
  bytes = io.read(path) catch e { return io.report(1, "tooclose: {e}") }
  document = palette_file.parse(bytes) catch e {
    return io.report(1, "tooclose: that isn't a valid palette: {system.unquoted_line(e.message)}")
  }

  var app = App.new(document)
  ending = run_on_screen(edit app) catch e {
    return io.report(1, "tooclose: can't use the terminal: {e}")
  }

  match ending {
    :quit => 0
    :interrupted => 130  // as a shell reports Ctrl-C
  }
}
