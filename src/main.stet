// tooclose FILE
//
// A review queue for the color pairs in a game's palette.
import cli
import io
import screen_io { ScreenIo }
import sockets
import system
import tasks
import terminal
import unix
import extra/term_ui as ui
import ./app { App }
import ./palette_file
import ./source { Source }
import ./view

// A save is the only thing that can replace a file.
claim never uses files except [files.read, Source.save, io.save_new]

// Reviews the color pairs in FILE, a palette in JSON, and saves your decisions there.
data Options { file: cli.File }

Options is cli.Cli { file as "FILE" }

// How long the screen has to close after a signal such as SIGTERM. Running out would end the
// program before the rescue, and a decision on a large palette can outlast any limit.
const time_to_stop = forever

// No key uses Alt, so Esc and a quick second key can be read as two keys.
const ui_options = ui.Options { uses_alt: false }

// Takes over the terminal, runs the view until it ends, and then puts the terminal back.
fn run_on_screen(edit app: App) -> ui.Ending {
  has_true_color = terminal.palette(:output) is :true_color
  ((ending, sigint), received) = terminal.full_screen(time_to_stop, screen => until_sigint(() => {
    with ScreenIo = screen.io() {
      ui.run(edit app, ui_options, (edit draft, edit provider) => with ui.View = edit provider {
        ui.intercept_keys(_ => quit_if_signaled())
        view.show(edit draft, has_true_color)
      })
    }
  }))

  // If a signal stopped the program, it exits by that signal once main has returned.
  signal = received else sigint else return ending
  Signals.exit_with_signal(signal)
  :interrupted
}

// Cancels the screen at SIGINT, and keeps that signal from `full_screen`, which would kill the
// program at once if it came after another.
fn until_sigint(run: fn() -> ui.Ending) -> (ui.Ending, unix.SignalKind?) {
  sockets.ignore_signals([:int], () => {
    sockets.receive_signals([:int], signals => tasks.race(run, () => signals.next()))
  })
}

// A signal is only noticed at a wait, and keys that were typed ahead are handled without one.
// Quitting drops them, or they could hold up the rescue.
fn quit_if_signaled() -> Bool {
  if tasks.yield_now() { return false }
  ui.quit()
  true
}

// The tester didn't ask for this work to replace their palette, so it goes in a new file.
fn rescue_unsaved_work(app: App) {
  if not app.has_unsaved_work() { return }
  var number = 0
  loop {
    number += 1
    io.save_new("./tooclose-unsaved-{number}.json", app.review.document.to_json()) catch e {
      if e.reason is :exists { continue }
      return Log.line("tooclose: your unsaved work was lost: {e}")
    }

    return Log.line("tooclose: your unsaved work is in tooclose-unsaved-{number}.json")
  }
}

// Returns the exit code.
fn run_and_rescue(edit app: App) -> u8 {
  ending = run_on_screen(edit app) catch e {
    rescue_unsaved_work(app)
    return io.report(1, "tooclose: can't use the terminal: {e}")
  }

  match ending {
    :quit => 0
    :interrupted => {
      rescue_unsaved_work(app)
      130  // as a shell reports Ctrl-C
    }
  }
}

fn main() -> u8 {
  options = cli.read<Options>("tooclose") catch e { return cli.report(e) }
  source = Source.open(options.file.path()) catch e {
    return io.report(1, match e {
      io.Error(problem) => "tooclose: {problem}"
      palette_file.Invalid(problem) =>
        "tooclose: that isn't a valid palette: {system.unquoted_line(problem.message)}"
    })
  }

  // A signal still stops the screen. After that, none may cut the rescue short.
  var app = App.new(source)
  sockets.ignore_signals([:int, :term, :hup, :quit], () => run_and_rescue(edit app))
}
