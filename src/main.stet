// filltrace
//
// A practice grid in which students predict each variable after each step of a short program.
import cli
import io
import screen_io { ScreenIo }
import terminal
import uuid
import extra/term_ui as ui
import ./app { App }
import ./progress { Progress }
import ./view

// Practice tracing code, one step at a time.
data Options is cli.Cli {}

// How long the program has to finish after a signal such as SIGTERM.
const time_to_stop = 5s

// While a program listens to the mouse, a tap on a phone's terminal doesn't bring up the keyboard.
const ui_options = ui.Options { uses_mouse: false, uses_alt: false }

// Takes over the terminal, runs the view until it ends, and then puts the terminal back.
fn run_on_screen(edit app: App) -> ui.Ending {
  (ending, received) = terminal.full_screen(time_to_stop, screen => with ScreenIo = screen.io() {
    ui.run(edit app, ui_options, (edit draft, edit provider) => with ui.View = edit provider {
      view.show(edit draft, Clock.now())
    })
  })

  // If a signal stopped the program, it exits by that signal once main has returned.
  if received is some(signal) { Signals.exit_with_signal(signal) }
  ending
}

fn main() -> u8 {
  _ = cli.read<Options>("filltrace") catch e { return cli.report(e) }
  var app = App.new("{uuid.v4(Random.bytes(16))}", Progress {})
  ending = run_on_screen(edit app) catch e {
    return io.report(1, "filltrace: can't use the terminal: {e}")
  }

  // Save the user's work however it ended, but act on what they chose only after a quit.
  match ending {
    :quit => 0
    :interrupted => 130  // as a shell reports Ctrl-C
  }
}
