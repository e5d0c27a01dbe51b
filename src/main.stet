// filltrace NAME [--folder FOLDER] [--set FILE]
// filltrace --check FILE
//
// A practice grid in which students predict each variable after each step of a short program.
import cli
import io
import json
import screen_io { ScreenIo }
import terminal
import uuid
import extra/term_ui as ui
import ./app { App }
import ./sets { TutorSet }
import ./store { LoneSummary, Store }
import ./summary
import ./view

// Only the store writes files, so nothing else can overwrite a student's work.
claim never uses files except [files.read, Store.save]

// Practice tracing code, one step at a time.
data Options {
  name: List<Text>,   // your name, for the tutor's summary
  folder: cli.File?,  // where to save, in place of trace-results
  set: cli.File?,     // a tutor's exercises, in place of the built-in ones
  check: cli.File?,   // only check a tutor's set, which needs no NAME
} where set is none or check is none, "give --set or --check, but not both"

Options is cli.Cli {
  name as "NAME", folder as "--folder FOLDER", set as "--set FILE", check as "--check FILE"
}

// How long the program has to finish after a signal such as SIGTERM.
const time_to_stop = 5s

// A phone may end the program at any time, so a row is saved as soon as its marks have been drawn.
const save_delay = 20ms
const retry_delay = 10s

// While a program listens to the mouse, a tap on a phone's terminal doesn't bring up the keyboard.
const ui_options = ui.Options { uses_mouse: false, uses_alt: false }

type Failure { message: LogLine }

fn save_changes(store: Store, edit app: App) {
  // Reports stay due until they've been saved.
  claim if fails { app.unsaved == old app.unsaved }
  claim if succeeds and old app.unsaved is some(due) {
    any Store.save(_, saved, opening) returned _ {
      saved == due.reports and opening == old app.opening
    }
  }

  unsaved = app.unsaved else return
  store.save(unsaved.reports, app.opening)
  app.mark_saved()
}

// Practice goes on while the phone is full, and the save is tried again.
fn autosave(store: Store, edit app: App) {
  if app.unsaved is none { return }
  if ui.every("save", if app.save_problem is none { save_delay } else { retry_delay }) {
    save_changes(store, edit app) catch e { app.save_problem = "{e}" }
  }
}

// Takes over the terminal, runs the view until it ends, and then puts the terminal back.
fn run_on_screen(store: Store, edit app: App) -> ui.Ending {
  (ending, received) = terminal.full_screen(time_to_stop, screen => with ScreenIo = screen.io() {
    ui.run(edit app, ui_options, (edit draft, edit provider) => with ui.View = edit provider {
      view.show(edit draft, Clock.now())
      autosave(store, edit draft)
    })
  })

  // If a signal stopped the program, it exits by that signal once main has returned.
  if received is some(signal) { Signals.exit_with_signal(signal) }
  ending
}

fn run(store: Store, set: TutorSet?) -> ui.Ending {
  saved = store.load() catch e {
    reason: LogLine = match e {
      io.Error(problem) => "{problem}"
      json.Error(problem) => "{store.progress_path()}: {problem}"
      LoneSummary(problem) => "{store.summary_path()}: {problem}"
    }

    fail Failure { message: "can't read your saved work, so it was left as it is: {reason}" }
  }

  var app = App.new("{uuid.v4(Random.bytes(16))}", saved, set)
  ending = run_on_screen(store, edit app) catch e {
    fail Failure { message: "can't use the terminal: {e}" }
  }

  save_changes(store, edit app) catch e {
    Console.print(summary.text(store.student, app.progress))
    fail Failure { message: "can't save your summary, so it's printed above: {e}" }
  }

  Console.print("Your tutor's summary is in {store.summary_path().display()}")
  ending
}

// If the set is refused, this prints why and returns none.
fn read_set(file: cli.File) -> TutorSet? {
  sets.read(io.read(file.path())) catch e {
    match e {
      io.Error(problem) => io.print_error(problem.unquoted())
      sets.Refused(refused) => for fault in refused.faults {
        io.print_error("{file.text()}:{fault.line}: {fault.reason}")
      }
    }

    none
  }
}

fn check_set(file: cli.File) -> u8 {
  claim never uses files except [files.read]

  set = read_set(file) else return 1
  Console.print("{set.name} is ready.")
  0
}

fn main() -> u8 {
  options = cli.read<Options>("filltrace") catch e { return cli.report(e) }
  if options.check is some(file) { return check_set(file) }

  folder: Path = if options.folder is some(given) { given.path() } else { "trace-results" }
  store = Store.new(folder, options.name.join(" ")) else return cli.report(
    cli.invalid("filltrace", "NAME should be your name, such as Amina Otieno")
  )
  set: TutorSet? = if options.set is some(file) { read_set(file) else return 1 } else { none }
  ending = run(store, set) catch failure { return io.report(1, "filltrace: {failure.message}") }
  match ending {
    :quit => 0
    :interrupted => 130  // as a shell reports Ctrl-C
  }
}
