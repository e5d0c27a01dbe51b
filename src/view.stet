// The menu, which screen to show, and what each key does.
import unicode
import extra/term_ui as ui
import extra/tui { Event, Key, Style }
import ./app { App }
import ./attempt { Input }
import ./grid
import ./progress { Identity, Progress }

// The key that opens each exercise. There's no q, since that quits.
const letters = "abcdefghijklmnoprstuvwxyz"

// Every exercise fits in this, with any message.
const min_columns = 30
const min_rows = 18

pub fn show(edit app: App, now: Moment) {
  ui.with_size((columns, rows) => {
    if columns < min_columns or rows < min_rows {
      too_small()
    } else if app.is_open {
      exercise(edit app, columns, rows)
    } else {
      menu(edit app, now)
    }
  })
}

// A student mustn't answer without seeing all of the code, so only q works here.
fn too_small() {
  ui.text(
    "This needs {min_columns} columns and {min_rows} rows. Hold the phone upright, or make the text smaller. q quits."
  )
  if ui.is_pressed(:char('q')) { ui.quit() }
}

fn exercise(edit app: App, columns: Size, rows: Size) {
  grid.show(app.current(), columns, rows, app.save_problem is not none)
  if ui.is_pressed(:char('q')) or ui.is_pressed(:escape) { app.close() }
  ui.on_event(event => {
    app.handle(input_for(event) else return false)
    true
  })
}

// Returns the key that was pressed, whichever code the keyboard sends for Backspace and Enter.
fn key_for(event: Event) -> Key? {
  match event {
    :key(:char('h'), :ctrl) => :backspace
    :key(:char('j'), :ctrl) => :enter
    :key(key, :plain) => key
    else => none
  }
}

// A phone's keyboard may have no arrows, so none is needed.
fn input_for(event: Event) -> Input? {
  match try key_for(event) {
    :enter | :char(' ') => :confirm
    :backspace => :erase
    :left => :back
    :char('h') | :char('?') => :hint
    :up | :char('k') => :up
    :down | :char('j') => :down
    :char(char) => :char(char)
    else => none
  }
}

fn menu(edit app: App, now: Moment) {
  ui.label("Fill In the Trace", style: Style { bold: true })
  if app.set is some(set) { ui.label("Set: {set.name}") }
  app.selected = ui.list("exercises", app.entries().size, app.selected, at => {
    identity = app.entries()[at].identity
    title = unicode.pad_end(identity.title, 17)
    ui.label("{Char(letters[at])} {title} {standing(app.progress, identity)}")
  })

  if app.save_problem is some(problem) {
    ui.text("Not saved: {problem}", style: Style { color: :red })
  }

  ui.label("Press a letter. q quits", style: Style { dim: true })

  for at in 0..app.entries().size {
    if ui.is_pressed(:char(Char(letters[at]))) { app.open(at, now) }
  }

  if ui.is_pressed(:char('q')) { ui.quit() }
  ui.on_event(event => {
    if key_for(event) != :enter { return false }
    app.open(app.selected, now)
    true
  })
}

fn standing(progress: Progress, exercise: Identity) -> Text {
  match progress.best(exercise) {
    some(0) => "✓"
    some(mistakes) => "{mistakes} wrong"
    none => if progress.reports.any(report => report.is_at(exercise)) { "started" } else { "" }
  }
}
