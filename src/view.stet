// The menu, and the choice of which screen to show.
import extra/term_ui as ui
import extra/tui { Style }
import ./app { App }
import ./exercises
import ./grid

// The key that opens each exercise. There's no q, since that quits.
const letters = "abcdefghijklmnoprstuvwxyz"

pub fn show(edit app: App) {
  if app.is_open {
    grid.show(exercises.all[app.selected])
    if ui.is_pressed(:char('q')) or ui.is_pressed(:escape) { app.close() }
  } else {
    menu(edit app)
  }
}

fn menu(edit app: App) {
  ui.label("Fill In the Trace", style: Style { bold: true })
  app.selected = ui.list("exercises", exercises.all.size, app.selected, at => {
    ui.label("{Char(letters[at])} {exercises.all[at].title}")
  })

  ui.label("Press a letter. q quits", style: Style { dim: true })

  for at in 0..exercises.all.size {
    if ui.is_pressed(:char(Char(letters[at]))) { app.open(at) }
  }

  if ui.is_pressed(:enter) { app.open(app.selected) }
  if ui.is_pressed(:char('q')) { ui.quit() }
}
