// What the screen shows, and what each key does.
import extra/term_ui as ui
import ./app { App }

pub fn show(edit app: App) {
  for at, line in app.program.lines { ui.label("{at + 1} {"  ".repeat(line.depth)}{line.text}") }
  if ui.is_pressed(:char('q')) { ui.quit() }
}
