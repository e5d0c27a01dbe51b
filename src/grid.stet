// The screen for one exercise.
import extra/term_ui as ui
import extra/tui { Style }
import ./exercises { Exercise }
import ./program { Program }

pub fn show(exercise: Exercise) {
  ui.label(exercise.title, style: Style { bold: true })
  listing(exercise.program)
}

fn listing(program: Program) {
  for at, line in program.lines {
    if line.follows_else { ui.label("  {"  ".repeat(line.depth - 1)}else") }
    ui.label("{at + 1} {"  ".repeat(line.depth)}{line.text}")
  }
}
