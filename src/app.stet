// The state of the interface. This module knows nothing about the screen.
import ./exercises

pub data App {
  // A position in `exercises.all`.
  selected: Size = 0,
  is_open: Bool = false,
}

pub fn App.new() -> App { App {} }

pub fn App.open(edit self, exercise: Size) {
  require exercise < exercises.all.size

  @selected = exercise
  @is_open = true
}

pub fn App.close(edit self) { @is_open = false }
