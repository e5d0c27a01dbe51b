// The state of the interface. This module knows nothing about the screen.
import ./attempt { Attempt, Input }
import ./exercises

pub data App {
  // A position in `exercises.all`.
  selected: Size = 0,
  is_open: Bool = false,
  // The latest attempt at each exercise that has been opened.
  attempts: Map<Size, Attempt> = Map(),
}

pub fn App.new() -> App { App {} }

// Goes on with an unfinished attempt, so that leaving by accident loses nothing.
pub fn App.open(edit self, exercise: Size) {
  require exercise < exercises.all.size

  is_resumed = @attempts.get(exercise) is some(latest) and not latest.sheet.is_finished()
  if not is_resumed { @attempts[exercise] = Attempt.new(exercises.all[exercise]) }
  @selected = exercise
  @is_open = true
}

pub fn App.close(edit self) { @is_open = false }

pub fn App.current(self) -> edit Attempt {
  @attempts.get(@selected) else panic("an open exercise has an attempt")
}

pub fn App.handle(edit self, input: Input) { @current().handle(input) }
