// One go at an exercise: the rows that have been marked, and the one that's being typed.
import ./draft { Draft }
import ./exercises { Exercise }
import ./hints { Level }
import ./sheet { Sheet }

pub type Input = char(Char) | confirm | erase | back | hint | up | down

pub type Attempt {
  pub readonly title: Text,
  pub readonly sheet: Sheet,
  pub readonly draft: Draft,
  // The answer to the last key, if it had one.
  pub readonly notice: Text? = none,
  // The position of the marked row that the student is looking back at.
  pub readonly reviewed: Size? = none,
  pub readonly hint_count: Int = 0,
  // The different hints that have been shown for this row. Seeing one again isn't counted.
  seen_hints: Set<Text> = Set(),
  // The cells in this row that have had their first hint.
  nudged: Set<(Size, Size)?> = Set(),
}

pub fn Attempt.new(exercise: Exercise) -> Attempt {
  Attempt {
    title: exercise.title,
    sheet: Sheet.new(exercise.program),
    draft: Draft.new(exercise.program),
  }
}

pub fn Attempt.handle(edit self, input: Input) {
  @notice = none
  @apply(input) catch refusal { @notice = refusal.message }
}

fn Attempt.apply(edit self, input: Input) {
  match input {
    :up => if not @sheet.rows.is_empty() {
      @reviewed = max((@reviewed else @sheet.rows.size) - 1, 0)
    }
    :down => if @reviewed is some(at) {
      @reviewed = if at + 1 < @sheet.rows.size { at + 1 } else { none }
    }
    // The draft may be out of sight during a review, so this key doesn't change it.
    _ if @reviewed is not none or @sheet.is_finished() => @reviewed = none
    :char(char) => @draft.type_char(@sheet.program, char)
    :hint => @show_hint()
    :erase => @draft.erase()
    :back => @draft.go_back()
    :confirm => if @draft.confirm(@sheet.basis.own) is some(row) {
      @sheet.add(row)
      @draft = Draft.new(@sheet.program)
      @seen_hints.clear()
      @nudged.clear()
    }
  }
}

fn Attempt.show_hint(edit self) {
  cell = @draft.value_cell()
  level: Level = if @nudged.add(cell) { :nudge } else { :answer }
  hint = hints.for_cell(@sheet.program, @sheet.basis, cell)
  words = hint.words(level, @sheet.program.names, @sheet.basis.own.values)
  if @seen_hints.add(words) { @hint_count += 1 }
  @notice = "Hint: {words}"
}
