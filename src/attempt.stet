// One go at an exercise: the rows that have been marked, and the one that's being typed.
import ./draft { Draft }
import ./exercises { Exercise }
import ./sheet { Sheet }

pub type Input = char(Char) | confirm | erase | back

pub type Attempt {
  pub readonly title: Text,
  pub readonly sheet: Sheet,
  pub readonly draft: Draft,
  // The answer to the last key, if it had one.
  pub readonly notice: Text? = none,
}

pub fn Attempt.new(exercise: Exercise) -> Attempt {
  Attempt {
    title: exercise.title,
    sheet: Sheet.new(exercise.program),
    draft: Draft.new(exercise.program),
  }
}

pub fn Attempt.handle(edit self, input: Input) {
  @notice = none
  if @sheet.is_finished() { return }
  @fill_in(input) catch refusal { @notice = refusal.message }
}

fn Attempt.fill_in(edit self, input: Input) {
  match input {
    :char(char) => @draft.type_char(@sheet.program, char)
    :erase => @draft.erase()
    :back => @draft.go_back()
    :confirm => if @draft.confirm(@sheet.basis.own) is some(row) {
      @sheet.add(row)
      @draft = Draft.new(@sheet.program)
    }
  }
}
