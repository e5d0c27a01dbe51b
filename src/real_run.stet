// Tries an exercise's real run, which a student has to be able to trace to its end.
import ./program { Expression, Program, Row, Value }

const max_steps = 50

// Why a run doesn't reach its end. `code` is the line that can't be worked out.
pub type Stall = too_long | divides_by_zero(code: Text) | too_big(code: Text)

// This gives no value or step, since a student may read it.
pub fn Stall.reason(self) -> Text {
  match self {
    :too_long => "the run doesn't end within {max_steps} steps"
    :divides_by_zero(code) => "the run divides by zero in \"{code}\""
    :too_big(code) => "the run outgrows a cell, which holds -9999 to 9999, in \"{code}\""
  }
}

// The end isn't counted.
pub fn count_steps(program: Program) -> Size {
  // The 50 is README.md's, so that a slip in the constant is caught too.
  claim succeeds == program.ends_within(program.start_row(), 50)

  var row = program.start_row()
  for taken in 0..max_steps {
    invariant program.ends_within(program.start_row(), max_steps)
      == program.ends_within(row, max_steps - taken)

    if program.next_place(row) is some(:end) { return taken }
    row = program.step(row) else fail stall_after(program, row)
  }

  if program.next_place(row) is not some(:end) { fail Stall.too_long }
  max_steps
}

// Either this row's test has no answer, or the next line's sum has none that fits.
fn stall_after(program: Program, row: Row) -> Stall {
  place = program.next_place(row) else row.place
  :line(number) = place else panic("only a line can have no answer")
  line = program.line(number)
  has_zero = match line.action {
    :assign(assignment) => has_zero_divisor(assignment.value, row.values)
    :test(test) => has_zero_divisor(test.condition.left, row.values)
      or has_zero_divisor(test.condition.right, row.values)
  }

  if has_zero { :divides_by_zero(line.text) } else { :too_big(line.text) }
}

fn has_zero_divisor(expression: Expression, values: [Value]) -> Bool {
  expression.rest.any(
    ((operator, operand)) => operator is :div | :mod and operand.value(values) == 0
  )
}
