// Hints for the cell that has the cursor. `for_cell` picks out the few facts that a hint may use,
// and the words are made from those alone, so they can't reach a later row.
import ./draft { Cursor }
import ./program { Condition, Expression, Place, Program, Row, Value, end_row }
import ./sheet { Sheet }
import ./sums

// The first hint for a cell says where to look, and the second works the cell out.
pub type Level = nudge | answer

pub type Hint =
  // More than one line may come next. This holds nothing, since any may turn out to be a later
  // row's.
  | withheld
  | first_line
  | after_assignment(next: Place)
  | after_test(Condition, next: Place)
  | wrong_line
  // This holds nothing, since the way that the test comes out is the next row's answer.
  | only_a_test
  | left_alone
  | assigned(Expression, value: Value?)

pub fn for_cell(sheet: Sheet, cursor: Cursor) -> Hint {
  // A hint is withheld just when the last row's test has no answer, or putting that row right leads
  // to another numbered line.
  claim (result is :withheld)
    == (sheet.program.next_place(sheet.basis.above) is none
      or any line in 1..=sheet.program.lines.size {
        sheet.has_way_to(:line(line)) and sheet.program.next_place(sheet.basis.above) != :line(line)
      })

  // A mistake only takes away the hints for the row just below it, or below a test that it leaves
  // with no answer.
  claim if result is :withheld {
    sheet.program.next_place(sheet.basis.above) is none
      or (sheet.rows.last() is some(last) and last.marks.count(:fresh) > 0)
  }

  // Nothing else goes into a hint that's given.
  claim result is :withheld or result == from_row(sheet.program, sheet.basis.above, cursor)

  // An `e` that's free doesn't matter, since no row comes after it.
  next = sheet.program.next_place(sheet.basis.above)
  for line in 1..=sheet.program.lines.size {
    if next != :line(line) and sheet.has_way_to(:line(line)) { return :withheld }
  }

  from_row(sheet.program, sheet.basis.above, cursor)
}

// Works a hint out from the student's last row, which is all that this sees of their table.
fn from_row(program: Program, above: Row, cursor: Cursor) -> Hint {
  // After a test that has no answer, any line is free.
  claim (result is :withheld) == (program.next_place(above) is none)

  // A hint on the line only tells what follows the student's last row.
  claim if result is not :withheld {
    (cursor is :line_cell) == (result is :first_line | :after_assignment(_) | :after_test(_, _))
  }

  claim if result is :first_line { above.place is not :line(_) }
  claim if result is :after_assignment(next) { program.next_place(above) == next }
  claim if result is :after_test(condition, next) {
    program.next_place(above) == next
      and above.place is :line(number)
      and program.line(number).action is :test(test)
      and test.condition == condition
  }

  // Typing a line that can't run now gets nothing about it, and a test gets nothing about its
  // outcome.
  claim if cursor is :value_cell(line, _) and result is not :withheld {
    (result is :wrong_line) == (program.next_place(above) != :line(line))
      and if program.line(line).action is :test(_) { result is :wrong_line | :only_a_test }
  }

  // A hint on a value only tells that one cell.
  claim if result is :assigned(expression, value) {
    cursor is :value_cell(line, variable)
      and program.value_after(above, :line(line), variable) == value
      and program.line(line).action is :assign(assignment)
      and assignment.variable == variable
      and assignment.value == expression
  }

  next = program.next_place(above) else return :withheld
  :value_cell(line, variable) = cursor else return for_line(program, above.place, next)
  if next != :line(line) { return :wrong_line }
  :assign(assignment) = program.line(line).action else return :only_a_test
  if assignment.variable != variable { return :left_alone }
  :assigned(assignment.value, program.value_after(above, :line(line), variable))
}

fn for_line(program: Program, above: Place, next: Place) -> Hint {
  :line(number) = above else return :first_line
  match program.line(number).action {
    :assign(_) => :after_assignment(next)
    :test(test) => :after_test(test.condition, next)
  }
}

// Whether a line only comes next by going back to the real run.
fn is_only_real(sheet: Sheet, place: Place) -> Bool {
  not sheet.has_way_to(place) and sheet.program.next_place(sheet.basis.real) == place
}

// Nothing calls this. It claims that whichever line a student goes on to at no cost, even by taking
// a step again, a hint that told them anything was about that row, unless they left their own table
// for the real run.
pub fn hint_is_about_the_next_row(
  sheet: Sheet,
  cursor: Cursor,
  number: Size,
  values: List<Value>,
) -> Bool {
  require 1 <= number <= sheet.program.lines.size

  claim result

  typed = Row { place: :line(number), values }
  var later = copy sheet
  later.add(typed)
  if later.rows.last()?.marks.line == :fresh or is_only_real(sheet, typed.place) { return true }
  prove sheet.program.next_place(sheet.basis.above) is none or sheet.has_way_to(:line(number))

  hint = for_cell(sheet, cursor)
  match hint {
    :withheld | :wrong_line => true
    :first_line => typed.place == :line(1)
    :after_assignment(next) | :after_test(_, next) => typed.place == next
    :only_a_test | :left_alone | :assigned(_, _) =>
      cursor is :value_cell(line, _) and typed.place == :line(line)
  }
}

// Nothing calls this. It claims that a student who is told by a hint to type `e` pays nothing for
// it.
pub fn hinted_end_is_free(sheet: Sheet) -> Bool {
  claim result

  hint = for_cell(sheet, :line_cell)
  if hint is not :after_assignment(:end) | :after_test(_, :end) { return true }

  var ended = copy sheet
  ended.add(end_row())
  ended.count(:fresh) == sheet.count(:fresh)
}

// `above` has the values in the student's last row.
pub fn Hint.words(self, level: Level, names: [Text], above: [Value]) -> Text {
  match (self, level) {
    (:withheld, _) => "After your mistake, more than one line may come next, so an answer could give away a later row. Carry on from your own row."
    (:first_line, _) => "A program starts at line 1."
    (:after_assignment(_), :nudge) => "Go down a line. But a while's block ends by going back to its test, and an if's block by skipping its else."
    (:after_assignment(next), :answer) => going_to(next)
    (:after_test(_, _), :nudge) =>
      "Try the test on the row above. If it's true, go into its block. If not, skip that block."
    (:after_test(condition, next), :answer) => {
      left = sums.with_numbers(condition.left, above)
      right = sums.with_numbers(condition.right, above)
      is_true = condition.holds(above) else panic("a test that leads somewhere has an answer")
      "{left} {condition.comparison.symbol} {right} is {is_true}. {going_to(next)}"
    }
    (:wrong_line, _) => "Check the line first. Backspace goes back to it."
    (:only_a_test, _) => "A test only looks at values. It changes none of them."
    (:left_alone, _) => "Only the name left of = changes, and it isn't this one."
    (:assigned(expression, _), :nudge) =>
      "Work out {sums.with_names(expression, names)} from the row above.{reminder(expression)}"
    (:assigned(expression, value), :answer) => {
      number = value else return no_answer(sums.with_numbers(expression, above))
      if expression.rest.is_empty() { return "It becomes {number}." }
      sums.worked_out(expression, above, number)
    }
  }
}

fn going_to(place: Place) -> Text {
  if place is :line(number) {
    "Line {number} is next."
  } else {
    "No line is left to run, so type e."
  }
}

fn no_answer(sum: Str) -> Text { "{sum} has no answer that fits, so any will do." }

fn reminder(expression: Expression) -> Str {
  operators = expression.rest.map(((operator, _)) => operator)
  if operators.has(:div) { return " div divides, and rounds down, even below 0." }
  if operators.has(:mod) { return " mod is what's left after div, which rounds down." }
  if operators.has(:times) and operators.size > 1 { " Multiply first." } else { "" }
}
