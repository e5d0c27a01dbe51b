import ./helpers { Move, other_ways_on, programs, real_trace, row_for, sheet_after, sheet_of }
import ./program { Assignment, Line }

const halving = "start n = 5, b = 0\nwhile n > 2\n  n = n div 2 - b"

fn words_for(sheet: Sheet, cursor: Cursor, level: Level = :answer) -> Text {
  for_cell(sheet, cursor).words(level, sheet.program.names, sheet.basis.above.values)
}

test "hints on the line" {
  expect words_for(sheet_of(halving, ""), :line_cell) == "A program starts at line 1."
  expect words_for(sheet_of(halving, "1: 5 0"), :line_cell) == "5 > 2 is true. Line 2 is next."
  expect words_for(sheet_of(halving, "1: 5 0; 2: 2 0"), :line_cell) == "Line 1 is next."
  expect words_for(sheet_of(halving, "1: 5 0; 2: 2 0; 1: 2 0"), :line_cell)
    == "2 > 2 is false. No line is left to run, so type e."
}

test "hints on a value work from the student's own row" {
  sheet = sheet_of(halving, "1: 9 -1")
  expect words_for(sheet, :value_cell(2, 0), :nudge)
    == "Work out n div 2 - b from the row above. div divides, and rounds down, even below 0."
  expect words_for(sheet, :value_cell(2, 0)) == "9 div 2 - (-1) is 5."
  expect words_for(sheet, :value_cell(2, 1)).starts_with("Only the name left of = changes")
  expect words_for(sheet_of(halving, "1: 9 -9999"), :value_cell(2, 0)).contains("has no answer")
}

test "typing a later line doesn't get its values" {
  expect words_for(sheet_of(halving, ""), :value_cell(2, 0), each(Level.all))
    .starts_with("Check the line first.")
}

test "a hint on a test's row doesn't depend on how the test comes out" {
  level = each(Level.all)
  expect words_for(sheet_of(halving, "1: 5 0; 2: 9 0"), :value_cell(1, 0), level)
    == words_for(sheet_of(halving, "1: 5 0; 2: 2 0"), :value_cell(1, 0), level)
}

// Lists every hint that can be had at one step, for any line that might be typed.
fn every_hint(sheet: Sheet) -> List<Text> {
  every_hint_by(sheet, cursor => for_cell(sheet, cursor))
}

fn every_hint_by(sheet: Sheet, hint_for: fn(Cursor) -> Hint) -> List<Text> {
  traced = sheet.program
  var hints: List<Hint> = [hint_for(:line_cell)]
  for line in 1..=traced.lines.size {
    for variable in 0..traced.names.size { hints.push(hint_for(:value_cell(line, variable))) }
  }

  Level.all.flat_map(
    level => hints.map(hint => hint.words(level, traced.names, sheet.basis.above.values))
  )
}

test "no hint changes when the rest of the run is changed" {
  traced = each(programs)
  real = real_trace(traced)
  at = each(0..real.size)

  // Only the lines that have run, and the one that's running, are kept.
  var changed = copy traced
  for index, edit line in changed.lines {
    if real[..=at].any(row => row.place == :line(index + 1)) { continue }
    action = Assignment { variable: 0, value: Expression { first: :number(777) }, next: :end }
    line = Line { text: "changed", depth: 0, follows_else: false, action: :assign(action) }
  }

  var sheet = Sheet.new(traced), other = Sheet.new(changed)
  for row in real[..at] {
    sheet.add(row)
    other.add(row)
  }

  expect every_hint(sheet) == every_hint(other)
}

// Returns the program with other sums on all of its lines but one. Each still leads where it did.
fn with_other_sums(traced: Program, kept: Place) -> Program {
  var changed = copy traced
  for index, edit line in changed.lines {
    if kept != :line(index + 1) and line.action is :assign(assignment) {
      line.action = :assign(Assignment { ..assignment, value: Expression { first: :number(777) } })
    }
  }

  changed
}

test "unless a student goes back to the real run, no hint came from another line's sum" (
  moves: List<Move>,
) {
  for traced in programs {
    sheet = sheet_after(traced, moves)
    hints = every_hint(sheet)
    if hints == every_hint_by(sheet, _ => :withheld) { continue }
    for move in [Move.go_on, :rejoin] + other_ways_on {
      next = row_for(sheet, move) else continue
      if next.place is :end or is_only_real(sheet, next.place) { continue }

      var later = copy sheet
      later.add(next)
      if later.count(:fresh) > sheet.count(:fresh) { continue }
      changed = with_other_sums(sheet.program, next.place)
      expect every_hint_by(sheet, cursor => from_row(changed, sheet.basis.above, cursor)) == hints
    }
  }
}

test "nothing is told after a test that has no answer, since any line is free" {
  sheet = sheet_of("start a = 1\na = 2\nif 4 div a > 1\n  a = 3", "1: 0; 2: 0")
  expect for_cell(sheet, each(Cursor.line_cell, :value_cell(1, 0), :value_cell(3, 0))) == :withheld
}

test "an answer's words give the line or the value that follows from the student's row" (
  moves: List<Move>,
) {
  for traced in programs {
    sheet = sheet_after(traced, moves)
    above = sheet.basis.above
    if for_cell(sheet, :line_cell) is :withheld { continue }
    due = traced.step(above) else continue
    on_line = words_for(sheet, :line_cell)
    if above.place is :line(number) and traced.line(number).action is :test(test) {
      expect on_line.contains(" is {due.place == test.if_true}. ")
    }

    :line(line) = due.place else {
      expect on_line.ends_with("type e.")
      continue
    }

    expect on_line.ends_with(if above.place is :start { "line 1." } else { "Line {line} is next." })
    if traced.line(line).action is :assign(assignment) {
      value = due.values[assignment.variable]
      expect words_for(sheet, :value_cell(line, assignment.variable)).ends_with(" {value}.")
    }
  }
}

test "what a student is told of div and mod holds below 0 too" {
  digits = "start n = 254, digit = 0\nn = n + 0\ndigit = n mod 10\nn = n div 10"
  expect words_for(sheet_of(digits, "1: -5 0"), :value_cell(2, 1), :nudge)
    .ends_with("mod is what's left after div, which rounds down.")
  expect words_for(sheet_of(digits, "1: -5 0; 2: -5 5"), :value_cell(3, 0), :nudge)
    .ends_with("div divides, and rounds down, even below 0.")
  expect sheet_of(digits, "1: -5 0; 2: -5 5; 3: 0 5").value_slip(2)?.lesson
    == "div rounds down, even below 0."
  expect sheet_of(digits, "1: -5 0; 2: -5 5; 3: -1 5").count(:fresh) == 1
}

test "nothing is told if only taking a step again with a corrected value leads to another line" {
  // From the wrong row, the row before it and the row that was due, only the end comes next.
  sheet = sheet_of(halving, "1: 2 0; 1: 2 0")
  expect for_cell(sheet, :line_cell) == :withheld
}
