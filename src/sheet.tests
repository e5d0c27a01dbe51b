import ./feedback
import ./helpers {
  Move, other_ways_on, programs, real_trace, row_at, row_for, sheet_after, sheet_of,
}
import ./program { Value, end_row }

const sum = "start i = 0, sum = 0\nwhile i < 2\n  i = i + 1\n  sum = sum + i\nsum = sum * 10"
const two_passes = "1: 0 0; 2: 1 0; 3: 1 1; 1: 1 1; 2: 2 1; 3: 2 3; 1: 2 3"

// Returns the marks from row `first` on, with . for right, ~ for carried and X for fresh.
fn marks_of(text: Str, typed: Str, first: Size = 1) -> Text {
  sheet_of(text, typed).rows[first - 1..]
    .map(row => {
      symbol(row.marks.line) + row.marks.values.map(mark => symbol(mark)).join("")
    })
    .join(" ")
}

table symbol(mark: Mark) -> Str {
  :right   => "."
  :carried => "~"
  :fresh   => "X"
}

test "the real trace of each exercise is right in every cell" {
  traced = each(programs)
  var sheet = Sheet.new(traced)
  for row in real_trace(traced) { sheet.add(row) }
  expect sheet.has_ended() and sheet.count(:fresh) == 0 and sheet.count(:carried) == 0
}

test "a wrong value costs once, and is then carried" {
  expect marks_of(sum, "1: 0 0; 2: 1 0; 3: 1 5; 1: 1 5; 2: 2 5; 3: 2 7; 1: 2 7; 4: 2 70; end")
    == "... ... ..X ..~ ..~ ..~ ..~ ..~ ."
}

test "a second mistake in a carried value is fresh" {
  expect marks_of(sum, "1: 0 0; 2: 1 0; 3: 1 5; 1: 1 5; 2: 2 5; 3: 2 8", first: 5) == "..~ ..X"
}

test "a student may go back to the real value, even rows later" {
  expect marks_of(sum, "1: 0 0; 2: 1 0; 3: 1 5; 1: 1 5; 2: 2 1; 3: 2 3", first: 3)
    == "..X ..~ ... ..."
}

test "a line that a wrong value leads to is carried" {
  expect marks_of(sum, "1: 0 0; 2: 2 0; 3: 2 2; 1: 2 2; 4: 2 20; end") == "... .X. .~~ .~~ ~.~ ~"
}

test "an extra pass costs one cell" {
  expect marks_of(sum, "{two_passes}; 2: 3 3; 3: 3 6; 1: 3 6; 4: 3 60; end", first: 8)
    == "X~~ ~~~ ~~~ ~~~ ."
}

test "after a wrong turn, a student may go on from the row that was due" {
  expect marks_of(sum, "1: 0 0; 2: 1 0; 3: 1 5; 2: 2 5; 2: 2 5", first: 3) == "..X X~~ ..~"
  expect marks_of(sum, "{two_passes}; 2: 3 3; 3: 3 9; 1: 3 6", first: 8) == "X~~ ~~X ~~~"
}

test "after a wrong line, a student may take the step again, but only straight away" {
  expect marks_of(sum, "{two_passes}; 2: 3 3; 4: 2 30; end", first: 8) == "X~~ ... ."
  expect marks_of(sum, "{two_passes}; 2: 3 3; 3: 3 6; 4: 3 60", first: 8) == "X~~ ~~~ X~~"
}

test "a step may be taken again each time, and keeps any value that was being carried" {
  expect marks_of(sum, "2: 1 0; 1: 0 0; 4: 0 0; 2: 1 0; 3: 1 1") == "X~. ... X~. ... ..."
  expect marks_of(sum, "1: 0 5; 4: 0 50; 2: 1 5; 3: 1 6") == "..X X~~ ..~ ..~"
}

test "the line that was due, with the wrong row's values, doesn't take the step again" {
  expect marks_of(sum, "2: 1 0; 1: 1 0; 2: 2 0") == "X~. ~.. ~~~"
}

test "the row that was due for two wrong lines running takes both back" {
  expect marks_of(sum, "1: 0 0; 2: 1 0; 2: 1 0; 4: 1 0; 3: 1 1; 1: 1 1", first: 3)
    == "X.~ X.~ ... ..."
}

test "a row with a slip takes back two wrong lines too, or as many as charge no free cell" {
  expect marks_of(sum, "1: 0 0; 2: 1 0; 2: 1 0; 4: 1 0; 3: 1 7; 1: 1 7", first: 5) == "..X ..~"
  expect marks_of(sum, "1: 0 0; 2: 1 0; 2: 2 0; 4: 2 0; 3: 2 7; 1: 2 7", first: 5) == "~~X ~.~"
}

test "a step may be taken again with a corrected value, even beside a slip, but only straight away" {
  expect marks_of(sum, "1: 0 5; 4: 0 50; 2: 1 0; 3: 1 1") == "..X X~~ ... ..."
  expect marks_of(sum, "1: 0 5; 4: 0 50; 2: 7 0", first: 3) == ".X."
  expect marks_of(sum, "1: 0 5; 4: 0 50; 4: 0 500; 2: 1 0", first: 3) == "X~~ X.X"
}

test "e takes a step again if the corrected row ends the program" {
  expect marks_of("start n = 0\nwhile n > 0\n  n = n - 1", "1: 5; 1: 5; end") == ".X X~ ."
}

test "a row that takes a step again isn't mistaken for a later row of the real run" {
  expect marks_of(sum, "2: 1 0; 3: 1 1") == "X~. ~.~"
  expect marks_of(sum, "2: 1 0; 4: 1 0; 3: 1 1") == "X~. X.. ~.~"
}

test "a student who rejoins the real run is in step again, and may use its values cell by cell" {
  rejoined = "1: 0 0; 3: 0 0; 3: 1 1"
  expect marks_of(sum, "{rejoined}; 1: 1 5; 2: 2 5; 3: 7 3", first: 2) == "X~. ... ..X ..~ .X."
}

test "a mistyped line number doesn't spoil the right values" {
  expect marks_of(sum, "1: 0 0; 3: 1 0; 3: 1 1") == "... X.. ..."
}

test "beside a mistyped line, a value may come from the corrected row, even out of step" {
  expect marks_of(sum, "2: 1 0; 3: 1 1; 1: 1 1; 2: 7 1; 4: 2 3", first: 4) == "~X. X.~"
}

test "beside a mistyped line, a value that was due is free though another cell has no answer" {
  growing = "start a = 1, b = 0\na = a + 1\nb = a * 100"
  expect marks_of(growing, "1: 500 0; 1: 500 0") == ".X. X~~"
  expect marks_of(growing, "1: 500 0; 1: 500 7") == ".X. X~X"
}

test "after a wrong turn, a mistake isn't hidden by matching the real table by chance" {
  // The real fifth row has sum = 1, but this student's fifth row is at line 3, and should add to
  // it.
  expect marks_of(sum, "1: 0 0; 2: 1 0; 3: 1 1; 2: 2 1; 3: 2 1", first: 4) == "X~. ~.X"
}

test "ending too soon is a fresh mistake" { expect marks_of(sum, "1: 0 0; end") == "... X" }

test "a loop that a mistake made endless can be left once the real run is over" {
  countdown = "start n = 1\nwhile n != 0\n  n = n - 1"
  expect marks_of(countdown, "1: 1; 2: -1; 1: -1; 2: -2; end") == ".. .X .~ ~~ ~"
}

test "there's no way out while the real run has a step left" {
  countdown = "start n = 2\nwhile n != 0\n  n = n - 1"
  expect marks_of(countdown, "2: -1; 1: -1; 2: -2; 1: -2; end", first: 5) == "X"
  expect marks_of(countdown, "2: -1; 1: -1; 2: -2; 1: -2; 2: -3; end", first: 6) == "~"

  // The third row here is wrong, and its step is taken again.
  expect marks_of(countdown, "2: -1; 1: -1; 1: -1; 2: -2; 1: -2; end", first: 3) == "X~ ~~ ~~ X"
}

test "there's a way out of a run that would come to a cell with no answer" {
  doubling = "start a = 1\na = a + 1\na = a + 1\na = a * 2"
  expect marks_of(doubling, "2: 2; 1: 3; 2: 5000; end", first: 4) == "~"
  expect marks_of(doubling, "2: 2; 1: 3; 2: 4999; end", first: 4) == "X"
}

test "while the lines keep to the real run, e is right where it ends, whatever the values" {
  expect marks_of("start n = 1\nwhile n > 0\n  n = n - 1", "1: 1; 2: 1; 1: 1; end") == ".. .X .~ ."
}

test "after a wrong line, e is free if it follows from the row that was due" {
  expect marks_of(sum, "{two_passes}; 2: 3 3; end", first: 8) == "X~~ ."
}

test "if a mistake leaves a cell with no answer, it costs nothing more" {
  expect marks_of("start a = 1, b = 8\na = a + 1\nb = b div a", "1: 0 8; 2: 0 77") == ".X. .~~"
  expect marks_of("start a = 1\na = a + 1\na = a * 2", "1: 9999; 2: 5") == ".X .~"
  expect marks_of("start a = 1\na = 2\nif 4 div a > 1\n  a = 3", "1: 0; 2: 0; end") == ".X .~ ~"
}

test "any one wrong value in any exercise costs exactly one" (
  choice: u8,
  row: u8,
  cell: u8,
  wrong: Value,
) {
  traced = programs[choice % programs.size]
  real = real_trace(traced)
  at = row % (real.size - 1)
  var sheet = Sheet.new(traced), spoiled = copy real[at]
  spoiled.values[cell % traced.names.size] = wrong
  for each in real[..at] { sheet.add(each) }
  sheet.add(spoiled)

  // A wrong value can make a loop go on for ever.
  for _ in 0..60 {
    if sheet.has_ended() { break }
    sheet.add(traced.step(sheet.basis.above) else break)
  }

  expect sheet.count(:fresh) == if spoiled == real[at] { 0 } else { 1 }
}

test "a slip is applied to the student's own values, and only named for a fresh mistake" {
  sheet = sheet_of("start a = 1, b = 2\nb = 5\na = b\nb = a", "1: 3 5; 2: 3 3; 3: 3 3")
  expect [0, 1, 2].map(at => sheet.value_slip(at)) == [none, :reversed, none]
}

test "an old value is the one from two rows up" {
  expect sheet_of("start x = 4, y = 9\nx = y\ny = x", "1: 9 9; 2: 9 4").value_slip(1) == :old_value
}

test "an old value isn't taken from a wrong row whose step was taken again" {
  sheet = sheet_of("start x = 4, y = 9\nx = y\ny = x\nx = 0", "3: 0 9; 1: 9 9; 2: 9 4")
  expect sheet.value_slip(2) == :old_value
}

test "an old value in a step that's taken again is from two rows above the wrong one" {
  sheet = sheet_of("start x = 4, y = 9\nx = y\ny = x\nx = 0", "1: 9 9; 3: 0 9; 2: 9 4")
  expect sheet.value_slip(2) == :old_value
}

test "an extra pass is named where it starts, and not on the lines that follow from it" {
  sheet = sheet_of(sum, "{two_passes}; 2: 3 3; 3: 3 6")
  expect [6, 7, 8].map(at => sheet.line_slip(at)) == [none, :extra_pass, none]
}

fn last_feedback(sheet: Sheet) -> List<Text> {
  feedback.on_row(sheet, sheet.rows.size - 1).paragraphs
}

test "after any step is taken again, rows are marked and explained as if it had been right" (
  before: List<Move>,
  after: List<Move>,
) {
  for traced in programs {
    sheet = sheet_after(traced, before)
    expect_like_first_time(sheet, row_for(sheet, :go_on) else continue, after)
  }
}

test "a step that's taken again from any corrected row is like one that was right at once" (
  before: List<Move>,
  line: u8,
  variable: u8,
  value: i8,
  after: List<Move>,
) {
  for traced in programs {
    for mistake in [Move.miscalculate(variable, value), :miscalculate_line(line, variable, value)] {
      sheet = sheet_after(traced, before + [mistake])
      expect_like_first_time(sheet, row_for(sheet, :go_on_as_corrected) else continue, after)
    }
  }
}

test "a step that's taken again with any slip is like one that had that slip at once" (
  before: List<Move>,
  variable: u8,
  value: i8,
  after: List<Move>,
) {
  for traced in programs {
    sheet = sheet_after(traced, before)
    slips = ValueSlip.all.map(slip => Move.slip_in_values(slip))
    for move in slips + [Move.miscalculate(variable, value), :use_real_value(variable)] {
      expect_like_first_time(sheet, row_for(sheet, move) else continue, after.first_items(3))
    }
  }
}

// Compares typing a row at once with typing it after each wrong line. It's a row that was due, or
// one on the line that was next.
fn expect_like_first_time(sheet: Sheet, typed: Row, after: [Move]) {
  turns = List.filled_by(sheet.program.lines.size, at => Move.run_line(u8(at)))
  for turn in turns + [Move.repeat_row] {
    var first_time = copy sheet, again = copy sheet
    again.add(row_for(sheet, turn) else continue)
    if again.rows[sheet.rows.size].marks.line != :fresh { continue }

    otherwise = again.basis.mark(sheet.program, typed)
    would_charge = any variable, mark in marks_for(sheet, typed).values {
      mark == :fresh and otherwise.values[variable] != :fresh
    }

    if would_charge {
      expect marks_for(again, typed) == otherwise
      continue
    }

    expect_retake(edit first_time, edit again, typed)
    for move in after {
      if first_time.has_ended() { break }
      expect_same_marking(edit first_time, edit again, row_for(first_time, move) else continue)
    }

    if not first_time.has_ended() { expect_same_marking(edit first_time, edit again, end_row()) }
  }
}

fn marks_for(sheet: Sheet, typed: Row) -> Marks {
  var later = copy sheet
  later.add(typed)
  later.rows[sheet.rows.size].marks
}

fn expect_same_marking(edit one: Sheet, edit other: Sheet, typed: Row) {
  one.add(typed)
  other.add(typed)
  expect one.rows.last() == other.rows.last()
  expect last_feedback(one) == last_feedback(other)
}

fn expect_retake(edit first_time: Sheet, edit again: Sheet, typed: Row) {
  first_time.add(typed)
  again.add(typed)
  expect again.rows.last()
    == first_time.rows.last().map(row => MarkedRow { ..row, is_retake: true })
  expect last_feedback(again)
    == last_feedback(first_time).map(told => told.replace("The row above gives", "This step gives"))
}

// Counts the steps from this row to the end. Returns none if it isn't reached in 30.
fn steps_left(traced: Program, from: Row) -> Int? {
  var run: List<Row> = [from]
  for at in 0..=30 { run.push(try traced.step(run[at])) }
  (try run.find(end_row())) - 1
}

test "however far a student goes on after any mistakes, e is only free at the end or as a way out" (
  moves: List<Move>,
) {
  for traced in programs {
    var sheet = sheet_after(traced, moves)
    for _ in 0..25 {
      expect_fair_end(sheet)
      next = row_for(sheet, :go_on) else break
      if next.place is :end { break }
      sheet.add(next)
    }
  }
}

fn expect_fair_end(sheet: Sheet) {
  (traced, basis) = (sheet.program, sheet.basis)
  is_real_run_over = traced.step(basis.real) == end_row()
  is_at_end = (basis.is_in_step and is_real_run_over)
    or ([basis.above, basis.corrected] + basis.fallbacks).any(row => traced.step(row) == end_row())
    or (sheet.rows.last()?.marks.line == :fresh
      and row_for(sheet, :take_step_again_as_corrected) == end_row())
  is_near_end = steps_left(traced, basis.above) is some(steps) and steps <= 20
  is_way_out = not is_at_end and is_real_run_over and not is_near_end

  var ended = copy sheet
  ended.add(end_row())
  mark = ended.rows[sheet.rows.size].marks.line
  expect (mark != :fresh) == (is_at_end or is_way_out)
  if is_way_out { expect mark == :carried }

  // A row with a fresh mistake has its explanation in place of the invitation.
  last = sheet.rows.last() else return
  is_invited = last_feedback(sheet).any(words => words.contains("type e"))
  expect is_invited == (is_way_out and last.marks.count(:fresh) == 0)
}

// Lists the next rows that have just one slip, in the line or in the values.
fn slipped_rows(sheet: Sheet) -> List<Row> {
  moves = LineSlip.all.map(slip => Move.slip_in_line(slip))
    + ValueSlip.all.map(slip => Move.slip_in_values(slip))
  moves.filter_map(move => row_for(sheet, move))
}

fn is_free(sheet: Sheet, typed: Row) -> Bool {
  var later = copy sheet
  later.add(typed)
  later.count(:fresh) == sheet.count(:fresh)
}

test "after any wrong line, each way of going on is free, and a new slip isn't" (
  moves: List<Move>,
) {
  for traced in programs {
    before = sheet_after(traced, moves)
    for line in 0..traced.lines.size {
      var sheet = copy before
      sheet.add(row_for(before, :run_line(u8(line))) else continue)
      wrong = sheet.rows[before.rows.size]
      if wrong.marks.line != :fresh { continue }

      var ways_on = ([Move.go_on] + other_ways_on).filter_map(move => row_for(sheet, move))

      // The end of the real run can't be rejoined.
      if row_for(sheet, :rejoin) is some(real) and real.place is not :end { ways_on.push(real) }
      for typed in ways_on { expect is_free(sheet, typed) }

      for typed in slipped_rows(sheet) {
        // The student has just been told which line was due, so going to it isn't a slip.
        if ways_on.has(typed) or traced.next_place(wrong.above) == typed.place { continue }
        is_way_out = typed.place is :end and sheet.basis.has_way_out(traced)
        has_no_answer = row_at(traced, wrong.typed, typed.place) is none
        expect is_free(sheet, typed) == (is_way_out or has_no_answer)
      }
    }
  }
}

test "after a wrong line, a student may still put some of its values right, or just its line" {
  swap = "start x = 4, y = 9, spare = 0\nspare = x\nx = y\ny = spare"
  expect marks_of(swap, "2: 9 9 0; 3: 9 4 4") == "X~.~ ~.~."
  expect marks_of(sum, "{two_passes}; 2: 3 3; 4: 3 30", first: 8) == "X~~ ~~~"
}

test "on any line, putting right what was marked wrong and going on from there costs nothing" (
  moves: List<Move>,
  variable: u8,
  value: i8,
) {
  for traced in programs {
    before = sheet_after(traced, moves)
    for line in 0..traced.lines.size {
      var sheet = copy before
      sheet.add(row_for(before, :miscalculate_line(u8(line), variable, value)) else continue)
      paid = sheet.count(:fresh)
      for move in [Move.go_on_as_corrected, :go_on, :go_on] {
        if not sheet.has_ended() { sheet.add(row_for(sheet, move) else break) }
      }

      expect sheet.count(:fresh) == paid
    }
  }
}
