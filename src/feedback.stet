// What a student is told about a row that has been marked. It never says how a test on that row
// came out, since that's the next row's answer.
import ./program { Program, Row, end_row }
import ./sheet { MarkedRow, Sheet }
import ./sums

const invitation = "The real run is over by now, so you may also type e."

// A few short paragraphs. Without a sum, they take at most six rows of the narrowest screen.
pub data Feedback {
  paragraphs: List<Text>,
  // The position of the paragraph that's a sum, if one is.
  sum_at: Size? = none,
}

// Returns the same words in at most eight rows of the narrowest screen. Only a sum starts a line.
pub fn Feedback.run_together(self) -> Text {
  at = @sum_at else return @paragraphs.join(" ")
  @paragraphs[..at].join(" ") + "\n" + @paragraphs[at..].join(" ")
}

pub fn on_row(sheet: Sheet, at: Size) -> Feedback {
  require at < sheet.rows.size

  // The invitation is under the last row just where the way out is open, unless that row has a
  // fresh mistake to explain.
  claim result.paragraphs.has(invitation)
    == (at + 1 == sheet.rows.size
      and not sheet.has_ended()
      and sheet.rows[at].marks.count(:fresh) == 0
      and sheet.basis.has_way_out(sheet.program))

  // A row's sum is there whether or not it's the last row, and whether or not the table is over.
  claim if sum_behind(sheet.program, sheet.rows[at]) is some(sum) {
    result.sum_at is some(position) and result.paragraphs.get(position) == sum
  }

  row = sheet.rows[at]
  is_latest = at + 1 == sheet.rows.size and not sheet.has_ended()
  if row.marks.count(:fresh) > 0 {
    var told = if row.marks.line == :fresh { on_line(sheet, at) } else { on_values(sheet, at) }
    if is_latest { told.paragraphs.push("Carry on from your own row.") }
    return told
  }

  var told: List<Text> = [on_sound_row(sheet.program, row)]
  if is_latest and sheet.basis.has_way_out(sheet.program) { told.push(invitation) }

  Feedback { paragraphs: told }
}

fn on_sound_row(program: Program, row: MarkedRow) -> Text {
  if row.marks.count(:carried) == 0 { return "✓ Right." }

  has_no_answer = program.next_place(row.above) is none
    or any variable in 0..row.typed.values.size {
      program.value_after(row.above, row.typed.place, variable) is none
    }

  if has_no_answer {
    "~ After your earlier mistake, this divides by 0 or is too big. Any answer is free."
  } else {
    "~ Carried forward. This follows from your earlier mistake, so it costs nothing."
  }
}

// The right values aren't given for a wrong line, since that line may come up in a later row.
fn on_line(sheet: Sheet, at: Size) -> Feedback {
  require at < sheet.rows.size

  row = sheet.rows[at]
  var told = if sheet.line_slip(at) is some(slip) {
    named(slip.title, slip.lesson)
  } else {
    ["✗ That isn't what comes next."]
  }

  due = row.due_place(sheet.program)
  told.push(if due is :line(number) { "Line {number} was next." } else { "The program had ended." })

  if sheet.value_slip(at) is some(slip) {
    told.push("✗ {slip.title}?")
  } else if row.marks.values.has(:fresh) {
    told.push("✗ The values don't follow.")
  }

  Feedback { paragraphs: told }
}

fn on_values(sheet: Sheet, at: Size) -> Feedback {
  require at < sheet.rows.size

  claim not result.paragraphs.has(invitation)
  claim if sum_behind(sheet.program, sheet.rows[at]) is some(sum) {
    result.sum_at == result.paragraphs.size - 2
      and result.paragraphs[result.paragraphs.size - 2] == sum
  }

  row = sheet.rows[at]
  var corrections = List<Text>()
  for variable, mark in row.marks.values {
    if mark != :fresh { continue }
    due = row.due_value(sheet.program, variable)
    corrections.push("{sheet.program.names[variable]}={due}")
  }

  var told = if sheet.value_slip(at) is some(slip) {
    named(slip.title, slip.lesson)
  } else {
    ["✗ That isn't what it gives."]
  }

  var sum_at: Size? = none
  if sum_behind(sheet.program, row) is some(sum) {
    sum_at = told.size
    told.push(sum)
  }

  due = corrections.join(", ")
  told.push(if row.is_retake { "This step gives {due}." } else { "The row above gives {due}." })
  Feedback { paragraphs: told, sum_at }
}

// Works out the value that a row's line assigns, if that's a fresh mistake and takes any working.
fn sum_behind(program: Program, row: MarkedRow) -> Text? {
  claim (result is not none)
    == (row.marks.line != :fresh
      and row.typed.place is :line(number)
      and program.line(number).action is :assign(assignment)
      and row.marks.values.get(assignment.variable) == :fresh
      and assignment.value.rest.size > 0)

  // It's written from the numbers that the cell was marked from, and they give what was due.
  claim if result is some(sum) {
    row.typed.place is :line(number)
      and program.line(number).action is :assign(assignment)
      and assignment.value.evaluate(row.above.values) == row.due_value(program, assignment.variable)
      and sum == sums.worked_out(
        assignment.value,
        row.above.values,
        row.due_value(program, assignment.variable),
      )
  }

  if row.marks.line == :fresh { return none }
  :line(number) = row.typed.place else return none
  :assign(assignment) = program.line(number).action else return none
  if row.marks.values[assignment.variable] != :fresh or assignment.value.rest.is_empty() {
    return none
  }

  sums.worked_out(assignment.value, row.above.values, row.due_value(program, assignment.variable))
}

// It's put as a question, since a student can reach the same answer some other way.
fn named(title: Str, lesson: Str) -> List<Text> { ["✗ {title}?", lesson] }

// Nothing calls this. It claims that a student who is invited to type `e`, under whichever row,
// pays nothing for typing it.
pub fn invitation_is_free(sheet: Sheet, at: Size) -> Bool {
  claim result

  if not on_row(sheet, at).paragraphs.has(invitation) { return true }

  var ended = copy sheet
  ended.add(end_row())
  ended.count(:fresh) == sheet.count(:fresh)
}

// Nothing calls this. It claims that a sum is always worked from the row that the student typed
// just above, unless they took a step again, and never comes to the value that they were marked
// wrong for.
pub fn sum_is_from_own_row(sheet: Sheet, typed: Row) -> Bool {
  claim result

  var later = copy sheet
  later.add(typed)
  row = later.rows[sheet.rows.size]
  if sum_behind(sheet.program, row) is none { return true }

  (row.is_retake or row.above == sheet.basis.above)
    and typed.place is :line(number)
    and sheet.program.line(number).action is :assign(assignment)
    and assignment.value.evaluate(row.above.values) != typed.values[assignment.variable]
}
