// Makes the tutor's report on an attempt, and claims what that can do to a student's scores.
import ./attempt { Attempt, Input }
import ./program { Program }
import ./progress { Identity, Mistake, NamedSlip, Progress, Report }
import ./sheet { MarkedRow, Sheet, cells_marked }

pub fn report_on(attempt: Attempt) -> Report {
  claim result.id == attempt.id
    and result.exercise == attempt.exercise.title
    and result.started == attempt.started
  claim result.origin == attempt.exercise.origin
  claim result.has_ended == (attempt.sheet.basis.above.place is :end)
  claim result.steps == attempt.sheet.rows.count(row => row.typed.place is :line(_))
  claim result.real_steps == attempt.exercise.steps
  claim result.right == cells_marked(attempt.sheet.rows, :right)
  claim result.carried == cells_marked(attempt.sheet.rows, :carried)
  claim result.hints == attempt.seen_hints.size
  claim lists_the_mistakes(attempt.sheet, result.mistakes)
    and lists_the_slips(attempt.sheet, result.slips)

  Report {
    id: attempt.id,
    exercise: attempt.exercise.title,
    origin: attempt.exercise.origin,
    started: attempt.started,
    has_ended: attempt.sheet.has_ended(),
    steps: attempt.sheet.rows.count(row => row.typed.place is :line(_)),
    real_steps: attempt.exercise.steps,
    right: attempt.sheet.count(:right),
    carried: attempt.sheet.count(:carried),
    hints: attempt.seen_hints.size,
    mistakes: mistakes(attempt.sheet),
    slips: slips(attempt.sheet),
  }
}

// Whether the list has each fresh mistake, with what was typed and what was due, and is no longer
// than that takes.
spec fn lists_the_mistakes(sheet: Sheet, listed: [Mistake]) -> Bool {
  listed.size == cells_marked(sheet.rows, :fresh) and every at, row in sheet.rows {
    (if row.marks.line == :fresh { lists_the_line(sheet.program, at + 1, row, listed) })
      and every variable, mark in row.marks.values {
        if mark == :fresh {
          lists_the_value(sheet.program, at + 1, row, variable, listed)
        }
      }
  }
}

spec fn lists_the_line(program: Program, step: Int, row: MarkedRow, listed: [Mistake]) -> Bool {
  program.next_place(row.above) is some(due) and any mistake in listed {
    mistake.step == step
      and mistake.cell == "line"
      and mistake.typed == row.typed.place.label()
      and mistake.due == due.label()
  }
}

spec fn lists_the_value(
  program: Program,
  step: Int,
  row: MarkedRow,
  variable: Size,
  listed: [Mistake],
) -> Bool {
  row.typed.values.get(variable) is some(typed)
    and program.value_after(row.above, row.typed.place, variable) is some(due)
    and any mistake in listed {
      mistake.step == step
        and program.names.get(variable) == mistake.cell
        and mistake.typed == "{typed}"
        and mistake.due == "{due}"
    }
}

fn mistakes(sheet: Sheet) -> List<Mistake> {
  claim lists_the_mistakes(sheet, result)

  var found = List<Mistake>()
  for at, row in sheet.rows {
    step = at + 1
    if row.marks.line == :fresh {
      found.push(Mistake.in_line(step, row.typed.place, row.due_place(sheet.program)))
    }

    for variable, mark in row.marks.values {
      if mark != :fresh { continue }
      cell = sheet.program.names[variable]
      due = "{row.due_value(sheet.program, variable)}"
      found.push(Mistake { step, cell, typed: "{row.typed.values[variable]}", due })
    }
  }

  found
}

// Whether the sheet names this slip at its step.
spec fn is_named(sheet: Sheet, named: NamedSlip) -> Bool {
  1 <= named.step <= sheet.rows.size
    and (sheet.line_slip(named.step - 1)?.title == named.title
      or sheet.value_slip(named.step - 1)?.title == named.title)
}

spec fn has_slip(listed: [NamedSlip], step: Int, title: Str) -> Bool {
  any named in listed { named.step == step and named.title == title }
}

// Whether the list has just the slips that the sheet names, each once.
spec fn lists_the_slips(sheet: Sheet, listed: [NamedSlip]) -> Bool {
  (every at, named in listed { is_named(sheet, named) and not listed[..at].has(named) })
    and every at in 0..sheet.rows.size {
      (if sheet.line_slip(at) is some(slip) { has_slip(listed, at + 1, slip.title) })
        and if sheet.value_slip(at) is some(slip) { has_slip(listed, at + 1, slip.title) }
    }
}

fn slips(sheet: Sheet) -> List<NamedSlip> {
  claim lists_the_slips(sheet, result)

  var found = List<NamedSlip>()
  for at in 0..sheet.rows.size {
    if sheet.line_slip(at) is some(slip) {
      found.push(NamedSlip { step: at + 1, title: slip.title })
    }

    if sheet.value_slip(at) is some(slip) {
      found.push(NamedSlip { step: at + 1, title: slip.title })
    }
  }

  found
}

// Nothing calls this. It claims that it's enough to save a report when its attempt's version
// changes.
pub fn report_changes_with_version(attempt: Attempt, input: Input) -> Bool {
  claim result

  var later = copy attempt
  later.handle(input)
  later.version() != attempt.version() or report_on(later) == report_on(attempt)
}

// Nothing calls this. It claims that an attempt whose `e` is a fresh mistake gives no exercise a
// score, or a better one. An exercise only counts as finished if it has a score.
pub fn early_end_earns_nothing(attempt: Attempt, before: Progress, exercise: Identity) -> Bool {
  require attempt.sheet.rows.last() is some(row)
    and row.typed.place is :end
    and row.marks.line == :fresh

  claim result

  var after = copy before
  after.put(report_on(attempt))
  score = after.best(exercise) else return true
  before.best(exercise) is some(earlier) and earlier <= score
}

// Nothing calls this. It claims that an attempt gives no score, or better score, to an exercise
// that differs from its own in any way, or to a built-in one if it's from a set, or the other way
// round.
pub fn other_exercise_earns_nothing(attempt: Attempt, before: Progress, other: Identity) -> Bool {
  require attempt.exercise.title != other.title
    or attempt.exercise.origin?.definition != other.definition

  claim result

  var after = copy before
  after.put(report_on(attempt))
  score = after.best(other) else return true
  before.best(other) is some(earlier) and earlier <= score
}
