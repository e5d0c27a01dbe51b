// One go at an exercise: the rows that have been marked, and the one that's being typed.
import ./draft { Cursor, Draft, Refusal }
import ./exercises { Exercise }
import ./hints { Hint, Level }
import ./program { Program }
import ./progress { Identity, Mistake, NamedSlip, Progress, Report }
import ./sheet { MarkedRow, Sheet, cells_marked }

pub type Input = char(Char) | confirm | erase | back | hint | up | down

// `has_more` is whether asking again would give the cell's answer.
pub type Notice = refusal(Refusal) | hint(words: Text, has_more: Bool)

pub type Attempt {
  id: Text,
  pub readonly exercise: Exercise,
  started: Moment,
  pub readonly sheet: Sheet,
  pub readonly draft: Draft,
  // The answer to the last key, if it had one.
  pub readonly notice: Notice? = none,
  // The position of the marked row that the student is looking back at.
  pub readonly reviewed: Size? = none,
  // Each hint that has been given, with the position of its row. Seeing it there again adds
  // nothing.
  seen_hints: Set<(Size, Text)> = Set(),
  // The cells in this row that have had their first hint.
  nudged: Set<Cursor> = Set(),
}

pub fn Attempt.new(id: Str, exercise: Exercise, started: Moment) -> Attempt {
  claim result.sheet == Sheet.new(exercise.program) and result.seen_hints.is_empty()

  Attempt {
    id,
    exercise,
    started,
    sheet: Sheet.new(exercise.program),
    draft: Draft.new(exercise.program),
  }
}

pub fn Attempt.handle(edit self, input: Input) {
  // The hints that are on record are just those that were shown and not withheld, each under its
  // own row.
  claim every row: Size {
    every words: Text {
      @seen_hints.has((row, words))
        == ((old @seen_hints).has((row, words))
          or (row == @sheet.rows.size
            and @notice is some(:hint(shown, _))
            and shown == words
            and @hint() is not :withheld))
    }
  }

  // No key changes a row that has been marked.
  claim @sheet == old @sheet
    or (@sheet.rows.size == (old @sheet).rows.size + 1
      and @sheet.rows[..@sheet.rows.size - 1] == (old @sheet).rows)

  // So it's enough to save the report when its version changes.
  claim if @report_version() == (old self).report_version() { @report() == (old self).report() }

  // A hint is only shown when it's asked for, and is the one for the cursor's cell.
  claim if @notice is some(:hint(shown, _)) {
    input is :hint and (shown == @hint_words(:nudge) or shown == @hint_words(:answer))
  }

  @notice = none
  @apply(input) catch refusal { @notice = :refusal(refusal) }
}

fn Attempt.apply(edit self, input: Input) {
  match input {
    :up => if not @sheet.rows.is_empty() {
      @reviewed = max((@reviewed else @sheet.rows.size) - 1, 0)
    }
    :down => if @reviewed is some(at) {
      @reviewed = if at + 1 < @sheet.rows.size { at + 1 } else { none }
    }
    :char(char) => {
      @reviewed = none
      if not @sheet.is_finished() { @draft.type_char(char) }
    }
    // The draft may be out of sight during a review, so the other keys don't act on it.
    _ if @reviewed is not none or @sheet.is_finished() => @reviewed = none
    :hint => @show_hint()
    :erase => @draft.erase()
    :back => @draft.go_back()
    :confirm => if @draft.confirm(@sheet.basis.above) is some(row) {
      @sheet.add(row)
      @draft = Draft.new(@sheet.program)
      @nudged.clear()
    }
  }
}

fn Attempt.show_hint(edit self) {
  level: Level = if @nudged.add(@draft.cursor) { :nudge } else { :answer }
  words = @hint_words(level)
  if @hint() is not :withheld { @seen_hints.add((@sheet.rows.size, words)) }
  @notice = :hint(words, words != @hint_words(:answer))
}

fn Attempt.hint(self) -> Hint { hints.for_cell(@sheet, @draft.cursor) }

fn Attempt.hint_words(self, level: Level) -> Text {
  @hint().words(level, @sheet.program.names, @sheet.basis.above.values)
}

// This changes whenever the report does.
pub fn Attempt.report_version(self) -> Int { @sheet.rows.size + @seen_hints.size }

pub fn Attempt.report(self) -> Report {
  claim result.id == @id and result.exercise == @exercise.title and result.started == @started
  claim result.origin == @exercise.origin
  claim result.is_finished == (@sheet.basis.above.place is :end)
  claim result.steps == @sheet.rows.count(row => row.typed.place is :line(_))
  claim result.real_steps == @exercise.steps
  claim result.right == cells_marked(@sheet.rows, :right)
  claim result.carried == cells_marked(@sheet.rows, :carried)
  claim result.hints == @seen_hints.size
  claim lists_the_mistakes(@sheet, result.mistakes) and lists_the_slips(@sheet, result.slips)

  Report {
    id: @id,
    exercise: @exercise.title,
    origin: @exercise.origin,
    started: @started,
    is_finished: @sheet.is_finished(),
    steps: @sheet.rows.count(row => row.typed.place is :line(_)),
    real_steps: @exercise.steps,
    right: @sheet.count(:right),
    carried: @sheet.count(:carried),
    hints: @seen_hints.size,
    mistakes: mistakes(@sheet),
    slips: slips(@sheet),
  }
}

// Whether the list has each fresh mistake, with what was typed and what was due, and is no longer
// than that takes.
spec fn lists_the_mistakes(sheet: Sheet, listed: [Mistake]) -> Bool {
  listed.size == cells_marked(sheet.rows, :fresh) and every at, row in sheet.rows {
    (if row.marks.line == :fresh { lists_the_line(sheet.program, at + 1, row, listed) })
      and every variable, mark in row.marks.values {
        if mark == :fresh {
          lists_the_value(sheet.program, at + 1, row, variable, listed)
        }
      }
  }
}

spec fn lists_the_line(program: Program, step: Int, row: MarkedRow, listed: [Mistake]) -> Bool {
  program.next_place(row.above) is some(due) and any mistake in listed {
    mistake.step == step
      and mistake.cell == "line"
      and mistake.typed == row.typed.place.label()
      and mistake.due == due.label()
  }
}

spec fn lists_the_value(
  program: Program,
  step: Int,
  row: MarkedRow,
  variable: Size,
  listed: [Mistake],
) -> Bool {
  row.typed.values.get(variable) is some(typed)
    and program.value_after(row.above, row.typed.place, variable) is some(due)
    and any mistake in listed {
      mistake.step == step
        and program.names.get(variable) == mistake.cell
        and mistake.typed == "{typed}"
        and mistake.due == "{due}"
    }
}

fn mistakes(sheet: Sheet) -> List<Mistake> {
  claim lists_the_mistakes(sheet, result)

  var found = List<Mistake>()
  for at, row in sheet.rows {
    step = at + 1
    if row.marks.line == :fresh {
      due = row.due_place(sheet.program).label()
      found.push(Mistake { step, cell: "line", typed: row.typed.place.label(), due })
    }

    for variable, mark in row.marks.values {
      if mark != :fresh { continue }
      cell = sheet.program.names[variable]
      due = "{row.due_value(sheet.program, variable)}"
      found.push(Mistake { step, cell, typed: "{row.typed.values[variable]}", due })
    }
  }

  found
}

// Whether the sheet names this slip at its step.
spec fn is_named(sheet: Sheet, named: NamedSlip) -> Bool {
  1 <= named.step <= sheet.rows.size
    and (sheet.line_slip(named.step - 1)?.title == named.title
      or sheet.value_slip(named.step - 1)?.title == named.title)
}

spec fn has_slip(listed: [NamedSlip], step: Int, title: Str) -> Bool {
  any named in listed { named.step == step and named.title == title }
}

// Whether the list has just the slips that the sheet names, each once.
spec fn lists_the_slips(sheet: Sheet, listed: [NamedSlip]) -> Bool {
  (every at, named in listed { is_named(sheet, named) and not listed[..at].has(named) })
    and every at in 0..sheet.rows.size {
      (if sheet.line_slip(at) is some(slip) { has_slip(listed, at + 1, slip.title) })
        and if sheet.value_slip(at) is some(slip) { has_slip(listed, at + 1, slip.title) }
    }
}

fn slips(sheet: Sheet) -> List<NamedSlip> {
  claim lists_the_slips(sheet, result)

  var found = List<NamedSlip>()
  for at in 0..sheet.rows.size {
    if sheet.line_slip(at) is some(slip) {
      found.push(NamedSlip { step: at + 1, title: slip.title })
    }

    if sheet.value_slip(at) is some(slip) {
      found.push(NamedSlip { step: at + 1, title: slip.title })
    }
  }

  found
}

// Nothing calls this. It claims that an attempt whose `e` is a fresh mistake gives no exercise a
// score, or a better one. An exercise only counts as finished if it has a score.
pub fn early_end_earns_nothing(attempt: Attempt, before: Progress, exercise: Identity) -> Bool {
  require attempt.sheet.rows.last() is some(row)
    and row.typed.place is :end
    and row.marks.line == :fresh

  claim result

  var after = copy before
  after.put(attempt.report())
  score = after.best(exercise) else return true
  before.best(exercise) is some(earlier) and earlier <= score
}

// Nothing calls this. It claims that an attempt gives no score, or better score, to an exercise
// that differs from its own in any way, or to a built-in one if it's from a set, or the other way
// round.
pub fn other_exercise_earns_nothing(attempt: Attempt, before: Progress, other: Identity) -> Bool {
  require attempt.exercise.title != other.title
    or attempt.exercise.origin?.definition != other.definition

  claim result

  var after = copy before
  after.put(attempt.report())
  score = after.best(other) else return true
  before.best(other) is some(earlier) and earlier <= score
}
