// One go at an exercise: the rows that have been marked, and the one that's being typed.
import ./draft { Draft }
import ./exercises { Exercise }
import ./hints
import ./progress { Mistake, NamedSlip, Report }
import ./sheet { Sheet }

pub type Input = char(Char) | confirm | erase | back | hint | up | down

pub type Attempt {
  id: Text,
  pub readonly exercise: Exercise,
  started: Moment,
  pub readonly sheet: Sheet,
  pub readonly draft: Draft,
  // The answer to the last key, if it had one.
  pub readonly notice: Text? = none,
  // The position of the marked row that the student is looking back at.
  pub readonly reviewed: Size? = none,
  pub readonly hint_count: Size = 0,
  // The different hints that have been shown for this row. Seeing one again isn't counted.
  seen_hints: Set<Text> = Set(),
  // The cells in this row that have had their first hint.
  nudged: Set<(Size, Size)?> = Set(),
}

pub fn Attempt.new(id: Str, exercise: Exercise, started: Moment) -> Attempt {
  Attempt {
    id,
    exercise,
    started,
    sheet: Sheet.new(exercise.program),
    draft: Draft.new(exercise.program),
  }
}

pub fn Attempt.handle(edit self, input: Input) {
  @notice = none
  @apply(input) catch refusal { @notice = refusal.message }
}

fn Attempt.apply(edit self, input: Input) {
  match input {
    :up => if not @sheet.rows.is_empty() {
      @reviewed = max((@reviewed else @sheet.rows.size) - 1, 0)
    }
    :down => if @reviewed is some(at) {
      @reviewed = if at + 1 < @sheet.rows.size { at + 1 } else { none }
    }
    // The draft may be out of sight during a review, so this key doesn't change it.
    _ if @reviewed is not none or @sheet.is_finished() => @reviewed = none
    :char(char) => @draft.type_char(@sheet.program, char)
    :hint => @show_hint()
    :erase => @draft.erase()
    :back => @draft.go_back()
    :confirm => if @draft.confirm(@sheet.basis.own) is some(row) {
      @sheet.add(row)
      @draft = Draft.new(@sheet.program)
      @seen_hints.clear()
      @nudged.clear()
    }
  }
}

fn Attempt.show_hint(edit self) {
  cell = @draft.value_cell()
  hint = hints.for_cell(@sheet.program, @sheet.basis, cell)
  nudge = hint.words(:nudge, @sheet.program.names, @sheet.basis.own.values)
  answer = hint.words(:answer, @sheet.program.names, @sheet.basis.own.values)
  words = if @nudged.add(cell) { nudge } else { answer }
  if @seen_hints.add(words) { @hint_count += 1 }
  @notice = if words == answer {
    "Hint: {words}"
  } else {
    "Hint: {words}\nh again gives the answer."
  }
}

// This changes whenever the report does.
pub fn Attempt.report_version(self) -> Int { @sheet.rows.size + @hint_count }

pub fn Attempt.report(self) -> Report {
  Report {
    id: @id,
    exercise: @exercise.title,
    started: @started,
    is_finished: @sheet.is_finished(),
    steps: @sheet.rows.count(row => row.typed.place is :line(_)),
    real_steps: @exercise.steps,
    right: @sheet.count(:right),
    carried: @sheet.count(:carried),
    hints: @hint_count,
    mistakes: mistakes(@sheet),
    slips: slips(@sheet),
  }
}

fn mistakes(sheet: Sheet) -> List<Mistake> {
  var found = List<Mistake>()
  for at, row in sheet.rows {
    step = at + 1
    if row.marks.line == :fresh {
      due = row.due_place(sheet.program).label()
      found.push(Mistake { step, cell: "line", typed: row.typed.place.label(), due })
    }

    for variable, mark in row.marks.values {
      if mark != :fresh { continue }
      cell = sheet.program.names[variable]
      due = "{row.due_value(sheet.program, variable)}"
      found.push(Mistake { step, cell, typed: "{row.typed.values[variable]}", due })
    }
  }

  found
}

fn slips(sheet: Sheet) -> List<NamedSlip> {
  var found = List<NamedSlip>()
  for at in 0..sheet.rows.size {
    if sheet.line_slip(at) is some(slip) {
      found.push(NamedSlip { step: at + 1, title: slip.title })
    }

    if sheet.value_slip(at) is some(slip) {
      found.push(NamedSlip { step: at + 1, title: slip.title })
    }
  }

  found
}
