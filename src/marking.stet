// Marks one row of a student's table, and tells a fresh mistake from one that's carried forward.
import ./program { Place, Program, Row, Value }

// Only a fresh mistake costs anything.
pub type Mark = right | carried | fresh

// Once the real run is over, a student with more steps left than this needn't trace them.
const max_steps_left = 20

// What the next row is marked against. The allowed rows, which a student may go on from, are
// `above`, `corrected` and the `fallbacks`.
pub data Basis {
  // The student's last row, as typed.
  above: Row,
  // `above` with each value that was marked wrong put right, and so the same if none was.
  corrected: Row,
  // If the line of `above` was wrong, the row before it and any row that follows that one.
  fallbacks: List<Row>,
  // The row that `above` was marked against, where a slip may find an old value.
  earlier: Row,
  // The real run after as many steps. One that was taken again counts once.
  real: Row,
  // Whether the student's lines have kept to the real run's. After a wrong turn the two tables no
  // longer line up, and a cell that matches the real one may do so by chance.
  is_in_step: Bool,
}

pub fn Basis.at_start(program: Program) -> Basis {
  start = program.start_row()
  Basis {
    above: start,
    corrected: start,
    fallbacks: [],
    earlier: start,
    real: start,
    is_in_step: true,
  }
}

// Returns a basis that only allows the last row as typed.
pub fn Basis.as_typed(self) -> Basis { Basis { ..self, corrected: @above, fallbacks: [] } }

// Whether any of the allowed rows passes this test.
pub fn Basis.any_allowed_row(self, passes: fn(Row) -> Bool) -> Bool {
  passes(@above) or passes(@corrected) or @fallbacks.any(row => passes(row))
}

// Lists the rows that follow exactly from the student's last row, as typed or as corrected.
pub fn Basis.due_rows(self, program: Program) -> List<Row> {
  claim every row: Row {
    result.has(row) == (program.step(@above) == row or program.step(@corrected) == row)
  }

  var rows = List<Row>()
  if program.step(@above) is some(due) { rows.push(due) }
  if program.step(@corrected) is some(due) { rows.push_unique(due) }
  rows
}

pub data Marks { line: Mark, values: List<Mark> }

pub fn Marks.count(self, kind: Mark) -> Int {
  @values.count(each => each == kind) + if @line == kind { 1 } else { 0 }
}

// Whether a cell is a fresh mistake here, but free in other marks for the same row.
pub fn Marks.charges_cell_free_in(self, other: Marks) -> Bool {
  (@line == :fresh and other.line != :fresh)
    or any variable, mark in @values { mark == :fresh and other.values[variable] != :fresh }
}

// Whether a place comes after an allowed row, or nothing can come after the last row as typed.
spec fn Basis.leads_to(self, program: Program, place: Place) -> Bool {
  program.next_place(@above) is none
    or program.next_place(@above) == place
    or program.next_place(@corrected) == place
    or @fallbacks.any(row => program.next_place(row) == place)
}

// Whether a cell is what its line gives from an allowed row, or the last row as typed leaves it
// with no answer. If the line's mark is a fresh mistake, the cell may also be what the line that
// was due gives, from the last row as typed or as corrected.
spec fn Basis.gives(
  self,
  program: Program,
  place: Place,
  line: Mark,
  variable: Size,
  value: Value,
) -> Bool {
  program.value_after(@above, place, variable) is none
    or program.value_after(@above, place, variable) == value
    or program.value_after(@corrected, place, variable) == value
    or @fallbacks.any(row => program.value_after(row, place, variable) == value)
    or (line == :fresh and any row in [@above, @corrected] {
      program.next_place(row) is some(due) and program.value_after(row, due, variable) == value
    })
}

// Whether the real run's cells count one by one: in step, or in a whole real row that has values.
spec fn Basis.is_beside_real_run(self, program: Program, typed: Row) -> Bool {
  @is_in_step or (program.step(@real) == typed and typed.place is not :end)
}

pub fn Basis.mark(self, program: Program, typed: Row) -> Marks {
  claim result.values.size == typed.values.size

  // The real row is right in every cell, whatever came before it, unless it ends a table that has
  // taken a wrong turn and still has a line to run.
  claim if program.step(@real) == typed
      and (typed.place is not :end or @is_in_step or @leads_to(program, :end)) {
    result.line == :right and every mark in result.values { mark == :right }
  }

  // A cell that follows from an allowed row is never a fresh mistake.
  claim if @leads_to(program, typed.place) { result.line != :fresh }
  claim every variable, value in typed.values {
    if @gives(program, typed.place, result.line, variable, value) {
      result.values[variable] != :fresh
    }
  }

  // Only a cell of the real row is right. After a wrong turn it may match by chance, so it has to
  // follow from the student's row too. The end is then only right if their own table has reached
  // it.
  claim (result.line == :right)
    == (program.next_place(@real) == typed.place
      and (@is_beside_real_run(program, typed) or @leads_to(program, typed.place)))
  claim every variable, value in typed.values {
    (result.values[variable] == :right)
      == (program.step(@real) is some(real)
        and real.values.get(variable) == value
        and (@is_beside_real_run(program, typed)
          or @gives(program, typed.place, result.line, variable, value)))
  }

  // A cell is only carried forward if it follows from an allowed row, or if nothing can follow from
  // the last row as typed, or if it takes the way out.
  claim if result.line == :carried {
    @leads_to(program, typed.place) or (typed.place is :end and @has_way_out(program))
  }

  claim every variable, value in typed.values {
    if result.values[variable] == :carried {
      @gives(program, typed.place, result.line, variable, value)
    }
  }

  real = @next_real(program)
  lines_up = @lines_up(typed, real)
  line = @mark_line(program, typed.place, lines_up)
  values = List.filled_by(typed.values.size, variable => {
    value = typed.values[variable]
    follows = @value_follows(program, typed, variable)
      or (line == :fresh and @was_due(program, variable, value))
    mark_cell(real.values.get(variable) == value, lines_up, follows)
  })

  Marks { line, values }
}

// Whether `e` is the way out of a loop that a mistake made endless or very long. A student who is
// in step needs none, since their `e` is right when the real run ends.
pub fn Basis.has_way_out(self, program: Program) -> Bool {
  // The 20 is NOTES.md's, so that a slip in the constant is caught too.
  claim result
    == (not @is_in_step
      and program.next_place(@real) is some(:end)
      and not program.ends_within(@above, 20))

  not @is_in_step and @next_real(program).place is :end and not is_near_end(program, @above)
}

// A run that comes to a cell with no answer never reaches the end.
fn is_near_end(program: Program, take row: Row) -> Bool {
  claim result == program.ends_within(old row, max_steps_left)

  for taken in 0..max_steps_left {
    invariant program.ends_within(old row, max_steps_left)
      == program.ends_within(row, max_steps_left - taken)

    row = program.step(row) else return false
  }

  program.next_place(row) is some(:end)
}

fn Basis.mark_line(self, program: Program, place: Place, lines_up: Bool) -> Mark {
  mark = mark_cell(place == @next_real(program).place, lines_up, @line_follows(program, place))
  if mark == :fresh and place is :end and @has_way_out(program) { :carried } else { mark }
}

table mark_cell(is_real: Bool, lines_up: Bool, follows: Bool) -> Mark {
  true  | true | _    => :right
  true  | _    | true => :right
  false | _    | true => :carried
  _     | _    | _    => :fresh
}

fn Basis.next_real(self, program: Program) -> Row {
  program.step(@real) else panic("every step of an exercise's real run can be worked out")
}

// A whole row doesn't match by chance, so a student can always go back to the real run. But the
// end has no values, and would match for anyone who had typed enough rows.
fn Basis.lines_up(self, typed: Row, real: Row) -> Bool {
  @is_in_step or (typed == real and typed.place is not :end)
}

// If an earlier mistake leaves no answer, as by dividing by zero, any answer follows from it.
fn Basis.line_follows(self, program: Program, place: Place) -> Bool {
  @any_allowed_row(row => program.next_place(row) == place) or program.next_place(@above) is none
}

fn Basis.value_follows(self, program: Program, typed: Row, variable: Size) -> Bool {
  value = typed.values[variable]
  @any_allowed_row(row => program.value_after(row, typed.place, variable) == value)
    or program.value_after(@above, typed.place, variable) is none
}

// A wrong line may only be a mistyped number. This goes cell by cell, and not by `due_rows`, since
// a mistake may have left another cell of the row with no answer.
fn Basis.was_due(self, program: Program, variable: Size, value: Value) -> Bool {
  [@above, @corrected].any(row => {
    program.next_place(row) is some(due) and program.value_after(row, due, variable) == value
  })
}

// Whether `row` is the typed row, with what was due in place of each fresh mistake.
spec fn Basis.is_correction(self, program: Program, typed: Row, marks: Marks, row: Row) -> Bool {
  row.place == typed.place
    and row.values.size == typed.values.size
    and every variable, value in row.values {
      if marks.values.get(variable) == :fresh {
        program.value_after(@above, typed.place, variable) == value
      } else {
        typed.values[variable] == value
      }
    }
}

// Returns the basis for the row below `typed`.
pub fn Basis.after(self, program: Program, typed: Row, marks: Marks) -> Basis {
  // Both tables move on by one row.
  claim result.above == typed and result.earlier == @above and program.step(@real) == result.real

  // Keeping in step takes the real row's line. Getting back in step takes the whole row, and not
  // the end's.
  claim if @is_in_step { result.is_in_step == (typed.place == result.real.place) }
  claim if not @is_in_step {
    result.is_in_step == (typed == result.real and typed.place != :end)
  }

  // After a wrong line, a student may go on from the row before it, or from the row that was due.
  claim if marks.line == :fresh {
    result.fallbacks.has(@above)
      and if program.step(@above) is some(due) { result.fallbacks.has(due) }
  }

  // After wrong values, on any line, they may go on from the same row with just those corrected.
  claim @is_correction(program, typed, marks, result.corrected)
  claim marks.values.has(:fresh) or result.corrected == typed

  // There's nothing else to go on from.
  claim every row in result.fallbacks {
    marks.line == :fresh and (row == @above or program.step(@above) == row)
  }

  var fallbacks = List<Row>()
  if marks.line == :fresh {
    fallbacks.push(@above)
    if program.step(@above) is some(due) { fallbacks.push(due) }
  }

  real = @next_real(program)
  Basis {
    above: typed,
    corrected: @correct(program, typed, marks),
    fallbacks,
    earlier: @above,
    real,
    is_in_step: @lines_up(typed, real) and typed.place == real.place,
  }
}

fn Basis.correct(self, program: Program, typed: Row, marks: Marks) -> Row {
  values = List.filled_by(typed.values.size, variable => {
    if marks.values[variable] != :fresh { return typed.values[variable] }
    program.value_after(@above, typed.place, variable)
      else panic("a fresh mistake has a right answer")
  })

  Row { place: typed.place, values }
}
