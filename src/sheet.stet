// A student's table for one exercise, which is marked a row at a time.
import ./line_slips { LineSlip }
import ./marking { Basis, Mark, Marks }
import ./program { Place, Program, Row, Value }
import ./value_slips { ValueSlip }

pub data MarkedRow {
  // The student's row that this one was marked against, and the row above that. A wrong row doesn't
  // count once its step has been taken again.
  above: Row,
  earlier: Row,
  typed: Row,
  marks: Marks,
  // Whether this takes the step of the wrong row just before it again.
  is_retake: Bool,
}

// These two return what should have been in a cell that's a fresh mistake.
pub fn MarkedRow.due_place(self, program: Program) -> Place {
  require @marks.line == :fresh

  program.next_place(@above) else panic("a fresh mistake has a right answer")
}

pub fn MarkedRow.due_value(self, program: Program, variable: Size) -> Value {
  require @marks.values.get(variable) == :fresh

  program.value_after(@above, @typed.place, variable)
    else panic("a fresh mistake has a right answer")
}

pub spec fn cells_marked(rows: [MarkedRow], kind: Mark) -> Int {
  rows.sum(
    row => row.marks.values.count(mark => mark == kind) + if row.marks.line == kind { 1 } else { 0 }
  )
}

// Each fresh mistake costs one, and nothing else costs anything.
spec fn cost(rows: [MarkedRow]) -> Int { cells_marked(rows, :fresh) }

pub type Sheet {
  pub readonly program: Program,
  pub readonly rows: List<MarkedRow>,
  pub readonly basis: Basis,
  // The basis that each wrong line at the foot of the table was typed on, from the top down.
  before_wrong_lines: List<Basis> = [],
}
  // Until the first mistake, there's nothing to go on from but the real run.
  claim if cost(@rows) == 0 {
    @basis.above == @basis.real and allows_only_last_row(@basis) and @before_wrong_lines.is_empty()
  }
  // Only a row with a fresh mistake has anything to put right.
  claim allows_only_last_row(@basis)
    or (@rows.last() is some(last) and last.marks.count(:fresh) > 0)
  claim @before_wrong_lines.is_empty() == (@rows.last()?.marks.line != :fresh)
  claim if @before_wrong_lines.last() is some(before) { @basis.fallbacks.has(before.above) }

spec fn allows_only_last_row(basis: Basis) -> Bool {
  basis.corrected == basis.above and basis.fallbacks.is_empty()
}

pub fn Sheet.new(program: Program) -> Sheet {
  claim result.program == program and result.rows.is_empty()
  claim result.basis.above == program.start_row() and result.basis.is_in_step

  Sheet { program, rows: [], basis: Basis.at_start(program) }
}

// Counts the cells that have this mark.
pub fn Sheet.count(self, kind: Mark) -> Int {
  claim result == cells_marked(@rows, kind)

  @rows.sum(row => row.marks.count(kind))
}

// Whether `e` has been typed, even too soon.
pub fn Sheet.has_ended(self) -> Bool { @basis.above.place is :end }

pub fn Sheet.add(edit self, typed: Row) {
  require not @has_ended() and typed.place is not :start
  require typed.values.size == if typed.place is :end { 0 } else { @program.names.size }

  // The next row is marked against this one, and no earlier mark changes.
  claim @basis.above == typed and @program == old @program
  claim @rows.size == (old @rows).size + 1 and @rows[..@rows.size - 1] == old @rows
  claim @rows.last() is some(added)
    and added.above == (old self).reading_of(typed).basis.above
    and added.earlier == (old self).reading_of(typed).basis.earlier
    and added.typed == typed
    and added.marks == (old self).reading_of(typed).basis.mark(@program, typed)
    and added.is_retake == (old self).reading_of(typed).is_retake
    and @basis == (old self).reading_of(typed).basis.after(@program, typed, added.marks)

  // A student who works correctly from their own last row never pays again.
  claim if @program.step(old @basis.above) == typed { cost(@rows) == cost(old @rows) }

  // Nor does one who puts right the values that were just marked wrong, or falls back after a wrong
  // line.
  claim if @program.step(old @basis.corrected) == typed { cost(@rows) == cost(old @rows) }
  claim if (old @basis).fallbacks.any(row => @program.step(row) == typed) {
    cost(@rows) == cost(old @rows)
  }

  // Beside a mistyped line, a value is free if a row that was due has it.
  claim if @rows.last() is some(added) and added.marks.line == :fresh {
    every due in (old @basis).due_rows(@program) {
      every variable, value in typed.values {
        if due.values.get(variable) == value { added.marks.values[variable] != :fresh }
      }
    }
  }

  // Taking the way out costs nothing.
  claim if typed.place is :end and (old @basis).has_way_out(@program) {
    cost(@rows) == cost(old @rows)
  }

  // A table has no mistakes for exactly as long as it's the real trace.
  claim (cost(@rows) == 0) == (cost(old @rows) == 0 and @program.step(old @basis.above) == typed)

  // Only the steps of the wrong lines since the last free one can be taken again.
  claim if @rows.last()?.marks.line == :fresh {
    @before_wrong_lines == old @before_wrong_lines + [old @basis]
  }

  Reading { basis, is_retake } = @reading_of(typed)
  marks = basis.mark(@program, typed)
  if marks.line == :fresh { @before_wrong_lines.push(@basis) } else { @before_wrong_lines.clear() }

  @rows.push(MarkedRow { above: basis.above, earlier: basis.earlier, typed, marks, is_retake })
  @basis = basis.after(@program, typed, marks)
}

// What a row is marked against, and whether that's because it takes a step again.
data Reading { basis: Basis, is_retake: Bool = false }

fn Sheet.reading_of(self, typed: Row) -> Reading {
  read_row(@program, @before_wrong_lines, @basis, typed)
}

// A row that takes a step again is read just as it would have been in the wrong row's place, where
// it may take the step before again too.
fn read_row(program: Program, before_wrong_lines: [Basis], basis: Basis, typed: Row) -> Reading {
  // A step is only taken again by a row that goes back to it, and never at the cost of a free cell.
  claim if result.is_retake {
    before_wrong_lines.last() is some(before)
      and (program.next_place(before.above) == typed.place
        or program.step(before.corrected) == typed)
      and not result.basis.mark(program, typed).charges_cell_free_in(basis.mark(program, typed))
  }

  // Of the other rows, only a new slip is marked from the last row alone.
  claim if not result.is_retake and result.basis != basis {
    not before_wrong_lines.is_empty()
      and is_new_slip(program, basis, typed)
      and result.basis == Basis { ..basis, corrected: basis.above, fallbacks: [] }
  }

  before = before_wrong_lines.last() else return Reading { basis }
  if goes_back_to(program, before, typed) {
    rest = before_wrong_lines[..before_wrong_lines.size - 1]
    again = read_row(program, rest, before, typed).basis
    if not again.mark(program, typed).charges_cell_free_in(basis.mark(program, typed)) {
      return Reading { basis: again, is_retake: true }
    }
  } else if is_new_slip(program, basis, typed) {
    // This loses no value that's free beside a wrong line, though such a value may come from the
    // corrected row. A slip in the values is on the right line, and a slip in the line has values
    // that all follow from the row as typed.
    return Reading { basis: basis.as_typed() }
  }

  Reading { basis }
}

// Whether a row is on the line that the student was told was next, or is exactly one that was due.
fn goes_back_to(program: Program, before: Basis, typed: Row) -> Bool {
  program.next_place(before.above) == typed.place or before.due_rows(program).has(typed)
}

// Whether the row after a wrong line is just what one slip makes of it, and no fair way of going
// on. Such a row has gone on from the student's own, so a cell only fits another row by chance.
fn is_new_slip(program: Program, basis: Basis, typed: Row) -> Bool {
  if basis.any_allowed_row(row => program.step(row) == typed) { return false }

  above = basis.above
  if program.next_place(above) == typed.place {
    return value_slips.explain(program, basis.earlier, above, typed) is not none
  }

  line_slips.explain(program, above, typed.place) is not none
    and every variable, value in typed.values {
      program.value_after(above, typed.place, variable) == value
    }
}

// Whether this place comes next by going on from an allowed row, or by taking a step again.
pub fn Sheet.has_way_to(self, place: Place) -> Bool {
  @basis.any_allowed_row(row => @program.next_place(row) == place)
    or (@before_wrong_lines.last() is some(before)
      and before.due_rows(@program).any(due => due.place == place))
}

// Nothing calls this. It claims that a student who takes a step again gets the same marks as one
// who never typed the wrong row, and has the rows below marked against the same things. That goes
// for a row that was due, and for any on the line that was next, unless it would charge a free
// cell.
pub fn retaking_is_like_first_time(sheet: Sheet, wrong: Row, typed: Row) -> Bool {
  require sheet.basis.due_rows(sheet.program).has(typed)
    or sheet.program.next_place(sheet.basis.above) == typed.place

  claim result

  var first_time = copy sheet, again = copy sheet
  again.add(wrong)
  if again.rows.last()?.marks.line != :fresh { return true }

  otherwise = again.basis.mark(sheet.program, typed)
  first_time.add(typed)
  would_charge = any variable, mark in first_time.rows[sheet.rows.size].marks.values {
    mark == :fresh and otherwise.values[variable] != :fresh
  }

  again.add(typed)
  if would_charge { return again.rows.last()?.marks == otherwise }

  again.rows.last() == MarkedRow { ..first_time.rows[sheet.rows.size], is_retake: true }
    and again.basis == first_time.basis
    and again.before_wrong_lines == first_time.before_wrong_lines
}

// Names the slip behind a fresh mistake in a row's line, if there's one that explains it.
pub fn Sheet.line_slip(self, at: Size) -> LineSlip? {
  require at < @rows.size

  claim if result is some(slip) {
    @rows[at].marks.line == :fresh
      and slip.apply(@program, @rows[at].above) == @rows[at].typed.place
  }

  row = @rows[at]
  if row.marks.line != :fresh { return none }
  line_slips.explain(@program, row.above, row.typed.place)
}

// Names the slip behind a row's fresh mistakes in its values, if there's one that explains them.
pub fn Sheet.value_slip(self, at: Size) -> ValueSlip? {
  require at < @rows.size

  claim if result is some(slip) {
    @rows[at].marks.values.has(:fresh)
      and @rows[at].typed.place is :line(number)
      and slip.apply(@program, @rows[at].earlier, @rows[at].above, number) == @rows[at].typed.values
  }

  row = @rows[at]
  if not row.marks.values.has(:fresh) { return none }
  value_slips.explain(@program, row.earlier, row.above, row.typed)
}
