// A student's table for one exercise, which is marked a row at a time.
import ./line_slips { LineSlip }
import ./marking { Basis, Mark, Marks }
import ./program { Place, Program, Row, Value }
import ./value_slips { ValueSlip }

// `above` is the student's row that this one was marked against. For a step that's taken again,
// that's the row before the wrong one.
pub data MarkedRow { above: Row, typed: Row, marks: Marks }

// These two return what should have been in a cell that's a fresh mistake.
pub fn MarkedRow.due_place(self, program: Program) -> Place {
  require @marks.line == :fresh

  program.next_place(@above) else panic("a fresh mistake has a right answer")
}

pub fn MarkedRow.due_value(self, program: Program, variable: Size) -> Value {
  require @marks.values.get(variable) == :fresh

  program.value_after(@above, @typed.place, variable)
    else panic("a fresh mistake has a right answer")
}

pub spec fn cells_marked(rows: [MarkedRow], kind: Mark) -> Int {
  rows.sum(
    row => row.marks.values.count(mark => mark == kind) + if row.marks.line == kind { 1 } else { 0 }
  )
}

// Each fresh mistake costs one, and nothing else costs anything.
spec fn cost(rows: [MarkedRow]) -> Int { cells_marked(rows, :fresh) }

// A row that was due in place of a wrong line, and what it would have been marked against there.
data Retake { due: Row, basis: Basis }

pub type Sheet {
  pub readonly program: Program,
  pub readonly rows: List<MarkedRow>,
  pub readonly basis: Basis,
  // If the last row had a wrong line, the ways to take that step again.
  retakes: List<Retake> = [],
}
  // Until the first mistake, there's nothing to go on from but the real run.
  claim if cost(@rows) == 0 {
    @basis.own == @basis.real and @basis.mended.is_empty() and @retakes.is_empty()
  }
  // Only a row with a fresh mistake has anything to put right.
  claim @basis.mended.is_empty() or (@rows.last() is some(last) and last.marks.count(:fresh) > 0)
  claim @basis.corrected == @basis.own or @basis.mended.has(@basis.corrected)
  claim every retake in @retakes {
    @rows.last()?.marks.line == :fresh
      and (@program.step(retake.basis.own) == retake.due
        or retake.basis.mended.any(row => @program.step(row) == retake.due))
  }

pub fn Sheet.new(program: Program) -> Sheet {
  claim result.program == program and result.rows.is_empty()
  claim result.basis.own == program.start_row() and result.basis.is_in_step

  Sheet { program, rows: [], basis: Basis.at_start(program) }
}

// Counts the cells that have this mark.
pub fn Sheet.count(self, kind: Mark) -> Int {
  claim result == cells_marked(@rows, kind)

  @rows.sum(row => row.marks.count(kind))
}

pub fn Sheet.is_finished(self) -> Bool { @basis.own.place is :end }

pub fn Sheet.add(edit self, typed: Row) {
  require not @is_finished() and typed.place is not :start
  require typed.values.size == if typed.place is :end { 0 } else { @program.names.size }

  // The next row is marked against this one, and no earlier mark changes.
  claim @basis.own == typed and @program == old @program
  claim @rows.size == (old @rows).size + 1 and @rows[..@rows.size - 1] == old @rows
  claim @rows.last() is some(added)
    and added.above == (old self).basis_for(typed).own
    and added.typed == typed
    and added.marks == (old self).basis_for(typed).mark(@program, typed)
    and @basis == (old self).basis_for(typed).after(@program, typed, added.marks)

  // A student who works correctly from their own last row never pays again.
  claim if @program.step(old @basis.own) == typed { cost(@rows) == cost(old @rows) }

  // Nor does one who puts right the values that were just marked wrong, or mends it another way.
  claim if @program.step(old @basis.corrected) == typed { cost(@rows) == cost(old @rows) }
  claim if (old @basis).mended.any(row => @program.step(row) == typed) {
    cost(@rows) == cost(old @rows)
  }

  // Nor does one who takes the way out.
  claim if typed.place is :end and (old @basis).has_way_out(@program) {
    cost(@rows) == cost(old @rows)
  }

  // A table has no mistakes for exactly as long as it's the real trace.
  claim (cost(@rows) == 0) == (cost(old @rows) == 0 and @program.step(old @basis.own) == typed)

  // A step can be taken again just after a wrong line, by just the rows that were due.
  claim every row: Row {
    @retakes.any(retake => retake.due == row)
      == (@rows.last()?.marks.line == :fresh and (old @basis).due_rows(@program).has(row))
  }

  basis = @basis_for(typed)
  marks = basis.mark(@program, typed)

  // If the same row was due for several wrong lines running, typing it takes them all back.
  retakes: List<Retake> = if marks.line == :fresh {
    @basis.due_rows(@program).map(due => Retake { due, basis: @basis_for(due) })
  } else {
    []
  }

  @rows.push(MarkedRow { above: basis.own, typed, marks })
  @basis = basis.after(@program, typed, marks)
  @retakes = retakes
}

// Returns what the next row is marked against. After a wrong line, exactly a row that was due takes
// that step again, as if the wrong row had never been typed.
fn Sheet.basis_for(self, typed: Row) -> Basis {
  // No other row takes a step again, and only a new slip goes without the mended rows.
  claim if result != @basis {
    @rows.last()?.marks.line == :fresh
      and (@retakes.any(retake => retake.due == typed)
        or (@is_new_slip(typed) and result == Basis { ..@basis, mended: [] }))
  }

  if @retakes.first_where(each => each.due == typed) is some(retake) { return retake.basis }
  if @is_new_slip(typed) { Basis { ..@basis, mended: [] } } else { @basis }
}

// Whether a free way of putting the last row's fresh mistakes right leads to this place.
pub fn Sheet.mends_to(self, place: Place) -> Bool {
  @basis.mended.any(row => @program.next_place(row) == place)
    or @retakes.any(retake => retake.due.place == place)
}

// Whether the row after a wrong line is just what one slip makes of it, and no fair way of going
// on. Such a row has gone on from the student's own, so a cell only fits a mended row by chance.
fn Sheet.is_new_slip(self, typed: Row) -> Bool {
  wrong = @rows.last() else return false
  if wrong.marks.line != :fresh or @program.next_place(wrong.above) == typed.place { return false }
  if @basis.mended.any(row => @program.step(row) == typed) { return false }

  own = @basis.own
  if @program.next_place(own) == typed.place {
    return @program.step(own) != typed
      and value_slips.explain(@program, wrong.above, own, typed) is not none
  }

  line_slips.explain(@program, own, typed.place) is not none
    and every variable, value in typed.values {
      @program.value_after(own, typed.place, variable) == value
    }
}

// Nothing calls this. It claims that a student who takes a step again gets the same marks as one
// who never typed the wrong row, and has the rows below marked against the same things. That goes
// for a row that was due, and for any on the line that was next, unless it would charge a free
// cell.
pub fn retaking_is_like_first_time(sheet: Sheet, wrong: Row, typed: Row) -> Bool {
  require sheet.basis.due_rows(sheet.program).has(typed)
    or sheet.program.next_place(sheet.basis.own) == typed.place

  claim result

  var first_time = copy sheet, again = copy sheet
  again.add(wrong)
  if again.rows.last()?.marks.line != :fresh { return true }

  otherwise = again.basis.mark(sheet.program, typed)
  first_time.add(typed)
  would_charge = any variable, mark in first_time.rows[sheet.rows.size].marks.values {
    mark == :fresh and otherwise.values[variable] != :fresh
  }

  again.add(typed)
  if would_charge { return again.rows.last()?.marks == otherwise }

  prove first_time.rows.last()?.marks.line != :fresh
  prove first_time.retakes.first() is none and again.retakes.first() is none
  again.rows.last() == first_time.rows.last()
    and again.basis == first_time.basis
    and again.retakes == first_time.retakes
}

// Names the slip behind a fresh mistake in a row's line, if there's one that explains it.
pub fn Sheet.line_slip(self, at: Size) -> LineSlip? {
  require at < @rows.size

  claim if result is some(slip) {
    @rows[at].marks.line == :fresh
      and slip.apply(@program, @rows[at].above) == @rows[at].typed.place
  }

  row = @rows[at]
  if row.marks.line != :fresh { return none }
  line_slips.explain(@program, row.above, row.typed.place)
}

// Names the slip behind a row's fresh mistakes in its values, if there's one that explains them.
pub fn Sheet.value_slip(self, at: Size) -> ValueSlip? {
  require at < @rows.size

  claim if result is some(slip) {
    @rows[at].marks.values.has(:fresh)
      and @rows[at].typed.place is :line(number)
      and slip.apply(@program, @rows[max(at - 1, 0)].above, @rows[at].above, number)
        == @rows[at].typed.values
  }

  row = @rows[at]
  if not row.marks.values.has(:fresh) { return none }
  value_slips.explain(@program, @rows[max(at - 1, 0)].above, row.above, row.typed)
}
