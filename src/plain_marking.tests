// A slow, plain marker that's written from NOTES.md. It works everything out afresh from the rows
// that were typed, and never looks at a Basis.
import ./helpers { Move, programs, real_trace, row_at, row_for }
import ./hints
import ./line_slips { LineSlip }
import ./marking { Mark, Marks }
import ./program { Program, Row, end_row }
import ./sheet { MarkedRow, Sheet }
import ./value_slips { ValueSlip }

// `rows` begins with the start, and leaves out any wrong row whose step was taken again. So it
// lines up with `real`, as far as that goes.
type Table { traced: Program, real: List<Row>, rows: List<Row>, marks: List<Marks> }

fn Table.new(traced: Program) -> Table {
  start = traced.start_row()
  Table {
    traced,
    real: [start] + real_trace(traced),
    rows: [start],
    marks: [Marks { line: :right, values: [] }],
  }
}

fn Table.real_row(self, at: Size) -> Row { @real.get(at) else end_row() }

// Whether every line has been the real one since some row that was real as a whole.
fn Table.keeps_to_real_run(self) -> Bool {
  any since in 0..@rows.size {
    @rows[since] == @real_row(since)
      and every at in since..@rows.size { @rows[at].place == @real_row(at).place }
  }
}

// Lists the last row, and then the others that a student may go on from.
fn Table.starting_points(self) -> List<Row> {
  last = @rows.size - 1
  var points: List<Row> = [@rows[last]]
  if @marks[last].line == :fresh {
    points.push(@rows[last - 1])
    if @traced.step(@rows[last - 1]) is some(due) { points.push(due) }
  }

  points + [@corrected(last)]
}

fn Table.corrected(self, at: Size) -> Row {
  var corrected = copy @rows[at]
  for variable, mark in @marks[at].values {
    if mark != :fresh { continue }
    corrected.values[variable] = @traced.value_after(@rows[at - 1], corrected.place, variable)
      else panic("a cell with no answer is never a mistake")
  }

  corrected
}

// Returns the table in which `typed` takes the place of a wrong last row, if it takes that step
// again. `otherwise` has the marks that it gets if it doesn't.
fn Table.with_step_taken_again(self, typed: Row, otherwise: Marks) -> Table? {
  if @marks.last()?.line != :fresh { return none }
  before = @rows.size - 2
  is_exact = @traced.step(@rows[before]) == typed or @traced.step(@corrected(before)) == typed
  if not is_exact and @traced.next_place(@rows[before]) != typed.place { return none }

  var again = copy self
  _ = again.rows.pop()
  _ = again.marks.pop()
  marks = again.add(typed)
  for variable, mark in marks.values {
    if not is_exact and mark == :fresh and otherwise.values[variable] != :fresh { return none }
  }

  again
}

// Lists what each slip makes of the last row.
fn Table.slipped_rows(self) -> List<Row> {
  (earlier, last) = (@rows[@rows.size - 2], @rows[@rows.size - 1])
  var rows = LineSlip.all.filter_map(slip => row_at(@traced, last, try slip.apply(@traced, last)))
  if @traced.next_place(last) is some(:line(number)) {
    rows += ValueSlip.all.filter_map(slip => {
      Row { place: :line(number), values: try slip.apply(@traced, earlier, last, number) }
    })
  }

  rows
}

fn Table.is_slip_after_wrong_line(self, typed: Row) -> Bool {
  @marks.last()?.line == :fresh
    and @slipped_rows().has(typed)
    and @traced.next_place(@rows[@rows.size - 2]) != typed.place
    and @starting_points().all(row => @traced.step(row) != typed)
}

fn Table.is_far_from_the_end(self) -> Bool {
  var run: List<Row> = [@rows[@rows.size - 1]]
  for at in 0..=20 { run.push(@traced.step(run[at]) else return true) }
  not run.has(end_row())
}

fn Table.withholds_hints(self) -> Bool {
  next = @traced.next_place(@rows[@rows.size - 1]) else return true
  var places = @starting_points().filter_map(row => @traced.next_place(row))
  if @marks.last()?.line == :fresh and @traced.step(@corrected(@rows.size - 2)) is some(due) {
    places.push(due.place)
  }

  places.any(place => place is :line(_) and place != next)
}

fn Table.add(edit self, typed: Row) -> Marks {
  marks = @mark_below(typed)
  if @with_step_taken_again(typed, marks) is some(again) {
    self = again
  } else {
    @rows.push(typed)
    @marks.push(marks)
  }

  @marks[@marks.size - 1]
}

fn Table.mark_below(self, typed: Row) -> Marks {
  real = @real_row(@rows.size)
  lines_up = @keeps_to_real_run() or (typed == real and typed != end_row())
  var points = @starting_points()
  if @is_slip_after_wrong_line(typed) { points.truncate(1) }
  var line = judge(typed.place, real.place, lines_up, points.map(row => @traced.next_place(row)))
  if line == :fresh and typed == end_row() and real == end_row() and @is_far_from_the_end() {
    line = :carried
  }

  values = List.filled_by(typed.values.size, variable => {
    var answers = points.map(row => @traced.value_after(row, typed.place, variable))
    if line == :fresh {
      for row in [@rows[@rows.size - 1], @corrected(@rows.size - 1)] {
        answers.push(@traced.value_after(row, @traced.next_place(row) else continue, variable))
      }
    }

    judge(typed.values[variable], real.values.get(variable), lines_up, answers)
  })

  Marks { line, values }
}

// `answers` has what the cell would be from each starting point.
fn judge<T: Equal + Copy>(typed: T, real: T?, lines_up: Bool, answers: [T?]) -> Mark {
  follows = answers[0] is none or answers.has(typed)
  if real == typed and (lines_up or follows) { return :right }
  if follows { :carried } else { :fresh }
}

test "each row, and an e after it, gets the marks and hints that a plain marker gives" (
  moves: List<Move>,
) {
  expect_plain_marks(moves)
}

test "corrections around a wrong line get the plain marker's marks" {
  expect_plain_marks([:run_line(1), :go_on, :repeat_row, :go_on_as_corrected])
  expect_plain_marks([:miscalculate(0, 0), :take_step_again, :go_on])
  expect_plain_marks([:go_on, :go_on, :repeat_row, :miscalculate_line(0, 0, 0)])
  expect_plain_marks([:mistype_line(1, false), :mistype_line(1, false)])
}

fn expect_plain_marks(moves: [Move]) {
  for traced in programs {
    var sheet = Sheet.new(traced), plain = Table.new(traced)
    for move in moves {
      typed = row_for(sheet, move) else continue
      if typed.place is not :line(_) { continue }
      expect_same_marks(edit sheet, edit plain, typed)
      expect (hints.for_cell(sheet, :line_cell) is :withheld) == plain.withholds_hints()

      var ended = copy sheet, plain_ended = copy plain
      expect_same_marks(edit ended, edit plain_ended, end_row())
    }
  }
}

fn expect_same_marks(edit sheet: Sheet, edit plain: Table, typed: Row) {
  size_before = plain.rows.size
  marks = plain.add(typed)
  size = plain.rows.size
  (earlier, above) = (plain.rows[max(size - 3, 0)], plain.rows[size - 2])

  sheet.add(typed)
  expect sheet.rows.last()
    == MarkedRow { above, earlier, typed, marks, is_retake: size <= size_before }
}
