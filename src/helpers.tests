// Shorthand for the other tests.
import ./app { App }
import ./exercises
import ./line_slips { LineSlip }
import ./parse
import ./program { Place, Program, Row, Value, end_row }
import ./progress { Progress }
import ./sets
import ./sheet { MarkedRow, Sheet }
import ./value_slips { ValueSlip }

// These are the built-in exercises', in the menu's order.
pub const titles: List<Text> = exercises.entries.map(entry => entry.identity.title)
pub const programs: List<Program> = exercises.entries.map(entry => entry.turns[0].program)

pub fn code(text: Str) -> Program {
  parse.program(text) catch e { panic("{e.reason}") }
}

// Reads rows such as "1: 3 0; 2: 3 1; end", in which a line's number comes before the values.
pub fn rows(text: Str) -> List<Row> {
  text.split(';').filter(part => not part.is_blank()).map(part => row(part))
}

pub fn row(text: Str) -> Row {
  (line, some(values)) = text.trim().cut(':') else return end_row()
  Row { place: :line(Size(whole(line))), values: values.words().map(word => Value(whole(word))) }
}

fn whole(word: Str) -> Int { word.to_int() else panic("{word} isn't a number") }

// Returns each row of the real run, including the one at the end.
pub fn real_trace(traced: Program) -> List<Row> {
  var all = List<Row>(), last = traced.start_row()
  while last.place is not :end {
    last = traced.step(last) else panic("it can't be worked out")
    all.push(last)
  }

  all
}

pub fn sheet_of(text: Str, typed: Str) -> Sheet {
  var sheet = Sheet.new(code(text))
  for each in rows(typed) { sheet.add(each) }
  sheet
}

// What a student might type next, other than `e`.
pub type Move =
  | go_on
  | go_on_as_corrected
  | go_on_from_due_row
  | rejoin
  | take_step_again
  | take_step_again_as_corrected
  | miscalculate_again(variable: u8, value: i8)
  | repeat_row
  | run_line(u8)
  | mistype_line(line: u8, is_corrected: Bool)
  | miscalculate(variable: u8, value: i8)
  | miscalculate_line(line: u8, variable: u8, value: i8)
  | use_real_value(variable: u8)
  | slip_in_line(LineSlip)
  | slip_in_values(ValueSlip)

// Like going on, each of these is free just after a wrong line.
pub const other_ways_on: List<Move> = [
  :go_on_as_corrected,
  :go_on_from_due_row,
  :take_step_again,
  :take_step_again_as_corrected,
]

// Returns a table that hasn't ended, in which the moves that give no row have been passed over.
pub fn sheet_after(traced: Program, moves: [Move]) -> Sheet {
  var sheet = Sheet.new(traced)
  for move in moves {
    if row_for(sheet, move) is some(typed) and typed.place is :line(_) { sheet.add(typed) }
  }

  sheet
}

pub fn row_for(sheet: Sheet, move: Move) -> Row? {
  traced = sheet.program
  above = sheet.basis.above
  match move {
    :go_on => traced.step(above)
    :go_on_as_corrected => traced.step(put_right(traced, try sheet.rows.last()))
    :go_on_from_due_row => traced.step(try row_for(sheet, :take_step_again))
    :rejoin => traced.step(sheet.basis.real)
    :take_step_again => traced.step((try sheet.rows.last()).above)
    :take_step_again_as_corrected =>
      traced.step(put_right(traced, try sheet.rows.get(sheet.rows.size - 2)))
    :miscalculate_again(variable, value) =>
      with_value(try row_for(sheet, :take_step_again), variable, value)
    :repeat_row => sheet.rows.last()?.typed
    :run_line(choice) => row_at(traced, above, :line(choice % traced.lines.size + 1))
    :mistype_line(choice, is_corrected) => {
      due = try row_for(sheet, if is_corrected { :go_on_as_corrected } else { :go_on })
      if due.place is :end {
        none
      } else {
        Row { ..due, place: :line(choice % traced.lines.size + 1) }
      }
    }
    :miscalculate(variable, value) => with_value(try traced.step(above), variable, value)
    :miscalculate_line(line, variable, value) =>
      with_value(try row_for(sheet, :run_line(line)), variable, value)
    :use_real_value(variable) => {
      real = try traced.step(sheet.basis.real)
      value = try real.values.get(variable % traced.names.size)
      with_value(try traced.step(above), variable, value)
    }
    :slip_in_line(slip) => row_at(traced, above, try slip.apply(traced, above))
    :slip_in_values(slip) => {
      some(:line(number)) = traced.next_place(above) else return none
      earlier = sheet.rows.last()?.above else above
      Row { place: :line(number), values: try slip.apply(traced, earlier, above, number) }
    }
  }
}

// Returns the typed row, with what the summary says was due in place of each wrong value.
fn put_right(traced: Program, marked: MarkedRow) -> Row {
  var corrected = copy marked.typed
  for variable, mark in marked.marks.values {
    if mark == :fresh {
      corrected.values[variable] = marked.due_value(traced, variable)
    }
  }

  corrected
}

// Goes to a place, whether or not it comes next, and gets its values right.
pub fn row_at(traced: Program, above: Row, place: Place) -> Row? {
  if place is :end { return end_row() }
  var typed = Row { place, values: [] }
  for variable in 0..traced.names.size {
    typed.values.push(try traced.value_after(above, place, variable))
  }

  typed
}

fn with_value(take typed: Row, variable: u8, value: Value) -> Row? {
  if typed.place is :end { return none }
  typed.values[variable % typed.values.size] = value
  typed
}

// Turns a drawn number into the title of a built-in exercise.
pub fn drawn_title(choice: u8) -> Text { titles[choice % titles.size] }

fn position_in(menu: [Text], title: Str) -> Size {
  menu.find_where(each => each == title) else panic("the menu has no {title}")
}

// Returns the key that opens an exercise from the menu.
pub fn choose(title: Str, menu: [Text] = titles) -> Text {
  "{Char("abcdefghijklmn"[position_in(menu, title)])}"
}

pub fn keys_for(typed: Row) -> Text {
  :line(number) = typed.place else return "e\r"
  "{number}\r" + typed.values.map(value => "{value}\r").join("")
}

pub fn open(edit state: App, title: Str) {
  at = position_in(state.entries().map(entry => entry.identity.title), title)
  state.open(at, Moment.from_seconds(1_799_357_400))  // 2027-01-07, at 21:30 UTC
}

// Opens an exercise and types the keys, without drawing anything. As on the screen, Enter or a
// space confirms a cell, and h asks for a hint.
pub fn play(edit state: App, title: Str, keys: Str) {
  open(edit state, title)
  for key in keys.chars {
    state.handle(match key {
      '\r' | ' ' => :confirm
      'h' => :hint
      else => :char(key)
    })
  }
}

pub fn new_app(run_id: Str = "run") -> App { App.new(run_id, Progress {}) }

pub fn app_with_set(file: Str, saved: Progress = Progress {}) -> App {
  set = sets.read(file) catch refused { panic("{refused.faults}") }
  App.new("after {saved.reports.size}", saved, set)
}

pub const week_3 = """
  set Week 3

  exercise Doubling
  start n = 3, go = 0
  start n = 5, go = 0
  while n < 5
    n = n * 2
    go = go + 1

  exercise Countdown
  start x = 2, y = 7
  x = y

  """

// Replaces a line, counting from 1.
pub fn with_line(file: Str, number: Size, text: Str) -> Text {
  var lines = file.lines()
  lines[number - 1] = text
  lines.join("\n")
}
