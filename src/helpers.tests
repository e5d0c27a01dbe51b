// Shorthand for the other tests.
import ./app { App }
import ./parse
import ./program { Program, Row, Value, end_row }
import ./progress { Progress }
import ./sheet { Sheet }

pub fn code(text: Str) -> Program {
  parse.program(text) catch e { panic("can't read {e.text}") }
}

// Reads rows such as "1: 3 0; 2: 3 1; end", in which a line's number comes before the values.
pub fn rows(text: Str) -> List<Row> {
  text.split(';').filter(part => not part.is_blank()).map(part => row(part))
}

pub fn row(text: Str) -> Row {
  (line, some(values)) = text.trim().cut(':') else return end_row()
  Row { place: :line(Size(whole(line))), values: values.words().map(word => Value(whole(word))) }
}

fn whole(word: Str) -> Int { word.to_int() else panic("{word} isn't a number") }

// Returns each row of the real run, including the one at the end.
pub fn real_trace(traced: Program) -> List<Row> {
  var all = List<Row>(), last = traced.start_row()
  while last.place is not :end {
    last = traced.step(last) else panic("it can't be worked out")
    all.push(last)
  }

  all
}

pub fn sheet_of(text: Str, typed: Str) -> Sheet {
  var sheet = Sheet.new(code(text))
  for each in rows(typed) { sheet.add(each) }
  sheet
}

// Opens an exercise and types the keys, in which a space confirms a cell and h asks for a hint.
pub fn play(edit state: App, exercise: Size, keys: Str) {
  state.open(exercise, Moment.from_seconds(1_799_357_400))  // 2027-01-07, at 21:30 UTC
  for key in keys.chars {
    state.handle(match key {
      ' ' => :confirm
      'h' => :hint
      else => :char(key)
    })
  }
}

pub fn new_app(run_id: Str = "run") -> App { App.new(run_id, Progress {}) }
