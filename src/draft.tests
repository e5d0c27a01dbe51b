import unicode
import ./helpers { code, row }

// Types the keys, in which a space confirms a cell, < erases and ^ goes back.
fn typed(keys: Str) -> Row? {
  traced = code("start a = 7, b = -2\na = 1\nb = 2")
  var draft = Draft.new(traced)
  for key in keys.chars {
    match key {
      ' ' => if draft.confirm(traced.start_row()) is some(whole) { return whole }
      '<' => draft.erase()
      '^' => draft.go_back()
      else => draft.type_char(key)
    }
  }

  none
}

test "a row is complete once its last cell is confirmed" {
  expect typed("1 12 -9999 ") == row("1: 12 -9999")
  expect typed("1 12 5") is none
}

test "an empty cell keeps the value above it" { expect typed("2   ") == row("2: 7 -2") }

test "the end needs no values" {
  expect typed("e ") == end_row() and typed("1 5^<e ") == end_row()
}

test "a line is only replaced once it's erased" {
  expect typed("e<1<2   ") == row("2: 7 -2")
  expect typed("12") fails :no_such_line
  expect typed(each("e1", "1e", "el", "ends", "-")) fails :not_a_line
}

test "a minus only comes first, and leading zeros are dropped" {
  expect typed(each("1 5-", "1 -5-", "1 --", "1 0-")) fails :not_whole
  expect typed("1 000007 -012 ") == row("1: 7 -12")
  expect typed("1 -0 3 ") == row("1: 0 3")
}

test "typing replaces a kept value, unless Backspace has begun to change it" {
  expect typed("1  ^12  ") == row("1: 12 -2")
  expect typed("1  <<12  ") == row("1: 12 -2")
  expect typed("1  ^1 ^2  ") == row("1: 12 -2")
}

test "erasing goes back through the cells" {
  expect typed("1 12 3<<<5  ") == row("1: 15 -2")
  expect typed("1 <<<2   ") == row("2: 7 -2")
}

test "what can't be an answer is refused, and not marked" {
  expect typed(each(" ", "en ")) fails :no_line
  expect typed(each("0", "3")) fails :no_such_line
  expect typed("1 - ") fails :no_digits
  expect typed(each("1 x", "1 3e", "1 ٣")) fails :not_whole
  expect typed("1 10000") fails :too_many_digits
}

test "any value can be typed" (a: Value, b: Value) {
  expect typed("1 {a} {b} ") == Row { place: :line(1), values: [a, b] }
}

test "two numbers with a sign between them are never run together" (left: Value, right: u8) {
  keys = "1 {left}{each(".", ",", "/", "+", "*", "%", "=")}{right}"
  traced = code("start a = 7\na = 1")
  var draft = Draft.new(traced)
  for key in keys.chars {
    if key == ' ' {
      _ = draft.confirm(traced.start_row())
    } else {
      draft.type_char(key) catch _ {}
    }
  }

  expect draft.confirm(traced.start_row()) fails :not_whole
  draft.erase()
  expect draft.confirm(traced.start_row()) == Row { place: :line(1), values: [left] }
}

// Most drawn keys could be part of some answer, so that a cell gets a long way before it's spoiled.
type Key = digit(u8) | number(Value) | minus(u8) | start_of_end(u8) | other(Char)

fn Key.text(self) -> Text {
  match self {
    :digit(choice) => "{choice % 10}"
    :number(value) => "{value}"
    :minus(choice) => ["-", "−", "–"][choice % 3]
    :start_of_end(choice) => ["e", "en", "end"][choice % 3]
    :other(char) => "{char}"
  }
}

// `kept_value` is one that Enter passed over, and that the student has come back to.
type Cell = line | value | kept_value

// Returns the row that a reader would take this text for, if its other cells are those of `1 7 0`.
fn meaning(cell: Cell, text: Str) -> Row? {
  if cell == :line {
    return match text {
      "1" | "2" => row("{text}: 7 0")
      "e" | "end" => end_row()
      else => none
    }
  }

  if text.is_empty() { return row("1: 7 0") }
  if text.starts_with("+") { return none }
  number = try text.replace("−", "-").replace("–", "-").to_int()
  Row { place: :line(1), values: [try Value.of(number), 0] }
}

// Presses Enter more often than any row needs.
fn entered(take draft: Draft, traced: Program) -> Row? {
  for _ in 0..4 {
    if (draft.confirm(traced.start_row()) catch _ { none }) is some(whole) { return whole }
  }

  none
}

test "whatever is typed in a cell is taken for just that, or refused until it's erased" (
  keys: List<Key>,
) {
  traced = code("start a = 7, b = 0\na = 1\nb = 2")
  for cell in Cell.all {
    var draft = Draft.new(traced)
    if cell != :line {
      draft.type_char('1')
      _ = draft.confirm(traced.start_row())
    }

    if cell == :kept_value {
      _ = draft.confirm(traced.start_row())
      draft.go_back()
    }

    // `sound` is as much of the text as could still become an answer.
    var text = "", sound = ""
    for char in keys.map(key => key.text()).join("").chars {
      draft.type_char(char) catch _ {}
      if unicode.is_printable(char) { text.push_char(char) }
      if ["", "1", "d"].any(rest => meaning(cell, text + rest) is not none) { sound = text }
      expect entered(draft, traced) == meaning(cell, text)

      if sound == text { continue }
      var erased = copy draft
      erased.erase()
      expect entered(erased, traced) == meaning(cell, sound)
    }
  }
}
