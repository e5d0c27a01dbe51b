// The row that's being typed. Its first cell is the line, and the others are the variables.
import unicode
import ./program { Place, Program, Row, Value, end_row }

pub table Refusal | message: Str {
  no_line         | "Type the number of the line that runs next, or e if the program has ended."
  no_such_line    | "No line has that number. Press Backspace to go on."
  not_a_line      | "This cell holds a line's number, or e for the end. Press Backspace to go on."
  no_digits       | "Type the digits after the minus sign."
  too_many_digits | "A cell holds up to 4 digits. Press Backspace to go on."
  not_whole       | "A cell holds one whole number. Press Backspace to go on."
}

// A phone may type either of these for a hyphen: the minus sign and the en dash.
const other_minus_signs = ['\u{2212}', '\u{2013}']

// The cell that's being typed in. A value's is known by the line that was typed before it, and by
// its variable's position.
pub type Cursor = line_cell | value_cell(line: Size, variable: Size)

pub type Draft {
  line_count: Size,
  line: Text = "",
  pub readonly values: List<Text>,
  // The variables whose text was filled in from the row above, and hasn't been touched since.
  kept: Set<Size> = Set(),
  pub readonly cursor: Cursor = :line_cell,
}

pub fn Draft.new(program: Program) -> Draft {
  Draft { line_count: program.lines.size, values: program.names.map(_ => Text()) }
}

// Returns what the line's cell says, if that's a whole answer.
pub fn Draft.place(self) -> Place? {
  if @line is "e" | "end" { return :end }
  number = try @line.parse_digits(10)
  if 1 <= number <= @line_count { :line(Size(number)) } else { none }
}

// An `e` is spelled out.
pub fn Draft.line_label(self) -> Text { @place()?.label() else @line }

// The first character that can't be part of an answer stays in its cell, which takes no more until
// that's erased. Dropping it would turn 25.4 into 254.
pub fn Draft.type_char(edit self, char: Char) {
  if unicode.is_printable(char) and @fault() is none {
    @append(if other_minus_signs.has(char) { '-' } else { char })
  }

  if @fault() is some(refusal) { fail refusal }
}

fn Draft.append(edit self, char: Char) {
  :value_cell(_, variable) = @cursor else return @line.push_char(char)
  edit text = @values[variable]
  if @kept.swap_remove(variable) { text.clear() }

  // A leading zero means nothing, and mustn't use up one of the cell's digits.
  if char.is_digit() and text is "0" | "-0" { _ = text.pop() }
  text.push_char(char)
}

// Returns why the cursor's cell can't become an answer, whatever is added to it.
fn Draft.fault(self) -> Refusal? {
  :value_cell(_, variable) = @cursor else {
    if @place() is not none or "end".starts_with(@line) { return none }
    return if is_all_digits(@line) { :no_such_line } else { :not_a_line }
  }

  digits = @values[variable].trim_prefix("-")
  if not is_all_digits(digits) { return :not_whole }
  if not digits.is_empty() and read_value(digits) is none { :too_many_digits } else { none }
}

fn is_all_digits(text: Str) -> Bool { text.chars.all(char => char.is_digit()) }

fn read_value(text: Str) -> Value? { Value.of(try text.to_int()) }

// Deletes one character, or goes back from a cell that has none.
pub fn Draft.erase(edit self) {
  :value_cell(_, variable) = @cursor else {
    _ = @line.pop()
    return
  }

  @kept.swap_remove(variable)
  if @values[variable].pop() is none { @go_back() }
}

pub fn Draft.go_back(edit self) {
  :value_cell(line, variable) = @cursor else return
  @cursor = if variable == 0 { :line_cell } else { :value_cell(line, variable - 1) }
}

// Accepts the cursor's cell and moves on. Returns the row if that was its last cell. A variable
// that's left empty keeps its value from `above`.
pub fn Draft.confirm(edit self, above: Row) -> Row? {
  if @fault() is some(refusal) { fail refusal }
  place = @place() else fail Refusal.no_line
  :line(line) = place else return end_row()

  :value_cell(_, variable) = @cursor else {
    @cursor = :value_cell(line, 0)
    return none
  }

  if @values[variable].is_empty() {
    @values[variable] = "{above.values[variable]}"
    @kept.add(variable)
  }

  if read_value(@values[variable]) is none { fail Refusal.no_digits }
  if variable + 1 < @values.size {
    @cursor = :value_cell(line, variable + 1)
    return none
  }

  Row { place, values: @values.map(text => read_value(text) else panic("each cell was confirmed")) }
}
