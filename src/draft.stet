// The row that's being typed. Its first cell is the line, and the others are the variables.
import ./program { Place, Program, Row, Value, end_row }

pub table Refusal | message: Str {
  no_line         | "Type the number of the line that runs next, or e if the program has ended."
  no_such_line    | "No line has that number."
  no_digits       | "Type the digits after the minus sign."
  too_many_digits | "A cell holds up to 4 digits."
  not_whole       | "A cell holds one whole number. Press Backspace to go on."
}

// These come in a decimal, a fraction or a sum. One stays in its cell until it's erased, since
// dropping it would turn 25.4 into 254.
const stray_signs = ['.', ',', '/', '+', '*', '%', '=']

pub type Draft {
  pub readonly place: Place? = none,
  pub readonly values: List<Text>,
  // The variable that has the cursor, or none if the line has it.
  pub readonly cursor: Size? = none,
}

pub fn Draft.new(program: Program) -> Draft { Draft { values: program.names.map(_ => Text()) } }

// Returns the line and the variable that the cursor is at, or none if it's in the line's cell.
pub fn Draft.value_cell(self) -> (Size, Size)? {
  variable = try @cursor
  some(:line(line)) = @place else panic("the cursor only leaves a cell that has a line")
  (line, variable)
}

// Keys that mean nothing in the cursor's cell are ignored.
pub fn Draft.type_char(edit self, program: Program, char: Char) {
  variable = @cursor else return @choose_line(program, char)
  edit text = @values[variable]
  if stray_signs.has(char) and not has_stray_sign(text) { text.push_char(char) }
  if has_stray_sign(text) { fail Refusal.not_whole }

  if char == '-' {
    text = if text.strip_prefix("-") is some(digits) { Text(digits) } else { "-{text}" }
  } else if char.is_digit() {
    value = read_value("{text}{char}") else fail Refusal.too_many_digits
    text = if value == 0 and text.starts_with("-") { "-0" } else { "{value}" }
  }
}

fn Draft.choose_line(edit self, program: Program, char: Char) {
  if char == 'e' { @place = :end }
  number = char.to_digit(10) else return
  if not 1 <= number <= program.lines.size { fail Refusal.no_such_line }
  @place = :line(Size(number))
}

fn has_stray_sign(text: Str) -> Bool { text.chars.any(char => stray_signs.has(char)) }

fn read_value(text: Str) -> Value? { Value.of(try text.to_int()) }

// Deletes one character, or goes back from a cell that has none.
pub fn Draft.erase(edit self) {
  variable = @cursor else {
    @place = none
    return
  }

  if @values[variable].pop() is none { @go_back() }
}

pub fn Draft.go_back(edit self) {
  if @cursor is some(variable) { @cursor = Size.of(variable - 1) }
}

// Accepts the cursor's cell and moves on. Returns the row if that was its last cell. A variable
// that's left empty keeps its value from `above`.
pub fn Draft.confirm(edit self, above: Row) -> Row? {
  place = @place else fail Refusal.no_line
  if place is :end { return end_row() }

  variable = @cursor else {
    @cursor = 0
    return none
  }

  if @values[variable].is_empty() { @values[variable] = "{above.values[variable]}" }
  if has_stray_sign(@values[variable]) { fail Refusal.not_whole }
  if read_value(@values[variable]) is none { fail Refusal.no_digits }
  if variable + 1 < @values.size {
    @cursor = variable + 1
    return none
  }

  Row { place, values: @values.map(text => read_value(text) else panic("each cell was confirmed")) }
}
