// The pseudocode that students trace, and how it runs.

// A cell on a narrow screen has room for a sign and four digits.
pub type Value = Int where -9999 <= it <= 9999

// Where a step is. Lines count from 1, as they do on the screen.
pub type Place = start | line(Size) | end

// Saved reports have these words, and an early end is read from them, so they mustn't change.
pub fn Place.label(self) -> Text {
  match self {
    :start => "start"
    :line(number) => "{number}"
    :end => "end"
  }
}

pub table Operator | symbol: Str {
  plus             | "+"
  minus            | "-"
  times            | "*"
  div              | "div"
  mod              | "mod"
}

pub table Comparison | symbol: Str {
  less               | "<"
  at_most            | "<="
  greater            | ">"
  at_least           | ">="
  equal              | "=="
  unequal            | "!="
}

// A variable is known by its position in `Program.names`.
pub type Operand = number(Value) | variable(Size)

pub data Expression { first: Operand, rest: List<(Operator, Operand)> = [] }
pub data Condition { left: Expression, comparison: Comparison, right: Expression }
pub data Assignment { variable: Size, value: Expression, next: Place }

// An `if` or a `while`. `body_end` is the last line of the block that runs when it's true.
pub data Test {
  is_loop: Bool,
  condition: Condition,
  if_true: Place,
  if_false: Place,
  body_end: Size,
}

pub type Action = assign(Assignment) | test(Test)

// An `else` isn't a step, so it has no Line and no number. The line below it has `follows_else`.
pub data Line { text: Text, depth: Size, follows_else: Bool, action: Action }

pub data Program { names: List<Text>, start_values: List<Value>, lines: List<Line> }

pub fn Program.line(self, number: Size) -> read Line { @lines[number - 1] }

// A row of a trace table: the line that ran, and the variables afterward. The last row is at `:end`
// and has no values.
pub data Row { place: Place, values: List<Value> }

pub fn end_row() -> Row { Row { place: :end, values: [] } }

pub fn Program.start_row(self) -> Row { Row { place: :start, values: @start_values } }

// A student's wrong numbers can make a line divide by zero, or give more than a cell holds. The
// functions below then return none.

// Returns the place that comes after this row.
pub fn Program.next_place(self, row: Row) -> Place? {
  match row.place {
    :start => :line(1)
    :end => :end
    :line(number) => match @line(number).action {
      :assign(assignment) => assignment.next
      :test(test) => if try test.condition.holds(row.values) { test.if_true } else { test.if_false }
    }
  }
}

// Returns a variable's value once the line at `place` has run on the values in `above`, whether or
// not that's the line that comes next. Nothing runs after the end.
pub fn Program.value_after(self, above: Row, place: Place, variable: Size) -> Value? {
  if above.place is :end { return none }
  :line(number) = place else return none
  if @line(number).action is :assign(assignment) and assignment.variable == variable {
    return Value.of(try assignment.value.evaluate(above.values))
  }

  above.values[variable]
}

// Returns the row that comes after this one.
pub fn Program.step(self, above: Row) -> Row? {
  claim if result is some(row) {
    @next_place(above) == row.place
      and row.values.size == (if row.place is :end { 0 } else { @names.size })
      and every variable, value in row.values { @value_after(above, row.place, variable) == value }
  }

  place = try @next_place(above)
  if place is :end { return end_row() }

  var values = List<Value>()
  for variable in 0..@names.size { values.push(try @value_after(above, place, variable)) }
  Row { place, values }
}

// Whether going on correctly from a row takes no more than this many steps, not counting the end.
pub spec fn Program.ends_within(self, row: Row, steps: Int) -> Bool {
  if @next_place(row) is some(:end) { return true }
  steps > 0 and @step(row) is some(next) and @ends_within(next, steps - 1)
}

pub fn Condition.holds(self, values: [Value]) -> Bool? {
  left = try @left.evaluate(values)
  right = try @right.evaluate(values)
  match @comparison {
    :less => left < right
    :at_most => left <= right
    :greater => left > right
    :at_least => left >= right
    :equal => left == right
    :unequal => left != right
  }
}

pub fn Expression.evaluate(self, values: [Value]) -> Int? { @evaluate_by(values, Operator.apply) }

// `*`, `div` and `mod` come before `+` and `-`, and `apply` does the arithmetic.
pub fn Expression.evaluate_by(
  self,
  values: [Value],
  apply: fn(Operator, Int, Int) -> Int?,
) -> Int? {
  var total = 0, sign = Operator.plus, term: Int = @first.value(values)
  for (operator, operand) in @rest {
    if operator is :plus | :minus {
      total = try apply(sign, total, term)
      sign = operator
      term = operand.value(values)
    } else {
      term = try apply(operator, term, operand.value(values))
    }
  }

  apply(sign, total, term)
}

pub fn Operand.value(self, values: [Value]) -> Value {
  match self {
    :number(value) => value
    :variable(variable) => values[variable]
  }
}

pub fn Operator.apply(self, left: Int, right: Int) -> Int? {
  match self {
    :plus => left.checked_add(right)
    :minus => left.checked_sub(right)
    :times => left.checked_mul(right)
    :div => if left.checked_div(right) is none { none } else { left.floor_div(right) }
    :mod => if right == 0 { none } else { left.floor_mod(right) }
  }
}
