// The pseudocode that students trace.

// A cell on a narrow screen has room for a sign and four digits.
pub type Value = Int where -9999 <= it <= 9999

// Where a step is. Lines count from 1, as they do on the screen.
pub type Place = start | line(Size) | end

pub table Operator | symbol: Str {
  plus             | "+"
  minus            | "-"
  times            | "*"
  div              | "div"
  mod              | "mod"
}

pub table Comparison | symbol: Str {
  less               | "<"
  at_most            | "<="
  greater            | ">"
  at_least           | ">="
  equal              | "=="
  unequal            | "!="
}

// A variable is known by its position in `Program.names`.
pub type Operand = number(Value) | variable(Size)

pub data Expression { first: Operand, rest: List<(Operator, Operand)> = [] }
pub data Condition { left: Expression, comparison: Comparison, right: Expression }
pub data Assignment { variable: Size, value: Expression, next: Place }

// An `if` or a `while`. `body_end` is the last line of the block that runs when it's true.
pub data Test {
  is_loop: Bool,
  condition: Condition,
  if_true: Place,
  if_false: Place,
  body_end: Size,
}

pub type Action = assign(Assignment) | test(Test)

// An `else` isn't a step, so it has no Line and no number. The line below it has `follows_else`.
pub data Line { text: Text, depth: Size, follows_else: Bool, action: Action }

pub data Program { names: List<Text>, start_values: List<Value>, lines: List<Line> }

pub fn Program.line(self, number: Size) -> read Line { @lines[number - 1] }
