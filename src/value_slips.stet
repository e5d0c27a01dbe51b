// Misconceptions about what a line does to the variables. Each is a wrong way to run the line.
import ./program { Assignment, Expression, Operator, Program, Row, Test, Value }

// If two slips give the same values, the one that's listed first is named.
pub table ValueSlip | title: Str                | lesson: Str {
  reversed          | "Reversed assignment"     | "The name left of = is the one that changes."
  swapped           | "Swap instead of copy"    | "Only the name left of = changes."
  moved             | "Move instead of copy"    | "Copying a value doesn't empty it."
  old_value         | "Old value used"          | "Use the newest values, in the row above."
  left_to_right     | "Left to right"           | "*, div and mod come before + and -."
  div_for_mod       | "Div and mod mixed up"    | "div is how many fit, mod is what's left."
  rounded_up        | "Division rounded up"     | "div rounds down, even below 0."
  added_on          | "Added to the old value"  | "= replaces the old value."
  not_stored        | "Result not stored"       | "= gives the name a new value."
  test_assigns      | "Test used as assignment" | "A test only compares."
}

// Returns the first slip that gives every value in `typed`. `above` is the row above it, and
// `earlier` is the one above that.
pub fn explain(program: Program, earlier: Row, above: Row, typed: Row) -> ValueSlip? {
  claim if result is some(slip) {
    typed.place is :line(number) and slip.apply(program, earlier, above, number) == typed.values
  }

  :line(number) = typed.place else return none
  for slip in ValueSlip.all {
    if slip.apply(program, earlier, above, number) == typed.values { return slip }
  }

  none
}

// Returns the values that a student with this slip gets from a line, or none if it can't be made
// on that line.
pub fn ValueSlip.apply(
  self,
  program: Program,
  earlier: Row,
  above: Row,
  line: Size,
) -> List<Value>? {
  match program.line(line).action {
    :assign(assignment) => @misassign(assignment, earlier.values, above.values)
    :test(test) => if self == :test_assigns { assign_by_test(test, above.values) } else { none }
  }
}

fn ValueSlip.misassign(
  self,
  assignment: Assignment,
  earlier: [Value],
  values: [Value],
) -> List<Value>? {
  target = assignment.variable
  expression = assignment.value
  match self {
    :reversed => stored(values, try lone_variable(expression), values[target])
    :swapped => copied(values, try lone_variable(expression), target, left_behind: values[target])
    :moved => copied(values, try lone_variable(expression), target, left_behind: 0)
    :old_value => stored(values, target, try expression.evaluate(earlier))
    :left_to_right => stored(values, target, try in_written_order(expression, values))
    :div_for_mod => stored(values, target, try expression.evaluate_by(values, mixing_up_div))
    :rounded_up => stored(values, target, try expression.evaluate_by(values, rounding_up))
    :added_on =>
      stored(values, target, try (try expression.evaluate(values)).checked_add(values[target]))
    :not_stored => copy values
    :test_assigns => none
  }
}

// Reads `if a == b` as `a = b`.
fn assign_by_test(test: Test, values: [Value]) -> List<Value>? {
  if test.condition.comparison != :equal { return none }
  stored(values, try lone_variable(test.condition.left), try test.condition.right.evaluate(values))
}

fn lone_variable(expression: Expression) -> Size? {
  if expression.rest.is_empty() and expression.first is :variable(variable) {
    variable
  } else {
    none
  }
}

fn stored(values: [Value], variable: Size, number: Int) -> List<Value>? {
  var changed = copy values
  changed[variable] = try Value.of(number)
  changed
}

fn copied(values: [Value], source: Size, target: Size, left_behind: Value) -> List<Value>? {
  stored(try stored(values, target, values[source]), source, left_behind)
}

fn in_written_order(expression: Expression, values: [Value]) -> Int? {
  var total: Int = expression.first.value(values)
  for (operator, operand) in expression.rest {
    total = try operator.apply(total, operand.value(values))
  }

  total
}

fn mixing_up_div(operator: Operator, left: Int, right: Int) -> Int? {
  match operator {
    :div => Operator.mod.apply(left, right)
    :mod => Operator.div.apply(left, right)
    else => operator.apply(left, right)
  }
}

fn rounding_up(operator: Operator, left: Int, right: Int) -> Int? {
  exact = try operator.apply(left, right)
  if operator == :div and Operator.mod.apply(left, right) != 0 {
    exact.checked_add(1)
  } else {
    exact
  }
}
