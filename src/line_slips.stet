// Misconceptions about which line runs next. Each is a wrong way to leave the line above.
import ./program { Condition, Place, Program, Row, Test, Value }

// If two slips lead to the same line, the one that's listed first is named.
pub table LineSlip | title: Str             | lesson: Str {
  test_skipped     | "Test left out"        | "Every test is a step of its own."
  extra_pass       | "Extra loop pass"      | "A false test ends the loop."
  missed_pass      | "Loop left too soon"   | "A true test starts another pass."
  no_loop_back     | "Loop used like an if" | "Each pass goes back to the while."
  left_mid_pass    | "Loop left mid-pass"   | "A pass always runs to its end."
  equal_misread    | "Equal sides misread"  | "2 < 2 is false, but 2 <= 2 is true."
  wrong_branch     | "Wrong branch"         | "An if's block runs just when it's true."
  both_branches    | "Both branches run"    | "The else is skipped after a true if."
  if_repeated      | "If used like a loop"  | "An if never goes back."
}

// Returns the first slip that leads from the row above to the typed place.
pub fn explain(program: Program, above: Row, typed: Place) -> LineSlip? {
  claim if result is some(slip) { slip.apply(program, above) == typed }

  for slip in LineSlip.all {
    if slip.apply(program, above) == typed { return slip }
  }

  none
}

// Returns where a student with this slip goes after a row, or none if it can't be made there.
pub fn LineSlip.apply(self, program: Program, above: Row) -> Place? {
  due = try program.next_place(above)
  if self == :test_skipped {
    _ = try test_at(program, due)
    return program.next_place(Row { place: due, values: above.values })
  }

  :line(line) = above.place else return none
  if test_at(program, above.place) is some(test) {
    @misread(test, above.values)
  } else {
    @misstep(program, line, due, above.values)
  }
}

// Takes the wrong side of a test.
fn LineSlip.misread(self, test: Test, values: [Value]) -> Place? {
  is_true = try test.condition.holds(values)
  applies = match self {
    :extra_pass => test.is_loop and not is_true
    :missed_pass => test.is_loop and is_true
    :equal_misread => not test.is_loop and is_on_boundary(test.condition, values)
    :wrong_branch => not test.is_loop
    :test_skipped | :no_loop_back | :left_mid_pass | :both_branches | :if_repeated => false
  }

  if not applies { return none }
  if is_true { test.if_false } else { test.if_true }
}

fn is_on_boundary(condition: Condition, values: [Value]) -> Bool {
  condition.comparison is :less | :at_most | :greater | :at_least
    and condition.left.evaluate(values) == condition.right.evaluate(values)
}

// Goes wrong after the assignment on `line`, from which the program really goes to `due`.
fn LineSlip.misstep(self, program: Program, line: Size, due: Place, values: [Value]) -> Place? {
  match self {
    :extra_pass => {
      repeated = try loop_returned_to(program, line, due)
      if repeated.condition.holds(values) == false { repeated.if_true } else { none }
    }
    :no_loop_back => loop_returned_to(program, line, due)?.if_false
    :left_mid_pass => {
      (_, around) = try innermost(
        program,
        line,
        (_, test) => test.is_loop and test.condition.holds(values) == false,
      )
      around.if_false
    }
    :both_branches => {
      below: Place = :line(line + 1)
      _ = try innermost(
        program,
        line,
        (at, test) => is_leaving_if(at, test, line, due) and test.if_false == below,
      )
      if program.line(line + 1).follows_else { below } else { none }
    }
    :if_repeated => {
      (opener, _) = try innermost(program, line, (at, test) => is_leaving_if(at, test, line, due))
      :line(opener)
    }
    :test_skipped | :missed_pass | :equal_misread | :wrong_branch => none
  }
}

fn test_at(program: Program, place: Place) -> Test? {
  if place is :line(number) and program.line(number).action is :test(test) { test } else { none }
}

// Only the end of a loop's pass leads up the page.
fn loop_returned_to(program: Program, line: Size, due: Place) -> Test? {
  if due is :line(number) and number < line { test_at(program, due) } else { none }
}

// Whether going from `line` to `due` finishes the block of an `if` that's on line `at`.
fn is_leaving_if(at: Size, test: Test, line: Size, due: Place) -> Bool {
  stays_inside = due is :line(number) and at < number <= test.body_end
  not test.is_loop and test.body_end == line and not stays_inside
}

// Of the tests whose blocks hold `line`, returns the nearest that's wanted, with its line's number.
fn innermost(program: Program, line: Size, is_wanted: fn(Size, Test) -> Bool) -> (Size, Test)? {
  for at in reverse 1..line {
    test = test_at(program, :line(at)) else continue
    if line <= test.body_end and is_wanted(at, test) { return (at, test) }
  }

  none
}
