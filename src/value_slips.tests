import ./helpers { code, row }

// Explains the values that were typed for one line, when a is 7 and b has just gone from 5 to 2.
fn slip_for(line: Str, typed: Str) -> ValueSlip? {
  explain(code("start a = 0, b = 0\n{line}"), row("1: 7 5"), row("1: 7 2"), row("1: {typed}"))
}

test "each slip is named when it gives the typed values" {
  expect slip_for("a = b", "7 7") == :reversed
  expect slip_for("a = b", "2 7") == :swapped
  expect slip_for("a = b", "2 0") == :moved
  expect slip_for("a = a * b", "35 2") == :old_value
  expect slip_for("a = 1 + a * b", "16 2") == :left_to_right
  expect slip_for("a = a div 2", "1 2") == :div_for_mod
  expect slip_for("a = a mod b", "3 2") == :div_for_mod
  expect slip_for("a = a div b", "4 2") == :rounded_up
  expect slip_for("a = b", "9 2") == :added_on
  expect slip_for("a = b", "7 2") == :not_stored
  expect slip_for("if a == b\n  a = 0", "2 2") == :test_assigns
}

test "a slip that gives only some of the typed values isn't named" {
  expect slip_for("a = b", each("6 7", "7 8", "9 3", "3 0")) is none
}

test "a slip isn't named on a line where it can't be made" {
  expect slip_for("a = b + 1", "7 7") is none
  expect slip_for("a = a - b", "6 2") is none
  expect slip_for("a = 8 div b", "5 2") is none
  expect slip_for("if a < b\n  a = 0", "2 2") is none
}

test "of two slips that give the same values, the one listed first is named" {
  expect slip_for("a = b + 2", "7 2") == :old_value
}

test "these are all the rows near the answer that a copy has a slip for" {
  (a, b) = (each(-1..12), each(-1..12))
  is_listed = [(7, 7), (2, 7), (2, 0), (5, 2), (9, 2), (7, 2)].has((a, b))
  expect (a, b) == (2, 2) or (slip_for("a = b", "{a} {b}") is not none) == is_listed
}
