import ./helpers { code, real_trace, row, rows }

fn result_of(expression: Str) -> Value? {
  traced = code("start a = 7, b = 2\na = {expression}")
  traced.value_after(traced.start_row(), :line(1), 0)
}

test "multiplying and dividing come first, and equals go from left to right" {
  expect result_of("1 + a * b") == 15
  expect result_of("a - b * 3 + 1") == 2
  expect result_of("a - b - 1") == 4
  expect result_of("a div b * b") == 6
  expect result_of("1 + a mod b") == 2
}

test "div rounds down, and mod has the divisor's sign" {
  expect result_of("-7 div b") == -4 and result_of("-7 mod b") == 1
  expect result_of("a div -2") == -4 and result_of("a mod -2") == -1
}

test "there's no result for a division by zero, or one that a cell can't hold" {
  expect result_of(each("a div 0", "a mod 0", "9999 + 1", "-9999 - 1")) is none
  expect result_of("9999 * 9999 * 9999 * 9999 * 9999") is none
  expect result_of("9999 * a div a") == 9999
}

test "each comparison, below, at and above its limit" {
  (symbol, expected) = each(
    ("<", [true, false, false]),
    ("<=", [true, true, false]),
    (">", [false, false, true]),
    (">=", [false, true, true]),
    ("==", [false, true, false]),
    ("!=", [true, false, true]),
  )
  traced = code("start a = 0\nif a {symbol} 2\n  a = 0")
  expect [1, 2, 3].map(a => traced.next_place(row("1: {a}")) == :line(2)) == expected
}

test "every test of a loop is a step, including the one that fails" {
  traced = code("start n = 2, sum = 0\nwhile n > 0\n  sum = sum + n\n  n = n - 1")
  expect real_trace(traced) == rows("1: 2 0; 2: 2 2; 3: 1 2; 1: 1 2; 2: 1 3; 3: 0 3; 1: 0 3; end")
}

test "the end is followed only by the end" {
  traced = code("start a = 1\na = 2")
  expect traced.step(end_row()) == end_row()
  expect traced.value_after(end_row(), :line(1), 0) is none
}
