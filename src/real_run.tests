import ./helpers

fn steps_of(text: Str) -> Size { count_steps(helpers.code(text)) }

test "a run may take 50 steps, but not 51" {
  expect steps_of("start n = 24\nwhile n > 0\n  n = n - 1") == 49
  expect steps_of("start n = 24\nwhile n > 0\n  n = n - 1\nn = 1") == 50
  expect steps_of("start n = 25\nwhile n > 0\n  n = n - 1") fails :too_long
}

test "a division by zero is found in a sum, and on either side of a test" {
  expect steps_of("start n = 1\nn = 0\nn = 5 div n") fails :divides_by_zero("n = 5 div n")
  expect steps_of("start n = 0\nif 5 mod n > 1\n  n = 1") fails :divides_by_zero("if 5 mod n > 1")
  expect steps_of("start n = 0\nif 1 < 5 div n\n  n = 1") fails :divides_by_zero("if 1 < 5 div n")
}

test "a line that never runs does no harm" {
  expect steps_of("start n = 0\nif n != 0\n  n = 5 div n") == 1
}

test "what's stored has to fit a cell, and the working has to fit 64 bits" {
  expect steps_of("start n = -9999\nn = n - 1") fails :too_big("n = n - 1")
  expect steps_of("start n = 9999\nn = n * n div n") == 1
  expect steps_of("start n = 9999\nif n * n * n * n * n > 0\n  n = 1") fails :too_big(_)
}
