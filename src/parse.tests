// Lists where each line can lead, with a test's true side first.
fn links(text: Str) -> List<List<Place>> {
  program("start a = 0\n{text}").lines.map(line => match line.action {
    :assign(assignment) => [assignment.next]
    :test(test) => [test.if_true, test.if_false]
  })
}

test "variables and an expression are read" {
  parsed = program("start a = 3, b = -1\nb = a * 2")
  expect parsed.names == ["a", "b"] and parsed.start_values == [3, -1]
  value = Expression { first: :variable(0), rest: [(:times, :number(2))] }
  expect parsed.line(1).action == :assign(Assignment { variable: 1, value, next: :end })
}

test "a loop's last line leads back to its test" {
  expect links("while a < 3\n  a = 1\n  a = 2\na = 3")
    == [[:line(2), :line(4)], [:line(3)], [:line(1)], [:end]]
}

test "an else has no number, and the first branch jumps over it" {
  expect links("if a < 3\n  a = 1\nelse\n  a = 2\na = 3")
    == [[:line(2), :line(3)], [:line(4)], [:line(4)], [:end]]
}

test "blocks that end together lead to the loop around them" {
  expect links("while a < 3\n  if a < 2\n    a = 1\n  else\n    while a < 1\n      a = 2")
    == [[:line(2), :end], [:line(3), :line(4)], [:line(1)], [:line(5), :line(1)], [:line(4)]]
}

test "an else belongs to the if that it lines up with" {
  expect links("if a < 3\n  if a < 2\n    a = 1\nelse\n  a = 2")
    == [[:line(2), :line(4)], [:line(3), :end], [:end], [:end]]
}

test "mistakes in the code are refused" {
  text = each(
    "",
    "b = 1",
    "a = b",
    "a =",
    "a = 1 +",
    "a = 1 / 2",
    "a = 10000",
    "a == 1",
    "  a = 1",
    "a = 1\n  a = 2",
    "if a < 1",
    "if a\n  a = 1",
    "if a < 1\n   a = 1",
    "else\n  a = 1",
    "while a < 1\n  a = 1\nelse\n  a = 2",
    "if a < 1\n  else\n    a = 1",
  )
  expect links(text) fails Unreadable { .. }
}

test "mistakes in the starting values are refused" {
  heading = each("a = 1", "start a", "start a = x", "start a = 1, a = 2")
  expect program("{heading}\na = 1") fails Unreadable { .. }
}

test "extra spaces between or after words mean nothing" {
  expect program("start  a  =  1 ,  b = 2 \nif  a  <  b \n  a  =  b\nelse  \n  b = a")
    == program("start a = 1, b = 2\nif a < b\n  a = b\nelse\n  b = a")
}

test "the first line that can't be read is given, with what to mend" {
  (text, expected_at, words) = each(
    ("a = 1\nz = 1", 1, `"z" isn't a variable`),
    ("a = 10000", 0, "-9999 to 9999"),
    ("a = 1 / 2", 0, `"/" isn't one of`),
    ("a = a +1", 0, "a space between"),
    ("a=1", 0, "spaces between words"),
    ("if a = 1\n  a = 2", 0, "a test needs"),
    ("a = z\n   a = 1", 0, `"z"`),
    ("a = 1\n  a = 2", 1, "too far"),
    ("if a < 1\n    a = 2", 1, "too far"),
    ("if a < 1\n a = 2", 1, "two spaces"),
    ("if a < 1\n  if a < 1\n\ta = 2", 2, "no tabs"),
    ("if a < 1\n  a = 2\n\ta = 3", 2, "no tabs"),
    ("if a < 1\na = 2", 0, "a line below it"),
    ("if a < 1\n  a = 2\nelse", 2, "a line below it"),
    ("if a < 1\n  a = 2\nelse\n  a = 3\nelse\n  a = 4", 4, "has no if"),
  )
  expect code(text.lines(), ["a"]) fails UnreadableLine { at, reason }
    and at == expected_at
    and reason.contains(words)
}
