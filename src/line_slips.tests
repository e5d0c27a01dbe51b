import ./helpers { code, row }

const counting = "start i = 0\nwhile i < 2\n  i = i + 1\n  i = i + 0\ni = 9"
const choosing = "start a = 0\nif a < 5\n  a = 1\n  a = 2\nelse\n  a = 3\na = 4"

// Names the slip for each wrong place that could be typed after a row.
fn slips_after(text: Str, above: Str) -> Text {
  traced = code(text)
  var found = List<Text>()
  for number in 1..=traced.lines.size + 1 {
    place: Place = if number > traced.lines.size { :end } else { :line(number) }
    if traced.next_place(row(above)) == place { continue }
    slip = explain(traced, row(above), place) else continue
    found.push("{if place is :end { "end" } else { "{number}" }} {slip.name}")
  }

  found.join(", ")
}

test "after a loop's test" {
  expect slips_after(counting, "1: 2") == "2 extra_pass"
  expect slips_after(counting, "1: 1") == "4 missed_pass"
}

test "at the end of a pass, with more to come" {
  expect slips_after(counting, "3: 1") == "2 test_skipped, 4 no_loop_back"
}

test "at the end of the last pass" {
  expect slips_after(counting, "3: 2") == "2 extra_pass, 4 test_skipped"
}

test "a loop is only left mid-pass once its test has turned false" {
  expect slips_after(counting, "2: 2") == "4 left_mid_pass"
  expect slips_after(counting, "2: 1") == ""
}

test "the first test can be left out too" {
  traced = code(counting)
  expect explain(traced, traced.start_row(), :line(2)) == :test_skipped
  expect explain(traced, traced.start_row(), :line(4)) is none
}

test "after an if's test" {
  expect slips_after(choosing, "1: 4") == "4 wrong_branch"
  expect slips_after(choosing, "1: 6") == "2 wrong_branch"
  expect slips_after(choosing, "1: 5") == "2 equal_misread"
  expect slips_after("start a = 0\nif a == 5\n  a = 1", "1: 5") == "end wrong_branch"
}

test "only the last line of an if's block can run on into the else, or go back" {
  expect slips_after(choosing, "3: 2") == "1 if_repeated, 4 both_branches"
  expect slips_after(choosing, each("2: 1", "4: 3", "5: 4")) == ""
}

test "a loop at the end of an if's block has to finish first" {
  nested = "start a = 0\nif a < 5\n  while a < 3\n    a = a + 1\nelse\n  a = 9"
  expect slips_after(nested, "3: 1") == "3 test_skipped, end no_loop_back"
}

test "no slip is named after a test that has no answer" {
  expect slips_after("start a = 0\nwhile 4 div a > 1\n  a = 1", "1: 0") == ""
}
