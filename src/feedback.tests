import ./helpers { sheet_of }

const copying = "start a = 3, b = 8\na = b\nb = 16 div a"
const counting = "start i = 0\nwhile i != 1\n  i = i + 1"

fn told(text: Str, typed: Str) -> Text {
  sheet = sheet_of(text, typed)
  on_row(sheet, sheet.rows.size - 1).join(" ")
}

test "a right row, and a carried one" {
  expect told(copying, "1: 8 8") == "✓ Right."
  expect told(copying, "1: 4 8; 2: 4 4").starts_with("~ Carried forward.")
  expect told(copying, "1: 0 8; 2: 0 4").contains("divides by 0")
}

test "a wrong value is corrected, with its slip if it has one" {
  expect told(copying, "1: 3 3")
    == "✗ Reversed assignment? The name left of = is the one that changes. The row above gives a=8, b=8. Carry on from your own row."
  expect told(copying, "1: 4 8")
    == "✗ That isn't what it gives. The row above gives a=8. Carry on from your own row."
}

test "a correction follows from the student's own row" {
  expect told(copying, "1: 4 8; 2: 4 5").contains("gives b=4.")
}

test "a wrong line is corrected, with its slip if it has one" {
  expect told(counting, "1: 0; 2: 1; 1: 1; 2: 2")
    == "✗ Extra loop pass? A false test ends the loop. The program had ended. Carry on from your own row."
  expect told(copying, "end") == "✗ That isn't what comes next. Line 1 was next."
}

test "trying a later line doesn't give away its values" {
  expect told(copying, "2: 3 77")
    == "✗ That isn't what comes next. Line 1 was next. ✗ The values don't follow. Carry on from your own row."
}

test "a student in an endless loop is told how to leave, once the real run is over" {
  expect not told(counting, "1: 0; 2: 2; 1: 2").contains("type e")
  expect told(counting, "1: 0; 2: 2; 1: 2; 2: 3").contains("type e")
}
