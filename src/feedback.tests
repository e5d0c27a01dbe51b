import ./helpers { Move, code, programs, real_trace, sheet_after, sheet_of }
import ./line_slips { LineSlip }

const copying = "start a = 3, b = 8\na = b\nb = 16 div a"
const counting = "start i = 0\nwhile i != 1\n  i = i + 1"

fn told(text: Str, typed: Str) -> Text {
  sheet = sheet_of(text, typed)
  on_row(sheet, sheet.rows.size - 1).paragraphs.join(" ")
}

test "a right row, and a carried one" {
  expect told(copying, "1: 8 8") == "✓ Right."
  expect told(copying, "1: 4 8; 2: 4 4").starts_with("~ Carried forward.")
  expect told(copying, "1: 0 8; 2: 0 4").contains("divides by 0")
}

test "a wrong value is corrected, with its slip if it has one" {
  expect told(copying, "1: 3 3")
    == "✗ Reversed assignment? The name left of = is the one that changes. The row above gives a=8, b=8. Carry on from your own row."
  expect told(copying, "1: 4 8")
    == "✗ That isn't what it gives. The row above gives a=8. Carry on from your own row."
}

test "a correction follows from the student's own row" {
  expect told(copying, "1: 4 8; 2: 4 5").contains("gives b=4.")
}

test "a wrong line is corrected, with its slip if it has one" {
  expect told(counting, "1: 0; 2: 1; 1: 1; 2: 2")
    == "✗ Extra loop pass? A false test ends the loop. The program had ended. Carry on from your own row."
  expect told(copying, "end") == "✗ That isn't what comes next. Line 1 was next."
}

test "trying a later line doesn't give away its values" {
  expect told(copying, "2: 3 77")
    == "✗ That isn't what comes next. Line 1 was next. ✗ The values don't follow. Carry on from your own row."
}

test "a student in an endless loop is told how to leave, once the real run is over" {
  expect not told(counting, "1: 0; 2: 2; 1: 2").contains("type e")
  expect told(counting, "1: 0; 2: 2; 1: 2; 2: 3").contains("type e")
}

const adding = "start a = 3, b = 8\na = a + b\nb = b * -2 - a\na = -4"

test "a sum has the student's own numbers, and only its answer goes without brackets" {
  expect told(adding, "1: -5 8; 2: -5 1")
    == "✗ That isn't what it gives. 8 * (-2) - (-5) is -11. The row above gives b=-11. Carry on from your own row."
}

test "a sum is from the row as typed, as its correction is, though the line is carried forward" {
  expect told(adding, "2: 3 -19; 3: -4 -19").starts_with("~ Carried")
  expect told(counting, "1: 0; 2: 5; 1: 5; 2: 9").contains(" 5 + 1 is 6. The row above gives i=6.")
  expect told(adding, "2: 3 -19; 1: 77 -19")
    .contains(" 3 + (-19) is -16. The row above gives a=-16.")
}

test "there's no sum for a lone number, a variable that's left alone, a test or a wrong line" {
  expect told(adding, "1: 11 8; 2: 11 -27; 3: 4 -27")
    == "✗ That isn't what it gives. The row above gives a=-4. Carry on from your own row."
  expect told(adding, "1: 11 9")
    == "✗ That isn't what it gives. The row above gives b=8. Carry on from your own row."
  expect told(counting, "1: 7")
    == "✗ That isn't what it gives. The row above gives i=0. Carry on from your own row."
  expect told(adding, "2: 3 77")
    == "✗ That isn't what comes next. Line 1 was next. ✗ The values don't follow. Carry on from your own row."
}

// Puts the numbers into a line's own text, as a student would by hand.
fn by_hand(names: [Text], above: [Int], right_side: Str) -> Text {
  right_side.words()
    .map(word => {
      number = names.find(word).map(variable => above[variable]) else word.to_int()
      value = number else return Text(word)
      if value < 0 { "({value})" } else { "{value}" }
    })
    .join(" ")
}

test "each row has just the sum that the screen's code and the row above it call for" (
  moves: List<Move>,
) {
  for traced in programs {
    sheet = sheet_after(traced, moves)
    names = sheet.program.names
    for at, row in sheet.rows {
      :line(number) = row.typed.place else panic("the table hasn't ended")
      paragraphs = on_row(sheet, at).paragraphs
      sums = paragraphs
        .filter(text => text.starts_with("(") or text[0].is_digit())
        .filter(text => text != LineSlip.equal_misread.lesson)
      (name, right_side) = sheet.program.line(number).text.cut_text(" = ")
      if row.marks.line != :fresh
          and names.find(name) is some(variable)
          and row.marks.values[variable] == :fresh
          and right_side is some(sum)
          and sum.contains(" ") {
        just_above = sheet.rows.get(at - 1)?.typed.values else sheet.program.start_values
        above = if row.is_retake { row.above.values } else { just_above }
        filled = by_hand(names, above.map(value => Int(value)), sum)
        due = code("start x = 0\nx = {filled.replace("(", "").replace(")", "")}")
        answer = real_trace(due)[0].values[0]
        expect sums == ["{filled} is {answer}."]

        next = paragraphs[(paragraphs.find(sums[0]) else panic("it's one of them")) + 1]
        expect next.starts_with(
          if row.is_retake { "This step gives " } else { "The row above gives " }
        )
        expect next.contains(" {name}={answer},") or next.ends_with(" {name}={answer}.")
      } else {
        expect sums.is_empty()
      }
    }
  }
}
