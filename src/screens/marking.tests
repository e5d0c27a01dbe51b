// The marks that a student sees, and that the tutor is told of.
import ../helpers { Move, choose, drawn_title, keys_for, row_for }
import ./phone {
  backspace, left, marked_lines, message_after, phone_after, screen_after, summary_after,
  table_after, withheld,
}

// What a student might press next.
type Press = hint | confirm | row(Move)

test "each cell shows its mark" {
  expect screen_after(choose("Copy a value") + "1 7  2  5 3 1").contains("""
        line      a      b
       start      3      8
      1    1✓     7✗     8✓
      2    2✓     7~     5✓
      3    3      1_     .
      4    .      .      .
    """)
}

test "the result counts only the fresh mistakes" {
  expect screen_after(choose("Copy a value") + "1 7  2  5 3 12  e ")
    .contains("Done: 1 mistake, 2 carried")
}

test "a row's feedback stays while the next is typed" {
  expect screen_after(choose("Copy a value") + "1 3 3 2 3").contains("✗ Reversed assignment?")
}

test "a row may have a slip in its line and another in its values" {
  keys = choose("Countdown") + "2 5 0 "
  expect table_after(keys) == "2✗ 5✗ 0✓"
  expect message_after(keys) == """
    ✗ Test left out?
    Every test is a step of its own.
    Line 1 was next.
    ✗ Added to the old value?
    Carry on from your own row.
    """
  expect summary_after(keys).ends_with("""
        Step 1: line 2, not 1
        Step 1: n 5, not 2
          Test left out?
          Added to the old value?

    """)
}

test "a student may rejoin the real run without taking the step again" {
  keys = choose("Copy a value") + "1 8 8 " + "3 16 8 " + "3 13 5 " + "e "
  expect table_after(keys) == "1✓ 8✓ 8✓, 3✗ 16~ 8~, 3✓ 13✓ 5✓, end✓"
  expect screen_after(keys).contains("Done: 1 mistake,")
}

test "a student may put a wrong line's values right, and carry on from it" {
  keys = choose("Countdown") + "2 4 0 " + "1 2 0 " + "2 1 0 "
  expect table_after(keys) == "2✗ 4✗ 0✓, 1~ 2✓ 0✓, 2~ 1~ 0✓"
}

test "on a wrong line, only a value that was marked wrong may change, and only to what was due" {
  expect table_after(choose("Countdown") + "2 4 0 " + "1 1 0 ") == "2✗ 4✗ 0✓, 1✓ 1✗ 0✓"
  expect table_after(choose("Countdown") + "2 3 0 " + "1 2 0 ") == "2✗ 3✓ 0✓, 1✓ 2✗ 0✓"
}

test "a value that's carried forward costs nothing beside a mistyped line" {
  keys =
    choose("Buying mangoes") + "1 3 75 200 " + "3 3 75 125 " + "3 4 75 125 " + "4 4 90 125 " + "e "
  expect table_after(keys) == "1✓ 3✓ 75✗ 200✓, 3✗ 3✓ 75~ 125~, 3✓ 4✓ 75~ 125~, 4✓ 4✓ 90✓ 125~, end✓"
  expect summary_after(keys).contains("Fresh mistakes: 2\n")
}

test "a value that doesn't follow is still charged beside a mistyped line" {
  keys = choose("Buying mangoes") + "1 3 75 200 " + "3 3 75 120 "
  expect table_after(keys).ends_with("3✗ 3✓ 75~ 120✗")
  expect summary_after(keys).contains("Step 2: cash 120, not 200")
}

test "beside a mistyped line, a cell that the due line leaves with no answer frees no value" {
  keys =
    choose("Buying mangoes") + "1 3 70 200 " + "2 3 70 130 " + "3 500 70 130 " + "3 500 9999 130 "
  expect table_after(keys).ends_with("3✓ 500✗ 70✓ 130✓, 3✗ 500~ 9999✗ 130✓")
  expect summary_after(keys).contains("Step 4: line 3, not 4\n    Step 4: cost 9999, not 70\n")
}

test "a carried value beside a mistyped line isn't taken for a slip" {
  keys = choose("Countdown") + "1 3 0 " + "2 4 0 " + "2 4 0 "
  expect table_after(keys) == "1✓ 3✓ 0✓, 2✓ 4✗ 0✓, 2✗ 4~ 0✓"
  text = summary_after(keys)
  expect text.contains("Fresh mistakes: 2\n")
  expect text.count("?") == 1 and text.contains("Test left out?")
}

test "the summary counts the marks and the hints that were on the screen" (
  choice: u8,
  presses: List<Press>,
) {
  var phone = phone_after(choose(drawn_title(choice)), (200, 80)), hints = Set<(Int, Text)>()
  for press in [Press.hint] + presses.first_items(30) {
    phone.press(match press {
      :hint => "h"
      :confirm => "\r"

      // This leaves the row unmarked, with the cursor in its last cell, so that hints may follow.
      :row(move) => {
        typed = row_for(phone.app.current().sheet, move) else continue
        backspace.repeat(20) + keys_for(typed).trim_end()
      }
    })

    if phone.screen.lines().first_where(line => line.starts_with("Hint: ")) is some(hint)
        and not hint.starts_with(withheld) {
      hints.add((marked_lines(phone.screen).size, hint))
    }
  }

  marks = marked_lines(phone.screen).join("")
  expect phone.summary().contains("""
      Right cells: {marks.count("✓")}
      Carried forward: {marks.count("~")}
      Hints: {hints.size}
      Fresh mistakes: {marks.count("✗")}

    """)
}
