// Asking for a hint, when one is withheld, and which are counted.
import ../helpers { choose }
import ./phone {
  backspace, down, left, phone_after, screen_after, shows, summary_after, table_after, unwrapped,
  up, withheld,
}

fn is_hint_withheld(keys: Str) -> Bool { shows(keys, withheld) }

test "h gives a nudge and then the cell's answer, and starts again in the next cell" {
  expect screen_after(choose("Copy a value") + "1 h").contains("Hint: Work out b")
  expect screen_after(choose("Copy a value") + "1 h?").contains("Hint: It becomes 8.")
  expect screen_after(choose("Copy a value") + "1 hh8  h").contains("Hint: Go down a line.")
}

test "a nudge offers the answer, unless there's no more to tell" {
  expect screen_after(choose("Copy a value") + "1 h").contains("h again gives the answer.")
  expect not screen_after(choose("Copy a value") + each("1 hh", "h", "2 h")).contains("h again")
}

test "a hint starts from its nudge again in a later row" {
  expect screen_after(choose("Countdown") + "1   " + "2 hh2  " + "1   " + "2 h")
    .contains("Hint: Work out n - 1")
}

test "each cell keeps its nudge as the cursor moves, and a cell on another line has its own" {
  var phone = phone_after(choose("Copy a value"))
  for (keys, hint) in [
    ("1 h", "Work out b from the row above."),
    ("8 h", "Only the name left of = changes, and it isn't this one."),
    ("{left}h", "It becomes 8."),
    ("{left}{backspace}2\rh", "Check the line first. Backspace goes back to it."),
  ] {
    phone.press(keys)
    expect unwrapped(phone.screen).contains("Hint: {hint}")
  }

  expect phone.summary().contains("Steps: 0 (real run: 3)")
    and phone.summary().contains("Hints: 4\n")
}

test "asking for the same hint again isn't counted" {
  expect summary_after(choose("Copy a value") + "hhh1 hhhh").contains("Hints: 3\n")
}

test "after a wrong line, no hint gives a row that would come after taking the step again" {
  ask = each("h", "hh")
  expect is_hint_withheld(choose("Boxes of eggs") + "4 29 0 0 " + "2 29 0 " + ask)

  // Here it's the line that follows the wrong one.
  expect is_hint_withheld(choose("Buying mangoes") + "2 3 50 150 " + each("", "3 ") + ask)
}

test "no hint gives the step that was due, which a loop may come back to" {
  expect is_hint_withheld(choose("Adding up") + "1 0 0 " + "3 0 0 " + "2 hh")
}

test "no hint gives either side of a test that a wrong value has turned" {
  expect is_hint_withheld(choose("Countdown") + "1 0 0 " + each("", "2 ", "3  ") + "hh")
}

test "a hint follows the student's own row, though they may still rejoin the real run" {
  // The real run is a step behind, so line 4 may be typed again, and line 6 comes below it.
  keys = choose("Matatu fare") + "2 7 80 120 " + "4 7 80 120 "
  expect table_after("{keys}hh4 7 80 120 6 7 80 40 ").ends_with("4✓ 7✓ 80✓ 120✓, 6✓ 7✓ 80✓ 40✓")
  expect table_after("{keys}hh6 7 80 40 ").ends_with("6~ 7✓ 80✓ 40~")
  expect shows("{keys}hh", "Hint: 7 == 22 is false. Line 6 is next.")
  expect shows("{keys}6   hh", "Hint: 120 - 80 is 40.")
}

test "hints go on once just one line can come next" {
  expect screen_after(choose("Boxes of eggs") + "4 29 0 0 " + "1 29 4 0 " + "2   hh")
    .contains("29 mod 6 is 5.")
  expect screen_after(choose("The water tank") + "1   2   3 80  4  1 2   " + "5 hh")
    .contains("80 - 5 is 75.")
  expect screen_after(choose("Countdown") + "1 7 0 " + "2 hh").contains("7 - 1 is 6.")
}

test "hints come back a row after a wrong line, and only those that were given are counted" {
  var keys = choose("Adding up") + "1 0 0 " + "2 1 0 " + "3 1 1 " + "2 2 1 " + "h"
  expect is_hint_withheld(keys)
  keys += "3 2 3 h"
  expect shows(keys, "Hint: Go down a line.")
  keys += "h"
  expect shows(keys, "Hint: Line 1 is next.")
  keys += "1 2 3 hh"
  expect shows(keys, "Hint: 2 < 3 is true. Line 2 is next.")
  keys += "2 hh"
  expect shows(keys, "Hint: 2 + 1 is 3.")
  expect summary_after(keys).contains("Hints: 6\n")
}

test "the tutor doesn't hear of a hint that was withheld" {
  expect summary_after(choose("Boxes of eggs") + "4 29 0 0 " + "2 29 0 hh").contains("Hints: 0\n")
}
