// Taking a step again, just after a wrong line.
import ../helpers { choose }
import ./phone {
  carry_on, left, message_after, screen_after, shows, summary_after, table_after, wrong_answer,
}

const mangoes_from_line_3 = choose("Buying mangoes") + "3 4 50 200 "

test "a step that's taken again is right, and leaving out a later one is a fresh mistake" {
  keys = choose("Countdown") + "2 2 0 " + "1 3 0 " + "2 2 0 " + "2 1 0 "
  expect table_after(keys) == "2✗ 2~ 0✓, 1✓ 3✓ 0✓, 2✓ 2✓ 0✓, 2✗ 1~ 0✓"
  expect screen_after(keys).contains("✗ Test left out?")
}

test "a step that's taken again doesn't bring the end any nearer" {
  keys = choose("Copy a value") + "2 3 5 " + "1 8 8 " + "2 8 5 "
  expect table_after("{keys}3 13 5 e ") == "2✗ 3~ 5~, 1✓ 8✓ 8✓, 2✓ 8✓ 5✓, 3✓ 13✓ 5✓, end✓"
  expect screen_after("{keys}3 13 5 e ").contains("Done: 1 mistake, 2 carried")

  expect table_after("{keys}e ") == "2✗ 3~ 5~, 1✓ 8✓ 8✓, 2✓ 8✓ 5✓, end✗"
  screen = screen_after("{keys}e ")
  expect screen.contains("Line 3 was next.") and screen.contains("Done: 2 mistakes, 2 carried")
}

test "a step may be taken again with the value above corrected, or as it was typed" {
  keys = choose("Copy a value") + "1 7 8 " + "3 16 8 "
  expect table_after("{keys}2 8 5 3 13 5 e ") == "1✓ 7✗ 8✓, 3✗ 16~ 8~, 2✓ 8✓ 5✓, 3✓ 13✓ 5✓, end✓"
  expect screen_after("{keys}2 8 5 3 13 5 e ").contains("Done: 2 mistakes, 2 carried")
  expect table_after("{keys}2 7 5 3 12 5 e ") == "1✓ 7✗ 8✓, 3✗ 16~ 8~, 2✓ 7~ 5✓, 3✓ 12~ 5✓, end✓"
}

test "a step that's taken again with a corrected value may be on another line" {
  keys = choose("Countdown") + "1 3 0 " + "2 4 0 " + "1 0 0 " + "1 0 0 " + "2 3 0 "
  expect table_after(keys) == "1✓ 3✓ 0✓, 2✓ 4✗ 0✓, 1✓ 0✗ 0✓, 1✗ 0~ 0✓, 2✓ 3~ 0✓"
}

test "a step that's taken again with a corrected value counts once, so a later slip is caught" {
  keys = choose("Countdown") + "1 3 0 " + "2 4 0 " + "3 4 1 " + "1 2 0 " + "2 1 0 " + "2 0 0 "
  expect table_after(keys) == "1✓ 3✓ 0✓, 2✓ 4✗ 0✓, 3✗ 4~ 1~, 1✓ 2✓ 0✓, 2✓ 1✓ 0✓, 2✗ 0~ 0✓"
  expect screen_after(keys).contains("Test left out?")
  expect summary_after(keys).contains("Fresh mistakes: 3")
  expect [2, 3, 6].all(step => summary_after(keys).contains("Step {step}: "))
}

test "a step that's taken again with a slip is marked and explained from the row before" {
  keys = mangoes_from_line_3 + "1 3 75 200 "
  expect message_after(keys)
    == "{wrong_answer}\n10 + 3 * 20 is 70.\nThis step gives cost=70.\n{carry_on}"

  whole = keys + "2 3 70 130 " + "3 4 70 130 " + "4 4 90 130 " + "e "
  expect table_after(whole)
    == "3✗ 4~ 50~ 200✓, 1✓ 3✓ 75✗ 200✓, 2✓ 3✓ 70✓ 130✓, 3✓ 4✓ 70✓ 130✓, 4✓ 4✓ 90✓ 130✓, end✓"
  expect summary_after(whole)
    .contains("Fresh mistakes: 2\n    Step 1: line 3, not 1\n    Step 2: cost 75, not 70\n")
  expect summary_after(mangoes_from_line_3 + "1 3 260 200 ")
    .contains("Step 2: cost 260, not 70\n      Left to right?")
}

test "hints and looking back go on from a step that was taken again with a slip" {
  var keys = mangoes_from_line_3 + "1 3 75 200 " + "hh"
  expect table_after(keys) == "3✗ 4~ 50~ 200✓, 1✓ 3✓ 75✗ 200✓"
  expect message_after(keys) == "Hint: Line 2 is next."
  keys += "2 3 75 hh"
  expect shows(keys, "Hint: 200 - 75 is 125.")
  keys += "125 " + "3 4 75 125 " + "4 4 90 125 " + "e " + "kkkkk"
  expect shows(keys, "Looking back at step 2")
  expect message_after(keys) == "{wrong_answer}\n10 + 3 * 20 is 70.\nThis step gives cost=70."

  text = summary_after(keys)
  expect text.contains("Steps: 5 (real run: 4)")
    and text.contains("Hints: 4\n  Fresh mistakes: 2\n")
}

test "a step isn't taken again if that would charge a cell that's otherwise free" {
  keys = mangoes_from_line_3 + "1 4 95 200 "
  expect table_after(keys).ends_with(", 1~ 4~ 95✗ 200~")
  expect message_after(keys)
    == "{wrong_answer}\n10 + 4 * 20 is 90.\nThe row above gives cost=90.\n{carry_on}"
  expect table_after(mangoes_from_line_3 + "1 4 90 200 ").ends_with(", 1~ 4~ 90~ 200~")
}

test "after a step is taken again with a slip, leaving out a later one is a fresh mistake" {
  keys = choose("Countdown") + "2 2 0 " + "1 3 1 " + "2 2 0 " + "2 1 0 "
  expect table_after(keys) == "2✗ 2~ 0✓, 1✓ 3✓ 1✗, 2✓ 2✓ 0✓, 2✗ 1~ 0✓"
  expect screen_after(keys).contains("✗ Test left out?")
}
