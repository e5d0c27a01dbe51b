// When `e` is free, and the way out of a long loop.
import ../helpers { choose }
import ./phone { screen_after, summary_after, table_after }

fn is_invited_to_end(keys: Str) -> Bool { screen_after(keys, (80, 24)).contains("type e") }

test "an e that's carried forward finishes the attempt" {
  keys = choose("Matatu fare") + "2 7 80 120 " + "4 7 80 120 " + "6 7 80 40 " + "e "
  expect table_after(keys) == "2✗ 7✓ 80~ 120✓, 4~ 7✓ 80✓ 120✓, 6~ 7✓ 80✓ 40~, end~"
  expect summary_after(keys).contains("Matatu fare: finished")
  expect screen_after("{keys}q").contains("g Matatu fare       1 wrong")
}

test "ending after both branches, with a line still to run, is a fresh mistake" {
  keys =
    choose("Matatu fare") + "1 7 50 120 " + "2 7 80 120 " + "3 7 70 120 " + "4 7 70 120 " + "e "
  expect table_after(keys) == "1✓ 7✓ 50✓ 120✓, 2✓ 7✓ 80✓ 120✓, 3✗ 7✓ 70~ 120✓, 4~ 7✓ 70~ 120~, end✗"
  expect screen_after(keys).contains("Line 6 was next.")
}

test "an extra pass has to be traced to the end, with no invitation to stop" {
  rows = [
    choose("The water tank"),
    "1 60 0 ",
    "2 60 0 ",
    "3 80 0 ",
    "4 80 1 ",
    "2 80 1 ",
    "5 75 1 ",
    "e ",
  ]
  for last in 1..rows.size { expect not is_invited_to_end(rows[..=last].join("")) }
  expect table_after(rows.join(""))
    == "1✓ 60✓ 0✓, 2✓ 60✓ 0✓, 3✗ 80~ 0✓, 4~ 80~ 1~, 2~ 80~ 1~, 5~ 75~ 1~, end✓"
  expect screen_after(rows.join("")).contains("Done: 1 mistake,")

  too_soon = rows[..=4].join("") + "e "
  expect table_after(too_soon).ends_with("4~ 80~ 1~, end✗")
  expect screen_after(too_soon).contains("Line 2 was next.")
}

test "with 20 steps left, there's no way out of a long loop" {
  keys = choose("Countdown") + "1 3 0 2 12 0 1 12 0 2 11 0 1 11 0 2 10 0 1 10 0 2 9 0 "
  expect not is_invited_to_end(keys)
  expect table_after("{keys}e ").ends_with("end✗")
  expect screen_after("{keys}e ").contains("Done: 2 mistakes,")
}

test "with 21 steps left, the student is invited to end, and that's carried forward" {
  keys = choose("Countdown") + "1 3 0 2 13 0 1 13 0 2 12 0 1 12 0 2 11 0 1 11 0 2 10 0 1 10 0 "
  expect is_invited_to_end(keys)
  expect table_after("{keys}e ").ends_with("end~")
  expect screen_after("{keys}e ").contains("Done: 1 mistake, 12 carried")
}
