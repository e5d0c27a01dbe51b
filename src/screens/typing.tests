// What a cell takes, and what it refuses.
import ../helpers { choose }
import ./phone { backspace, left, screen_after, shows, table_after, unwrapped }

const at_first_cost = choose("Buying mangoes") + "1 3 "

const at_else_branch = choose("Odd and even") + "1 3 0 " + "2 3 0 "

test "the last row says what Enter will do" {
  expect screen_after(choose("Copy a value") + "1 ").contains("Enter keeps 3")
  expect screen_after(choose("Copy a value") + "1 8").contains("Enter goes on")
  expect screen_after(choose("Copy a value") + "1 8 8").contains("Enter checks the row")
}

test "the end may be typed as e or as end" {
  keys = choose("Copy a value") + "1 8 8 " + "2 8 5 " + "3 13 5 "
  expect shows(keys + each("e\r", "end\r"), "with no mistakes!")
}

test "a phone's minus sign and its dash are both a minus" {
  expect table_after(at_else_branch + "4 3 {each("-", "−", "–")}3 ").ends_with(", 4✓ 3✓ -3✓")
}

test "a number that's typed over a kept value isn't joined to it" {
  back = each(backspace, left)
  expect table_after(at_first_cost + "\r{back}70 200 ") == "1✓ 3✓ 70✓ 200✓"
}

test "a kept value can still be changed a digit at a time" {
  expect table_after(at_first_cost + "\r{backspace}{backspace}5 200 ") == "1✓ 3✓ 55✗ 200✓"
}

test "a refusal is shown until its cause is erased" {
  expect screen_after(choose("Copy a value") + each("9", "91")).contains("No line has that number.")
  expect not screen_after(choose("Copy a value") + "91{backspace}").contains("No line")
}

test "a value that can't be an answer is refused, however often Enter is pressed" {
  cost = each("200-70", "5-", "--5", "12000", "4r5", "29÷6", "100×2", "100x2", "x")
  keys = at_first_cost + cost + "\r".repeat(each(1..=4))
  expect table_after(keys) == "" and shows(keys, "Press Backspace to go on.")
}

test "a refused value can be left, but Enter stops at it again" {
  var keys = at_first_cost + "4r{left}"
  expect shows(keys, "What is n after it?") and shows(keys, " 3_    4r ")
  keys += "\r".repeat(4)
  expect shows(keys, "What is cost after it?") and table_after(keys) == ""
  expect shows(keys, "A cell holds one whole number. Press Backspace to go on.")
  expect table_after(keys + backspace.repeat(2) + "70 200 ") == "1✓ 3✓ 70✓ 200✓"
}

test "a digit too many stays in its cell until it's erased, and costs nothing" {
  keys = at_first_cost + "12000\r"
  expect shows(keys, " 12000_") and shows(keys + backspace, " 1200_")
  expect table_after(keys + backspace.repeat(5) + "70 200 ") == "1✓ 3✓ 70✓ 200✓"
}

test "a decimal is refused, and isn't read as a whole number that fits some slip" {
  keys = choose("Sum of digits") + "1    " + "2  4  " + "3   4 " + "4 25.4   "
  expect not screen_after(keys).contains("Result not stored")
  expect screen_after(keys).contains("25._") and screen_after(keys).contains("whole number")
  expect table_after("{keys}{backspace}   ").ends_with("4✓ 25✓ 4✓ 4✓")
}

test "a line that can't be an answer is refused until what spoiled it is erased" {
  keys = at_else_branch + each("else", "14", "49", "94", "4e") + "\r".repeat(4)
  expect table_after(keys) == table_after(at_else_branch)
  expect shows(keys, "Press Backspace to go on.")
  expect table_after(at_else_branch + "49{backspace} 3 -3 ").ends_with(", 4✓ 3✓ -3✓")
}

test "a refused character and its reason fit the smallest screen, even after the longest number" {
  (stray, shown) = each(("9", "9_"), ("×", "×_"), ("九", "九"), ("👍", "👍"))
  keys = choose("Matatu fare") + "1 -9999 -9999 -9999{stray}"
  screen = screen_after(keys)
  expect screen.contains("  1    1  -9999  -9999 -9999{shown}\n")
  expect unwrapped(screen).contains("Press Backspace to go on.")

  all_refused = screen_after(keys + "{left}{stray}".repeat(3))
  expect all_refused.count("-9999{stray}") == 3 and not all_refused.contains("…")
}
