// Looking back at the marked rows, and going back to the one that's being typed.
import ../helpers { choose, drawn_title }
import ./phone { backspace, key_groups, left, screen_after, summary_after, table_after }

const at_second_cash = choose("Buying mangoes") + "1 3 70 200 " + "2 3 70 "

test "k and j look back through the rows, and j or Space returns to the draft untouched" {
  keys = choose("Odd and even") + "1 3 9 " + "2   4   5 2 6 1   2   3 2 8 "
  screen = screen_after("{keys}kkkkkkkkk")
  expect screen.contains(" >1    1✓     3✓     9✗") and screen.contains("gives score=0.")
  expect screen_after("{keys}kkkj").contains("Looking back at step 6")
  expect screen_after("{keys}5kj") == screen_after("{keys}5")
  expect screen_after("{keys}5kk ") == screen_after("{keys}5")
}

test "a number that's begun while looking back goes in whole" {
  expect table_after("{at_second_cash}k130\r") == "1✓ 3✓ 70✓ 200✓, 2✓ 3✓ 70✓ 130✓"
}

test "Enter, Space, Backspace, Left and the hint keys only end the looking back" {
  key = each("\r", " ", backspace, left, "h", "?")
  expect screen_after("{at_second_cash}k{key}") == screen_after(at_second_cash)
}

test "looking back before any character changes nothing that's typed, refused or marked" (
  choice: u8,
  groups: List<u8>,
) {
  var plain = choose(drawn_title(choice)) + "1    "
  var looking_back = copy plain
  for group in groups.first_items(12) {
    keys = key_groups[group % key_groups.size]
    if not " hjk\x7f\x1b".has(keys[0]) { looking_back += "k".repeat(1 + group % 2) }
    looking_back += keys
    plain += keys
    expect screen_after(looking_back) == screen_after(plain)
  }

  expect summary_after(looking_back) == summary_after(plain)
}

test "once the attempt is over, a character only ends the looking back" {
  keys = choose("Copy a value") + "1 8 8 e "
  expect screen_after("{keys}k{each("1", "9", "x")}") == screen_after(keys)
}
