// The sum behind a wrong value. layout.tests has how a long one fits.
import ../helpers { app_with_set, choose, play, week_3 }
import ./phone {
  carry_on, left, message_after, message_on, screen_after, screen_of, summary_after, table_after,
  wrong_answer,
}

test "a wrong value's sum has a line of its own" {
  expect message_on(screen_after(choose("Buying mangoes") + "1 3 75 200 ")) == """
    ✗ That isn't what it gives.
    10 + 3 * 20 is 70.
    The row above gives cost=70.
    Carry on from your own row.
    """
}

test "a sum is there when looking back, even after the end, and isn't counted as a hint" {
  var keys = choose("Buying mangoes") + "1 3 75 200 " + "2 3 75 120 "
  second = "{wrong_answer}\n200 - 75 is 125.\nThe row above gives cash=125."
  expect message_after(keys) == "{second}\n{carry_on}"
  for row in ["3 4 75 120 ", "4 4 90 120 ", "e "] {
    keys += row
    expect not message_after(keys).contains(" is ")
  }

  expect table_after(keys) == "1✓ 3✓ 75✗ 200✓, 2✓ 3✓ 75~ 120✗, 3✓ 4✓ 75~ 120~, 4✓ 4✓ 90✓ 120~, end✓"
  expect message_after("{keys}kkkk") == second
  expect message_after("{keys}kkkkk")
    == "{wrong_answer}\n10 + 3 * 20 is 70.\nThe row above gives cost=70."
  expect summary_after("{keys}kkkkk").contains("Hints: 0\n  Fresh mistakes: 2\n")
}

test "a named slip has its sum after its lesson" {
  mangoes = choose("Buying mangoes")
  expect message_after("{mangoes}1 3 75 200 e q" + "{mangoes}1 3 260 200 ") == """
    ✗ Left to right?
    *, div and mod come before + and -.
    10 + 3 * 20 is 70.
    The row above gives cost=70.
    Carry on from your own row.
    """
}

test "a sum has its negative numbers in brackets" {
  keys = choose("Odd and even") + "1 3 0 2 3 0 4 3 -3 5 2 -3 1 2 -3 2 2 -3 " + "3 2 -5 "
  expect table_after(keys).ends_with("3✓ 2✓ -5✗")
  expect screen_after(keys).contains("\n(-3) + 2 is -1.\nThe row above gives score=-1.\n")
}

test "a sum goes on from a step that was taken again" {
  keys = choose("Buying mangoes") + "2 3 50 150 " + "1 3 70 200 " + "2 3 70 140 "
  expect table_after(keys) == "2✗ 3✓ 50~ 150~, 1✓ 3✓ 70✓ 200✓, 2✓ 3✓ 70✓ 140✗"
  expect screen_after(keys).contains("\n200 - 70 is 130.\n")
}

test "a copy, a variable that's left alone and a wrong line have no sum" {
  expect message_after(choose("Copy a value") + "1 3 3 ")
    == "✗ Reversed assignment?\nThe name left of = is the one that changes.\nThe row above gives a=8, b=8.\n{carry_on}"
  expect message_after(choose("Boxes of eggs") + "1 28 4 0 ")
    == "{wrong_answer}\nThe row above gives eggs=29.\n{carry_on}"
  expect message_after(choose("Countdown") + "2 1 0 ")
    == "✗ Test left out?\nEvery test is a step of its own.\nLine 1 was next.\n✗ The values don't follow.\n{carry_on}"
}

test "a tutor's exercise has its sums too" {
  var app = app_with_set(week_3)
  play(edit app, "Doubling", "1 3 0 2 7 1 ")
  expect message_on(screen_of(app))
    == "{wrong_answer}\n3 * 2 is 6.\nThe row above gives n=6, go=0.\n{carry_on}"
}
