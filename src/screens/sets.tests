// A tutor's set, in the menu and at its limits.
import ../helpers { Move, app_with_set, open, play, real_trace, row_for, week_3, with_line }
import ./phone { screen_of, type_with_every_hint, unwrapped, whole_screen_after }

// These are at the limits of what a set may have.
const hardest_set = """
  set Seventeen columns
  exercise Wide
  start aaaaa = -9999, bbbbb = -9998, ccccc = -9997
  start aaaaa = -9997, bbbbb = -9998, ccccc = -9999
  start aaaaa = 9999, bbbbb = 9999, ccccc = 9999
  while aaaaa - bbbbb + 1 < 1
    if aaaaa * 1000 < ccccc
      aaaaa = ccccc
    else
      bbbbb = aaaaa div -1000
  ccccc = bbbbb
  bbbbb = ccccc mod aaaaa - 1
  exercise Long
  start n = 24
  start n = -9999
  while n > 0
    n = n - 1
  n = 1
  exercise Deep
  start a = -9999
  start a = 9999
  if a + a + a + a < a + a
    if a < 0
      if a < 0
        if a < 0
          if a < 0
            while a < 0
              a = a mod a - a
  """

test "a set's menu has its name and just its exercises, with the best score from any start" {
  var app = app_with_set(week_3)
  play(edit app, "Doubling", "1   2 6  3  2 1   e ")
  play(edit app, "Doubling", "1 6 1 e ")
  app.close()
  expect unwrapped(screen_of(app))
    == "Fill In the Trace Set: Week 3 a Doubling 1 wrong b Countdown Press a letter. q quits"
}

test "the fullest menu fits the smallest screen, even in wide letters" {
  wide = each("九", "👍🏽", "🇰🇪", "❤️", "u\u{303}i\u{303}").repeat(8)
  wide_titles = List.filled_by(14, at => "{wide}{Char("abcdefghijklmn"[at])}")
  file = wide_titles.map(title => "exercise {title}\nstart n = 1\nn = 2\n").join("")
  var app = app_with_set("set Seventeen columns\n{file}")
  for title in wide_titles { play(edit app, title, "1 3 e ") }
  app.close()
  screen = screen_of(app)
  expect screen.contains("Seventeen columns") and screen.contains("q quits")
  for title in wide_titles { expect screen.contains("{title} 1 wrong") }
}

test "a line of 27 columns shows whole" {
  line = "x = y + 1000 + 1000 + 1 + 1"
  var app = app_with_set(with_line(week_3, 12, line))
  open(edit app, "Countdown")
  expect screen_of(app).contains("1  {line}\n")
}

test "a set at its limits can be read and finished from each start on the smallest screen" {
  var app = app_with_set(hardest_set)
  entry = copy app.entries()[each(0..app.entries().size)]
  title = entry.identity.title
  for turn in entry.turns {
    values = turn.program.start_values.map(value => "{value}")
    expect whole_screen_after(edit app, title, "")
      .contains("line {turn.program.names.join(" ")} start {values.join(" ")}")
    for row in real_trace(turn.program) { type_with_every_hint(edit app, title, row) }
    expect screen_of(app).contains("Done, with no mistakes!")
  }
}

test "whatever goes wrong in a set at its limits, every message fits" (
  choice: u8,
  moves: List<Move>,
) {
  var app = app_with_set(hardest_set)
  title = copy app.entries()[choice % app.entries().size].identity.title
  open(edit app, title)
  for move in moves.first_items(8) {
    typed = row_for(app.current().sheet, move) else continue
    if typed.place is :line(_) { type_with_every_hint(edit app, title, typed) }
  }
}
