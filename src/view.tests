import ./exercises
import ./feedback
import ./helpers {
  Move, app_with_set, choose, drawn_title, keys_for, new_app, open, play, real_trace, row_for,
  titles, week_3, with_line,
}
import ./line_slips { LineSlip }
import ./program { Row }
import ./screens/phone {
  backspace, down, key_groups, left, phone_after, screen_after, screen_of, type_with_every_hint,
  unwrapped, up, whole_screen_after,
}
import ./sheet { Sheet }
import ./summary
import ./value_slips { ValueSlip }

test "the menu gives each exercise a letter" {
  expect screen_after("").contains("a Copy a value")
  expect screen_after("").contains("n A loop in a loop")
}

test "a letter or Enter opens an exercise, and q goes back" {
  expect screen_after("h").contains("1  while n > 0\n2    n = n - 1")
  expect screen_after("{down}\r").starts_with("A broken swap")
  expect screen_after("hq").starts_with("Fill In the Trace")
}

test "an else is shown with no number" {
  expect screen_after(choose("Odd and even"))
    .contains("3      score = score + n\n     else\n4      score = score - n")
}

test "each exercise can be done on the smallest screen, with nothing cut off" {
  exercise = exercises.all[each(0..exercises.all.size)]
  var phone = phone_after(choose(exercise.title))
  for row in real_trace(exercise.program) {
    expect not phone.screen.contains("…") and phone.screen.contains("q menu")
    for line in exercise.program.lines { expect phone.screen.contains(line.text) }
    phone.press(keys_for(row))
  }

  expect phone.screen.contains("Done, with no mistakes!")
}

test "the widest values fit" {
  expect screen_after(choose("A real swap") + "1 -9999 -9999 -9999 ")
    .contains("  1    1✓ -9999✗ -9999✗ -9999✗")
}

test "an unfinished attempt goes on, and a finished one starts again" {
  (copying, other) = (choose("Copy a value"), choose("A broken swap"))
  expect screen_after("{copying}1 7  q{other}q{copying}").contains("7✗")
  expect not screen_after("{copying}1 7  e q{copying}").contains("7✗")
}

test "a screen that's too small says so, and takes no answers" {
  phone = phone_after(choose("Copy a value") + "1   ", each((29, 18), (30, 17)))
  expect phone.screen.contains("This needs 30 columns")
  expect phone.app.attempts.is_empty()
}

test "a screen of any size can be drawn" (columns: u8, rows: u8) {
  var app = new_app()
  open(edit app, "Matatu fare")
  _ = screen_of(app, (Int(columns), Int(rows)))
}

test "whatever is typed, all of the code and all of the message are on the smallest screen" (
  choice: u8,
  groups: List<u8>,
) {
  var phone = phone_after(choose(drawn_title(choice)))
  for group in groups.first_items(60) {
    phone.press(key_groups[group % key_groups.size])
    expect not phone.screen.contains("…")
    expect phone.app.current().sheet.program.lines.all(line => phone.screen.contains(line.text))
  }
}

test "the menu shows the best finished attempt at each exercise" {
  flawless = choose("Copy a value") + "1 8  2  5 3 13  e q"
  ended_early = choose("Copy a value") + "e q"
  three_wrong = choose("A broken swap") + "1 0 0 2 0 0 3 1 0 e q"
  hinted = choose("A real swap") + "hq"
  only_opened = choose("Buying mangoes") + "q"
  screen = screen_after(flawless + ended_early + three_wrong + hinted + only_opened)
  expect screen.contains("a Copy a value      ✓")
  expect screen.contains("b A broken swap     3 wrong")
  expect screen.contains("c A real swap       started")
  expect screen.contains("d Buying mangoes\n")
  expect screen_after(ended_early + flawless).contains("a Copy a value      ✓")
}

test "any attempt is scored and counted as finished just if its e wasn't marked wrong" (
  choice: u8,
  moves: List<Move>,
) {
  title = drawn_title(choice)
  var app = new_app()
  open(edit app, title)
  for move in moves.first_items(10) + List.filled(15, Move.go_on) {
    var ended = copy app
    play(edit ended, title, "e ")
    is_early = ended.current().sheet.rows.last()?.marks.line == :fresh
    mistakes = ended.current().sheet.count(:fresh)
    score = if mistakes == 0 { "✓" } else { "{mistakes} wrong" }
    expect standing(ended.progress, Identity { title }) == if is_early { "started" } else { score }

    text = summary.text("Amina", ended.progress)
    expect text.contains("Exercises finished: {if is_early { 0 } else { 1 }} of")
    expect text.contains("{title}: {if is_early { "ended early" } else { "finished" }}\n")

    typed = row_for(app.current().sheet, move) else continue
    if typed.place is :line(_) { play(edit app, title, keys_for(typed)) }
  }
}

test "either code that a keyboard may send for Enter or Backspace works" {
  (enter, erase) = (each("\r", "\n"), each("\x7f", "\x08"))
  expect screen_after(choose("Copy a value") + "1{enter}87{erase}{enter}{enter}")
    .contains("1✓     8✓     8✓")
}

test "the arrows and Escape work too, for a keyboard that has them" {
  expect screen_after(choose("Copy a value") + "1 7 5{left}").contains("7_     5")
  keys = choose("Copy a value") + "1 7  "
  expect screen_after(keys + up).contains("Looking back at step 1")
  expect screen_after(keys + up + down) == screen_after(keys)

  var phone = phone_after(choose("Copy a value"))
  phone.send(:key(:escape, :plain))
  expect phone.screen.starts_with("Fill In the Trace")
}

test "q quits from a screen that's too small" { expect phone_after("q", (20, 10)).has_quit() }

test "the empty rows don't tell how many steps are left" {
  screen = screen_after(choose(each(titles)), (30, 60))
  expect screen.lines().count(line => line.contains("  .  ")) == 7
}

// Lists the next row at each line: with its right values, with each slip's, and with the widest.
fn rows_to_try(sheet: Sheet) -> List<Row> {
  (traced, above) = (sheet.program, sheet.basis.own)
  earlier = sheet.rows.last()?.above else above
  var all = List<Row>()
  for line in 1..=traced.lines.size {
    all.push(row_for(sheet, :run_line(u8(line - 1))) else panic("these values are small"))
    all.push(Row { place: :line(line), values: List.filled(traced.names.size, -9999) })
    for slip in ValueSlip.all {
      values = slip.apply(traced, earlier, above, line) else continue
      all.push_unique(Row { place: :line(line), values })
    }
  }

  all
}

test "the smallest screen has the row, its whole explanation, just its slips and the next row" {
  title = each(titles)
  slips = LineSlip.all.map(slip => slip.title) + ValueSlip.all.map(slip => slip.title)
  var app = new_app()
  open(edit app, title)
  for at, real in real_trace(app.current().sheet.program) {
    for typed in rows_to_try(app.current().sheet) {
      var tried = copy app
      play(edit tried, title, keys_for(typed))
      screen = unwrapped(screen_of(tried))
      sheet = tried.current().sheet
      expect screen.contains(" {at + 1} {typed.place.label()}") and screen.contains(" {at + 2} _ .")
      expect screen.contains(feedback.on_row(sheet, at).join(" "))

      named = [sheet.line_slip(at)?.title, sheet.value_slip(at)?.title]
      expect slips.all(slip => screen.contains(slip) == named.has(slip))
    }

    play(edit app, title, keys_for(real))
  }
}

test "a set's menu has its name and just its exercises, with the best score from any start" {
  var app = app_with_set(week_3)
  play(edit app, "Doubling", "1   2 6  3  2 1   e ")
  play(edit app, "Doubling", "1 6 1 e ")
  app.close()
  expect unwrapped(screen_of(app))
    == "Fill In the Trace Set: Week 3 a Doubling 1 wrong b Countdown Press a letter. q quits"
}

test "the fullest menu fits the smallest screen, even in wide letters" {
  wide = each("九", "👍🏽", "🇰🇪", "❤️", "u\u{303}i\u{303}").repeat(8)
  wide_titles = List.filled_by(14, at => "{wide}{Char(letters[at])}")
  file = wide_titles.map(title => "exercise {title}\nstart n = 1\nn = 2\n").join("")
  var app = app_with_set("set Seventeen columns\n{file}")
  for title in wide_titles { play(edit app, title, "1 3 e ") }
  app.close()
  screen = screen_of(app)
  expect screen.contains("Seventeen columns") and screen.contains("q quits")
  for title in wide_titles { expect screen.contains("{title} 1 wrong") }
}

test "a line of 27 columns shows whole" {
  line = "x = y + 1000 + 1000 + 1 + 1"
  var app = app_with_set(with_line(week_3, 12, line))
  open(edit app, "Countdown")
  expect screen_of(app).contains("1  {line}\n")
}

// These are at the limits of what a set may have.
const hardest_set = """
  set Seventeen columns
  exercise Wide
  start aaaaa = -9999, bbbbb = -9998, ccccc = -9997
  start aaaaa = -9997, bbbbb = -9998, ccccc = -9999
  start aaaaa = 9999, bbbbb = 9999, ccccc = 9999
  while aaaaa - bbbbb + 1 < 1
    if aaaaa * 1000 < ccccc
      aaaaa = ccccc
    else
      bbbbb = aaaaa div -1000
  ccccc = bbbbb
  bbbbb = ccccc mod aaaaa - 1
  exercise Long
  start n = 24
  start n = -9999
  while n > 0
    n = n - 1
  n = 1
  exercise Deep
  start a = -9999
  start a = 9999
  if a + a + a + a < a + a
    if a < 0
      if a < 0
        if a < 0
          if a < 0
            while a < 0
              a = a mod a - a
  """

test "a set at its limits can be read and finished from each start on the smallest screen" {
  var app = app_with_set(hardest_set)
  entry = copy app.entries()[each(0..app.entries().size)]
  title = entry.identity.title
  for turn in entry.turns {
    values = turn.program.start_values.map(value => "{value}")
    expect whole_screen_after(edit app, title, "")
      .contains("line {turn.program.names.join(" ")} start {values.join(" ")}")
    for row in real_trace(turn.program) { type_with_every_hint(edit app, title, row) }
    expect screen_of(app).contains("Done, with no mistakes!")
  }
}

test "whatever goes wrong in a set at its limits, every message fits" (
  choice: u8,
  moves: List<Move>,
) {
  var app = app_with_set(hardest_set)
  title = copy app.entries()[choice % app.entries().size].identity.title
  open(edit app, title)
  for move in moves.first_items(8) {
    typed = row_for(app.current().sheet, move) else continue
    if typed.place is :line(_) { type_with_every_hint(edit app, title, typed) }
  }
}

// Adds operators and operands for as long as the line fits.
fn filled_line(beginning: Str, choices: [u8]) -> Text {
  var line = Text(beginning)
  for choice in choices {
    added = " {["+", "-", "*", "div", "mod"][choice % 5]} {["a", "bb", "ccccc"][choice / 5 % 3]}"
    if line.size + added.size <= 27 { line += added }
  }

  line
}

test "the hints on any long line fit, with the widest values" (choices: List<u8>) {
  for beginning in ["a = a", "if a < a", "if a >= a"] {
    line = filled_line(beginning, choices + [0, 0, 0, 0, 0])
    below = if beginning.starts_with("if") { "  a = 1" } else { "a = 1" }
    code = "a = 1\n".repeat(5) + "{line}\n{below}"
    var app = app_with_set("set S\nexercise E\nstart a = 1, bb = 1, ccccc = 1\n{code}")
    play(edit app, "E", "1 -9999 -9999 -9999 2    3    4    5    ")
    type_with_every_hint(edit app, "E", Row { place: :line(6), values: [-9999, -9999, -9999] })
    for _ in 0..2 { _ = whole_screen_after(edit app, "E", "h") }
  }
}

// Returns an attempt in which the first row has the widest values, and the second has line 2.
fn app_at_line(line: Str, code_size: Size, typed: Str) -> App {
  code = "b = 1\n{line}\n" + "b = 2\n".repeat(code_size - 2)
  var app = app_with_set("set S\nexercise Title\nstart aaaa = 1, b = 1, ccccc = 1\n{code}")
  play(edit app, "Title", "1 -9999 -9999 -9999 2 {typed} ")
  app
}

// Taking this mod for div gives a message of nine rows, which is the most that there can be.
fn app_with_longest_message(code_size: Size) -> App {
  app_at_line("aaaa = b + b + b mod b - b", code_size, "-9998 -9999 -9999")
}

test "a long message takes the table's spare rows, and then the title's" {
  var app = app_with_longest_message(4)
  expect screen_of(app, (30, 19)).starts_with("Title\n")
  expect screen_of(app) == """
    1  b = 1
    2> aaaa = b + b + b mod b - b
    3  b = 2
    4  b = 2
        line   aaaa      b  ccccc
      2    2✓ -9998✗ -9999~ -9999~
      3     _     .      .      .
    Which line runs next?
    ✗ Div and mod mixed up?
    div is how many fit, mod is
    what's left.
    (-9999) + (-9999) + (-9999)
    mod (-9999) - (-9999) is
    -9999.
    The row above gives
    aaaa=-9999.
    Carry on from your own row.
    e end  h hint  k up  q menu
    """
}

test "a message that's still too long is run together, but its sum starts a line" {
  var app = app_at_line("aaaa = b div 10", 7, "1 -9999 -9999")
  expect screen_of(app).ends_with("""
    Which line runs next?
    ✗ Div and mod mixed up? div is
    how many fit, mod is what's
    left.
    (-9999) div 10 is -1000. The
    row above gives aaaa=-1000.
    Carry on from your own row.
    e end  h hint  k up  q menu
    """)
}

test "then the keys give way, then the question, and to a warning the heading" {
  (code_size, has_save_failed, labels) = each(
    (5, false, "line   aaaa, Which line, q menu"),
    (6, false, "line   aaaa, Which line"),
    (7, false, "line   aaaa"),
    (5, true, "line   aaaa, Which line, NOT SAVED"),
    (6, true, "line   aaaa, NOT SAVED"),
    (7, true, "NOT SAVED"),
  )
  var app = app_with_longest_message(code_size)
  if has_save_failed { app.save_problem = "the disk is full" }
  _ = whole_screen_after(edit app, "Title", "")
  screen = screen_of(app)
  shown = ["line   aaaa", "Which line", "q menu", "NOT SAVED"].filter(text => screen.contains(text))
  expect shown.join(", ") == labels
  expect screen.contains("  2    2✓ -9998✗ -9999~ -9999~\n  3     _     .      .      .\n")
}

test "any long line's sum fits, with any slip, as the next row is typed and looking back" (
  choices: List<u8>,
  choice: u8,
  has_save_failed: Bool,
) {
  name = ["a", "bb", "ccccc"][choice % 3]
  line = filled_line("{name} = a", choices + [0, 1, 0, 1, 0])
  code = "a = 1\n{line}\n" + "a = 1\n".repeat(2 + choice / 3 % 4)
  var app = app_with_set("set S\nexercise E\nstart a = 2, bb = 1, ccccc = 1\n{code}")
  play(edit app, "E", "1 -1000 -1001 -1234 ")
  if has_save_failed { app.save_problem = "the disk is full" }
  sheet = copy app.current().sheet
  slipped = ValueSlip.all.filter_map(
    slip => slip.apply(sheet.program, sheet.program.start_row(), sheet.basis.own, 2)
  )
  for values in slipped + [[-9999, -9999, -9999]] {
    typed = Row { place: :line(2), values }
    var tried = copy app
    for keys in [keys_for(typed), "3 "] {
      screen = whole_screen_after(edit tried, "E", keys)
      expect screen.contains(" 2 2✓ {typed.values[0]}") and screen.contains(" _ . .")
      expect screen.contains("NOT SAVED") == has_save_failed
    }

    tried.handle(:up)
    screen = unwrapped(screen_of(tried))
    expect screen.contains(" -1234✗ >2 2✓ ") and not screen.contains("…")
    expect screen.contains(feedback.on_row(tried.current().sheet, 1).join(" "))
  }
}

test "a line feed opens the chosen exercise" {
  expect screen_after("\n").starts_with("Copy a value")
  expect screen_after("{down}\n").starts_with("A broken swap")
}

test "on every screen, it makes no difference which codes Enter and Backspace send" (
  choices: List<u8>,
) {
  var keys = ""
  for choice in choices.first_items(20) {
    keys += ["\r", "\r\r\r", backspace, down, "q", "1", "k", "e", "h"][choice % 9]
    expect screen_after(keys.replace("\r", "\n").replace(backspace, "\x08")) == screen_after(keys)
  }
}
