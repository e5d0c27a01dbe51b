// What fits on the screen, and what gives way to a long message.
import ../app { App }
import ../feedback
import ../helpers {
  app_with_set, choose, drawn_title, keys_for, new_app, open, play, real_trace, row_for, titles,
}
import ../line_slips { LineSlip }
import ../program { Row }
import ../sheet { Sheet }
import ../value_slips { ValueSlip }
import ./phone {
  key_groups, left, phone_after, screen_after, screen_of, type_with_every_hint, unwrapped, up,
  whole_screen_after,
}

// Lists the next row at each line: with its right values, with each slip's, and with the widest.
fn rows_to_try(sheet: Sheet) -> List<Row> {
  (traced, above) = (sheet.program, sheet.basis.above)
  earlier = sheet.rows.last()?.above else above
  var all = List<Row>()
  for line in 1..=traced.lines.size {
    all.push(row_for(sheet, :run_line(u8(line - 1))) else panic("these values are small"))
    all.push(Row { place: :line(line), values: List.filled(traced.names.size, -9999) })
    for slip in ValueSlip.all {
      values = slip.apply(traced, earlier, above, line) else continue
      all.push_unique(Row { place: :line(line), values })
    }
  }

  all
}

// Adds operators and operands for as long as the line fits.
fn filled_line(beginning: Str, choices: [u8]) -> Text {
  var line = Text(beginning)
  for choice in choices {
    added = " {["+", "-", "*", "div", "mod"][choice % 5]} {["a", "bb", "ccccc"][choice / 5 % 3]}"
    if line.size + added.size <= 27 { line += added }
  }

  line
}

// Returns an attempt in which the first row has the widest values, and the second has line 2.
fn app_at_line(line: Str, code_size: Size, typed: Str) -> App {
  code = "b = 1\n{line}\n" + "b = 2\n".repeat(code_size - 2)
  var app = app_with_set("set S\nexercise Title\nstart aaaa = 1, b = 1, ccccc = 1\n{code}")
  play(edit app, "Title", "1 -9999 -9999 -9999 2 {typed} ")
  app
}

// Taking this mod for div gives a message of nine rows, which is the most that there can be.
fn app_with_longest_message(code_size: Size) -> App {
  app_at_line("aaaa = b + b + b mod b - b", code_size, "-9998 -9999 -9999")
}

test "an else is shown with no number" {
  expect screen_after(choose("Odd and even"))
    .contains("3      score = score + n\n     else\n4      score = score - n")
}

test "the widest values fit" {
  expect screen_after(choose("A real swap") + "1 -9999 -9999 -9999 ")
    .contains("  1    1✓ -9999✗ -9999✗ -9999✗")
}

test "the table gives up a row for a blank one above and below it, once there's room" {
  (rows, gap, last_row) = each((20, "", "\n  6    .      .      ."), (21, "\n", ""))
  expect screen_after(choose("Copy a value"), (30, rows)).starts_with("""
    Copy a value
    1  a = b
    2  b = 5
    3  a = a + b{gap}
        line      a      b
       start      3      8
      1     _     .      .
      2    .      .      .
      3    .      .      .
      4    .      .      .
      5    .      .      .{last_row}{gap}
    Which line runs next?
    """)
}

test "the empty rows don't tell how many steps are left" {
  screen = screen_after(choose(each(titles)), (30, 60))
  expect screen.lines().count(line => line.contains("  .  ")) == 7
}

test "a screen of any size can be drawn" (columns: u8, rows: u8) {
  var app = new_app()
  open(edit app, "Matatu fare")
  _ = screen_of(app, (Int(columns), Int(rows)))
}

test "each exercise can be done on the smallest screen, with nothing cut off" {
  var phone = phone_after(choose(each(titles)))
  traced = copy phone.app.current().sheet.program
  for row in real_trace(traced) {
    expect not phone.screen.contains("…") and phone.screen.contains("q menu")
    for line in traced.lines { expect phone.screen.contains(line.text) }
    phone.press(keys_for(row))
  }

  expect phone.screen.contains("Done, with no mistakes!")
}

test "whatever is typed, all of the code and all of the message are on the smallest screen" (
  choice: u8,
  groups: List<u8>,
) {
  var phone = phone_after(choose(drawn_title(choice)))
  for group in groups.first_items(60) {
    phone.press(key_groups[group % key_groups.size])
    expect not phone.screen.contains("…")
    expect phone.app.current().sheet.program.lines.all(line => phone.screen.contains(line.text))
  }
}

test "the smallest screen has the row, its whole explanation, just its slips and the next row" {
  title = each(titles)
  slips = LineSlip.all.map(slip => slip.title) + ValueSlip.all.map(slip => slip.title)
  var app = new_app()
  open(edit app, title)
  for at, real in real_trace(app.current().sheet.program) {
    for typed in rows_to_try(app.current().sheet) {
      var tried = copy app
      play(edit tried, title, keys_for(typed))
      screen = unwrapped(screen_of(tried))
      sheet = tried.current().sheet
      expect screen.contains(" {at + 1} {typed.place.label()}") and screen.contains(" {at + 2} _ .")
      expect screen.contains(feedback.on_row(sheet, at).paragraphs.join(" "))

      named = [sheet.line_slip(at)?.title, sheet.value_slip(at)?.title]
      expect slips.all(slip => screen.contains(slip) == named.has(slip))
    }

    play(edit app, title, keys_for(real))
  }
}

test "the hints on any long line fit, with the widest values" (choices: List<u8>) {
  for beginning in ["a = a", "if a < a", "if a >= a"] {
    line = filled_line(beginning, choices + [0, 0, 0, 0, 0])
    below = if beginning.starts_with("if") { "  a = 1" } else { "a = 1" }
    code = "a = 1\n".repeat(5) + "{line}\n{below}"
    var app = app_with_set("set S\nexercise E\nstart a = 1, bb = 1, ccccc = 1\n{code}")
    play(edit app, "E", "1 -9999 -9999 -9999 2    3    4    5    ")
    type_with_every_hint(edit app, "E", Row { place: :line(6), values: [-9999, -9999, -9999] })
    for _ in 0..2 { _ = whole_screen_after(edit app, "E", "h") }
  }
}

test "a long message takes the table's spare rows, and then the title's" {
  var app = app_with_longest_message(4)
  expect screen_of(app, (30, 19)).starts_with("Title\n")
  expect screen_of(app) == """
    1  b = 1
    2> aaaa = b + b + b mod b - b
    3  b = 2
    4  b = 2
        line   aaaa      b  ccccc
      2    2✓ -9998✗ -9999~ -9999~
      3     _     .      .      .
    Which line runs next?
    ✗ Div and mod mixed up?
    div is how many fit, mod is
    what's left.
    (-9999) + (-9999) + (-9999)
    mod (-9999) - (-9999) is
    -9999.
    The row above gives
    aaaa=-9999.
    Carry on from your own row.
    e end  h hint  k up  q menu
    """
}

test "a message that's still too long is run together, but its sum starts a line" {
  var app = app_at_line("aaaa = b div 10", 7, "1 -9999 -9999")
  expect screen_of(app).ends_with("""
    Which line runs next?
    ✗ Div and mod mixed up? div is
    how many fit, mod is what's
    left.
    (-9999) div 10 is -1000. The
    row above gives aaaa=-1000.
    Carry on from your own row.
    e end  h hint  k up  q menu
    """)
}

test "then the keys give way, then the question, and to a warning the heading" {
  (code_size, has_save_failed, labels) = each(
    (5, false, "line   aaaa, Which line, q menu"),
    (6, false, "line   aaaa, Which line"),
    (7, false, "line   aaaa"),
    (5, true, "line   aaaa, Which line, NOT SAVED"),
    (6, true, "line   aaaa, NOT SAVED"),
    (7, true, "NOT SAVED"),
  )
  var app = app_with_longest_message(code_size)
  if has_save_failed { app.save_problem = "the disk is full" }
  _ = whole_screen_after(edit app, "Title", "")
  screen = screen_of(app)
  shown = ["line   aaaa", "Which line", "q menu", "NOT SAVED"].filter(text => screen.contains(text))
  expect shown.join(", ") == labels
  expect screen.contains("  2    2✓ -9998✗ -9999~ -9999~\n  3     _     .      .      .\n")
}

test "any long line's sum fits, with any slip, as the next row is typed and looking back" (
  choices: List<u8>,
  choice: u8,
  has_save_failed: Bool,
) {
  name = ["a", "bb", "ccccc"][choice % 3]
  line = filled_line("{name} = a", choices + [0, 1, 0, 1, 0])
  code = "a = 1\n{line}\n" + "a = 1\n".repeat(2 + choice / 3 % 4)
  var app = app_with_set("set S\nexercise E\nstart a = 2, bb = 1, ccccc = 1\n{code}")
  play(edit app, "E", "1 -1000 -1001 -1234 ")
  if has_save_failed { app.save_problem = "the disk is full" }
  sheet = copy app.current().sheet
  slipped = ValueSlip.all.filter_map(
    slip => slip.apply(sheet.program, sheet.program.start_row(), sheet.basis.above, 2)
  )
  for values in slipped + [[-9999, -9999, -9999]] {
    typed = Row { place: :line(2), values }
    var tried = copy app
    for keys in [keys_for(typed), "3 "] {
      screen = whole_screen_after(edit tried, "E", keys)
      expect screen.contains(" 2 2✓ {typed.values[0]}") and screen.contains(" _ . .")
      expect screen.contains("NOT SAVED") == has_save_failed
    }

    tried.handle(:up)
    screen = unwrapped(screen_of(tried))
    expect screen.contains(" -1234✗ >2 2✓ ") and not screen.contains("…")
    expect screen.contains(feedback.on_row(tried.current().sheet, 1).paragraphs.join(" "))
  }
}
