import ./helpers { week_3, with_line }

fn faults_in(file: [u8]) -> List<Fault> {
  _ = read(file) catch refused { return refused.faults }
  []
}

fn faulty_lines(file: [u8]) -> List<Int> { faults_in(file).map(fault => fault.line) }

test "a set has its exercises in order, each from each of its starts" {
  week = read(week_3)
  turns = week.entries.flat_map(entry => entry.turns)
  expect week.name == "Week 3" and week.entries.size == 2
  expect turns.map(turn => "{turn.title} {turn.program.start_values} {turn.steps}")
    == ["Doubling [3, 0] 4", "Doubling [5, 0] 1", "Countdown [2, 7] 1"]
}

test "blank lines, extra spaces, Windows line endings and a byte order mark mean nothing" {
  var file = Text(week_3)
  for word in ["set", "Week", "exercise", "start", "while", "="] {
    file = file.replace("{word} ", word + " ".repeat(30))
  }

  ending = each("\n", "\r\n", "  \r\n \t\n\n")
  expect read(each("", "\u{feff}", "\u{feff}\n") + file.replace("\n", ending)) == read(week_3)
}

test "a fault is given at its line, with what to mend" {
  (changed, text, line, words) = each(
    (1, "Week 3", 1, "set Week 3"),
    (1, "", 3, "set Week 3"),
    (1, "set", 1, "1 to 17"),
    (1, "set Eighteen  columns!!", 1, "1 to 17"),
    (2, "start n = 1", 2, "exercise Doubling"),
    (3, "exercise", 3, "1 to 17"),
    (3, "exercise 九九九九九九九九九", 3, "1 to 17"),
    (3, "exercise \u{301}", 3, "1 to 17"),
    (3, "exercise A\x1b[31m", 3, "U+001B"),
    (3, "exercise A\tB", 3, "tab"),
    (4, " start n = 3, go = 0", 4, "indent"),
    (4, "start n = 10000, go = 0", 4, "-9999 to 9999"),
    (4, "start n = 3, n = 0", 4, "twice"),
    (4, "start N = 3, go = 0", 4, "a to z"),
    (4, "start number = 3, go = 0", 4, "1 to 5 letters"),
    (5, "start go = 0, n = 5", 5, "same order: n, go"),
    (5, "start n = 5", 5, "same variables"),
    (5, "start n = 0, go = 0", 5, "doesn't end within 50 steps"),
    (7, "  n = n div go", 4, "divides by zero"),
    (7, "\u{a0} n = n * 2", 7, "U+00A0"),
    (9, "start n = 1, go = 0", 9, "above the code"),
    (9, "set Week 4", 9, "one set line"),
    (10, "exercise Doubling", 10, "earlier exercise"),
    (10, "  exercise Countdown", 10, "indent"),
    (11, "", 10, "needs a start"),
    (11, "start x = 2, y = 7, line = 0", 11, `"line" is a reserved word`),
    (11, "start x = 2, y = 7, a = 0, b = 0", 11, "at most 3"),
    (12, "", 10, "needs code"),
    (12, "start = 1", 12, `"start" isn't a variable`),
    (12, "x = y * 2000", 11, "outgrows a cell"),
    (12, "x = y + 1000 + 1000 + 10 + 1", 12, "28 columns"),
    (7, "  n = n * 2 + 1000 + 100 + 1", 7, "28 columns"),
  )
  faults = faults_in(with_line(week_3, changed, text))
  expect faults is [fault] and fault.line == line and fault.reason.contains(words)
}

test "no reserved word can be a variable" {
  word = each("if", "else", "while", "div", "mod", "set", "start", "line", "end")
  expect faulty_lines("set S\nexercise E\nstart {word} = 1\n{word} = 2") == [3]
}

fn counted(exercises: Size, starts: Size, assignments: Size) -> Text {
  body =
    "start n = 1\n".repeat(starts) + "if n < 1\n  n = 2\nelse\n" + "  n = 3\n".repeat(assignments)
  "set Seventeen columns\n" + List.filled_by(exercises, at => "exercise {at}\n{body}").join("")
}

test "each count may reach its limit, and the first one too many is the fault" {
  expect faulty_lines(counted(14, 5, 4)) == []
  expect faulty_lines(counted(each(15, 16), 1, 1)) == [86]
  expect faulty_lines(counted(1, each(6, 7), 1)) == [8]
  expect faulty_lines(counted(1, 1, each(5, 6))) == [11]
  expect faulty_lines(counted(0, 1, 1)) == [1] and faulty_lines("") == [1]
}

test "each faulty exercise gives its first fault, and a run's only if it has no other" {
  endless = with_line(with_line(week_3, 5, "start n = 0, go = 0"), 12, "x = z")
  too_wide = "  n = 1000 + 1000 + 1000 + 1000"
  expect faulty_lines(endless) == [5, 12]
  expect faulty_lines(with_line(endless, 1, "set")) == [1, 5, 12]
  expect faulty_lines(with_line(endless, 4, "start n = 0, go = 1")) == [4, 12]
  expect faulty_lines(with_line(endless, 8, "  z = 1")) == [8, 12]
  expect faulty_lines(with_line(with_line(week_3, 7, too_wide), 8, "  z = 1")) == [7]
  expect faulty_lines(with_line(with_line(week_3, 8, too_wide), 7, "  z = 1")) == [7]
  expect faulty_lines(with_line(endless, 10, "exercise  Doubling")) == [5, 10]
}

test "a line that isn't UTF-8 is a fault" {
  faults = faults_in(concat([week_3, "exercise Caf", [0xe9], "\nstart n = 1\nn = 2"]))
  expect faults is [fault] and fault.line == 13 and fault.reason.contains("UTF-8")
}

const pieces = [
  "exercise A", "exercise B", "start n = 0", "start n = 9", "n = n - 1", "n = 9 div n", "if n > 0",
  "while n > 0", "else", "n = \x1b", "",
]

test "any jumble of lines is read, or has printable faults in order" (lines: List<(u8, u8)>) {
  jumble = lines.map(((depth, piece)) => "  ".repeat(depth % 3) + pieces[piece % pieces.size])
  faults = faults_in("set S\nexercise E\nstart n = 2\n{jumble.join("\n")}")
  expect every at in 1..faults.size { faults[at - 1].line < faults[at].line }
  expect faults.all(fault => fault.reason.chars.all(unicode.is_printable))
}

fn doubling_in(file: Str) -> Identity {
  read(file).entries.first_where(entry => entry.identity.title != "Countdown")?.identity
    else panic("it has two exercises")
}

test "an exercise is another one if its set's name, title, list of starts or code changes" {
  changed = each(
    with_line(week_3, 1, "set Revision"),
    with_line(week_3, 3, "exercise doubling"),
    with_line(week_3, 5, "start n = 6, go = 0"),
    with_line(week_3, 5, ""),
    with_line(with_line(week_3, 4, "start n = 5, go = 0"), 5, "start n = 3, go = 0"),
    with_line(week_3, 6, "while n < 9"),
    with_line(week_3, 8, "go = go + 1"),
    week_3.replace("go", "goes"),
  )
  expect doubling_in(changed) != doubling_in(week_3)
}

test "an exercise stays the same one when the others change" {
  changed = each(
    with_line(week_3, 12, "y = x"),
    with_line(week_3.cut_text("exercise Countdown").0, 2, "exercise Countdown\nstart x = 1\nx = 2"),
  )
  expect doubling_in(changed) == doubling_in(week_3)
}

const countdown: [u8] = embed "../exercises/08-countdown.txt"

test "an exact copy of a built-in exercise is another one" {
  copied = read(concat(["set S\nexercise ", countdown])).entries[0]
  built_in = exercises.entries.first_where(entry => entry.identity.title == "Countdown")
    else panic("it's built in")
  expect copied.turns[0].program == built_in.turns[0].program
  expect copied.identity != built_in.identity
}
