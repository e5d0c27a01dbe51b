import ./helpers { app_with_set, drawn_title, new_app, play, week_3 }
import ./progress { Mistake, NamedSlip }

test "a report has each fresh mistake and slip, and counts the other cells" {
  var app = new_app()
  play(edit app, "Copy a value", "1 3 3 hh2  5 e ")
  [report] = app.progress.reports else panic("there's one attempt")
  expect report.exercise == "Copy a value" and report.has_ended
  expect (report.steps, report.real_steps, report.right, report.carried, report.hints)
    == (2, 3, 3, 1, 2)
  expect report.mistakes == [
    Mistake { step: 1, cell: "a", typed: "3", due: "8" },
    Mistake { step: 1, cell: "b", typed: "3", due: "8" },
    Mistake { step: 3, cell: "line", typed: "end", due: "3" },
  ]
  expect report.slips == [NamedSlip { step: 1, title: "Reversed assignment" }]
}

test "each attempt has one report, and only looking at an exercise has none" {
  var app = new_app()
  play(edit app, "Copy a value", "1 8  ")
  play(edit app, "A broken swap", "1 9")
  play(edit app, "Copy a value", "e ")
  play(edit app, "Copy a value", "h")
  expect app.progress.reports.map(report => report.has_ended) == [true, false]
}

test "a report accounts for every cell, whatever is typed" (choice: u8, keys: List<u8>) {
  typed = "123456-h        "
  var app = new_app()
  play(
    edit app,
    drawn_title(choice),
    keys.map(key => "{Char(typed[key % typed.size])}").join("") + "h",
  )
  sheet = app.current().sheet
  report = app.progress.reports[0]
  expect report.mistakes.size == sheet.count(:fresh)
  expect report.right + report.carried + report.mistakes.size
    == report.steps * (1 + sheet.program.names.size)
  expect report.mistakes.all(mistake => mistake.typed != mistake.due)
}

test "a hint that's used again in a later row is counted again" {
  var app = new_app()
  play(edit app, "Countdown", "1 h  " + "2 2  " + "1 hh")
  expect app.progress.reports[0].hints == 2
}

test "recorded attempts take the starts in turn, and one that's picked up keeps its start" {
  var app = app_with_set(week_3)
  for keys in ["", "h", "1   ", "e ", "e ", "h"] {
    play(edit app, "Doubling", keys)
    play(edit app, "Countdown", "e ")
  }

  var restarted = app_with_set(week_3, app.progress)
  play(edit restarted, "Doubling", "h")
  doubling = restarted.progress.reports.filter(report => report.exercise == "Doubling")
  expect doubling.filter_map(report => report.origin?.start)
    == ["n = 3, go = 0", "n = 5, go = 0", "n = 3, go = 0", "n = 5, go = 0"]
}
