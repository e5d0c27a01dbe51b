import ./helpers { app_with_set, new_app, play, week_3, with_line }

test "a summary has totals, slips and then each attempt, newest first" {
  var app = new_app()
  play(edit app, "Copy a value", "1 3 3 2  5 3 8  e ")
  play(edit app, "Countdown", "1   2 2  hh2 1  1   2 0  2 -1  ")
  expect text("Amina", app.progress) == """
    Fill In the Trace
    Student: Amina

    Exercises finished: 1 of 14
    With no mistake or hint: 0
    Attempts: 2

    Slips that fit the answers
      1 x Reversed assignment
      1 x Test left out
      1 x Extra loop pass

    Countdown: not finished
      2027-01-08 00:30 EAT
      Steps: 6 (real run: 8)
      Right cells: 11
      Carried forward: 5
      Hints: 2
      Fresh mistakes: 2
        Step 3: line 2, not 1
          Test left out?
        Step 6: line 2, not 1
          Extra loop pass?

    Copy a value: finished
      2027-01-08 00:30 EAT
      Steps: 3 (real run: 3)
      Right cells: 6
      Carried forward: 2
      Hints: 0
      Fresh mistakes: 2
        Step 1: a 3, not 8
        Step 1: b 3, not 8
          Reversed assignment?

    """
}

test "an exercise counts once, and only as flawless if no hint was used" {
  var app = new_app()
  for _ in 0..2 { play(edit app, "Copy a value", "1 8  2  5 3 13  e ") }
  play(edit app, "A broken swap", "h1 9  2   3 18  e ")
  expect text("Amina", app.progress)
    .contains("finished: 2 of 14\nWith no mistake or hint: 1\nAttempts: 3")
}

test "an attempt with no mistakes so far isn't finished, or flawless" {
  var app = new_app()
  play(edit app, "Copy a value", "1 8  ")
  expect text("Amina", app.progress).contains("finished: 0 of 14\nWith no mistake or hint: 0\n")
}

test "attempts are listed by when they started, and not by when they were saved" {
  var app = new_app()
  for title in ["Copy a value", "A broken swap", "A real swap"] { play(edit app, title, "e ") }
  for at, minutes in [5, 9, 1] { app.progress.reports[at].started += 1m * minutes }
  expect text("Amina", app.progress).lines().filter(line => line.ends_with(": ended early"))
    == ["A broken swap: ended early", "Copy a value: ended early", "A real swap: ended early"]
}

test "the commonest slip is listed first" {
  var app = new_app()
  play(edit app, "Copy a value", "1 3 3 2   3   ")
  expect text("Amina", app.progress)
    .contains("  2 x Result not stored\n  1 x Reversed assignment\n")
}

test "a student who has done nothing has a summary too" {
  expect text("Amina", Progress {})
    .ends_with("finished: 0 of 14\nWith no mistake or hint: 0\nAttempts: 0\n")
}

test "a wrong row stays in the summary when its step is taken again, beside any later mistake" {
  var app = new_app()
  play(edit app, "Countdown", "2 2 0 " + "1 3 0 " + "2 2 0 " + "2 1 0 ")
  summary = text("Amina", app.progress)
  expect summary.contains("2 x Test left out")
  expect summary.contains("""
      Fresh mistakes: 2
        Step 1: line 2, not 1
          Test left out?
        Step 4: line 2, not 1
          Test left out?
    """)
}

test "the tutor hears of an early end after a wrong line" {
  var app = new_app()
  play(
    edit app,
    "Matatu fare",
    "1 7 50 120 " + "2 7 80 120 " + "3 7 70 120 " + "4 7 70 120 " + "e ",
  )
  expect text("Amina", app.progress).contains("Step 5: line end, not 6")
}

test "the tutor hears of a test that's left out twice running" {
  var app = new_app()
  play(edit app, "Countdown", "2 2 0 " + "2 1 0 ")
  expect text("Amina", app.progress).contains("Step 2: line 2, not 1\n      Test left out?")
}

test "the tutor hears of an old value that's used just after a wrong line" {
  var app = new_app()
  play(edit app, "Adding up", "1 0 0 2 1 0 3 1 1 " + "2 2 1 " + "3 2 2 ")
  expect text("Amina", app.progress).contains("Step 5: total 2, not 3\n      Old value used?")
}

test "a set has a line under the totals, and its attempt has the set and the start" {
  var app = app_with_set(week_3)
  play(edit app, "Countdown", "1 7  e ")
  changed = app_with_set(with_line(week_3, 12, "y = x"), app.progress)
  expect text("Amina", changed.progress).ends_with("""
    Exercises finished: 0 of 14
    With no mistake or hint: 0
    Attempts: 1
    Week 3: 0 of 2 finished

    Countdown: finished
      2027-01-08 00:30 EAT
      Set: Week 3
      Start: x = 2, y = 7
      Since changed or removed
      Steps: 1 (real run: 1)
      Right cells: 4
      Carried forward: 0
      Hints: 0
      Fresh mistakes: 0

    """)
}

test "sets stay in the order first opened, and an early end finishes nothing in one" {
  var app = app_with_set(week_3)
  play(edit app, "Doubling", "e ")
  for name in ["Revision", "Week 3"] {
    app = app_with_set(with_line(week_3, 1, "set {name}"), app.progress)
  }

  expect text("Amina", app.progress)
    .contains("Attempts: 1\nWeek 3: 0 of 2 finished\nRevision: 0 of 2 finished\n\n")
}
