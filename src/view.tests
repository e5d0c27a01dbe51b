// A Session runs the view with no terminal.

const down = "\x1b[B"

// Returns the text on a phone's screen after these keys are typed.
fn screen_after(keys: Str) -> Text {
  var app = App.new(), session = ui.Session.new((30, 18))
  session.send_keys(keys)
  frame = session.render((edit provider) => with ui.View = edit provider { show(edit app) })
  frame.text()
}

test "the menu gives each exercise a letter" {
  expect screen_after("").contains("a Copy a value")
  expect screen_after("").contains("n A loop in a loop")
}

test "a letter or Enter opens an exercise, and q goes back" {
  expect screen_after("h").contains("1 while n > 0\n2   n = n - 1")
  expect screen_after("{down}\r").starts_with("A broken swap")
  expect screen_after("hq").starts_with("Fill In the Trace")
}

test "an else is shown with no number" {
  expect screen_after("m").contains("3     score = score + n\n    else\n4     score = score - n")
}
