// Runs the view with no terminal, and reads its screen, for the tests in this folder.
import extra/term_ui as ui
import extra/tui { Event }
import ../app { App }
import ../feedback
import ../helpers { keys_for, new_app, play }
import ../program { Row }
import ../summary
import ../view

pub const backspace = "\x7f"
pub const up = "\x1b[A"
pub const down = "\x1b[B"
pub const left = "\x1b[D"

// The columns and rows that README.md says are enough.
pub const smallest: (Int, Int) = (30, 18)

// `screen` is the text that was last drawn.
pub type Phone { pub readonly app: App, pub readonly screen: Text = "", session: ui.Session }

pub fn Phone.new(take app: App, size: (Int, Int) = smallest) -> Phone {
  var phone = Phone { app, session: ui.Session.new(size) }
  phone.redraw()
  phone
}

fn Phone.redraw(edit self) {
  frame = @session.render((edit provider) => with ui.View = edit provider {
    view.show(edit @app, Moment.epoch())
  })

  @screen = frame.text()
}

pub fn Phone.press(edit self, keys: Str) {
  @session.send_keys(keys)
  @redraw()
}

pub fn Phone.send(edit self, event: Event) {
  @session.send_event(event)
  @redraw()
}

pub fn Phone.has_quit(self) -> Bool { @session.has_quit() }

pub fn Phone.summary(self) -> Text { summary.text("Amina", @app.progress) }

// Returns a new student's phone once these keys have been typed, beginning at the menu.
pub fn phone_after(keys: Str, size: (Int, Int) = smallest) -> Phone {
  var phone = Phone(new_app(), size)
  phone.press(keys)
  phone
}

pub fn screen_after(keys: Str, size: (Int, Int) = smallest) -> Text {
  phone_after(keys, size).screen
}

pub fn summary_after(keys: Str) -> Text { phone_after(keys).summary() }

pub fn screen_of(app: App, size: (Int, Int) = smallest) -> Text { Phone(app, size).screen }

// The screen is wide enough that nothing is wrapped.
pub fn shows(keys: Str, text: Str) -> Bool { screen_after(keys, (200, 24)).contains(text) }

pub fn unwrapped(text: Str) -> Text { text.words().list().join(" ") }

// Returns the marked rows that a tall screen shows after these keys, without their steps' numbers.
pub fn table_after(keys: Str) -> Text {
  rows = screen_after(keys, (30, 40)).lines().map(line => line.words().map(word => Text(word)))
  rows
    .filter(cells => cells.size > 1 and ["✓", "~", "✗"].any(sign => cells[1].ends_with(sign)))
    .map(cells => cells[1..].join(" "))
    .join(", ")
}

pub fn marked_lines(screen: Str) -> List<Text> {
  screen.lines()
    .filter(line => line.starts_with(" ") and ["✓", "~", "✗"].any(sign => line.contains(sign)))
    .map(line => Text(line))
}

// Returns the rows between the question and the keys.
pub fn message_on(screen: Str) -> Text {
  lines = screen.lines()
  question = lines.find_where(line => line.starts_with("Which") or line.starts_with("Looking"))
    else lines.find_where(line => line.starts_with("Done"))
  lines[(question else panic("there's no question")) + 1..lines.size - 1].join("\n").trim()
}

pub fn message_after(keys: Str) -> Text { message_on(screen_after(keys, (100, 24))) }

pub const wrong_answer = "✗ That isn't what it gives."

pub const carry_on = "Carry on from your own row."

pub const withheld = "Hint: After your mistake, more than one line may come"

// Chooses keys that mostly make whole rows, with the odd key of any kind among them.
pub const key_groups = [
  "1 ", "2 ", "3 ", "4 ", "5 ", "6 ", " ", " ", "  ", "   ", "0 ", "-9999 ", "9999 ", "7", "-", "h",
  "hh", "hh", "k", "j", "\x7f", "\x1b[D", "é", "e", ".", "九",
]

// Types the keys, and returns the smallest screen, which has to have all the code and any message.
pub fn whole_screen_after(edit app: App, title: Str, keys: Str) -> Text {
  play(edit app, title, keys)
  screen = unwrapped(screen_of(app))
  sheet = app.current().sheet
  expect not screen.contains("…") and sheet.program.lines.all(line => screen.contains(line.text))
  if app.current().notice is some(:hint(words, _)) {
    expect screen.contains(words)
  } else if not sheet.rows.is_empty() {
    expect screen.contains(feedback.on_row(sheet, sheet.rows.size - 1).paragraphs.join(" "))
  }

  screen
}

pub fn type_with_every_hint(edit app: App, title: Str, row: Row) {
  for cell in keys_for(row).words() {
    for keys in ["h", "h", "{cell} "] { _ = whole_screen_after(edit app, title, keys) }
  }
}
