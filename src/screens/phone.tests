// Runs the view with no terminal, and reads its screen, for the tests in this folder.
import extra/term_ui as ui
import extra/tui { Event }
import ../app { App }
import ../helpers { new_app }
import ../summary
import ../view

pub const backspace = "\x7f"
pub const up = "\x1b[A"
pub const down = "\x1b[B"
pub const left = "\x1b[D"

// The columns and rows that README.md says are enough.
pub const smallest: (Int, Int) = (30, 18)

// `screen` is the text that was last drawn.
pub type Phone { pub readonly app: App, pub readonly screen: Text = "", session: ui.Session }

pub fn Phone.new(take app: App, size: (Int, Int) = smallest) -> Phone {
  var phone = Phone { app, session: ui.Session.new(size) }
  phone.redraw()
  phone
}

fn Phone.redraw(edit self) {
  frame = @session.render((edit provider) => with ui.View = edit provider {
    view.show(edit @app, Moment.epoch())
  })

  @screen = frame.text()
}

pub fn Phone.press(edit self, keys: Str) {
  @session.send_keys(keys)
  @redraw()
}

pub fn Phone.send(edit self, event: Event) {
  @session.send_event(event)
  @redraw()
}

pub fn Phone.has_quit(self) -> Bool { @session.has_quit() }

pub fn Phone.summary(self) -> Text { summary.text("Amina", @app.progress) }

// Returns a new student's phone once these keys have been typed, beginning at the menu.
pub fn phone_after(keys: Str, size: (Int, Int) = smallest) -> Phone {
  var phone = Phone(new_app(), size)
  phone.press(keys)
  phone
}

pub fn screen_after(keys: Str, size: (Int, Int) = smallest) -> Text {
  phone_after(keys, size).screen
}

pub fn summary_after(keys: Str) -> Text { phone_after(keys).summary() }

pub fn screen_of(app: App, size: (Int, Int) = smallest) -> Text { Phone(app, size).screen }
