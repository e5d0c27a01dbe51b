// The state of the interface. This module knows nothing about the screen.
import ./parse
import ./program { Program }

pub data App { program: Program }

pub fn App.new() -> App {
  program = parse.program("start n = 3\nwhile n > 0\n  n = n - 1") catch _ { panic("it's valid") }
  App { program }
}
