// Types into the built program, PROGRAM, on a phone-sized terminal, and checks what it draws and
// saves.
import exec
import io
import net
import settings
import tasks
import extra/tui

// Plays the program's output on `screen`, which is a terminal emulator, until that shows `text`.
fn wait_for(terminal: net.Conn, edit screen: tui.Pane, text: Str) {
  while not screen.frame(0).text().contains(text) {
    output = tasks.limit_waits(10s, () => terminal.next()) catch _ { none }
    _ = screen.push(output else panic("it didn't show {text}, but {screen.frame(0).text()}"))
  }
}

fn main() {
  program = settings.program("PROGRAM") else panic("PROGRAM isn't set")
  options = exec.Start {
    input: :terminal,
    output: :terminal,
    rows: 18,
    columns: 30,
    input_permit: exec.any_input(),
  }

  :started(child) = exec.start("{program} Amina", options) else panic("it didn't start")
  terminal = Exec.stream(child, :input) else panic("it has no terminal")
  var screen = tui.Pane.new(30, 18, 0)
  wait_for(terminal, edit screen, "Countdown")
  terminal.add("\n1\r3\r3\r".bytes)
  wait_for(terminal, edit screen, "Reversed assignment?")
  terminal.add("2\r\r5\r3\r8\r\re\r".bytes)
  wait_for(terminal, edit screen, "Done: 2 mistakes, 2 carried")
  terminal.add("qd1\r3\r75\r200\r".bytes)
  wait_for(terminal, edit screen, "10 + 3 * 20 is 70.")
  terminal.add("qq".bytes)

  // Read to the end, since it can't end while the terminal's buffer is full.
  while tasks.limit_waits(10s, () => terminal.next()) is not none {}
  if not exec.wait_for_end(child) is :exited(0) { panic("it didn't end cleanly") }

  summary = io.read_text("trace-results/amina.txt")
  if not summary.contains("1 x Reversed assignment") { panic("the summary is {summary}") }
}
