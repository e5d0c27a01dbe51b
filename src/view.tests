// The menu, and the keys that work on every screen. screens/ has the tests of an open exercise.
import ./helpers { Move, choose, drawn_title, keys_for, new_app, open, play, row_for }
import ./screens/phone { backspace, down, left, phone_after, screen_after, up }
import ./summary

test "the menu gives each exercise a letter" {
  expect screen_after("").contains("a Copy a value")
  expect screen_after("").contains("n A loop in a loop")
}

test "a letter or Enter opens an exercise, and q goes back" {
  expect screen_after("h").contains("1  while n > 0\n2    n = n - 1")
  expect screen_after("{down}\r").starts_with("A broken swap")
  expect screen_after("hq").starts_with("Fill In the Trace")
}

test "an attempt goes on until it has ended, and then starts again" {
  (copying, other) = (choose("Copy a value"), choose("A broken swap"))
  expect screen_after("{copying}1 7  q{other}q{copying}").contains("7✗")
  expect not screen_after("{copying}1 7  e q{copying}").contains("7✗")
}

test "the menu shows the best finished attempt at each exercise" {
  flawless = choose("Copy a value") + "1 8  2  5 3 13  e q"
  ended_early = choose("Copy a value") + "e q"
  three_wrong = choose("A broken swap") + "1 0 0 2 0 0 3 1 0 e q"
  hinted = choose("A real swap") + "hq"
  only_opened = choose("Buying mangoes") + "q"
  screen = screen_after(flawless + ended_early + three_wrong + hinted + only_opened)
  expect screen.contains("a Copy a value      ✓")
  expect screen.contains("b A broken swap     3 wrong")
  expect screen.contains("c A real swap       started")
  expect screen.contains("d Buying mangoes\n")
  expect screen_after(ended_early + flawless).contains("a Copy a value      ✓")
}

test "any attempt is scored and counted as finished just if its e wasn't marked wrong" (
  choice: u8,
  moves: List<Move>,
) {
  title = drawn_title(choice)
  var app = new_app()
  open(edit app, title)
  for move in moves.first_items(10) + List.filled(15, Move.go_on) {
    var ended = copy app
    play(edit ended, title, "e ")
    is_early = ended.current().sheet.rows.last()?.marks.line == :fresh
    mistakes = ended.current().sheet.count(:fresh)
    score = if mistakes == 0 { "✓" } else { "{mistakes} wrong" }
    expect standing(ended.progress, Identity { title }) == if is_early { "started" } else { score }

    text = summary.text("Amina", ended.progress)
    expect text.contains("Exercises finished: {if is_early { 0 } else { 1 }} of")
    expect text.contains("{title}: {if is_early { "ended early" } else { "finished" }}\n")

    typed = row_for(app.current().sheet, move) else continue
    if typed.place is :line(_) { play(edit app, title, keys_for(typed)) }
  }
}

test "a screen that's too small says so, and takes no answers" {
  phone = phone_after(choose("Copy a value") + "1   ", each((29, 18), (30, 17)))
  expect phone.screen.contains("This needs 30 columns")
  expect phone.app.attempts.is_empty()
}

test "q quits from a screen that's too small" { expect phone_after("q", (20, 10)).has_quit() }

test "the arrows and Escape work too, for a keyboard that has them" {
  expect screen_after(choose("Copy a value") + "1 7 5{left}").contains("7_     5")
  keys = choose("Copy a value") + "1 7  "
  expect screen_after(keys + up).contains("Looking back at step 1")
  expect screen_after(keys + up + down) == screen_after(keys)

  var phone = phone_after(choose("Copy a value"))
  phone.send(:key(:escape, :plain))
  expect phone.screen.starts_with("Fill In the Trace")
}

test "a line feed opens the chosen exercise" {
  expect screen_after("\n").starts_with("Copy a value")
  expect screen_after("{down}\n").starts_with("A broken swap")
}

test "either code that a keyboard may send for Enter or Backspace works" {
  (enter, erase) = (each("\r", "\n"), each("\x7f", "\x08"))
  expect screen_after(choose("Copy a value") + "1{enter}87{erase}{enter}{enter}")
    .contains("1✓     8✓     8✓")
}

test "on every screen, it makes no difference which codes Enter and Backspace send" (
  choices: List<u8>,
) {
  var keys = ""
  for choice in choices.first_items(20) {
    keys += ["\r", "\r\r\r", backspace, down, "q", "1", "k", "e", "h"][choice % 9]
    expect screen_after(keys.replace("\r", "\n").replace(backspace, "\x08")) == screen_after(keys)
  }
}
