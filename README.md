# Fill In the Trace

This is a practice grid for students who are learning to code, and for their tutors. It's made for
the narrow terminal of a phone. A student reads a few lines of pseudocode, and predicts which line
runs next and what each variable becomes.

Each cell is marked as right (✓), as a fresh mistake (✗), or as carried forward from an earlier
mistake (~), which costs nothing more. The program has 14 exercises, recognizes 19 common slips, and
saves a summary for the tutor.

## Doing an exercise
Build the program, and give it your name. It needs a terminal of at least 30 columns and 18 rows.

    stet build
    tmp/main Amina Otieno

Press `a` in the menu to open Copy a value. For each step, type the number of the line that runs, and
then the value of each variable after it. Press Enter after every cell.

Line 1 is `a = b`. Amina copies the wrong way round, so she types `1`, `3` and `3`, and sees this:

    Copy a value
    1> a = b
    2  b = 5
    3  a = a + b
        line      a      b
       start      3      8
      1    1✓     3✗     3✗
      2     _     .      .
      3    .      .      .
      4    .      .      .
    Which line runs next?
    ✗ Reversed assignment?
    The name left of = is the one
    that changes.
    The row above gives a=8, b=8.
    Carry on from your own row.

    e end  h hint  k up  q menu

She carries on with `2`, `3` and `5`, and then with `3`, `8` and `5`. Her values for a follow from her
first row, so they're carried forward. No line is left to run, so she types `e` and Enter, and the
screen says "Done: 2 mistakes, 2 carried". She presses `q` for the menu, and `q` again to quit.

The summary for her tutor is now in `trace-results/amina_otieno.txt`. Yours will have its own time.

    Fill In the Trace
    Student: Amina Otieno

    Exercises finished: 1 of 14
    With no mistake or hint: 0
    Attempts: 1

    Slips that fit the answers
      1 x Reversed assignment

    Copy a value: finished
      2027-01-08 08:45 EAT
      Steps: 3 (real run: 3)
      Right cells: 6
      Carried forward: 2
      Hints: 0
      Fresh mistakes: 2
        Step 1: a 3, not 8
        Step 1: b 3, not 8
          Reversed assignment?

The summary is made from the `.json` file beside it, and both are saved after every row. To keep them
in another folder, add an option such as `--folder class`.

### The keys
| Key | What it does |
|-|-|
| a letter, or the arrows and Enter | Opens an exercise from the menu. |
| a digit or `-` | Goes in the cell. `−` and `–` count as `-`. |
| Enter or Space | Goes to the next cell, and marks the row after the last. An empty cell keeps the value above it. |
| `e` or `end` | Says that the program has ended, if it's typed in the line's cell. |
| Backspace | Erases, and then goes back a cell. Left goes back without erasing. |
| `h` or `?` | Gives a nudge, and then this cell's answer, unless that could give away a later row. |
| `k` and `j`, or Up and Down | Look back at the marked rows. Typing goes back to the cell, and into it. |
| `q` | Goes to the menu, and from there quits. |

The first character that can't be part of an answer, such as the `-` of `3-1` or a fifth digit, stays
in its cell. The cell is refused, at no cost, until Backspace erases it.

### After a mistake
If you get a sum wrong, the message works it out with your own numbers, as in "10 + 3 * 20 is 70."
That's there when you look back too, and isn't counted as a hint.

You may carry on from your row as you typed it, or with its ✗ values put right. After a wrong line,
you may instead take the step again, by going to the line that you were told was next.

If a mistake makes a loop endless or very long, you're invited to leave it with `e`, once the real
run would be over. But an `e` that's a fresh mistake ends the attempt early. The tutor sees that
attempt, but it has no score and doesn't count as finished. NOTES.md has the exact rules.

What's typed can't always show what was meant, so the marking has two limits just after a wrong line.
- A row on the line that was next takes the step again, whatever you meant, unless that would put a ✗
  on a cell that's otherwise free. So a slip that happens to follow from the wrong row is read as
  carrying on. In Buying mangoes, after `3✗ 4 50 200`, the row `1 3 75 200` takes the step again, but
  `1 4 95 200` and `1 3 90 200` don't.
- A row may mix cells that follow from different rows. Unless that makes a named slip, it's free. So
  in Copy a value, typing the wrong `2 3 5` a second time costs nothing.

## Setting exercises
A tutor can write a set of exercises in a UTF-8 text file, and send it to the students. Save this one
as `week3.txt`:

    set Week 3

    exercise Doubling
    start n = 3, go = 0
    start n = 5, go = 0
    while n < 5
      n = n * 2
      go = go + 1

    exercise Countdown
    start x = 2, y = 7
    x = y

The first command below checks it, and prints "Week 3 is ready." without giving any answers. The
second is how a student opens it, with its exercises in place of the built-in ones.

    tmp/main --check week3.txt
    tmp/main Amina Otieno --set week3.txt

If the file has faults, both commands give each faulty exercise's first as `FILE:LINE: reason`. They
then exit with 1, and nothing is opened or saved.

The code has `=`, `if`, `else` and `while`, the operators `+ - * div mod`, and the comparisons
`< <= > >= == !=`, with a space between words. Blocks are indented by two spaces. Blank lines, extra
spaces between or after words, Windows line endings and a byte order mark mean nothing.

- A set has 1 to 14 exercises, with different titles. Its name and each title are printable, and 1
  to 17 columns wide.
- An exercise has 1 to 5 `start` lines, with the same 1 to 3 variables in the same order.
- A variable is 1 to 5 letters from a to z, and none of `if else while div mod set start line end`.
- Code is 1 to 7 lines, counting `else`, each within 27 columns with its indent.
- From every start, the run ends within 50 steps. It never divides by zero, or stores a value
  outside -9999 to 9999.

A student's attempts take an exercise's starts in turn, and the menu shows the best from any of them.
If you change a set's name, or an exercise's title, starts or code, that exercise begins again with
no score. The student's one summary keeps every attempt, with its set and its start, and says "Since
changed or removed" if the set as last opened lacks that exercise. Each set has a line such as "Week
3: 1 of 2 finished", while "Exercises finished" and "With no mistake or hint" are about the built-in
exercises.

To add a built-in exercise, put a file in exercises/ with a title, one `start` line and the code,
within the same limits. List its outcome in src/exercises.tests, and build again.

## What's proved, and what's only tested
These rules are proved. The proofs take the program's own way of running pseudocode as given, and
they don't rule out a panic.

- A table has no mistakes for exactly as long as it's what the code really does.
- A cell that follows from the student's last row is never a fresh mistake, and a whole row costs
  nothing if it follows from that row with its ✗ values put right.
- A row that takes a step again, and those below it, are marked as if the wrong row had never been
  typed. Typing `e` costs nothing when the program invites it.
- A slip is only named if applying it gives exactly the typed line, or all of the typed values. That
  holds because each slip is tried before it's named.
- The answer to a wrong value's sum is what was due, from the row that the cell was marked from.
- A hint is worked out from the student's last row, and only for the cell that has the cursor.
- An attempt's report has just its fresh mistakes and named slips, and the summary lists each report
  with its counts and mistakes. A save keeps every other attempt that it loaded.
- An attempt that ended early improves no score, and no attempt improves another exercise's.
- Every run in an accepted set ends within 50 steps. That's checked each time the file is read.

The rest is only tested, or only proved in part. `stet prove --list-claims` says exactly what's proved.

- Running pseudocode is tested by hand-worked examples, and by comparing every built-in exercise with
  Python. The marking is also compared with a plain marker, on randomly drawn attempts.
- Reading the keys, the words of hints and messages, the working in a sum, and fitting them on the
  smallest screen are only tested. So is whether a slip is found, and does what its name says.
- The summary's totals and order are only tested, and so are a set's other limits and its faults.
- Saving is tested with crashes, power cuts, a full disk and several copies running at once. That the
  files read back, and that a damaged one is never overwritten, is only tested.
