# Fill In the Trace

A practice grid for narrow terminals. A student reads a few lines of pseudocode, and predicts which
line runs next and what each variable becomes. Every cell is marked as right (✓), a fresh mistake
(✗), or carried forward from an earlier mistake (~), which costs nothing more. It recognizes 19
slips, has 14 exercises, opens a tutor's own, and saves a summary for the tutor.

    Adding up
    1  while i < 3
    2>   i = i + 1
    3    total = total + i
    4  total = total * 10
        line      i  total
      9    3✓     3✓     6✓
     10    1✓     3✓     6✓
     11    2✗     4~     6~
     12     _     .      .
    Which line runs next?
    ✗ Extra loop pass?
    A false test ends the loop.
    Line 4 was next.
    Carry on from your own row.

When the value that a line assigns is wrong, the message shows the sum, with the numbers from the
student's own row above. It's there when they look back too, and isn't counted as a hint.

    ✗ That isn't what it gives.
    10 + 3 * 20 is 70.
    The row above gives cost=70.
    Carry on from your own row.

After a wrong line, a student may carry on from it, as typed or with its ✗ values put right. Or they
may take the step again, even with a slip, by going to the line that they were told was next. They're
then marked as if the wrong row had never been typed, though it keeps its cost. If they only mistyped
the line's number, the values that were due are free beside it.

If a mistake makes a loop endless or very long, `e` leaves it at no cost once the real run is over.
An `e` that's a fresh mistake ends the attempt early: the tutor sees it, but it has no score and
doesn't count as finished. NOTES.md has the exact rules.

What's typed can't always show what was meant, so the marking has two limits just after a wrong line.
- A row on the line that was next takes the step again, whatever the student meant, unless that would
  put a ✗ on a cell that's otherwise free. So a slip that happens to follow from the wrong row is
  read as carrying on. In Buying mangoes, after `3✗ 4 50 200`, the row `1 3 75 200` takes the step
  again, but `1 4 95 200` and `1 3 90 200` don't.
- A row may mix cells that follow from different rows. Unless that makes a named slip it's free. So
  in Copy a value, typing the wrong `2 3 5` a second time costs nothing.

## Running it
Build it with `stet build`, and give it your name. It needs 30 columns and 18 rows.

    tmp/main Amina Otieno
    tmp/main Amina Otieno --folder class
    tmp/main Amina Otieno --set week3.txt

The tutor's summary is `trace-results/amina_otieno.txt`, or the same name in the folder that you
choose. It lists each attempt's mistakes, slips and hints, and is made from the `.json` file beside
it. Both are saved after every row.

| Key | What it does |
|-|-|
| a letter, or the arrows and Enter | Opens an exercise from the menu |
| digits, `-` | Fill in the cell. `−` and `–` count as `-` |
| Enter or Space | Goes to the next cell, and marks the row after the last. An empty cell keeps the value above it |
| `e` or `end` | In the line's cell, says that the program has ended |
| Backspace | Erases, and then goes back a cell. Left goes back without erasing |
| `h` or `?` | Gives a nudge, and then this cell's answer, unless putting the last row right could lead to another line, or its test has no answer |
| `k` and `j`, or Up and Down | Look back at the marked rows. Typing goes back to the cell, and into it |
| `q` | Goes to the menu, and from there quits |

The first character that can't be part of an answer, such as the `-` of `3-1` or a fifth digit, stays
in its cell. The cell is refused, at no cost, until Backspace erases it.

## Setting your own exercises
A tutor can send a set as a UTF-8 text file. With `--set`, the menu has its exercises in place of the
built-in ones.

    set Week 3

    exercise Doubling
    start n = 3, go = 0
    start n = 5, go = 0
    while n < 5
      n = n * 2
      go = go + 1

    exercise Countdown
    start x = 2, y = 7
    x = y

The code has `=`, `if`, `else` and `while`, the operators `+ - * div mod`, and the comparisons
`< <= > >= == !=`, with a space between words. Blocks are indented by two spaces. Blank lines, extra
spaces between or after words, Windows line endings and a byte order mark mean nothing.

- A set has 1 to 14 exercises, with different titles. Its name and each title are printable, and 1
  to 17 columns wide.
- An exercise has 1 to 5 `start` lines, with the same 1 to 3 variables in the same order.
- A variable is 1 to 5 letters from a to z, and none of `if else while div mod set start line end`.
- Code is 1 to 7 lines, counting `else`, each within 27 columns with its indent.
- From every start, the run ends within 50 steps. It never divides by zero, or stores a value
  outside -9999 to 9999.

`tmp/main --check week3.txt` prints "Week 3 is ready.", and gives no answers. If the file has faults,
both `--check` and `--set` give each faulty exercise's first as `FILE:LINE: reason`, save nothing and
exit with 1.

A student's attempts take an exercise's starts in turn, and the menu shows the best from any of them.
If you change a set's name, or an exercise's title, starts or code, that exercise begins again with
no score. The student's one summary keeps every attempt, with its set and its start, and says "Since
changed or removed" if the set as last opened lacks that exercise. Each set has a line such as "Week
3: 1 of 2 finished", while "Exercises finished" and "With no mistake or hint" are about the built-in
exercises.

To add a built-in exercise, put a file in exercises/ with a title, one `start` line and the code,
within the same limits. List its outcome in src/exercises.tests, and build again.

## What's proved
The *real run* is the table that the code really gives. A student is *in step* while their lines are
its lines. A *corrected* row is a typed one with its ✗ values put right.

Three gaps apply to all of these rules. They rest on the program's own way of running pseudocode,
which is only tested, by hand-worked examples and by comparing every built-in exercise with Python.
They leave out reading the keys and drawing the screen. And they don't rule out a panic.

**Marking**
- The real run moves on one row for each of the student's. A student who has left its lines is back
  in step just when they type a whole real row other than the end.
- In step, a cell is marked right just when it's in the real run's next row. Out of step, it also has
  to follow from the student's own table, or be in a row that puts them back in step.
- After a wrong line, a student takes the step again by typing exactly what follows from the row
  before, as typed or as corrected. So does any other row on the line that was next, unless that
  would put a ✗ on a cell that's otherwise free. That row and those below are marked as if the wrong
  one had never been typed, and from the same rows. No other row takes a step again, and the wrong
  row keeps its marks. That their messages are the same too, but for "This step gives", is only tested.
- A cell that follows from the student's last row is never a fresh mistake.
- After a mistake, a whole row also costs nothing if it follows from the corrected row. After a wrong
  line, so does one that follows from the row before it, as typed, or from the row that should have
  come after that.
- A single cell that follows from one of those rows is free too, unless its row is taken for a new
  slip just after a wrong line. Which rows those are, and that they're charged, is only tested.
- Beside a wrong line, a value is free if the line that was due gives it, from the last row as typed
  or as corrected.
- Nothing else is carried forward, except a cell that the last row leaves with no answer, and an `e`
  that takes the way out of a long loop.
- A table has no mistakes for exactly as long as it's the real run.
- A slip is only named for a fresh mistake, and only if applying it gives exactly the typed line,
  or all of the row's typed values. That holds because each slip is tried before it's named. That a
  slip does what its name says, that it's found, and that the screen gives that name are only tested.

**The sum behind a wrong value**
- A row has a sum just when the variable that its line assigns is a fresh mistake, the line isn't,
  and the right side is more than one name or number. It's in that row's message, even when looking
  back, and after the end. That other messages have no sum is only tested.
- The answer after "is" is what was due, and never what the student typed. It's worked out from the
  row that the cell was marked from, which is the one that they typed just above, or the start. In
  a step that's taken again, the wrong row doesn't count.
- It's only tested that the working before "is" shows that row's numbers and the line's operators,
  and that "The row above gives" or "This step gives" follows with the same answer.

**The way out of a long loop**
- It's open exactly when the student is out of step, the real run is over, and their own run
  wouldn't end within 20 steps.
- The invitation is under the last row exactly when the way out is open and that row has no fresh
  mistake. Typing `e` then costs nothing, and nor does it when a hint gives the end as what's next.

**Hints**
- A hint is made from one cell's working, starting from the student's last row. It has nothing on a
  line that doesn't follow that row, or on how the current row's test comes out.
- Whichever line the student then types without a fresh mistake, a hint that told anything was about
  that line, even if they take a step again. That leaves out a line that only the real run leads to,
  and a student who goes back to the real run or its values may come to the same line or sum later.
- A hint is only withheld just after a fresh mistake, or where the last row's test has no answer.
  That it's still given after a fresh mistake if putting that right leads to no other line is only
  tested, and so are a hint's words.

**The tutor's summary**
- An attempt's report has each fresh mistake, with its step, what was typed and what was due, and no
  others. It has each named slip once, and the table's counts of steps, right cells and carried cells.
- It counts each hint that a key brought up, once for each row that it was given in, and no hint
  that was withheld.
- When a key changes a report, that report is due to be saved. A save that fails leaves it due.
- A save writes the new reports, keeps every other attempt that it loaded, and makes the summary
  from the same data. Adding a report never lists an attempt twice.
- Neither file is written unless the progress file could be opened and read, or both were found to be
  missing. That one with damaged contents is refused, and not overwritten, is only tested.
- The summary has every attempt, with those counts, each mistake, and the name of each slip. Which
  step a slip is listed under, the totals, the order and that it says nothing more are only tested.
- An exercise's best score is the fewest mistakes in any finished attempt at it. An attempt whose
  `e` is a fresh mistake never gives an exercise a score, or a better one. That any other `e`
  finishes, and that "Exercises finished" counts those with a score, are only tested.

**A tutor's set**
- In a set that's accepted, the real run ends within 50 steps from every start, with an answer for
  every cell. That holds because each run is tried as the file is read. A run that does so is never
  a fault.
- An attempt is recorded under its own exercise, and never gives another a score, or a better one.
  A set's exercise is never a built-in one. That what's recorded changes just when the set's name,
  title, starts or code do is only tested.
- An attempt that's picked up keeps its start. That new ones take the starts in turn is only tested.
- Opening a set keeps every attempt, every other set and the order in which they were first opened.
  That a save keeps those sets, as it does the attempts, is only tested.
- A set's attempt has its set and its start in the summary, and "Since changed or removed" if the
  set as last opened lacks its exercise. That it doesn't otherwise is only tested.

## What's only tested
- Reading a set's file, its other limits, and each fault's line and words. That an accepted set fits
  the smallest screen is tried on sets at the limits, with every hint.
- That a message with a sum is never cut short. That's tried on drawn long lines, with wide values
  and each slip. NOTES.md says what gives way to it on a small screen.
- The keys, turning them into a row and handing it to the marking, the explanations, and what's
  drawn. After each row of each real run, every line and slip is tried on the smallest screen. Drawn
  attempts compare the marks and hints on the screen with the summary.
- That a cell is marked as just what was typed in it, or else refused. That's tried with drawn keys
  in each kind of cell, as are looking back before an entry and either code for Enter and Backspace.
- That each attempt has its own id, that saves are started, and that the files read back. Saving is
  tried with crashes, power cuts, a full disk and several copies running at once.

Drawn attempts at every exercise are also compared with a plain marker that's written from NOTES.md,
for their marks, which rows take a step again, and when a hint is withheld.
