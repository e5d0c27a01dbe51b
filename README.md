# Fill In the Trace

A practice grid for narrow terminals. A student reads a few lines of pseudocode, and predicts which
line runs next and what each variable becomes. Every cell is marked as right (✓), a fresh mistake
(✗), or carried forward from an earlier mistake (~), which costs nothing more. It recognizes 19
slips, has 14 exercises, and saves a summary for the tutor.

    Adding up
    1  while i < 3
    2>   i = i + 1
    3    total = total + i
    4  total = total * 10
        line      i  total
      9    3✓     3✓     6✓
     10    1✓     3✓     6✓
     11    2✗     4~     6~
     12     _     .      .
    Which line runs next?
    ✗ Extra loop pass?
    A false test ends the loop.
    Line 4 was next.
    Carry on from your own row.

After a wrong line, a student may carry on from it, or take the step again by typing exactly the row
that was due. If a mistake makes a loop endless or very long, `e` leaves it at no cost once the real
run is over. NOTES.md has the exact rules.

## Running it
Build it with `stet build`, and give it your name. It needs 30 columns and 18 rows.

    tmp/main Amina Otieno
    tmp/main Amina Otieno --folder class

The tutor's summary is `trace-results/amina_otieno.txt`, or the same name in the folder that you
choose. It lists each attempt's mistakes, slips and hints, and is made from the `.json` file beside
it. Both are saved after every row.

| Key | What it does |
|-|-|
| a letter, or the arrows and Enter | Opens an exercise from the menu |
| digits, `-` | Fill in the cell |
| Enter or Space | Goes to the next cell, and marks the row after the last. An empty cell keeps the value above it |
| `e` | In the line's cell, says that the program has ended |
| Backspace | Erases, and then goes back a cell. Left goes back without erasing |
| `h` or `?` | Gives a nudge, and then this cell's answer |
| `k` and `j`, or Up and Down | Look back at the marked rows |
| `q` | Goes to the menu, and from there quits |

## Adding an exercise
Put a file in exercises/, list its outcome in src/exercises.tests, and build again. It has a title,
the starting values, and code whose blocks are indented by two spaces:

    Countdown
    start n = 3, done = 0
    while n > 0
      n = n - 1
    done = 1

The code has `=`, `if`, `else` and `while`, the operators `+ - * div mod`, and the comparisons
`< <= > >= == !=`, with a space between words. To fit the screen, keep to seven lines and three
variables of up to five letters.

## What's proved
These are proved in terms of the program's own way of running pseudocode. That is only tested, by
hand-worked examples and by comparing every exercise with Python.
- The real run's next row is marked right, and a cell is only marked right if it's in that row. But
  once the student's lines have left the real run's, `e` is only right if their own table can end
  there too. Keeping track of the real run's place, and of whether they've left it, is only tested.
- A step that's taken again, exactly, gets the marks that it would have had the first time, and
  leaves the rows below to be marked in the same way. No other row takes a step again, and the wrong
  row keeps its marks.
- A cell that follows from the student's last row is never a fresh mistake, so a row that follows
  from it costs nothing.
- A cell is only carried forward if it follows from that row or a corrected form of it, if that
  row leaves it with no answer, or if it's an `e` that takes the way out of a long loop. For a step
  that's taken again, that row is the one before the wrong line. Making the corrected forms is only
  tested.
- The way out costs nothing, and is never open while the real run has a step left. Counting the
  student's 20 steps, and showing the invitation only where it's open, are only tested.
- A table has no mistakes for exactly as long as it's the real trace.
- A slip is only named for a fresh mistake, and only if applying it gives exactly the typed line,
  or all of the row's typed values. That holds because each slip is tried before it's named. That a
  slip does what its name says, and that it's found, are only tested.
- A hint is made from one cell's working, starting from the student's last row. It has nothing on a
  line that can't run now, or on how the current row's test comes out. Its words are only tested.
- Adding a report to the saved progress keeps every other attempt, and lists none twice.

The keys, the screen, the explanations and the summary's contents are only tested. So is saving,
which is tried with crashes, power cuts, a full disk and several copies running at once.
