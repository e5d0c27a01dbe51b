# Notes

## Rules that must always hold
1. If I fill in what the program really does, I'm never marked wrong.
2. I pay for a mistake once. A cell that follows from my earlier mistake is carried forward, and costs nothing, even beside a mistyped line. Nor do I pay again if I put right the values that were just marked wrong, and go on correctly from there.
3. A new mistake is never passed off as an old one, and a table with no mistakes is the real trace.
4. I'm only told that I made a named slip if making that slip gives exactly what I typed.
5. A hint tells me nothing beyond the one step that follows my own last row.
6. My tutor's summary says what I really did. It keeps every attempt, whichever set I open, or none, and saving never loses an earlier one.
7. I can read and do everything on a narrow phone screen, with the phone's own keyboard.
8. If I take a step again, even with a slip, I'm marked from there on as if the wrong row had never been typed.
9. If I'm invited to type `e`, I'm never charged for it.
10. My score for an exercise only ever comes from attempts at that very exercise. An attempt that ended early never improves it, or my count of finished exercises.
11. If a set is accepted, I can read all of it on the smallest screen, and finish each exercise from each start with no mistake.
12. A sum that I'm shown for a wrong value uses the numbers that my cell was marked from, and comes to the value that I'm told was due.
13. A cell is marked as just what I typed in it, or as the value above if I typed nothing. Otherwise it's refused, and costs nothing.

## Other rules

### The pseudocode
- Each test of an `if` or a `while` is a step. An `else` isn't, and has no number.
- `div` rounds down, and `mod` has the divisor's sign.

### Typing
- A cell holds -9999 to 9999, which is what fits three variables in 30 columns. Leading zeros are dropped.
- A cell that's refused gives a reason, and takes no more characters. A line that doesn't exist is refused, and so is `en`. A character that isn't printable is ignored, and so is a paste.
- Both `e` and `end` show as "end", and Backspace takes back one typed letter.
- A value that Enter kept from the row above shows in its cell. If the student goes back there, typing replaces it, and Backspace edits it as if they'd typed it.
- Enter, Space, Backspace, Left and the hint keys only end any looking back. A character goes in its cell too, even if it's refused there, unless the attempt has ended.
- A line feed (Ctrl-J) is Enter, in the menu as in the table, and Ctrl-H is Backspace.

### Marking
The *real run* is the table that the code really gives. A *corrected* row is a typed one, on the same line, with each ✗ value put right. A row is *due* if it follows from the student's last row, as typed or as corrected, even where those lead to different lines.

- A row is marked as a whole, and can't be changed afterward. Each cell is marked by itself, so a slip that spoils two cells costs two, though the slip is counted once.
- A student is in step while their lines keep to the real run, and its values are then right cell by cell. After a wrong turn a cell may match by chance, so it's only right if it also follows from their own table. A whole real row other than the end is right too, and puts them back in step.
- A row may go on from the last one as typed or as corrected, even if that one's line was wrong. After a wrong line, it may also go on from the row before, as typed, or from the row that follows that one. But if the row just after a wrong line is exactly what one slip makes of it, only the wrong row as typed counts, so the slip is a fresh mistake. That doesn't apply to the line that the student was told was next, to a step that's taken again, or to a row that follows as a whole from one that they may go on from.
- Just after a wrong line, a row takes that step again if it's exactly one that was due in the wrong row's place. So does any other on the line that was next, within README.md's limit, but going on from the wrong row's corrected form doesn't. It and the rows below get their marks, slips and sums as if the wrong row had never been typed, so it may take back a wrong line just above that too. Its message says "This step gives" for "The row above gives". The wrong row stays in the table and the summary, with its number, its marks and its cost.
- If a mistake makes a later cell divide by zero or outgrow its range, any answer there is carried forward.
- In a row whose line is ✗, a value also follows if the line that was due gives it in that cell, from the last row as typed or as corrected. That holds even if the due line leaves another cell with no answer, but a cell that it leaves with no answer doesn't make any value free. A value that's still ✗ is reported against the line as typed.
- A slip is applied to the student's own row above. If several give the typed answer, only the first in their list is named.

### The end of an attempt
- Typing `e` always ends the attempt. In step, it's right where the real run ends. Otherwise it's marked like any other line, however many rows have been typed.
- There's a way out of a loop that a mistake made endless or very long. Out of step, an `e` that would be a fresh mistake is carried forward if the real run has no step left, and going on correctly from the last row, as typed, would take more than 20 steps, not counting the end, or come to a cell with no answer. The invitation to type `e` shows just where that way out is open, unless the last row has a fresh mistake.
- An attempt whose `e` is right or carried forward is finished, even after a jump to the last line. One whose `e` is a fresh mistake has ended early, even if an older build saved it. It's in the summary with its counts, mistakes and slips, headed "ended early".

### Messages and the screen
- A row's explanation gives what was due in that row, but never the values of a wrong line, or how the row's test comes out.
- If the variable that a row's line assigns is marked ✗, and the line isn't, the explanation has the sum, unless the right side is one name or one number. It starts a line just before "The row above gives", and is written as a hint writes it, from the student's own row above as typed, even if they went on from a corrected one.
- A message is never cut short. If a sum takes it past six rows, it takes the table's rows down to two, and then the title's. If that's too few, its sentences are run together, though the sum still starts a line. After that the keys give way, and then the question. The warning that saving failed always stays, if need be in place of the table's heading.
- The table never shows how many steps are left.
- On a screen that's too small, only `q` works, and it quits.

### Hints
- A hint helps with the row being filled in, worked from the student's last row as typed. It hasn't revealed a later row just because the student then goes back to the real run or its values, and comes to the same line or sum further down.
- A hint is withheld only where the last row's test has no answer, or just after a fresh mistake, if a free way of putting it right leads to a different numbered line. Those ways are taking the step again, and going on from any of the rows that are allowed under Marking. Rejoining the real run isn't one.
- On a line that doesn't follow the student's last row, a hint that isn't withheld only says to check the line, even if it's the real run's.
- Hints cost nothing. In the summary, the same hint in the same row counts once, and a withheld one isn't counted.

### Scores and saving
- An attempt is recorded from its first row or hint. One that hasn't ended can be picked up again, with the same start, until the program is closed. It then stays in the summary as not finished.
- The menu shows the fewest mistakes in any finished attempt, or "started" if no attempt is finished. A built-in exercise is known by its title, and a set's is never the same as a built-in one.
- Names that differ only in capitals or spacing are the same student. A name starts with a letter, and has none of `/ \ _ : * ? " < > |`.
- The student sends the summary to the tutor. It's a text file on their own phone, so nothing stops them from editing it.
- The summary's times are East Africa Time, whatever the phone's zone.
- If saving fails, practice goes on under a warning, and it's tried again every 10 seconds. If it still fails at the end, the summary is printed and the exit code is 1.
- If both files are removed during practice, later saves only have the attempts that change from then on.
- Saved progress that can't be read stops the program, and is never overwritten. The same goes for a file with the summary's name that has no progress beside it.

### A tutor's set
- Extra spaces are dropped before anything is measured, shown or compared, in names and titles too. Capitals count. Starts are compared by their values, and code by its words, so `03` is `3` only in a start.
- Only code is indented, and only by spaces. A tab between words is a space, except inside a name or a title, where it's refused. So is any other character that isn't printable, such as a no-break space or the joiner in some emoji.
- An exercise's first fault is the one on its lowest line. A missing start or missing code is at the `exercise` line, and a start, a line of code or an exercise too many is at the first extra one. An `if`, `else` or `while` with no block is at its own line.
- The lines above the first exercise give at most one fault, and the exercises are still checked. A file that can't be read gives `FILE: reason`, with no line.
- A run's fault quotes the line that can't be worked out, but no value or step. Working may outgrow a cell if what's stored fits, unless it outgrows 64 bits.
- `--check` ignores a name and `--folder`, and can't be given with `--set`.
- Every recorded attempt uses up its turn at the starts, whether or not it was finished. Two copies that one student runs at once may give the same start, since each counts the attempts that were saved when it began, and its own. The next run counts them all.
- The menu has the set's name under its heading. On the smallest screen, an exercise with seven lines of code has its title only in the menu.
- Sets are known by their names, and the summary lists them in the order first opened. One counts as opened once the screen opens, and "first" and "last" go by when that was saved. A copy that's still running with an older file doesn't undo a later opening.
