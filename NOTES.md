# Notes

## Open questions
- Beside a mistyped line, should any value be free in a cell that the line that was due leaves with no answer? In Buying mangoes, after `3✓ 500✗ 70✓ 130✓`, any cost is free on line 4. For now, `3✗ 500~ 9999✗ 130✓` pays for its cost, since no row that was due has it.

## Rules that must always hold
1. If I fill in what the program really does, I'm never marked wrong.
2. I pay for a mistake once. A cell that follows from my earlier mistake is carried forward, and costs nothing, even beside a mistyped line.
3. A new mistake is never passed off as an old one, and a table with no mistakes is the real trace.
4. I'm only told that I made a named slip if making that slip gives exactly what I typed.
5. A hint tells me nothing beyond the one step that follows my own last row.
6. My tutor's summary says what I really did, and saving never loses an earlier attempt.
7. I can read and do everything on a narrow phone screen, with the phone's own keyboard.
8. If I take a step again, even with a slip, I'm marked from there on as if the wrong row had never been typed.
9. If I'm invited to type `e`, I'm never charged for it.
10. If I put right the values that were just marked wrong, and go on correctly from there, I don't pay again.
11. An attempt that ended early never improves my score or my count of finished exercises.
12. My score for an exercise only ever comes from attempts at that very exercise.
13. If a set is accepted, I can read all of it on the smallest screen, and finish each exercise from each start with no mistake.
14. Whichever set I open, or none, my summary keeps every attempt.
15. A sum that I'm shown for a wrong value uses the numbers that my cell was marked from, and comes to the value that I'm told was due.
16. A cell is marked as just what I typed in it, or as the value above if I typed nothing. Otherwise it's refused, and costs nothing.

## Other rules
- Each test of an `if` or a `while` is a step. An `else` isn't, and has no number.
- `div` rounds down, and `mod` has the divisor's sign.
- A cell holds -9999 to 9999, which is what fits three variables in 30 columns. Leading zeros are dropped, and `−` (U+2212) and `–` (U+2013) are `-`.
- The first printable character that can't be part of an answer stays in its cell, which takes no more and is refused, with a reason, until that's erased. That includes a minus that isn't first, a digit too many and a line that doesn't exist. A character that isn't printable is ignored, and so is a paste.
- The end is typed as `e` or `end`, and either shows as "end". `en` is refused. Backspace takes back one typed letter.
- A value that Enter kept from the row above shows in its cell. If the student goes back there, typing replaces it, and Backspace edits it as if they'd typed it.
- While an attempt is going on, a character that would go in a cell ends any looking back, and goes in the cell too, even if it's refused there. Enter, Space, Backspace, Left and the hint keys only end it.
- A row is marked as a whole, and can't be changed afterward. Its explanation gives what was due in that row, but never the values of a wrong line, or how the row's test comes out.
- If the variable that a row's line assigns is marked ✗, and the line isn't, the explanation has the sum, unless the right side is one name or one number. It starts a line just before "The row above gives", and is written as a hint writes it, from the student's own row above as typed, even if they went on from a corrected one. In a step that's taken again, it's from the row before the wrong one. It isn't a hint, and changes no mark, slip or count.
- A message is never cut short. If a sum takes it past six rows, it takes the table's rows down to two, and then the title's. If that's too few, its sentences are run together, though the sum still starts a line. After that the keys give way, and then the question. The warning that saving failed always stays, if need be in place of the table's heading.
- A corrected row is the typed row, on the same line, with each value that was marked ✗ put right. The next row may go on from the last one as typed or as corrected, even if its line was wrong. After a wrong line, it may also go on from the row before, as typed, or from the row that follows that one. The row that follows its corrected form only takes the step again, and can't be gone on from without typing it.
- Those may be mixed, cell by cell. But if the row just after a wrong line is exactly what one slip makes of it, only the row as typed counts, so the slip is a fresh mistake. That doesn't apply to the line that the student was told was next, to a step that's taken again, or to a row that follows as a whole from one that they may go on from.
- If the row just after a wrong line is exactly a row that was due, in its line and every value, it takes that step again. So does any other row on the line that the student was told was next, unless that would put a ✗ on a cell that's otherwise free.
- A row that takes a step again, and the rows below it, get their marks, slips and sums as if the wrong row had never been typed, each time that happens. Its message says "This step gives" for "The row above gives". The wrong row stays in the table and the summary, with its number, its marks and its cost.
- A row was due if it follows from the student's row before the wrong one, as typed or as corrected, even where those lead to different lines. A row that takes a step again is judged in the wrong row's place, so by the same rules it may take back a wrong line just above that too. Going on from the wrong row's own corrected form doesn't take the step again.
- In a row whose line is ✗, a value also follows if the line that was due gives it in that cell, from the student's last row as typed or as corrected. That holds even if the line leaves another cell with no answer. A value that's still ✗ is reported against the line as typed.
- The real run's values are accepted cell by cell while the student's lines have kept to it. After a wrong turn they're only accepted as a whole row, since one cell may match by chance.
- If a mistake makes a later cell divide by zero or outgrow its range, any answer there is carried forward.
- Typing `e` always ends the attempt. While the student's lines keep to the real run, or have rejoined it, it's right where the real run ends. Otherwise it's marked like any other line, however many rows have been typed: free if it follows from the row above, as typed or as corrected, and else one mistake. The summary shows how many steps were taken.
- There's a way out of a loop that a mistake made endless or very long. An `e` that would be a fresh mistake is carried forward if the real run has no step left, and going on correctly from the student's last row, as typed, would take more than 20 steps, not counting the end, or come to a cell with no answer.
- The invitation to type `e` is only shown where that way out is open. It isn't shown where `e` is right anyway because the lines have kept to the real run, or under a row with a fresh mistake.
- The table never shows how many steps are left.
- Each cell is marked by itself, so a slip that spoils two cells costs two. The slip is counted once.
- If several slips give the typed answer, only the first in their list is named. A slip is applied to the student's own row above.
- A hint helps with the row being filled in, worked from the student's last row as typed. It hasn't revealed a later row just because the student then goes back to the real run or its values, and comes to the same line or sum further down.
- A hint is withheld only where the last row's test has no answer, or just after a fresh mistake, if a free way of putting it right leads to a different numbered line. Those ways are taking the step again, and going on from any of the rows that are allowed above. Rejoining the real run isn't one.
- On a line that doesn't follow the student's last row, a hint that isn't withheld only says to check the line, even if it's the real run's.
- Hints cost nothing, but the tutor sees how many there were. The same hint in the same row counts once, and a withheld one isn't counted.
- An attempt is recorded from its first row or hint. An unfinished one can be picked up again until the program is closed, and then stays in the summary as not finished.
- An attempt whose `e` is right or carried forward is finished, even after a jump to the last line. One whose `e` is a fresh mistake has ended early, whenever it was saved. It's in the summary with its counts, mistakes and slips, headed "ended early", but doesn't count toward "Exercises finished".
- The menu shows the fewest mistakes in any finished attempt, or "started" if no attempt is finished. A built-in exercise is known by its title. A set's is known by its set's name, title, list of starts and code, and is never the same as a built-in one.
- Names that differ only in capitals or spacing are the same student. A name starts with a letter, and has none of `/ \ _ : * ? " < > |`.
- The student sends the summary to the tutor. It's a text file on their own phone, so nothing stops them from editing it.
- The summary's times are East Africa Time, whatever the phone's zone.
- If saving fails, practice goes on under a warning, and it's tried again every 10 seconds. If it still fails at the end, the summary is printed and the exit code is 1.
- If both files are removed during practice, later saves only have the attempts that change from then on.
- Saved progress that can't be read stops the program, and is never overwritten. The same goes for a file with the summary's name that has no progress beside it.
- A line feed (Ctrl-J) is Enter, in the menu as in the table, and Ctrl-H is Backspace.
- On a screen that's too small, only `q` works, and it quits.

### A tutor's set
- A set has 1 to 14 exercises with different titles, each with 1 to 5 starts, 1 to 3 variables and 1 to 7 lines of code within 27 columns. Every real run ends within 50 steps. A file with any fault is refused before anything is opened or saved.
- Extra spaces are dropped before anything is measured, shown or compared, in names and titles too. Capitals count. Starts are compared by their values, and code by its words, so `03` is `3` only in a start.
- Only code is indented, and only by spaces. A tab between words is a space, except inside a name or a title, where it's refused. So is any other character that isn't printable, such as a no-break space or the joiner in some emoji.
- An exercise's first fault is the one on its lowest line. A missing start or missing code is at the `exercise` line, and a start, a line of code or an exercise too many is at the first extra one. An `if`, `else` or `while` with no block is at its own line.
- The lines above the first exercise give at most one fault, and the exercises are still checked. A file that can't be read gives `FILE: reason`, with no line.
- A run's fault quotes the line that can't be worked out, but no value or step. Working may outgrow a cell if what's stored fits, unless it outgrows 64 bits.
- `--check` ignores a name and `--folder`, and can't be given with `--set`.
- Recorded attempts at an exercise take its starts in turn, whether or not they were finished. The menu's score is the best from any start.
- Two copies that one student runs at once may give the same start, since each counts the attempts that were saved when it began, and its own. The next run counts them all.
- The menu has the set's name under its heading. On the smallest screen, an exercise with seven lines of code has its title only in the menu.
- Sets are known by their names. One counts as opened once the screen opens, and "first" and "last" go by when that was saved. A copy that's still running with an older file doesn't undo a later opening.
