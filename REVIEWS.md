# Reviews

## 2027-01-08, at 5249b74
Two small bugs, both in reading keys. None was found in the marking, the sums or saving. A row is
written here as its line and then its values.

### What was tried
All of it was on the built program, in a terminal from 30x18 up.
- 480 random exercises in sets, with nested blocks and negative or wide values. Each real run, worked
  out by Python, had no mistake. Then came 3,840 rows with hints and random mistakes, and their 512
  sums were right, whole and on a new line, also when looking back. 212 runs that Python found too
  long, too big or dividing by zero were all refused.
- Set files that were empty, doubled, UTF-16, a million lines long, piped or linked, and ones with
  misplaced `else`s, keywords as titles and working at the edge of 64 bits.
- Progress that was cut short, someone else's JSON, linked, or removed during practice. Signals, a
  closed terminal, resizing, odd names, two copies for one student and 20 students in one folder.
- A history of 3,000 attempts, which opened in under a second, and a table of 1,100 rows.

### Bugs
1. **An entry that can't be an answer becomes another number, which is marked and charged.**

   | Where | Typed, and then Enter | What the summary says |
   |-|-|-|
   | Countdown, after `1 3 0`, line 2's n | `3-1` | "Step 2: n -31, not 2" |
   | Buying mangoes, after `1 3 70 200`, line 2's cash | `200-70` | "Step 2: cash -2007, not 130" |
   | Buying mangoes, line 1's cost | `12000` | "Step 1: cost 1200, not 70" |
   | Copy a value, the first line cell | `12` | "Step 1: line 2, not 1" |

   Each should be refused and cost nothing, as NOTES.md says of what can't be an answer, and as `3+1`
   is. Rule 6 also has the summary say what the student did. In the first two, their working was
   right, and the first is answered with "✗ That isn't what it gives." and "3 - 1 is 2."

   The changed number does show in the cell before Enter. The second and third also show "A cell
   holds up to 4 digits.", but Enter goes on regardless. The tests mean for `5-` to be -5, and for a
   second key to replace the line, so the last case may be wanted. Neither README.md nor NOTES.md
   gives those two rules.
2. **On a keyboard whose Enter sends a line feed, Enter does nothing in the menu.** Start the program
   and send Ctrl-J. It should open Copy a value, since README.md says that Enter opens an exercise,
   and that key is Enter in the table. The menu stays. The letters still work.

### For the owner to decide
The first four are as NOTES.md says, but could hurt a student or mislead a tutor.
- **Should a sum use a number that the student has just put right?** In Buying mangoes, `1✓ 3✓ 75✗
  200✓` and then `2✓ 3✓ 70✓ 140✗` gives "200 - 75 is 125." The student worked from 70, which is ticked
  in that row, so their answer should have been 130. The tutor reads "cash 140, not 125".
- **Should a slip while taking a step again lose the real run?** In Buying mangoes, `3✗ 4~ 50~ 200✓`
  and then `1~ 3✓ 75✗ 200~` gives "10 + 4 * 20 is 90.", though n is ticked as 3. The real next row is
  then `2~ 3~ 70✗ 130✗`, which costs two more. That sits badly with rule 1.
- **Should a jump to the last line finish an exercise?** In The water tank, `5✗ 35~ 0✓` and `end~`
  counts as finished with one mistake, which beats a whole table with two.
- **Should a running copy put back attempts whose files have gone?** With both files removed during
  practice, the next summary had "Exercises finished: 0 of 14" and one attempt. The menu still showed
  the two that were finished, and nothing warned of the loss.
- **May a save replace the set that's being used?** If Amina has saved work in a folder, and her
  tutor's set is put there as amina.txt, opening it with `--set` overwrites it with her summary.
- **Are these the same student?** `Ng'ang'a` and `Ng’ang’a` get separate scores and summaries, and a
  phone may type either apostrophe. So do `Mary Ann` and `MaryAnn`.
- **Should a terminal that sends CR LF for Enter work?** Each press counts twice. In Copy a value,
  `1`, Enter, `8`, Enter skips a, and is marked `1✓ 3✗ 8✓`.
