# Reviews

## 2027-01-08, at 5249b74
Two small bugs, both in reading keys. None was found in the marking, the sums or saving. A row is
written here as its line and then its values.

### What was tried
All of it was on the built program, in a terminal from 30x18 up.
- 480 random exercises in sets, with nested blocks and negative or wide values. Each real run, worked
  out by Python, had no mistake. Then came 3,840 rows with hints and random mistakes, and their 512
  sums were right, whole and on a new line, also when looking back. 212 runs that Python found too
  long, too big or dividing by zero were all refused.
- Set files that were empty, doubled, UTF-16, a million lines long, piped or linked, and ones with
  misplaced `else`s, keywords as titles and working at the edge of 64 bits.
- Progress that was cut short, someone else's JSON, linked, or removed during practice. Signals, a
  closed terminal, resizing, odd names, two copies for one student and 20 students in one folder.
- A history of 3,000 attempts, which opened in under a second, and a table of 1,100 rows.

### Bugs
1. **An entry that can't be an answer becomes another number, which is marked and charged.**

   | Where | Typed, and then Enter | What the summary says |
   |-|-|-|
   | Countdown, after `1 3 0`, line 2's n | `3-1` | "Step 2: n -31, not 2" |
   | Buying mangoes, after `1 3 70 200`, line 2's cash | `200-70` | "Step 2: cash -2007, not 130" |
   | Buying mangoes, line 1's cost | `12000` | "Step 1: cost 1200, not 70" |
   | Copy a value, the first line cell | `12` | "Step 1: line 2, not 1" |

   Each should be refused and cost nothing, as NOTES.md says of what can't be an answer, and as `3+1`
   is. Rule 6 also has the summary say what the student did. In the first two, their working was
   right, and the first is answered with "✗ That isn't what it gives." and "3 - 1 is 2."

   The changed number does show in the cell before Enter. The second and third also show "A cell
   holds up to 4 digits.", but Enter goes on regardless. The tests mean for `5-` to be -5, and for a
   second key to replace the line, so the last case may be wanted. Neither README.md nor NOTES.md
   gives those two rules.
2. **On a keyboard whose Enter sends a line feed, Enter does nothing in the menu.** Start the program
   and send Ctrl-J. It should open Copy a value, since README.md says that Enter opens an exercise,
   and that key is Enter in the table. The menu stays. The letters still work.

### For the owner to decide
The first four are as NOTES.md says, but could hurt a student or mislead a tutor.
- **Should a sum use a number that the student has just put right?** In Buying mangoes, `1✓ 3✓ 75✗
  200✓` and then `2✓ 3✓ 70✓ 140✗` gives "200 - 75 is 125." The student worked from 70, which is ticked
  in that row, so their answer should have been 130. The tutor reads "cash 140, not 125".
- **Should a slip while taking a step again lose the real run?** In Buying mangoes, `3✗ 4~ 50~ 200✓`
  and then `1~ 3✓ 75✗ 200~` gives "10 + 4 * 20 is 90.", though n is ticked as 3. The real next row is
  then `2~ 3~ 70✗ 130✗`, which costs two more. That sits badly with rule 1.
- **Should a jump to the last line finish an exercise?** In The water tank, `5✗ 35~ 0✓` and `end~`
  counts as finished with one mistake, which beats a whole table with two.
- **Should a running copy put back attempts whose files have gone?** With both files removed during
  practice, the next summary had "Exercises finished: 0 of 14" and one attempt. The menu still showed
  the two that were finished, and nothing warned of the loss.
- **May a save replace the set that's being used?** If Amina has saved work in a folder, and her
  tutor's set is put there as amina.txt, opening it with `--set` overwrites it with her summary.
- **Are these the same student?** `Ng'ang'a` and `Ng’ang’a` get separate scores and summaries, and a
  phone may type either apostrophe. So do `Mary Ann` and `MaryAnn`.
- **Should a terminal that sends CR LF for Enter work?** Each press counts twice. In Copy a value,
  `1`, Enter, `8`, Enter skips a, and is marked `1✓ 3✗ 8✓`.

## 2027-01-08, at 5defdab
A second review of the same code, which looked where the one above didn't. It found one small bug in
the marking, and more ways to meet the first bug above. None was found in the hints or saving.

### What was tried
All of it was on the built program, in a terminal 30 columns wide.
- 160 random exercises with nested blocks, against a Python model of the pseudocode and the slips.
  Each wrong line and each slip was tried at each step, in 8,328 attempts. Each cost what it should,
  and all 2,273 slips that were named fit their names. That met 18 slips, and the 19th was tried by
  hand. All 3,708 hints for the real runs' cells had the right answer.
- By hand, two mistakes that meet, and a mistake that leaves a cell with no answer.
- Typing while looking back, pasting, a phone's other signs, 20 attempts typed ahead at once, and
  3,000 random keys in each built-in exercise, which gave no panic.
- Saves that fail: a locked folder, a limit on a file's size, a folder in the summary's place, and
  progress that was moved away and put back. Sets with odd names, and one changed and changed back.

### Bugs
1. **A mistyped line number makes a value that's carried forward cost again.** In Buying mangoes,
   each of these is followed by lines 3 and 4, worked correctly, and then `e`.

   | The student's mistakes | Step 1 | Step 2 | Charged |
   |-|-|-|-|
   | cost is 75 | `1✓ 3✓ 75✗ 200✓` | `2✓ 3✓ 75~ 125~` | 1 |
   | 3 is typed for line 2 | `1✓ 3✓ 70✓ 200✓` | `3✗ 3✓ 70✓ 130✓` | 1 |
   | both | `1✓ 3✓ 75✗ 200✓` | `3✗ 3✓ 75~ 125✗` | 3 |

   The last should cost 2, with `125~`. That's 200 - 75, and only the earlier mistake makes it differ
   from the 130 that's ticked. SPEC.md and rule 2 say that such a value costs nothing more. The
   program says "✗ The values don't follow.", and the tutor reads "Step 2: cash 125, not 200".

   It can add a slip too. In Countdown, `1 3 0`, `2 2 0`, `2✗ 2✓ 0✓` costs 1. But `1 3 0`, `2 4✗ 0`,
   `2✗ 4✗ 0✓` costs 3, and adds "Result not stored?" to the screen and the summary.
2. **A letter or a sign that a cell doesn't know is dropped, and what's left is charged.** This is
   like the first bug above, but refusing `3-1` and a fifth digit wouldn't mend it.

   | Where | Typed, and then Enter | What the summary says |
   |-|-|-|
   | Odd and even, after `1 3 0` and `2 3 0`, line 4's score | `−3` (U+2212) or `–3` (U+2013) | "Step 3: score 3, not -3" |
   | Boxes of eggs, line 1's boxes | `4r5`, for 4 remainder 5 | "Step 1: boxes 45, not 4" |
   | The same cell | `29÷6` | "Step 1: boxes 296, not 4" |
   | Chama savings, after `1 100 0`, line 2's pot | `100×2` or `100x2` | "Step 2: pot 1002, not 200" |

   The first is the right answer, so it should be ticked or refused. The others can't be answers, so
   by NOTES.md they should be refused and cost nothing, as a sum with `*` or `/` is.

### For the owner to decide
- **Should a digit that's typed while looking back be lost?** In Copy a value, after `1 8 8`, enter
  line 2 and a's 8, press `k`, and type the right `5` and Enter. That's marked `8✗`, and the tutor reads
  "Result not stored?" In the same way, `130` becomes 30. A test means for that key only to end the
  looking back, but neither README.md nor NOTES.md says so, and the cell still shows its cursor.
- **Should a pasted number be ignored?** In Buying mangoes, paste `70` as line 1's cost, as from a
  calculator. The cell stays empty with no message, so Enter keeps 50, which is "Result not stored?"
- **Should any answer be free once the student has put right what left it with none?** In Buying
  mangoes, step 3 as `3✓ 500✗ 70✓ 130✓` and then `4✓ 4✓ 1~ 130✓` passes a cost of 1, though n is ticked
  as 4, which gives 90. That's as NOTES.md says, but sits badly with rule 3.
- **Should typing `else` as the line end the attempt?** An `else` has no number, so a student may try
  its name. In Odd and even, after `1 3 0` and `2 3 0`, the cell then shows "end", and Enter ends the
  attempt early. The screen says "Done: 1 mistake, 0 carried", and not that it has no score.
- **Should going back to an `if` from its `else` block be "If used like a loop"?** In Odd and even,
  `1 3 0`, `2 3 0`, `4 3 -3`, `2✗ 3 -3` names no slip. No other kind of slip that the model found went
  unnamed.
