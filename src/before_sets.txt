Fill In the Trace
Student: Amina

Exercises finished: 1 of 14
With no mistake or hint: 0
Attempts: 1

Slips that fit the answers
  1 x Reversed assignment

Copy a value: finished
  2027-01-08 01:29 EAT
  Steps: 3 (real run: 3)
  Right cells: 6
  Carried forward: 2
  Hints: 0
  Fresh mistakes: 2
    Step 1: a 3, not 8
    Step 1: b 3, not 8
      Reversed assignment?
