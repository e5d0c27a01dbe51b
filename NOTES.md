# Notes

## Open questions
- **Who writes the exercises?** SPEC.md doesn't say. They're built in, so adding one takes a new build.
- **How does the summary reach the tutor?** SPEC.md only says that it's saved. It's a short text file that the student sends or shows. It's on the student's own phone, so nothing stops them from editing it.
- **Does one slip that spoils two cells cost one or two?** Each cell is marked by itself, so it costs two. The slip is counted once.

## Rules that must always hold
1. If I fill in what the program really does, I'm never marked wrong.
2. I pay for a mistake once. A cell that follows from my earlier mistake is carried forward, and costs nothing.
3. A new mistake is never passed off as an old one, and a table with no mistakes is the real trace.
4. I'm only told that I made a named slip if making that slip gives exactly what I typed.
5. A hint never tells me about a later row.
6. My tutor's summary says what I really did, and saving never loses an earlier attempt.
7. I can read and do everything on a narrow phone screen, with the phone's own keyboard.
