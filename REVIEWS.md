# Reviews

## 2027-01-08, at 3b57e7b
**No bug found.**

### What I tried
All of it was on the built program, in a terminal.
- 300 random sessions that opened a shuffled table with locked and stacked points, pressed keys, saved, and opened the result against 12 goals set at or next to its own values. The ticks, the sidebar's numbers and the star matched an independent model, and every saved table held the locked points.
- 200 random holds, many at an edge or with a mean that ends in .5. No point was lost, the mean stayed within 1, squeezing and then dragging reached the corners, and one undo brought the points back.
- Odd tables, goals, titles and file names. Links, pipes, a table cut short, and one that was replaced or removed while open.
- Saving from 12 programs at once (all 240 tables were kept), past 5,000 taken names, and into a folder that can't take the table.
- A million points (0.4 s to open, about 0.2 s a key), 1,000 challenges, windows from 1 by 1 to 300 by 120, pasted text, and `q` after each kind of edit.

### For the owner to decide
None of these breaks a rule, but each could hurt someone.
1. **Unfinished work can't be kept.** `e` saves only a design that meets its challenge, and Ctrl-C quits without asking. The shared plot can be saved from free play, but a challenge's own plot can't. So "carry on from last week's design" works there only once it's solved.
2. **A table can open on the wrong challenge, with no warning.** Only its number counts, as the ticket asks. Without `--challenges`, `2-link.csv` from a teacher's lesson is judged by the built-in "One bad apple". A name that's a date, `01-08-2027.csv`, opens on "Uphill", while `2027-01-08.csv` is refused.
3. **A handed-in table that lacks a locked point can't be seen on its challenge.** With one locked row changed from `70,60,blue` to `70,61,blue`, the program stops with exit code 2 and names the point. This is the open question in NOTES.md.
4. **Some of what spreadsheets write is refused:** the heading `X,Y`, cells in quotes, semicolons, a last row of only commas, and lines that end in a bare carriage return. Each message gives the line. For quotes or carriage returns it says "expected the heading x,y,group or x,y", though that's just the heading that the teacher sees in the spreadsheet.
5. **A lesson that isn't UTF-8 is refused with no line number.** One curly apostrophe or `é` saved as Windows-1252 gives only "it isn't UTF-8 text". A table with such a byte does get its line.
6. **A lesson that's reached through a link looks for its tables beside the link.** With `cur.txt` linked to `week2/lesson.txt`, `--challenges cur.txt` can't find line.csv. A link to the whole folder works.
7. **An empty plot can be saved, but not opened.** In free play, `e` writes a table with only its heading, and `--open` then refuses it for having no points.

### A gap in the checks
In a scratch copy, I made `X` count the remaining points as saved, so that `q` would lose them without asking. `stet prove` and `stet test` both still passed. The program as committed does ask after `X`.
