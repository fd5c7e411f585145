# Reviews

## 2027-01-08, at 3b57e7b
**No bug found.**

### What I tried
All of it was on the built program, in a terminal.
- 300 random sessions that opened a shuffled table with locked and stacked points, pressed keys, saved, and opened the result against 12 goals set at or next to its own values. The ticks, the sidebar's numbers and the star matched an independent model, and every saved table held the locked points.
- 200 random holds, many at an edge or with a mean that ends in .5. No point was lost, the mean stayed within 1, squeezing and then dragging reached the corners, and one undo brought the points back.
- Odd tables, goals, titles and file names. Links, pipes, a table cut short, and one that was replaced or removed while open.
- Saving from 12 programs at once (all 240 tables were kept), past 5,000 taken names, and into a folder that can't take the table.
- A million points (0.4 s to open, about 0.2 s a key), 1,000 challenges, windows from 1 by 1 to 300 by 120, pasted text, and `q` after each kind of edit.

### For the owner to decide
None of these breaks a rule, but each could hurt someone.
1. **Unfinished work can't be kept.** `e` saves only a design that meets its challenge, and Ctrl-C quits without asking. The shared plot can be saved from free play, but a challenge's own plot can't. So "carry on from last week's design" works there only once it's solved.
2. **A table can open on the wrong challenge, with no warning.** Only its number counts, as the ticket asks. Without `--challenges`, `2-link.csv` from a teacher's lesson is judged by the built-in "One bad apple". A name that's a date, `01-08-2027.csv`, opens on "Uphill", while `2027-01-08.csv` is refused.
3. **A handed-in table that lacks a locked point can't be seen on its challenge.** With one locked row changed from `70,60,blue` to `70,61,blue`, the program stops with exit code 2 and names the point. This is the open question in NOTES.md.
4. **Some of what spreadsheets write is refused:** the heading `X,Y`, cells in quotes, semicolons, a last row of only commas, and lines that end in a bare carriage return. Each message gives the line. For quotes or carriage returns it says "expected the heading x,y,group or x,y", though that's just the heading that the teacher sees in the spreadsheet.
5. **A lesson that isn't UTF-8 is refused with no line number.** One curly apostrophe or `é` saved as Windows-1252 gives only "it isn't UTF-8 text". A table with such a byte does get its line.
6. **A lesson that's reached through a link looks for its tables beside the link.** With `cur.txt` linked to `week2/lesson.txt`, `--challenges cur.txt` can't find line.csv. A link to the whole folder works.
7. **An empty plot can be saved, but not opened.** In free play, `e` writes a table with only its heading, and `--open` then refuses it for having no points.

### A gap in the checks
In a scratch copy, I made `X` count the remaining points as saved, so that `q` would lose them without asking. `stet prove` and `stet test` both still passed. The program as committed does ask after `X`.

## 2027-01-08, second review, at 2d06601
**Two bugs found.** Neither loses a point or misjudges a design.

### Bugs
1. **Points that were turned into a column tilt when they're widened.**
   - **Input:** place (45, 40), (50, 50) and (55, 60), by typing Space, `lkk`, Space, `hhjjjj`, Space. Press `a`, and `r` 5 times. The points are now (50, 39), (50, 50) and (50, 61), and the slope and r are undefined. Still holding them, press `w` 6 times.
   - **Right answer:** the same column, with its slope undefined. NOTES.md says "A column has no width to stretch, and a row no height, even if it was turned into one." The owner reported this symptom as fault 4 of the ticket in 15c6109.
   - **What it did:** the points became (49, 39), (50, 50) and (51, 61), with a slope of +11.000 and an r of +1.000. After 40 presses they run from x = 36 to 64. If they're put down and picked up again after the turn, 40 presses leave the column alone.
   - **A row does it too:** (40, 45), (50, 50) and (60, 55), with `a` and `R` 5 times, all have y = 50. Six presses of `t` take r from undefined to +1.000.
   - NOTES.md also says that held points keep their unrounded shape, and that `w` undoes a squeeze into a column. If the owner would rather have that apply here, the sentence quoted above is what's wrong.
2. **On a terminal with 16 colors, the shading can make a pink point invisible.**
   - **Input:** a table with the heading `x,y,group` and the rows `0,0,pink`, `100,100,pink`, `0,100,pink` and `100,0,pink`. Open it in free play with `TERM=xterm` and no `COLORTERM`, and press `m`. `TERM=screen` and `TERM=linux` do the same.
   - **Right answer:** four points that can be seen, as they can with 256 colors or with none. README.md says only that 256 colors look best, and a far-out point under the strongest shade is just the kind that the program is about.
   - **What it did:** it drew (0, 0) and (100, 100) in bright red on bright red (`ESC[0;1;91;101m`), so the plot shows two points while the sidebar counts four.

### What I tried
All of it was on the built program, on a pseudo-terminal. Apart from the above, it held up.
- 150 random plots of up to 3,000 points, in windows up to 260 by 110. The shade of about 390,000 cells, and every cell's count, matched an independent model, and each dotted cell lay on its line.
- 120 sessions of random keys and resizes on a plot with locked points. None panicked, and undoing everything always gave the starting table back.
- Paths with `..`, links, odd characters and bytes that aren't UTF-8, for all three options. Moving or removing the folder of designs, or moving the working folder, between two saves.
- Alt with every letter, other terminals' arrow and function keys, 8,000 arrows typed ahead, signals, a closed terminal, no terminal, and `NO_COLOR`.
- Long sessions: 18,000 puffs of spray (7 ms a key at the end), 3,000 turns and squeezes in one hold, and 2,000 drags of 10,500 points (420 MB, kept for undo).
- The help and the question about quitting in small windows, 30 unsaved plots, and titles and briefs that overflow the sidebar.

### For the owner to decide
The first review's seven still stand. These are new.
1. **With no colors, the shading doesn't say which way the line would tilt.** Raising and lowering use the same marks, and held points look like any others. With 16 colors, three of the four shades are one color.
2. **On a slow connection, the right arrow can clear the plot.** If its first byte comes 80 ms before the rest, it's read as Esc, `[` and `C`. That puts held points back, shrinks the brush and clears the plot. `u` brings the points back, but not the hold's turns and drags.
3. **`C` and then `q` loses unsaved work without asking,** though `u` could still have brought it back. `C` is only a Shift away from `c`, which stamps a cloud.
4. **An empty plot meets a goal that ends in `undefined`,** unless it starts with `each`. A challenge with only `slope undefined` opens already solved, so a teacher has to add a goal about `n`. README.md doesn't warn of it.
