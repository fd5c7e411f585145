# Notes

## Open questions
There are none.

## Rules that must always hold
1. Every point counts, even when it's stacked on another or shares its screen cell.
2. A slope or a correlation is shown as undefined exactly when it is, and then it never passes for a number.
3. A challenge is judged on exact values. Rounding never wins it or loses it for me.
4. A saved table holds exactly the points that were judged, and they meet the challenge.
5. Saving never replaces a file.
6. Dragging, stretching and turning never lose a point, change its color, or put it off the plot or between whole numbers.
7. The shading tells the truth: no spot would tilt the line more than the one that's starred.
8. However held points are turned and stretched, the mean of their whole-number positions stays within 1, on each axis, of their mean when picked up, plus however far they've been dragged.
9. Tables for two different challenges of one lesson can be told apart by name.
10. No keys ever move, erase or recolor a locked point, and every table saved for its challenge holds it.
11. `added` and `removed` depend only on the starting points and the current ones, so I can work them out again from a saved table.
12. Changing challenges never loses a point, and nothing done on one plot changes another.
13. A table that opens puts exactly its points on the plot, one for each row, with or without quotes.
14. With the same lesson, any saved table that has points opens on its own challenge, and meets it.
15. Opening a table never changes the table.
16. `q` never quits without asking while a plot has unsaved points, or its last step cleared them away.
17. The shading never hides a point.

## Other rules
- Both axes run from 0 to 100, and there are four groups. The number of points has no limit.
- Some challenges are built in, and a teacher can give a file of their own in their place.
- To "tilt the line most" is to make the largest change in the slope, up or down, and not in the angle.
- A design is saved only when the student asks, and the challenge is met.
- Lines are least-squares fits of y on x, and `r` is Pearson's correlation. The averages are means.
- A slope or `r` in the summary has a sign unless it's exactly 0, so `-0.000` is a line that barely falls.
- Where a rounded number would seem to contradict a goal's verdict, the goal says "just under", "just over" or "exactly".
- A goal about `each` group covers the groups that have points, and an empty plot doesn't meet it.
- A cell with several points shows their count, or `#` from ten up, in white if their groups differ. The status line has the full count for the cursor's cell. Points cover lines, means and the star.
- A status or a notice that's too long for its row wraps over the list of keys, and then over the bottom of the plot. A notice lasts until the next key.
- A cloud has 15 points, and each puff of spray has 3. Near an edge they all still land on the plot.
- Held points turn by 5° or stretch by 10% around the exact mean that they had when they were picked up, which moves none of them. That mean is dragged with them, and the cursor is on the nearest spot to it. They keep their unrounded shape until they're put down, but the statistics, the judging and a save use the whole numbers on the screen.
- Each held point is at the nearest spot to its unrounded place. A half goes away from the mean if that's a whole spot, and otherwise up. A cloud whose x values are all within ⅓ of their mean is one column at the rounded mean, so 60 presses of `W` make any cloud a column. The same goes for `T` and a row.
- Within one hold, as many presses of the opposite key bring the same points back, if none was refused.
- When the latest turn left all of the held points with the same x on the screen, `w` and `W` are refused, with a notice that a column has no width to stretch. The same goes for y, `t` and `T`, and a lone point is both. Turns that cancel out, or make a full circle, don't count, so the turn before them decides. A column or a row that was made by squeezing stretches back to its old shape, and one that was picked up as such stays one.
- A drag stops when a held point reaches the edge. A turn or a stretch that would pass the edge is refused.
- One undo reverses one puff of spray, or everything from picking points up to putting them down.
- A cell is shaded for its strongest spot, in fifths of the strongest anywhere, and the weakest fifth is left bare. A tie for the star goes to the leftmost spot, and then the lowest. An undefined slope has no shading.
- With 16 colors or with 256, no point, count, mean, line or star is drawn in the color behind it. The four groups have four different colors, and the shading is red for raising and blue for lowering.
- The cursor is a white block. On a terminal with no colors, it has a `×` when it's over a shade.
- A challenge with a table has its own plot, undo history and last saved design. All other challenges and free play share one. The cursor, the group, the brush, the spray and the shading carry over from plot to plot.
- On a challenge's own plot, `C` brings back exactly the starting points, as one step to undo, or as none if they're already there.
- Locked points count like any other. Erasing and picking up pass over them, and a key that finds only locked points says so. A lone one has its group's shape, hollow. The status line says how many of the cell's points are locked, if any are.
- The starting points' line crosses the whole plot, in gray, and the current lines cover it.
- When the challenge changes, the sidebar goes back to its top. Drawing and dragging leave it where it's scrolled. In free play, any design can be saved.
- A save passes over a number that someone else is still saving after a second, so the numbers can have gaps. At the fourth such number it says "Not saved", and the student can try again.
- A plot's points are unsaved if there are some and, taken as a whole, they're neither its starting points (in any order) nor its last saved design. An opened table is its plot's last saved design until the next save.
- `q` asks first if any plot has unsaved points. It also asks if a plot is empty or has just its starting points, and undoing its last step would bring back unsaved ones, whichever key took them away. The question then says that undo brings them back. It looks back only one step, but dragging points in hand back to the start counts as one.
- If `q` asks about a plot that's out of sight, the question lists the plots, and calls the shared one Free play. Ctrl-C quits at once without asking, and unsaved points are lost, as they are when the terminal closes.
- Any key closes the help or that question, except Page Up, Page Down and those with Ctrl or Alt. Alt and a letter is always read as two keys, Esc and that letter.
- A mistake in a file of challenges stops the program with its line number and exit code 2. The first line that isn't UTF-8, even a comment, is reported ahead of any other mistake, with a message that the lesson must be saved as UTF-8.
- The program also stops with exit code 2 for a table that's unreadable, has no points, or has a bad heading or row. The message names the table, and the bad line's number if there is one, counting blank lines.
- A table's name may lead out of the folder of the file of challenges, as `../designs/free-play-1.csv` does, or be a whole path.
- No row of a table is rounded, clamped or skipped. Coordinates are plain digits, and headings and colors are in lower case, so `12.0`, `Blue` and a row of only commas are all refused.
- Wherever a table is read, any cell may be wrapped in one pair of double quotes, and what's inside follows the same rules. Spaces are ignored on both sides of a quote. Any other quote makes its line a bad one, and a line of just `""` is a bad row and not a blank line. Saved tables have no quotes.
- An opened table keeps the order of its rows. Each of the challenge's locked points locks the first free row with its position and color, wherever that is in the table.
- A table that lacks one of its challenge's locked points is refused, with exit code 2 and a message that names the point.
- The number in front of an opened table's name may have leading zeros, so `02-ann.csv` opens on challenge 2. Any digits before a hyphen count, so `2027-01-08.csv` is refused for having no such challenge.
