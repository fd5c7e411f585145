# Notes

## Open questions
There are none.

## Rules that must always hold
1. Every point counts, even when it's stacked on another or shares its screen cell.
2. A slope or a correlation is shown as undefined exactly when it is, and then it never passes for a number.
3. A challenge is judged on exact values. Rounding never wins it or loses it for me.
4. A saved table holds exactly the points that were judged, and they meet the challenge.
5. Saving never replaces a file.
6. Dragging, stretching and turning never lose a point, change its color, or put it off the plot or between whole numbers.
7. The shading tells the truth: no spot would tilt the line more than the one that's starred.
8. However held points are turned and stretched, the mean of their whole-number positions stays within 1, on each axis, of their mean when picked up, plus however far they've been dragged.
9. Tables for two different challenges of one lesson can be told apart by name.
10. No keys ever move, erase or recolor a locked point, and every table saved for its challenge holds it.
11. `added` and `removed` depend only on the starting points and the current ones, so I can work them out again from a saved table.
12. Changing challenges never loses a point, and nothing done on one plot changes another.
13. A table that opens puts exactly its points on the plot, one for each row, with or without quotes.
14. With the same lesson, any saved table that has points opens on its own challenge, and meets it.
15. Opening a table never changes the table.
16. `q` never quits without asking while a plot has unsaved points, or its last step cleared them away.
17. The shading never hides a point.

## Other rules
- **Statistics.** Lines are least-squares fits of y on x, and `r` is Pearson's correlation. A slope or `r` in the summary has a sign unless it's exactly 0, so `-0.000` is a line that barely falls.
- **Goals.** A goal about `each` group covers the groups that have points, and an empty plot doesn't meet it. Where a rounded number would seem to contradict a goal's verdict, the goal says "just under", "just over" or "exactly".
- **Clouds and spray.** A cloud has 15 points, and each puff of spray has 3. Near an edge they all still land on the plot.
- **Undo.** One step is one puff of spray, or everything from picking points up to putting them down. `C` is one step, or none if the plot already has just its starting points, in their order.
- **Held points.** They turn by 5° or stretch by 10% around the exact mean that they had when they were picked up. That mean is dragged with them, and the cursor is on the nearest spot to it. They keep their unrounded shape until they're put down, so as many presses of the opposite key bring the same points back, if none was refused. A turn or a stretch that would pass the edge is refused.
- **Rounding held points.** Each is shown, judged and saved at the nearest spot to its unrounded place. A half goes away from the mean if that's a whole spot, and otherwise up.
- **Columns and rows.** Held points whose x values are all within ⅓ of their mean are one column at the rounded mean, so 60 presses of `W` make any cloud a column. Such a column stretches back to its old shape, and one that was picked up as a column stays one. Whether a turn left a column, which can't be stretched, goes by the whole numbers on the screen. If later turns cancel out, or make a full circle, the turn before them decides. The same goes for rows, and a lone point is both.
- **Locked points.** They count like any other. Erasing and picking up pass over them, and a key that finds only locked points says so.
- **Changing the challenge.** The cursor, the group, the brush, the spray and the shading carry over. The sidebar goes back to its top, which drawing and dragging never make it do.
- **Crowded cells.** A cell with several points shows their count, or `#` from ten up, in white if their groups differ. The status line has the full count for the cursor's cell, and how many are locked, if any are.
- **What covers what.** Points cover lines, means and the star. The current lines cover the starting points' line, which is gray and crosses the whole plot.
- **Shading.** To "tilt the line most" is to make the largest change in the slope, up or down, and not in the angle. A cell is shaded for its strongest spot, in fifths of the strongest anywhere, and the weakest fifth is left bare. A tie for the star goes to the leftmost spot, and then the lowest.
- **The cursor.** It's a white block. On a terminal with no colors, it has a `×` when it's over a shade.
- **Notices.** A notice lasts until the next key. A status or a notice that's too long for its row wraps over the list of keys, and then over the bottom of the plot.
- **Dialogs.** Any key closes the help or the question about quitting, except Page Up, Page Down and those with Ctrl or Alt. Alt and a letter is always read as two keys, Esc and that letter.
- **Saving.** A save passes over a number that someone else is still saving after a second, so the numbers can have gaps. At the fourth such number it says "Not saved", and the student can try again. Saved tables have no quotes.
- **Quitting.** A plot's points are unsaved if there are some and, taken as a whole, they're neither its starting points (in any order) nor its own last saved design, which an opened table is until the next save. `q` asks if any plot has such points, or is empty or at its start and would get some back from one undo, whichever key took them away. Dragging points in hand back to the start counts as that step. The question says so if undo brings them back. If it's about a plot that's out of sight, it lists the plots, and calls the shared one Free play.
- **Reading a lesson.** Its first line that isn't UTF-8, even a comment, is reported ahead of any other mistake, with a message that the lesson must be saved as UTF-8. A table's name may lead out of the lesson's folder, as `../designs/free-play-1.csv` does, or be a whole path.
- **Reading a table.** No row is rounded, clamped or skipped. Coordinates are plain digits and colors are in lower case, whether or not they're in quotes, so `12.0`, `Blue` and a row of only commas are all refused. Spaces are ignored on both sides of a quote. Any quote but one pair around a cell makes its line a bad one, and a line of just `""` is a bad row and not a blank line. A bad line's number counts the blank lines too.
- **Opening a table.** Each of the challenge's locked points locks the first free row with its position and color, wherever that is in the table. If one has no row, the message names that point.
