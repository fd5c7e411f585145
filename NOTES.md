# Notes

## Open questions
There are none.

## Rules that must always hold
1. Every point counts, even when it's stacked on another or shares its screen cell.
2. A slope or a correlation is shown as undefined exactly when it is, and then it never passes for a number.
3. A challenge is judged on exact values. Rounding never wins it or loses it for me.
4. A saved table holds exactly the points that were judged, and they meet the challenge.
5. Saving never replaces a file.
6. Dragging, stretching and turning never lose a point, change its color, or put it off the plot or between whole numbers.
7. The shading tells the truth: no spot would tilt the line more than the one that's starred.
8. However held points are turned and stretched, the mean of their whole-number positions stays within 1, on each axis, of their mean when picked up, plus however far they've been dragged.
9. Tables for two different challenges of one lesson can be told apart by name.

## Other rules
- Both axes run from 0 to 100, and there are four groups. The number of points has no limit.
- Some challenges are built in, and a teacher can give a file of their own in their place.
- To "tilt the line most" is to make the largest change in the slope, up or down, and not in the angle.
- A design is saved only when the student asks, and the challenge is met. A saved table can't be opened again.
- Lines are least-squares fits of y on x, and `r` is Pearson's correlation. The averages are means.
- A slope or `r` in the summary has a sign unless it's exactly 0, so `-0.000` is a line that barely falls.
- Where a rounded number would seem to contradict a goal's verdict, the goal says "just under", "just over" or "exactly".
- A goal about `each` group covers the groups that have points, and an empty plot doesn't meet it.
- A cell with several points shows their count, or `#` from ten up, in white if their groups differ. The status line has the full count for the cursor's cell. Points cover lines, means and the star.
- A status or a notice that's too long for its row wraps over the list of keys, and then over the bottom of the plot. A notice lasts until the next key.
- A cloud has 15 points, and each puff of spray has 3. Near an edge they all still land on the plot.
- Held points turn by 5° or stretch by 10% around the exact mean that they had when they were picked up, which moves none of them. That mean is dragged with them, and the cursor is on the nearest spot to it. They keep their unrounded shape until they're put down, but the statistics, the judging and a save use the whole numbers on the screen.
- Each held point is at the nearest spot to its unrounded place. A half goes away from the mean if that's a whole spot, and otherwise up. A cloud whose x values are all within ⅓ of their mean is one column at the rounded mean, so 60 presses of `W` make any cloud a column. The same goes for `T` and a row.
- Within one hold, as many presses of the opposite key bring the same points back, if none was refused. A column has no width to stretch, and a row no height, even if it was turned into one.
- A drag stops when a held point reaches the edge. A turn or a stretch that would pass the edge is refused.
- One undo reverses one puff of spray, or everything from picking points up to putting them down.
- A cell is shaded for its strongest spot, in fifths of the strongest anywhere, and the weakest fifth is left bare. A tie for the star goes to the leftmost spot, and then the lowest. An undefined slope has no shading.
- The cursor is a white block. On a terminal with no colors, it has a `×` when it's over a shade.
- The points stay when the challenge changes, and the sidebar goes back to its top. Drawing and dragging leave it where it's scrolled. In free play, any design can be saved.
- A save passes over a number that someone else is still saving after a second, so the numbers can have gaps. At the fourth such number it says "Not saved", and the student can try again.
- `q` asks first if the plot has points that aren't the last design saved. Ctrl-C quits at once without asking, and unsaved points are lost, as they are when the terminal closes.
- Any key closes the help or that question, except Page Up, Page Down and those with Ctrl or Alt. Alt and a letter is always read as two keys, Esc and that letter.
- A mistake in a file of challenges stops the program with its line number and exit code 2.
