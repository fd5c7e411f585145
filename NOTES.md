# Notes

## Open questions
- **How large is the plot?** The spec gives no range. Both axes run from 0 to 100, and there are four groups. The number of points has no limit.
- **Who writes the challenges?** Some are built in, and a teacher can give a file of their own in their place.
- **What does it mean to "tilt the line most"?** Here it's the largest change in the slope, up or down, and not in the angle.
- **When is a design saved?** When the student asks, and the challenge is met. Saving by itself would keep every design that a drag passes through.

## Rules that must always hold
1. Every point counts, even when it's stacked on another or shares its screen cell.
2. A slope or a correlation is shown as undefined exactly when it is, and then it never passes for a number.
3. A challenge is judged on exact values. Rounding never wins it or loses it for me.
4. A saved table holds exactly the points that were judged, and they meet the challenge.
5. Saving never replaces a design that was saved before.
6. Dragging, stretching and turning never lose a point, change its color, or put it off the plot or between whole numbers.
7. The shading tells the truth: no spot would tilt the line more than the one that's starred.
