# Draw Your Own Data

This is a scatter plot in the terminal, where statistics students can feel what one stray point can do. They place, spray and stamp points in four colored groups, and drag, stretch or turn them while the fitted lines, means and correlations respond. A teacher sets challenges, such as rising groups with a falling overall trend, and a student who meets one saves the design as a table.

## A first try
Build the program and start it:

    stet build
    tmp/main

It looks best in a window of 80 by 24 or larger, with 256 colors.

Type `c2m*` and then Space. That stamps a blue cloud, and adds one orange point where it tilts the line most. Press `u` to take the point away and `U` to bring it back, and watch the slope in the sidebar. To leave, press `q` and then `y`.

## Playing
The sidebar shows the current challenge, with a tick or a cross for each of its goals. Eight challenges are built in, and free play comes after them. Press `?` to see all of the keys and marks.

| Keys | What they do |
|-|-|
| arrows or `h j k l` | Move by 5, or by 1 with Shift. |
| `1` to `4` | Choose a group. |
| Space, `s`, `c` | Place a point, start or stop spraying, or stamp a cloud. |
| `v`, `[`, `]` | Change the cloud's shape and the brush's size. |
| `d`, `b`, `g`, `a` | Pick up the nearest point, those under the brush, the group, or everything. |
| then arrows, `r R`, `w W`, `t T` | Drag them, turn them, or change their width or height. Enter puts them down, and Esc puts them back. |
| `m`, `*` | Shade where one more point would raise (red) or lower (blue) the slope, and go to the strongest spot. |
| `x`, `u`, `U` | Erase a point, undo, or redo. |
| `C` | Clear the plot, or bring back a challenge's starting points. |
| `n`, `p` | Go to the next or the previous challenge. |
| `e` | Save a design that meets the challenge. In free play, any design can be saved. |
| `q` | Quit. It asks first if there are unsaved points, even ones that you've just cleared away. |

A design is saved under a name such as `designs/1-uphill-1.csv`, with the columns `x,y,group`. The name has the challenge's number in the sidebar, its title, and the next free number. Free play has no number in front, as in `free-play-1.csv`.

## Setting a lesson
A lesson is a text file of your own challenges, which take the place of the built-in ones. It must be saved as UTF-8. Save this one as week1.txt:

    title: Two stories
    brief: Both groups fall, but together they rise.
    goal: groups = 2
    goal: each n >= 5
    goal: each slope < 0
    goal: r >= 0.5

Then run it. With `--out`, designs are saved in the folder that you name.

    tmp/main --challenges week1.txt --out class/ann

Each challenge begins with a `title:` line, and needs at least one goal. A goal measures `n`, `groups`, `mean-x`, `mean-y`, `slope` or `r`. It's about all of the points, unless it starts with `each`, `blue`, `orange`, `green` or `pink`. It ends with `undefined`, or with one of `< <= = >= >` and a number of up to six decimal places. The built-in challenges are written the same way, in src/challenges.txt.

A mistake in a lesson stops the program with exit code 2, and the message gives its line.

### Starting from your own data
A challenge can begin with the points of your own tables. Make a folder named week2, and put three files in it. The first is line.csv:

    x,y,group
    30,40,blue
    40,45,blue
    50,50,blue
    60,55,blue
    70,60,blue

The second is stray.csv:

    x,y,group
    90,10,orange

The third is lesson.txt:

    title: Topple it
    locked: line.csv
    goal: added = 1
    goal: slope < 0

    title: Find the stray
    start: line.csv
    start: stray.csv
    goal: added = 0
    goal: removed = 1
    goal: blue removed = 0
    goal: r = 1

Then run it:

    tmp/main --challenges week2/lesson.txt

Type `2*` and then Space to solve the first challenge, and press `e` to save it. For the second, press `n`, move the cursor to the orange point at (90, 10), and press `x` to erase it. Press `e` to save that design too, and `q` to quit.

A challenge may have any number of `start:` lines, whose points the student may change, and `locked:` lines, whose points they can't. Each names a table, relative to the lesson's folder. Together these are its starting points, in the order listed. You can draw a table in free play, or save one from a spreadsheet as CSV. With the heading `x,y`, every point is blue. Any cell may be in double quotes, as in `10,20,"blue"`. A table that can't be read exactly stops the program with exit code 2, and the message gives its name and the number of any bad line.

A challenge with a table has its own plot and undo history, while all other challenges share free play's. A lone locked point is hollow, as in `○`. The sidebar gives the starting points' numbers under `start`, and their line stays on the plot, faintly.

Its goals can also measure `added`, the points on the plot that have no match among the starting points, and `removed`, the starting points that have no match on the plot. Points match by position and color, one for one, so a moved point is one of each. A color may come in front of these, but `each` may not.

### Opening a table
To check a table that's been handed in, or to carry on from a saved one, give it with the lesson that it was saved from. This opens the second design that you saved above:

    tmp/main --challenges week2/lesson.txt --open designs/2-find-the-stray-1.csv

The table's path is relative to the working folder, and it may come from a spreadsheet. If its own name begins with digits and a hyphen, it opens on the challenge of that number. Any other name opens in free play. Without `--challenges`, the numbers are those of the built-in challenges.

The plot begins with just the table's points, and nothing to undo. They're judged afresh, so a table that misses a goal shows its crosses. `C`, `added`, `removed` and the faint line still go by the lesson's starting points, and the locked points are locked again. `q` doesn't ask unless you've changed something, and `e` saves a new table.

The program stops with exit code 2, and says why, if the table can't be read exactly, if no challenge has its number, or if it lacks one of its challenge's locked points. To look at a table of the last two kinds, copy it to a name with no number in front.

## Limits
A student can meet these:
- **Coordinates are whole numbers from 0 to 100.** The number of points has no limit.
- **Unfinished work on a challenge's own plot can't be saved,** since `e` saves only a design that meets the challenge. Work on the shared plot can be saved from free play.
- **Ctrl-C quits without asking.** Unsaved points are lost, as they are when the terminal closes.
- **An empty table is saved, but doesn't open.** Any table that's read must have a point.
- **With no colors, the shading shows no direction.** It shows only how much a point would tilt the line.
- **On a slow connection, the right arrow can be read as `C`,** which `u` undoes. It arrives as Esc, `[` and `C`, so it also puts held points back and shrinks the brush.
- **A column has no width to stretch.** If the latest turn left the held points in one column, `w` and `W` are refused with a notice. So are `t` and `T` for a row.
- **One hold can stretch points by up to 200 presses** of `w` or `t`, and refuses more with a notice until they're put down. Between one turn and the next, `W` and `T` take presses back, and only the larger of the two counts is added. Turns that cancel out, or make a full circle, don't count as turns. Turning and squeezing have no limit.

A teacher can also meet these:
- **An empty plot meets `slope undefined`,** so such a challenge needs a goal about `n` too. The same goes for `r` and the means.
- **A table opens by its number alone.** With the wrong lesson, or none, it's judged by whichever challenge has that number. A date counts as a number too, so `01-08-2027.csv` opens on challenge 1, and `2027-01-08.csv` is refused.
- **A lesson that's reached through a link looks for its tables beside the link.** Link to the lesson's whole folder instead.
- **Some spreadsheets' tables are refused.** The heading must be in lower case, so `X,Y` won't do. Nor will semicolons between cells, or lines that end in a bare carriage return.

## What's proved
The compiler proves these rules for every input. Each also depends on jobs that are only tested, which the next section lists.

- **Every point counts** once in the totals behind the statistics, and once in the count for its cell.
- **The slope is undefined** exactly when all points have the same x, and the correlation exactly when they all have the same x or the same y. The summary says "undefined" for just those values, and they meet no comparison with a number. There's a line and shading just when there's a slope.
- **Goals are judged by the textbook's formulas,** with no rounding. That covers every kind of goal. A challenge is met exactly when all of its goals are, and that's just when it gets "Solved!". Free play never does.
- **A table is saved only if the current points meet the current challenge.** It has one row for each point, in order, and it's written in a way that refuses to replace a file.
- **Placing, stamping and spraying only add points.**
- **Undo and redo are exact.** Undoing a recorded step brings back the points from before it, and redoing it brings back those from after.
- **No point is lost while some are in hand.** Until they're put down or back, no editing key loses a point, recolors one, or moves one that isn't held. A drag moves the held points together, and stops short only when one of them is at the edge.
- **Turning and stretching leave the mean alone.** On each axis, the held points' mean stays within 1 of where it was when they were picked up, apart from dragging. Picking them up moves none of them.
- **No key moves, erases or recolors a locked point,** not even by undo or redo, and a table that's saved for a challenge holds all of its locked points.
- **`added` and `removed` count the points with no match** by position and color, one for one. They come from the starting points and the current ones alone, and are never undefined.
- **No drawing or editing key changes a plot that's out of sight,** or its undo history, and changing the challenge changes no plot.
- **Opening a table puts just its rows on the plot,** in order, with nothing to undo, and changes no other plot. Each of the challenge's locked points locks one matching row, and no other row is locked. A missing locked point is always noticed, and never reported by mistake.
- **`q` quits without asking** exactly when no plot has unsaved points, and no plot that's empty or back at its start would get unsaved points back from one undo. Points are unsaved unless they're the plot's starting points or its last saved design. `e` counts a design as saved only once the save has succeeded.
- **No spot would change the slope more than the starred one,** for the overall line or the chosen group's, whichever is shaded.

The proofs don't rule out a crash. Wherever it isn't proved that a coordinate is from 0 to 100, that's checked as the program runs.

## What's only tested
- **Reading lessons and tables is only tested.** That includes which points are locked, cells in quotes, and which line is reported for a mistake or for text that isn't UTF-8. Each built-in challenge is solved from the keyboard, and refuses some near misses.
- **What each key does is only tested,** against a plain model, with and without an opened table. That includes how far and which way things move, which points are erased or picked up, that the keys still reach unlocked points, and that every edit is recorded as one step to undo, and stays recorded. The clouds' shapes are measured.
- **Which challenge is the current one is only tested.** So are which challenges share a plot, that a plot begins with all of its starting points, and that `C` brings them back.
- **Where a turn or a stretch puts each point is only tested,** against a model of its own. So are when one is refused, and why. Other tests check that squeezing ends in one column or row, that opposite keys bring the same points back, and that a column or a row stays one when it's stretched, unless it was made by squeezing.
- **What the screen shows is only tested,** including which cell a spot falls in, and which of two tied spots gets the star. The sidebar's numbers and the plot's lines, means, points, shades and star are read back and compared with a slow model, on generated plots of up to 12 points and about as many starting points. Counts are also read on a plot of thousands. Other tests cover the layout, the axes, the brush, the cursor, the status line, the help, the notices and scrolling, and check that a goal's number or words agree with its tick.
- **The colors are only tested.** With 16 colors or 256, no point, count, mean, line or star has the color behind it, and the groups' colors differ.
- **That a good design does get saved is only tested,** and so is its name. Saving is simulated with crashes, disk faults, several students at once, and classmates whose saves have stalled. A script judges the built program's tables again in Python.
- **Which challenge a table opens on is only tested.** The tests check that a saved table opens on its own challenge and meets it, that its file stays as it was, and that the program stops if a locked point is missing. A table of 10,500 points is read and saved with the same bytes, both by `start:` and by `--open`.
- **The question that `q` asks is only tested,** including when it mentions undo, and that points in hand count as a change. That no key but `e` makes a design count as saved is tested for only some keys.
- **The examples on this page are tested.** A script reads their files and commands from this page, and plays each one in the built program.
