# Draw Your Own Data

A scatter plot in the terminal, for feeling what one stray point can do. Place, spray and stamp points in four colored groups, and drag, stretch or turn them while the fitted lines, means and correlations respond. Meet a challenge, and save your design as a table.

    stet build
    tmp/main

It looks best at 80 by 24 or larger, with 256 colors.

## Playing
Press `?` for all of the keys and marks.

| Keys | What they do |
|-|-|
| arrows or `h j k l` | Move by 5, or by 1 with Shift |
| `1` to `4` | Choose a group |
| Space, `s`, `c` | Place a point, start or stop spraying, stamp a cloud |
| `v`, `[`, `]` | Change the cloud's shape and the brush's size |
| `d`, `b`, `g`, `a` | Pick up the nearest point, those under the brush, the group, or everything |
| then arrows, `r R`, `w W`, `t T` | Drag, turn, and stretch across or up. Enter puts them down, and Esc puts them back |
| `m`, `*` | Shade where one more point would raise (red) or lower (blue) the slope, and go to the strongest spot |
| `x`, `u`, `U` | Erase, undo, redo |
| `C` | Clear the plot, or bring back a challenge's starting points |
| `n`, `p` | Go to the next or previous challenge. The last is free play |
| `e` | Save a design that meets the challenge |
| `q` | Quit. It asks first if there are unsaved points, even ones that you've just cleared away |

One hold can stretch points by up to 200 presses of `w` or `t`, and refuses more with a notice until they're put down. Between one turn and the next, `W` and `T` take presses back, and only the larger of the two counts is added. Turns that cancel out, or make a full circle, don't count as turns. Turning and squeezing have no limit.

If the latest turn left the points in one column, `w` and `W` are refused, since a column has no width to stretch. So are `t` and `T` for a row.

For a first try, type `c2m*` and then Space. That stamps a cloud, and adds one orange point where it tilts the line most.

A design is saved as `designs/1-uphill-1.csv`, with the columns `x,y,group`. That's the challenge's number in the sidebar, its title, and the next free number. Free play has no number in front, as in `free-play-1.csv`.

## Writing challenges
Put them in a file that's saved as UTF-8, such as week1.txt:

    title: Two stories
    brief: Both groups fall, but together they rise.
    goal: groups = 2
    goal: each n >= 5
    goal: each slope < 0
    goal: r >= 0.5

Then run:

    tmp/main --challenges week1.txt --out class/ann

A goal measures `n`, `groups`, `mean-x`, `mean-y`, `slope` or `r`. It's about all of the points, unless it starts with `each`, `blue`, `orange`, `green` or `pink`. It ends with `undefined`, or with one of `< <= = >= >` and a number of up to six decimal places. src/challenges.txt has the built-in ones.

## Starting from your own data
Make a folder week2. In it, put line.csv:

    x,y,group
    30,40,blue
    40,45,blue
    50,50,blue
    60,55,blue
    70,60,blue

and stray.csv:

    x,y,group
    90,10,orange

and lesson.txt:

    title: Topple it
    locked: line.csv
    goal: added = 1
    goal: slope < 0

    title: Find the stray
    start: line.csv
    start: stray.csv
    goal: added = 0
    goal: removed = 1
    goal: blue removed = 0
    goal: r = 1

Then run:

    tmp/main --challenges week2/lesson.txt

Type `2*` and then Space to solve the first, and `e` to save it. For the second, press `n`, go to (90, 10) and press `x`.

A challenge may have any number of `start:` lines, whose points the student may change, and `locked:` lines, whose points they can't. Each names a table, relative to the folder of the file of challenges. Together these are its starting points, in the order listed. You can draw a table in free play, or save one from a spreadsheet as CSV. With the heading `x,y`, every point is blue. Any cell may be in double quotes, as in `10,20,"blue"`. A table that can't be read exactly stops the program, with its name and the bad line's number.

Such a challenge has its own plot and undo history. A lone locked point is hollow, as in `○`. The sidebar gives the starting points' numbers under `start`, and their line stays on the plot, faintly.

Its goals can also measure `added`, the points on the plot that have no match among the starting points, and `removed`, the starting points that have no match on the plot. Points match by position and color, one for one, so a moved point is one of each. A color may come in front of these, but `each` may not.

## Opening a table
To check a table that's been handed in, or to carry on from a saved one, give it with the lesson that it was saved from:

    tmp/main --challenges week2/lesson.txt --open designs/2-find-the-stray-1.csv

The table is relative to the working folder, and may be in a spreadsheet's form. If its own name begins with digits and a hyphen, it opens on the challenge of that number. Any other name opens in free play. Without `--challenges`, the numbers are those of the built-in challenges.

The plot begins with just the table's points, and nothing to undo. They're judged afresh, so a table that misses a goal shows its crosses. `C`, `added`, `removed` and the faint line still go by the lesson's starting points, and the locked points are locked again. `q` doesn't ask unless you've changed something, and `e` saves a new table.

The program stops with exit code 2, and says why, if the table can't be read exactly, if no challenge has its number, or if it lacks one of its challenge's locked points. To look at a table of the last two kinds, copy it to a name with no number in front.

## What's proved
- **Every point counts** once in the totals behind the statistics, and once in the count for its cell. Which cell a spot falls in, and the count in the status line, are only tested.
- **The slope is undefined** exactly when all points have the same x, and the correlation exactly when they all have the same x or the same y. The summary says "undefined" for just those values, and they meet no comparison with a number. There's a line and shading just when there's a slope.
- **Goals are judged by the textbook's formulas,** with no rounding. That covers every kind of goal. A challenge is met exactly when all of its goals are, and that's just when it gets "Solved!". Free play never does. Which challenge is the current one is only tested.
- **A table is saved only if the current points meet the current challenge.** It has one row for each point, in order, and it's written in a way that refuses to replace a file. That a good design does get saved is only tested.
- **Placing, stamping and spraying only add points.** Which points are erased is only tested.
- **Undo and redo are exact.** Undoing a recorded step brings back the points from before it, and redoing it brings back those from after. That every edit is recorded, and stays recorded, is only tested.
- **No point is lost while some are in hand.** Until they're put down or back, no editing key loses a point, recolors one, or moves one that isn't held. A drag moves the held points together, and stops short only when one of them is at the edge. Which points are picked up, and where a turn or a stretch puts each one, are only tested.
- **Turning and stretching leave the mean alone.** On each axis, the held points' mean stays within 1 of where it was when they were picked up, apart from dragging. Picking them up moves none of them. That a turn or a stretch is refused only at the edge, at the limit, or for a column or a row that a turn left, is only tested.
- **No key moves, erases or recolors a locked point,** not even by undo or redo, and a table that's saved for a challenge holds all of its locked points. That the keys still reach the unlocked ones is only tested.
- **`added` and `removed` count the points with no match** by position and color, one for one. They come from the starting points and the current ones alone, and are never undefined.
- **No drawing or editing key changes a plot that's out of sight,** or its undo history, and changing the challenge changes no plot. Which challenges share a plot, that a plot begins with all of its starting points, and that `C` brings them back, are only tested.
- **Opening a table puts just its rows on the plot,** in order, with nothing to undo, and changes no other plot. Each of the challenge's locked points locks one matching row, and no other row is locked. A missing locked point is always noticed, and never reported by mistake. That the program then stops, and which challenge a table's name gives, are only tested.
- **`q` quits without asking** exactly when no plot has unsaved points, and no plot that's empty or back at its start would get unsaved points back from one undo. Points are unsaved unless they're the plot's starting points or its last saved design. `e` counts a design as saved only once the save has succeeded. That points in hand count as a change, and that each key that takes points away is one step to undo, are only tested. That no other key makes a design count as saved isn't proved, and is tested for only some keys.
- **No spot would change the slope more than the starred one,** for the overall line or the chosen group's, whichever is shaded. Breaking a tie is only tested.

Three jobs that these rules depend on are only tested:
- **Reading** a lesson and its tables, including which points are locked.
- **The keys:** which key does what, and how far and which way it moves things.
- **The screen:** that each number, tick, count, line, shade and star is drawn in the right place, for the right points, and the question that `q` asks.

The proofs don't rule out a crash. Coordinates are always whole numbers from 0 to 100, which is checked as the program runs wherever it isn't proved.

## What's only tested
- The sidebar's rounded numbers and previews, and the plot's lines, means, points, shades and star, including the starting points' numbers and line, and the locked points' marks. They're read back from the screen, and compared with a slow model in src/textbook.tests, on generated plots of up to 12 points, and about as many starting points. The axes, the brush's outline and the layout are compared with src/screen.txt. The axes' labels are read at every size of plot, and the counts on a plot of thousands of points.
- That no point, count, mean, line or star has the color behind it, with 16 colors or 256, and that the groups' colors differ.
- That a goal's number, or its "just under", "just over" or "exactly", agrees with its verdict.
- The keys for drawing, erasing, picking up, dragging, undoing and changing the challenge, against a plain model, with and without an opened table. Turns and stretches have a model of their own, and the clouds' shapes are measured.
- That squeezing ends in one column or row, that opposite keys bring the same points back, and that a column or a row stays one when it's stretched, unless it was made by squeezing.
- That a table's name begins with its challenge's number, for generated titles.
- That a saved table opens on its own challenge and meets it, for generated starting points and keys, and that an opened table's file stays as it was.
- Saving, which is simulated with crashes, disk faults, several students at once, and classmates whose saves have stalled. A script judges the built program's tables again in Python.
- That the examples above run as shown, and that a table of 10,500 points opens and is saved with the same bytes, whether by `start:` or by `--open`.
- Reading challenges and their tables, with or without quotes, and that each built-in one can be solved from the keyboard, and refuses some near misses.
- That a lesson's first line that isn't UTF-8 is the one reported.
- That the question about quitting mentions undo just when a plot was cleared, after generated keys.
- The cursor, the help, the notices and the sidebar's scrolling.
