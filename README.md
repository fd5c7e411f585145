# Draw Your Own Data

A scatter plot in the terminal, for feeling what one stray point can do. Place, spray and stamp points in four colored groups, and drag, stretch or turn them while the fitted lines, means and correlations respond. Meet a challenge, and save your design as a table.

    stet build
    tmp/main

It looks best at 80 by 24 or larger, with 256 colors.

## Playing
Press `?` for all of the keys and marks.

| Keys | What they do |
|-|-|
| arrows or `h j k l` | Move by 5, or by 1 with Shift |
| `1` to `4` | Choose a group |
| Space, `s`, `c` | Place a point, start or stop spraying, stamp a cloud |
| `v`, `[`, `]` | Change the cloud's shape and the brush's size |
| `d`, `b`, `g`, `a` | Pick up the nearest point, those under the brush, the group, or everything |
| then arrows, `r R`, `w W`, `t T` | Drag, turn, and stretch across or up. Enter puts them down, and Esc puts them back |
| `m`, `*` | Shade where one more point would raise (red) or lower (blue) the slope, and go to the strongest spot |
| `x`, `u`, `U` | Erase, undo, redo |
| `n`, `p` | Go to the next or previous challenge. The last is free play |
| `e` | Save a design that meets the challenge |
| `q` | Quit |

For a first try, type `c2m*` and then Space. That stamps a cloud, and adds one orange point where it tilts the line most.

A design is saved as `designs/uphill-1.csv`, or the next free number, with the columns `x,y,group`.

## Writing challenges
Put them in a file, such as week1.txt:

    title: Two stories
    brief: Both groups fall, but together they rise.
    goal: groups = 2
    goal: each n >= 5
    goal: each slope < 0
    goal: r >= 0.5

Then run:

    tmp/main --challenges week1.txt --out class/ann

A goal measures `n`, `groups`, `mean-x`, `mean-y`, `slope` or `r`. It's about all of the points, unless it starts with `each`, `blue`, `orange`, `green` or `pink`. It ends with `undefined`, or with one of `< <= = >= >` and a number of up to six decimal places. src/challenges.txt has the built-in ones.

## What's proved
- Every point counts once in the totals behind the statistics, and the cells' counts add up to the number of points.
- The slope is undefined exactly when no two points differ in x, and the correlation exactly when that's so of x or of y. An undefined value meets no comparison with a number.
- A goal about `n`, a mean, a slope or `r` gets the verdict of the textbook's formula, with no rounding. A challenge is met exactly when all of its goals are.
- A table is written only for points that meet the challenge, and only by the library's call that refuses to replace a file.
- A drag, a stretch or a turn keeps every point and its group, and moves none that isn't held.

That coordinates are whole numbers from 0 to 100 is part of their type, and is checked at run time wherever it isn't proved.

## What's only tested
- Turning points into a table's text, and that `e` saves the points and uses the challenge on the screen. Saving is simulated with crashes, disk faults and several students at once, and a script judges the built program's tables again in Python.
- The shading and its star, against refitting the line with each possible point.
- Where a drag, a stretch or a turn puts the points, and the brush, undo and counting groups.
- Reading challenges, and that each built-in one can be solved from the keyboard.
- The keys and all that's drawn, including the rounded numbers.
