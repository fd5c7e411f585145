# The challenges that come with the program. A copy of this file is a good start for your own.

title: Uphill
brief: Stamp a cloud (c), pick it up (g) and make it climb.
goal: n >= 15
goal: slope >= 2
goal: r >= 0.7

title: One bad apple
brief: Blue rises. Topple the whole trend with one orange point.
goal: groups = 2
goal: blue n >= 15
goal: blue r >= 0.7
goal: orange n = 1
goal: slope < 0

title: Out of thin air
brief: Blue doesn't rise. Fake a strong rise with one orange point.
goal: groups = 2
goal: blue n >= 15
goal: blue r <= 0.1
goal: orange n = 1
goal: r >= 0.9

title: Simpson's paradox
brief: Make every group rise, while the overall trend falls.
goal: groups >= 3
goal: each n >= 10
goal: each slope >= 0.5
goal: slope <= -0.5

title: Tight but gentle
brief: A strong correlation needn't mean a steep line.
goal: n >= 20
goal: r >= 0.95
goal: slope <= 0.1

title: Steep but loose
brief: A steep line needn't mean a strong correlation.
goal: n >= 20
goal: slope >= 3
goal: r <= 0.4

title: Perfect balance
brief: Nearly zero won't do. Think about symmetry.
goal: n >= 7
goal: mean-x = 50
goal: mean-y = 50
goal: r = 0

title: No answer
brief: Find data that has a slope, but no correlation at all.
goal: n >= 10
goal: slope >= 0
goal: r undefined
