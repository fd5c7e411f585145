// Going through the challenges: their goals, their starting points and their locked ones.
import system { FakeDisk }
import ./app { App }
import ./challenge
import ./helpers { at, line_csv, line_points, locked, readme_week2, stray_points, week2 }
import ./typing { glyph_at, quits_after, screen_after, to_stray, type_keys }

with Fs, Disk, FileInfo, FileControl = FakeDisk.new()

test "n and p go round the challenges, and keep the points" {
  expect screen_after("n").contains("2/9 One bad apple")
  expect screen_after("p").contains("9/9 Free play") and not screen_after("p").contains("Solved")
  expect screen_after("cpn") == screen_after("c")
}

test "a goal about each group names one that misses it" {
  expect screen_after("nnnc2 ").contains("✗ each slope >= 0.5  ▲ undefined")
}

test "a miss that rounding would hide is put in words" {
  screen = screen_after("ppp" + " ".repeat(30) + "HK ")
  expect screen.contains("mean 50.0, 50.0")
  expect screen.contains("✗ mean-x = 50  just under")
    and screen.contains("✗ mean-y = 50  just over")
}

test "each built-in challenge can be solved from the keyboard" {
  solutions = [
    "cgWWWWWWtttttt",
    "[c2" + "lj".repeat(10) + " ",
    "hj".repeat(8) + "[[vvvcgRRR\r2" + "lk".repeat(20) + " ",
    "hk".repeat(6) + "c2" + "lj".repeat(6) + "c3" + "lj".repeat(6) + "c",
    " ".repeat(10) + "lllK" + " ".repeat(10),
    "j".repeat(10) + "     " + "k".repeat(18) + "     Lkk     " + "j".repeat(18) + "     ",
    "   h lk lj hj ",
    "     l     ",
  ]

  for index, typed in solutions {
    expect screen_after("n".repeat(index) + typed).contains("Solved!")
  }
}

test "erasing the stray solves it, C brings back the start, and u solves it again" {
  var state = week2()
  opened = type_keys(edit state, "n")
  expect opened.contains("all    n 6") and opened.contains("slope -0.357  r -0.434")
  solved = type_keys(edit state, "{to_stray}x")
  for text in ["✓ added = 0  0", "✓ removed = 1  1", "✓ blue removed = 0  0", "Solved!"] {
    expect solved.contains(text)
  }

  _ = type_keys(edit state, "e")
  expect Fs.files["designs/2-find-the-stray-1.csv"] == line_csv
  expect type_keys(edit state, "C").contains("Back to the starting points")
  expect state.data() == line_points + stray_points
  expect type_keys(edit state, "u").contains("Solved!")
}

test "added and removed follow held points, colors and stacks" {
  var state = week2()
  steps = [
    ("ndl", 1, 1, 1),
    ("h\r", 0, 0, 0),
    ("x", 0, 1, 1),
    ("2 ", 1, 1, 1),
    ("1 ", 1, 0, 0),
    (" ", 2, 0, 0),
  ]

  for (typed, added, removed, blue) in steps {
    screen = type_keys(edit state, typed)
    expect screen.contains("added = 0  {added}") and screen.contains("removed = 1  {removed}")
    expect screen.contains("blue removed = 0  {blue}")
  }
}

test "a challenge with a table keeps its own points and undo history" {
  var state = week2()
  expect type_keys(edit state, " ").contains("all    n 6")
  expect type_keys(edit state, "nu").contains("nothing to undo")
  expect type_keys(edit state, "n").contains("3/4 Anything") and state.data().is_empty()
  expect type_keys(edit state, " n").contains("Free play") and state.data() == at([(50, 50)])
  expect type_keys(edit state, "eq").contains("Unsaved: 1/4 Topple it")
  _ = type_keys(edit state, "\rn")
  expect state.data() == locked(line_points) + at([(50, 50)])
  _ = type_keys(edit state, "u")
  expect state.data() == locked(line_points) and quits_after("q", state)
}

test "the group, the brush and the shading carry over to another plot" {
  screen = screen_after("2]vmmn", readme_week2())
  expect screen.contains("2/3 Find the stray")
  expect screen.contains("▲ orange  (50, 50)  brush 20, falling cloud")
  expect screen.contains("No shading: the orange slope")
}

test "starting points with no slope have no line, and say so" {
  start = at([(10, 20), (10, 20), (10, 30)])
  var state = App.new([challenge.Challenge { title: "Sheet", start }], seed: 1)
  screen = type_keys(edit state, "")
  expect glyph_at(screen, 10, 20) == '2' and glyph_at(screen, 10, 30) == '●'

  // That's for all of the points, the start and the blue ones.
  expect screen.count("slope undefined  r undefined") == 3
  expect not screen.char_list().any(glyph => glyph is '⠁'..='⣿')
}

test "the shared plot shows no start, and the help explains the faint line" {
  expect not screen_after("nn", week2()).contains("start")
  expect screen_after("?", week2()).contains("faint   the starting points' line")
}

test "one point topples a locked line, and the table holds them all" {
  var state = week2()
  opened = type_keys(edit state, "")
  expect opened.contains("all    n 5") and opened.contains("slope +0.500  r +1.000")
  expect opened.contains("✗ added = 1  0")
  toppled = type_keys(edit state, "2* ")
  expect toppled.contains("slope -0.514  r -0.583") and toppled.contains("Solved!")
  expect toppled.contains("─ start  n 5") and toppled.count("slope +0.500  r +1.000") == 2
  expect glyph_at(toppled, 0, 25) is '⠁'..='⣿' and glyph_at(toppled, 100, 75) is '⠁'..='⣿'
  _ = type_keys(edit state, "e")
  expect Fs.files["designs/1-topple-it-1.csv"] == line_csv + "1,100,orange\n"
  expect quits_after("q", state)
}

test "a key that finds only locked points changes nothing, and says so" {
  var state = week2()
  expect type_keys(edit state, each("x", "X", "d", "\r", "b", "g", "a"))
    .contains("points are locked")
  expect state.data() == locked(line_points) and state.held is none
  expect type_keys(edit state, "u").contains("nothing to undo")
}

test "a key that finds no point at all, or an unlocked one, doesn't speak of locks" {
  expect not screen_after(each(to_stray, " ") + each("x", "X", "d", "b"), week2())
    .contains("are locked")
  expect screen_after("2g", week2()).contains("There are no orange points")
}

test "erasing and picking up pass over locked points" {
  var state = week2()
  expect type_keys(edit state, " ").contains("✓ added = 1  1")
  _ = type_keys(edit state, "al\r")
  expect state.data() == locked(line_points) + at([(55, 50)])
  _ = type_keys(edit state, "hx")
  expect state.data() == locked(line_points)
  expect not type_keys(edit state, "uuu").contains("nothing to undo")
  expect type_keys(edit state, "u").contains("nothing to undo")
  expect state.data() == locked(line_points)
}

test "the status line says how many of the cell's points are locked" {
  expect screen_after("", week2()).contains("1 point in this cell, 1 locked")
  expect screen_after(" ", week2()).contains("2 points in this cell, 1 locked")
  expect screen_after(each("l ", "n"), week2()).lines()[22].ends_with("1 point in this cell")
}

test "a locked point has a mark that the help explains" {
  expect glyph_at(screen_after("", week2()), 30, 40) == '○'
    and glyph_at(screen_after("n", week2()), 30, 40) == '●'
  expect screen_after("?", week2()).contains("○ △ □ ◇ one locked point")
}
