// Playing on from a table that was opened. main.tests has the command line that opens one.
import system { FakeDisk }
import ./app { App }
import ./designs
import ./helpers { at, line_points, readme_week2, stray_points, week2 }
import ./lesson
import ./points { Point }
import ./tables
import ./typing { Choices, quits_after, screen_after, type_keys }

with Fs, Disk, FileInfo, FileControl = FakeDisk.new()

fn week2_opened(number: Size, rows: [Point]) -> App {
  var state = week2()
  state.open(number - 1, rows)
  state
}

test "an opened table is judged against the lesson's start, with nothing to undo or to lose" {
  var state = week2_opened(2, line_points)
  screen = type_keys(edit state, "")
  for text in ["2/4 Find the stray", "✓ added = 0  0", "✓ removed = 1  1", "Solved!"] {
    expect screen.contains(text)
  }

  expect screen.contains("─ start  n 6") and screen.contains("slope -0.357  r -0.434")
  expect type_keys(edit state, "u").contains("nothing to undo")
  expect state.data() == line_points and quits_after("q", state)
}

test "a student carries on from an opened table, and C brings back the lesson's start" {
  var state = week2_opened(2, line_points)
  _ = type_keys(edit state, "C")
  expect state.data() == line_points + stray_points
  expect type_keys(edit state, "u").contains("Solved!")
  screen = type_keys(edit state, "x")
  expect screen.contains("✗ removed = 1  2") and screen.contains("✗ blue removed = 0  1")
  expect not quits_after("q", state)
}

test "C is a step to undo if an opened table has the starting points in another order" {
  var state = readme_week2()
  state.open(1, stray_points + line_points)
  screen = screen_after("Cu", state)
  expect screen.lines()[22].starts_with("● blue  (50, 50)  brush 15")
  expect screen.contains("✓ added = 0  0") and screen.contains("✗ removed = 1  0")
  expect screen_after("Cuu", state).contains("nothing to undo") and quits_after("Cq", state)
  expect screen_after("nCu", readme_week2()).contains("nothing to undo")
}

test "a table that misses a goal opens with its cross, and isn't saved" {
  var state = week2_opened(2, line_points + at([(80, 65)]))
  screen = type_keys(edit state, "e")
  expect screen.contains("all    n 6") and screen.contains("slope +0.500  r +1.000")
  expect screen.contains("✗ added = 0  1") and screen.contains("Not saved")
  expect Fs.files.size == 0 and quits_after("q", state)
}

test "a table for a challenge with no table of its own opens on the shared plot" {
  var state = week2_opened(3, line_points)
  screen = type_keys(edit state, "")
  expect screen.contains("3/4 Anything") and screen.contains("Solved!")
  expect type_keys(edit state, "n").contains("Free play") and state.data() == line_points
  expect type_keys(edit state, "pp").contains("2/4 Find the stray")
  expect state.data() == line_points + stray_points and quits_after("q", state)
}

test "an opened table's locked points are locked again, and its rows keep their order" {
  var state = week2_opened(1, at([(1, 100)], :orange) + line_points.reversed())
  expect type_keys(edit state, "x").contains("points are locked")
  _ = type_keys(edit state, "Cue")
  expect Fs.files["designs/1-topple-it-1.csv"]
    == "x,y,group\n1,100,orange\n70,60,blue\n60,55,blue\n50,50,blue\n40,45,blue\n30,40,blue\n"
}

// Titles like these could be taken for another challenge's number, or for free play.
const loose_lesson = """
  title: 3
  locked: first
  start: second
  goal: removed <= 3

  title: Free play
  goal: n >= 1

  title: 1-a/2-b
  start: first
  locked: second
  locked: first
  goal: added >= 1
  """

test "whatever is saved opens on its own challenge, and meets it" (
  choices: Choices,
  first: List<Point>,
  second: List<Point>,
) {
  challenges =
    lesson.parse(loose_lesson, name => if name == "first" { first + line_points } else { second })

  alphabet = "hjkl12 cxXCuagrw\r".char_list()
  typed = choices.map(choice => "{alphabet[choice % alphabet.size]}").join("")
  var state = App.new(challenges, seed: 1)
  for index in 0..4 {
    _ = type_keys(edit state, "{typed}\x1b e")
    if state.challenge().is_met(state.data()) {
      (path, contents) =
        Fs.files.map((name, bytes) => (name, bytes)).last() else panic("it's saved")
      expect designs.challenge_named_by(path, state.challenges) == index
      var later = App.new(challenges, seed: 2)
      later.open(index, tables.parse(contents.utf8_lossy()))
      expect later.challenge().is_met(later.data()) and designs.to_table(later.data()) == contents
      expect later.data().count(p => p.is_locked) == later.challenge().start.count(p => p.is_locked)
    }

    _ = type_keys(edit state, "n")
  }
}
