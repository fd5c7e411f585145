import csv
import sim
import system { FakeDisk }
import tasks
import ./challenge { Goal, free_play }
import ./helpers { at }

with Fs, Disk, FileInfo, FileControl = FakeDisk.new()

const rising = Challenge {
  title: "Rising",
  goals: [Goal { scope: :overall, measure: :slope, condition: :compared(:more, 0) }],
}

const design = at([(1, 2), (1, 2)]) + at([(100, 30)], :pink)
const design_table = "x,y,group\n1,2,blue\n1,2,blue\n100,30,pink\n"

test "a table has a row for each point" (data: List<Point>) {
  rows = csv.rows(to_table(data), ',')
  expect rows.size == data.size + 1 and rows[0] == ["x", "y", "group"]
  for index, point in data {
    expect rows[index + 1] == ["{point.x}", "{point.y}", "{point.group.name}"]
  }
}

test "any title makes a plain file name" {
  expect file_stem("Simpson's paradox") == "simpsons-paradox"
  expect file_stem("../Größe / 2") == "größe-2"
  expect file_stem("?!") == "design"
  expect file_stem("é".repeat(999)).size == max_stem_bytes
}

fn lesson_of(count: Size) -> List<Challenge> { List.filled(count, rising) + [free_play] }

test "digits and a hyphen at the start of a table's own name give its challenge" {
  name = each("2-find-the-stray-1.csv", "2-free-play-1.csv", "2-3-x.csv", "002-ann.csv", "2-")
  folder = each("", "./", "/", "class/3-ann/", "3-ann/")
  expect challenge_named_by("{folder}{name}", lesson_of(3)) == 1
  expect challenge_named_by("1-a.csv", lesson_of(3)) == 0
    and challenge_named_by("3-a.csv", lesson_of(3)) == 2
  expect challenge_named_by("12-a.csv", lesson_of(30)) == 11
}

test "any other name is free play's" {
  name = each("free-play-1.csv", "3d.csv", "3d-1.csv", "2", "2.csv", "-2-a", "+2-a", " 2-a", "٢-a")
  expect challenge_named_by(each("", "3-ann/") + name, lesson_of(3)) == 3
}

test "a number that no challenge has is refused, and so is free play's" {
  number = each("0", "00", "4", "5", "18446744073709551618")
  expect challenge_named_by("{number}-mine.csv", lesson_of(3)) is none
}

test "a design that misses the challenge isn't saved" {
  expect save("designs", 3, rising, at([(1, 2)])) fails NotMet {}
  expect Fs.files.size == 0
}

test "an earlier design is never replaced" {
  expect save("designs", 3, rising, design) == "3-rising-1.csv"
  expect save("designs", 3, rising, at([(0, 0), (1, 1)])) == "3-rising-2.csv"
  expect Fs.files["designs/3-rising-1.csv"] == design_table
}

// A simulated disk may fail, and then nothing is reported as saved.
fn try_save(data: [Point]) -> Text? {
  some(save("designs", 3, rising, data)) catch _ { none }
}

test "students who save to one folder at the same time each get a file" {
  heights: List<points.Coordinate> = [1, 2, 3]
  simulate(() => {
    names = tasks.map(heights, y => try_save(at([(0, 0), (1, y)])))
    for index, name in names {
      if name is some(saved) {
        expect Fs.files["designs/{saved}"] == "x,y,group\n0,0,blue\n1,{heights[index]},blue\n"
      }
    }
  })
}

// Saves while classmates' saves of the first few names are stuck. Returns how long that took too.
fn save_beside_stalled(stalled: Size) -> (Text?, Duration) {
  io.make_folders("designs")
  (_, outcome) = tasks.all(
    () => tasks.map_index(stalled, index => {
      io.save_with("designs/3-rising-{index + 1}.csv", _ => { _ = tasks.sleep(1m) })
    }),
    () => {
      _ = tasks.sleep(1s)
      start = Clock.monotonic()
      (try_save(design), Clock.monotonic() - start)
    },
  )

  outcome
}

test "a classmate's stalled save doesn't hold mine up" {
  run_as_written()  // With a disk fault too, the save could rightly fail or be slow.
  (name, time) = save_beside_stalled(1)
  expect time < 5s and name == "3-rising-2.csv"
  expect Fs.files["designs/3-rising-2.csv"] == design_table
}

test "however many saves are stalled, mine gets its answer within seconds" {
  run_as_written()  // With a disk fault too, the save could rightly be slow.
  (name, time) = save_beside_stalled(each(0..10))
  expect time < 5s
  expect Fs.files.count((_, contents) => contents == design_table)
    == if name is none { 0 } else { 1 }
}

test "after crashes and a power cut, each table is whole, and one that was reported is there" {
  reported = simulate(() => sim.with_crashes(() => try_save(design)))
  Disk.restart(Sim.below(9))
  if reported is some(name) { expect Fs.files.has("designs/{name}") }
  for name, contents in Fs.files {
    if name.ends_with(".csv") { expect contents == design_table }
  }
}
