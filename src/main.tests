// These tests run the real main on a fake terminal. Time is simulated, so waiting takes no time.
import sockets { FakeSignals }
import system { FakeDisk, FakeEnv, FakeLog, FakeStdin, FakeStdout }
import unix { FakeTerminal }
import extra/tui
import ./helpers { line_csv, week2_text }

with Env = FakeEnv.new(),
  Fs, Disk, FileInfo, FileControl = FakeDisk.new(),
  Log = FakeLog.new(),
  Signals = FakeSignals.new(),
  Stdin = FakeStdin { input: [], stays_open: true },
  Stdout, Console = FakeStdout.new(),
  Terminal = FakeTerminal.new()

fn write(path: Str, contents: [u8]) { Fs.files[path] = copy contents }

fn give_file(option: Str, path: Str, contents: [u8]) {
  run_as_written()  // With a disk fault, it could rightly stop for another reason.
  write(path, contents)
  Env.arguments += [option, path]
}

fn give_lesson(contents: [u8], path: Str = "lessons/lesson.txt") {
  give_file("--challenges", path, contents)
}

fn give_table(path: Str, contents: Str) { give_file("--open", path, contents) }

fn give_week2() {
  give_lesson(week2_text, path: "week2/lesson.txt")
  write("week2/line.csv", line_csv)
  write("week2/stray.csv", "x,y,group\n90,10,orange\n")
}

fn open_in_week2(path: Str, contents: Str = line_csv) {
  give_week2()
  give_table(path, contents)
}

fn stops_with(message: Str) -> Bool {
  main() == 2 and Log.lines.any(line => line.contains(message)) and Stdout.out.is_empty()
}

// Returns what was on the screen just before the terminal was put back.
fn last_frame() -> tui.Frame {
  var pane = tui.Pane.new(80, 24, 0)
  _ = pane.push(Stdout.out.cut_bytes("\x1b[?1049l").0)
  pane.frame(0)
}

fn last_screen() -> Text { last_frame().text() }

// The terminal and the command line

test "q quits, and the terminal is put back" {
  // If the q were lost, the program would rightly keep running.
  run_as_written()
  Stdin.after(1s, " ")
  Stdin.after(2s, "qy")
  expect main() == 0 and Terminal.mode is :normal
  expect Stdout.out.contains("1 point in this cell")
}

test "Ctrl-C isn't a success" {
  run_as_written()
  Stdin.after(1s, "\x03")
  expect main() == 130
}

test "a dialog doesn't swallow Ctrl-C" {
  run_as_written()
  Stdin.after(1s, each("?\x03", " q\x03"))
  expect main() == 130
}

test "the terminal is put back after SIGTERM" {
  run_as_written()  // If the signal were lost, the program would rightly keep running.
  Signals.after(1s, :term)
  _ = main()
  expect Terminal.mode is :normal and Signals.exit_signal == :term
}

test "it says so if there's no terminal" {
  Terminal.attached = false
  expect main() == 1 and Log.lines.any(line => line.contains("can't use the terminal"))
}

test "designs go in the folder that's asked for" {
  run_as_written()
  Env.arguments = ["--out", "class/ann"]
  Stdin.after(1s, "p eq")
  expect main() == 0 and Fs.files["class/ann/free-play-1.csv"] == "x,y,group\n50,50,blue\n"
}

test "each e saves a new table, even of the same points" {
  run_as_written()
  Stdin.after(1s, "p eeq")
  expect main() == 0
  for number in [1, 2] {
    expect Fs.files["designs/free-play-{number}.csv"] == "x,y,group\n50,50,blue\n"
  }
}

test "Esc and a quick second key are two keys" {
  run_as_written()
  Stdin.after(1s, "p dk\x1beq")
  expect main() == 0 and Fs.files["designs/free-play-1.csv"] == "x,y,group\n50,50,blue\n"
}

test "an unknown option stops the program before it draws" {
  Env.arguments = ["--colour"]
  expect main() == 2 and Stdout.out.is_empty()
}

test "the shading doesn't hide a point in any corner, with 16 colors or 256" {
  Env.vars["TERM"] = each("xterm", "screen", "linux", "xterm-256color")
  (group, mark) = each(("pink", "◆"), ("blue", "●"), ("orange", "▲"), ("green", "■"))
  give_table(
    "corners.csv",
    "x,y,group\n0,0,{group}\n100,100,{group}\n0,100,{group}\n100,0,{group}\n",
  )
  Stdin.after(1s, "m")
  Stdin.after(2s, "q")
  expect main() == 0 and last_screen().contains("raises")

  // The sidebar has the group's mark too, but no background.
  shown = last_frame()
    .runs()
    .flat_map(row => row.filter(run => run.text == mark and run.style.background is not :usual))
  expect shown.size == 4 and shown.all(run => run.style.color != run.style.background)
}

// Reading a lesson

test "a teacher's challenges replace the built-in ones" {
  give_lesson("title: Two points\ngoal: n = 2", path: "week1.txt")
  Stdin.after(1s, "q")
  expect main() == 0 and Stdout.out.contains("Two points") and Stdout.out.contains("1/2")
}

test "challenges that can't be read stop the program before it draws" {
  Env.arguments = ["--challenges", "week1.txt"]
  expect stops_with("can't read the challenges")
  write("week1.txt", "title: Two points\ngoal: n is 2")
  expect stops_with("line 2 of the challenges")
}

test "each removed, or added with no table, stops the program with the goal's line" {
  (goal, mistaken, message) = each(
    ("blue removed = 0", "each removed = 0", "line 11 of the challenges"),
    ("n >= 1", "added = 1", "line 15 of the challenges"),
  )

  give_week2()
  write("week2/lesson.txt", week2_text.replace(goal, mistaken))
  expect stops_with(message)
}

fn lesson_with(apostrophe: [u8]) -> List<u8> {
  concat([
    "title: One\ngoal: n > 1\n\ntitle: Two\nbrief: Don",
    apostrophe,
    "t stop.\ngoal: n > 2\n",
  ])
}

test "a lesson that isn't UTF-8 stops the program with the line, and what to do" {
  give_lesson(lesson_with([0x92]))
  expect stops_with("line 5 of the challenges") and stops_with("must be saved as UTF-8")
}

test "a lesson that's UTF-8 shows its curly apostrophe" {
  give_lesson(lesson_with("’"))
  Stdin.after(1s, "n")
  Stdin.after(2s, "q")
  expect main() == 0 and last_screen().contains("Don’t stop.")
}

// A sequence that's cut short, too long for its character, a surrogate, or never UTF-8 at all.
const not_utf8: List<List<u8>> = [[0xe2, 0x80], [0xc0, 0xaf], [0xed, 0xa0, 0x80], [0x92], [0xff]]

test "whatever a lesson's lines are, the first that isn't UTF-8 is the one reported" (
  before: List<Text>,
  start: Text,
  rest: List<u8>,
  kind: u8,
) {
  (ending, comment) = each(("\n", ""), ("\r\n", "# "))
  good = before.map(line => line + ending).join("") + comment + start
  give_lesson(concat([good, not_utf8[kind % not_utf8.size], ending, rest]))
  expect stops_with("line {good.count("\n") + 1} of the challenges: this line isn't UTF-8")
}

// Reading a lesson's tables

test "a bad row stops the program with its table and its line" {
  give_week2()
  row = each("12.5,40,blue", "101,40,blue", "10,40,red", "10,40")
  write("week2/line.csv", line_csv.replace("40,45,blue", row))
  expect stops_with("line 3 of line.csv")
}

test "a row that isn't UTF-8 is reported with its line too" {
  give_week2()
  write("week2/line.csv", concat([line_csv, "10,", [0xa0], "40,blue\n"]))
  expect stops_with("line 7 of line.csv")
}

test "a table that's missing or has no points stops the program with its name" {
  give_week2()
  write("week2/stray.csv", "x,y,group\n")
  expect stops_with("the table stray.csv has no points")
  _ = Fs.files.swap_remove("week2/stray.csv")

  // The working folder isn't where tables are looked for.
  write("stray.csv", line_csv)
  expect stops_with("can't read the table stray.csv")
}

test "a table is found from the folder of the file that names it" {
  name =
    each("./data/my class.csv", "../lessons/data/my class.csv", "/here/lessons/data/my class.csv")
  give_lesson("title: T\nstart: {name}\ngoal: n > 0")
  write("lessons/data/my class.csv", line_csv)
  Stdin.after(1s, "eq")
  expect main() == 0 and Fs.files["designs/1-t-1.csv"] == line_csv
}

test "a spreadsheet's table opens, and is saved in the program's own form" {
  give_lesson("title: Sheet\nstart: sheet.csv\ngoal: added = 0")
  write("lessons/sheet.csv", "\u{feff}x,y\r\n10, 20\r\n10,20\r\n\r\n10,30\r\n")
  Stdin.after(1s, "eq")
  expect main() == 0
  expect Fs.files["designs/1-sheet-1.csv"] == "x,y,group\n10,20,blue\n10,20,blue\n10,30,blue\n"
}

// Opening a table

test "a saved table opens on its challenge, and e saves a new one beside it" {
  open_in_week2("designs/2-find-the-stray-1.csv")
  Stdin.after(1s, "eq")
  expect main() == 0 and last_screen().contains("2/4 Find the stray")
  expect last_screen().contains("Solved!")
  expect Fs.files["designs/2-find-the-stray-1.csv"] == line_csv
  expect Fs.files["designs/2-find-the-stray-2.csv"] == line_csv
}

test "a changed table is saved under the usual name, and the opened one is left as it was" {
  open_in_week2("class/3-ann.csv")
  Env.arguments += ["--out", "class"]
  Stdin.after(1s, " eq")
  expect main() == 0 and Fs.files["class/3-ann.csv"] == line_csv
  expect Fs.files["class/3-anything-1.csv"] == line_csv + "50,50,blue\n"
}

test "a table that misses a goal opens, and e saves nothing" {
  open_in_week2("2-ann.csv", line_csv + "80,65,blue\n")
  Stdin.after(1s, "eq")
  expect main() == 0 and last_screen().contains("2/4 Find the stray")
  expect last_screen().contains("✗ added = 0  1") and Fs.files.size == 4
}

const sheet_csv = "\u{feff}x,y\r\n10, 20\r\n10,20\r\n10,30\r\n"

test "with no other option, a spreadsheet's table with no number opens in free play" {
  path = each("class/3-ann/sheet.csv", "3d.csv")
  give_table(path, sheet_csv)
  Stdin.after(1s, "eq")
  expect main() == 0 and last_screen().contains("9/9 Free play")
  expect last_screen().contains("all    n 3") and last_screen().contains("slope undefined")
  expect Fs.files["designs/free-play-1.csv"] == "x,y,group\n10,20,blue\n10,20,blue\n10,30,blue\n"
  expect Fs.files[path] == sheet_csv
}

test "with no other option, a table's number is a built-in challenge's" {
  give_table("4-mine.csv", sheet_csv)
  Stdin.after(1s, "q")
  expect main() == 0 and last_screen().contains("4/9 Simpson's paradox")
  expect last_screen().contains("all    n 3") and not last_screen().contains("Solved!")
}

test "a table whose name is a date opens by the date's first number" {
  give_table("01-08-2027.csv", line_csv)
  Stdin.after(1s, "q")
  expect main() == 0
  for text in ["1/9 Uphill", "✗ n >= 15  5", "✗ slope >= 2  0.500", "✓ r >= 0.7  1.000"] {
    expect last_screen().contains(text)
  }
}

test "a table whose name begins with a year has no challenge" {
  give_table("2027-01-08.csv", line_csv)
  expect stops_with("no such challenge")
}

test "a number that no challenge has stops the program with the table's name" {
  name = each("0-mine.csv", "4-mine.csv")
  open_in_week2(name)
  expect stops_with("the table {name} starts with a number, but there's no such challenge")
}

test "a table that can't be opened stops the program with its name, and any bad line" {
  (contents, message) = each(
    ("x,y,group\n", "the table 2-ann.csv has no points"),
    (line_csv.replace("40,45", "101,40"), "line 3 of 2-ann.csv"),
  )

  open_in_week2("2-ann.csv", contents)
  expect stops_with(message)
}

test "a heading in capitals, semicolons and bare carriage returns are refused at line 1" {
  give_table("sheet.csv", each("X,Y\n1,2\n", "x;y\n1;2\n", "x,y\r1,2\r"))
  expect stops_with("line 1 of sheet.csv")
}

test "an empty plot meets slope undefined, and its table is saved but doesn't open" {
  give_lesson("title: Flat out\ngoal: slope undefined")
  Stdin.after(1s, "eq")
  expect main() == 0 and last_screen().contains("Solved!")
  expect Fs.files["designs/1-flat-out-1.csv"] == "x,y,group\n"

  Stdout.out.clear()
  Env.arguments += ["--open", "designs/1-flat-out-1.csv"]
  expect stops_with("has no points")
}

test "a table to open is looked for in the working folder, and not in the lesson's" {
  give_week2()
  Env.arguments += ["--open", "line.csv"]
  expect stops_with("can't read the table line.csv")
}

test "a table that lacks a locked point stops the program, and the point is named" {
  open_in_week2("1-ann.csv", line_csv.replace("40,45", "40,46"))
  expect stops_with("the table 1-ann.csv lacks its challenge's locked point 40,45,blue")
}

// Quotes in a table

test "a table with quotes opens wherever one is read, and is saved without them" {
  (contents, rows) = each(
    (`"x","y","group"` + "\n" + `10,20,"blue"` + "\n" + `"30","40","orange"`, "30,40,orange\n"),
    (`"x","y"` + "\n10,20\n", ""),
  )

  key = each("start", "locked", "")
  give_lesson("title: T\ngoal: n > 0\n" + if key == "" { "" } else { "{key}: 1-r.csv" })
  write("lessons/1-r.csv", contents)
  if key == "" { Env.arguments += ["--open", "lessons/1-r.csv"] }
  Stdin.after(1s, "eq")
  expect main() == 0 and Fs.files["designs/1-t-1.csv"] == "x,y,group\n10,20,blue\n{rows}"
}

test "any other quote stops the program with the table's name and the line" {
  row = each(
    `"12.0",5,blue`,
    `"10,20,blue`,
    `"10,20",blue`,
    `1"0,20,blue`,
    `""10"",20,blue`,
    `10,20,""`,
  )

  open_in_week2("r.csv", "x,y,group\n{row}\n")
  expect stops_with("line 2 of r.csv")
}

test "a quoted heading with another column is refused at its line" {
  open_in_week2("r.csv", `"","x","y"` + "\n1,10,20\n")
  expect stops_with("line 1 of r.csv")
}
