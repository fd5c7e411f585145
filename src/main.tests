// These tests run the real main on a fake terminal. Time is simulated, so waiting takes no time.
import sockets { FakeSignals }
import system { FakeDisk, FakeEnv, FakeLog, FakeStdin, FakeStdout }
import unix { FakeTerminal }

with Env = FakeEnv.new(),
  Fs, Disk, FileInfo, FileControl = FakeDisk.new(),
  Log = FakeLog.new(),
  Signals = FakeSignals.new(),
  Stdin = FakeStdin { input: [], stays_open: true },
  Stdout, Console = FakeStdout.new(),
  Terminal = FakeTerminal.new()

test "q quits, and the terminal is put back" {
  // If the q were lost, the program would rightly keep running.
  run_as_written()
  Stdin.after(1s, " ")
  Stdin.after(2s, "qy")
  expect main() == 0 and Terminal.mode is :normal
  expect Stdout.out.contains("1 point in this cell")
}

test "Ctrl-C isn't a success" {
  run_as_written()
  Stdin.after(1s, "\x03")
  expect main() == 130
}

test "a dialog doesn't swallow Ctrl-C" {
  run_as_written()
  Stdin.after(1s, each("?\x03", " q\x03"))
  expect main() == 130
}

test "the terminal is put back after SIGTERM" {
  run_as_written()  // If the signal were lost, the program would rightly keep running.
  Signals.after(1s, :term)
  _ = main()
  expect Terminal.mode is :normal and Signals.exit_signal == :term
}

test "it says so if there's no terminal" {
  Terminal.attached = false
  expect main() == 1 and Log.lines.any(line => line.contains("can't use the terminal"))
}

test "a teacher's challenges replace the built-in ones" {
  run_as_written()
  Env.arguments = ["--challenges", "week1.txt"]
  Fs.files["week1.txt"] = copy "title: Two points\ngoal: n = 2".bytes
  Stdin.after(1s, "q")
  expect main() == 0 and Stdout.out.contains("Two points") and Stdout.out.contains("1/2")
}

test "challenges that can't be read stop the program before it draws" {
  Env.arguments = ["--challenges", "week1.txt"]
  expect main() == 2 and Log.lines.any(line => line.contains("can't read the challenges"))
  Fs.files["week1.txt"] = copy "title: Two points\ngoal: n is 2".bytes
  expect main() == 2 and Log.lines.any(line => line.contains("line 2 of the challenges"))
  expect Stdout.out.is_empty()
}

test "designs go in the folder that's asked for" {
  run_as_written()
  Env.arguments = ["--out", "class/ann"]
  Stdin.after(1s, "p eq")
  expect main() == 0 and Fs.files["class/ann/free-play-1.csv"] == "x,y,group\n50,50,blue\n"
}

test "Esc and a quick second key are two keys" {
  run_as_written()
  Stdin.after(1s, "p dk\x1beq")
  expect main() == 0 and Fs.files["designs/free-play-1.csv"] == "x,y,group\n50,50,blue\n"
}

test "an unknown option stops the program before it draws" {
  Env.arguments = ["--colour"]
  expect main() == 2 and Stdout.out.is_empty()
}
