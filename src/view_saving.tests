// What e saves, under which name, and what it says.
import system { FakeDisk }
import ./app { App }
import ./challenge
import ./helpers { challenges_in }
import ./typing { free_play, screen_after, type_keys }

with Fs, Disk, FileInfo, FileControl = FakeDisk.new()

test "e judges and saves the points on the screen, even those in hand" {
  row = "pp     l     "
  expect screen_after("{row}dke").contains("Not saved: the challenge isn't met")
  expect screen_after("{row}dle").contains("Saved 8-no-answer-1.csv in designs")
  expect Fs.files["designs/8-no-answer-1.csv"].ends_with("55,50,blue\n60,50,blue\n")
}

test "a key that closes a dialog doesn't save" {
  _ = screen_after(each("pc?e", "pcqe"))
  expect Fs.files.size == 0
}

test "tables for r > 0 and r < 0 have their challenges' numbers" {
  Fs.files["designs/r-0-1.csv"] = copy "an old table".bytes
  text = "title: r > 0\ngoal: r > 0\ntitle: r < 0\ngoal: r < 0"
  var state = App.new(challenges_in(text), seed: 1)
  expect type_keys(edit state, " lk e").contains("Saved 1-r-0-1.csv in")
  expect type_keys(edit state, "lk e").contains("Saved 1-r-0-2.csv in")
  expect type_keys(edit state, "Cnhhjj lj e").contains("Saved 2-r-0-1.csv in")
  expect type_keys(edit state, "ne").contains("Saved free-play-1.csv in")
  expect Fs.files["designs/1-r-0-1.csv"] == "x,y,group\n50,50,blue\n55,55,blue\n"
  expect Fs.files["designs/2-r-0-1.csv"] == "x,y,group\n50,50,blue\n55,45,blue\n"
  expect Fs.files.size == 5 and Fs.files["designs/r-0-1.csv"] == "an old table"
}

test "in a long lesson, a design is judged by the challenge that it's numbered as" {
  text = List.filled_by(30, at => "title: Week {at + 1}\ngoal: n = {at + 1}\n").join("")
  var state = App.new(challenges_in(text), seed: 1)
  for number in 1..=30 {
    screen = type_keys(edit state, " e")
    expect screen.contains("{number}/31 Week {number} ")
    expect screen.contains("Saved {number}-week-{number}-1.csv")
    _ = type_keys(edit state, "n")
  }
}

test "whatever the titles are, a table's name says which challenge it met" (drawn: List<Text>) {
  long = "a".repeat(100)
  titles = drawn + drawn + ["Free play", "1 Free play", "?", "!", "{long}b", "{long}c"]
  goals = challenges_in("title: T\ngoal: n > 0")[0].goals
  var state = App.new(titles.map(title => challenge.Challenge { title, goals }), seed: 1)

  // Each challenge's table has as many points as its number, and free play comes last.
  _ = type_keys(edit state, " en".repeat(titles.size + 1))
  expect Fs.files.size == titles.size + 1
  for name, contents in Fs.files {
    number = contents.count(byte => byte == '\n') - 1
    if number > titles.size {
      expect name == "designs/free-play-1.csv"
    } else {
      expect name.starts_with("designs/{number}-") and name.ends_with("-1.csv")
    }
  }
}

test "a full disk is reported, and the design stays on the screen" {
  Fs.free_bytes = 0
  screen = screen_after("pce")
  expect screen.contains("Not saved") and screen.contains("n 15")
}

test "a long folder name doesn't hide why a design wasn't saved" {
  Fs.free_bytes = 0
  folder: Path = "statistics-101/spring/period-3/week-1/annabel"
  expect screen_after("ce", free_play(), folder: folder).contains("full")
}
