// What the whole screen shows. Each view_*.tests file types into it too, for one subject.
import system { FakeDisk }
import ./typing { Choices, built_in, free_play, glyph_at, render, screen_after, type_keys }

with Fs, Disk, FileInfo, FileControl = FakeDisk.new()

// The layout

const whole_screen: [u8] = embed "screen.txt"

// This is what checks the axes, the brush's outline and the layout.
test "a whole screen" {
  screen = screen_after("hhhhhhjjjj llk llkk 2llllllkkkk  lljjjj hhhhjjjjjj")
  expect screen.lines() == whole_screen.utf8_lossy().lines()
}

test "a narrow window shrinks the plot, and not the sidebar" {
  expect screen_after("", size: (70, 40)).lines()[0].ends_with("· 1/9 Uphill  n next")
  expect screen_after("", size: (70, 40)).lines()[16] == "   └0──────25─────50──────75────100"
}

test "a small plot has fewer labels" {
  expect screen_after("", size: (50, 24)).lines()[6].starts_with("   └0───50──100")
}

test "a screen of any size can be drawn" (columns: u8, rows: u8) {
  _ = screen_after(" lk ", size: (Int(columns), Int(rows)))
}

test "the smallest and largest plots can be drawn with everything on" {
  (last_key, text) = each(("", "HOLDING 15"), ("?", "Draw Your Own"), ("q", "Quit without"))
  expect screen_after("c2llcmg{last_key}", size: (300, each(5, 6, 7, 120))).contains(text)
  expect not screen_after("c2llcmg{last_key}", size: (300, 4)).contains("HOLDING")
}

test "a tiny window says what to do" { expect screen_after("", size: (40, 4)).contains("larger") }

// Points

test "each group has its own mark" {
  screen = screen_after(" 2ll 3kkkk 4hhhh ")
  expect glyph_at(screen, 50, 50) == '●' and glyph_at(screen, 60, 50) == '▲'
  expect glyph_at(screen, 60, 70) == '■' and glyph_at(screen, 40, 70) == '◆'
}

test "points that share a cell are counted" {
  expect glyph_at(screen_after("  K2 "), 50, 50) == '3'
  crowded = screen_after(" ".repeat(12))
  expect glyph_at(crowded, 50, 50) == '#' and crowded.contains("12 points in this cell")
}

// Adds up what the plot shows, or returns none if a cell has too many points for a digit.
fn points_shown(screen: Str) -> Int? {
  var total = 0
  for line in screen.lines()[..21] {
    for glyph in line.pad_end(80).char_list()[4..45] {
      if glyph == '#' { return none }
      total += if glyph is '●' | '▲' | '■' | '◆' { 1 } else { Int(glyph.to_digit(10) else 0) }
    }
  }

  total
}

test "thousands of points are all drawn and counted" {
  var state = free_play()
  for y in 0..=100 by 5 {
    for column in 0..=40 {
      state.move(column * 5 / 2 - state.cursor.x, y - state.cursor.y)
      for _ in 0..3 { state.place() }
    }
  }

  expect points_shown(type_keys(edit state, "")) == 3 * 21 * 41
  for _ in 0..1000 { state.place() }
  screen = type_keys(edit state, "")
  expect screen.contains("1,003 points in this cell")
    and screen.count("n 3583  mean 63.8, 64.0") == 2
}

test "whatever is typed, every point shows, and all of it can be undone" (choices: Choices) {
  alphabet = "hjklHJKL1234 scv[]xXCuUdbgarRwWtTm*np\r".char_list()
  typed = choices.map(choice => "{alphabet[choice % alphabet.size]}").join("")
  var state = built_in()
  shown = points_shown(type_keys(edit state, typed))
  expect shown is none or shown == state.data().size
  _ = type_keys(edit state, "u".repeat(choices.size))
  expect state.data().is_empty()
}

// Lines, means and shading

test "one stray point turns the overall trend, and leaves its neighbors' alone" {
  rising = "hj lk lk "
  expect screen_after(rising).contains("all    n 3  mean 50.0, 50.0")
  expect screen_after(rising).count("slope +1.000  r +1.000") == 2
  spoiled = screen_after(rising + "2" + "lj".repeat(11) + " ")
  expect spoiled.contains("slope -0.948  r -0.948") and spoiled.count("slope +1.000") == 1
}

test "what's undefined is shown as undefined, and has no line" {
  expect screen_after("").contains("n 0  mean undefined")
  screen = screen_after(each("", " ", "   ", " kk kk "))
  expect screen.contains("slope undefined  r undefined")
  expect not screen.char_list().any(glyph => glyph is '⠁'..='⣿')
}

test "a row of points has a flat line across the plot, and its mean is marked" {
  screen = screen_after(" llll ")
  expect screen.contains("slope 0.000  r undefined")
  expect glyph_at(screen, 0, 50) == '⠒' and glyph_at(screen, 100, 50) == '⠒'
  expect glyph_at(screen, 60, 50) == '✚'
}

test "a mean that's under a point still shows on the axes" {
  lines = screen_after("hhkk ").lines()
  expect lines[8].starts_with("   ╋") and lines[21].contains("25─────╋──50")
}

test "a steep line has no gaps" {
  screen = screen_after("j".repeat(10) + " L" + "k".repeat(20) + " ")
  for y in 0..=100 by 5 { expect glyph_at(screen, 50, y) is '⠁'..='⣿' | '●' | '✚' }
}

test "the shading stars the strongest spot, and a point there does what was promised" {
  shaded = screen_after("h ll m")
  expect glyph_at(shaded, 40, 0) == '★' and glyph_at(shaded, 60, 100) == '█'
  expect shaded.contains("at ★ (41, 0), +2.885")
  expect screen_after("h ll * ").contains("slope +2.885")
}

test "m goes from the overall line to the group's, and then off" {
  expect screen_after("c2m").contains("lowers  overall slope")
  expect screen_after("c2mm").contains("No shading: the orange slope")
  expect screen_after("c2mmm") == screen_after("c2")
}

// The status line and its notices

test "the status line counts only the cursor's cell" {
  scene = "   kk 2llll  "
  expect screen_after(scene).contains("(70, 60)  brush 15, rising cloud  2 points in this cell")
  expect screen_after("{scene}hhhh").contains("1 point in this cell")
  expect not screen_after("{scene}jj").contains("in this cell")
}

test "a notice says why a key did nothing, and lasts until the next key" {
  (typed, notice) = each(
    ("u", "nothing to undo"),
    (" U", "nothing to redo"),
    (" C", "Press u to undo"),
    ("a", "no points yet"),
    ("h".repeat(10) + " l aw" + "w".repeat(5), "off the plot"),
    (" a" + "w".repeat(201), "as much as one hold can stretch"),
  )

  expect screen_after(typed).contains(notice)
  expect not screen_after("{typed}k").contains(notice)
}

test "a key that works leaves no notice" {
  expect screen_after(each(" u", " uU")).contains("brush 15")
  expect screen_after(" l aw").contains("HOLDING 2")
}

// With fewer than 42 columns there's no plot.
type WindowWidth = Int where 42 <= it <= 120

type NameLength = Int where 1 <= it <= 120

test "all of the status can be read" (columns: WindowWidth, length: NameLength) {
  folder = "f".repeat(length)
  (typed, status) = each(
    (" ".repeat(12), "● blue  (50, 50)  brush 15, rising cloud  12 points in this cell"),
    ("2g", "There are no orange points. Choose a group with 1 to 4."),
    (" e", "Saved free-play-1.csv in ./{folder}"),
    (" e", "Not saved: \"./{folder}/free-play-1.csv\": the disk is full"),
  )

  if status.ends_with("full") { Fs.free_bytes = 0 }
  screen = screen_after(typed, free_play(), size: (columns, each(10, 24)), folder: "./{folder}")

  // A row may break anywhere.
  expect screen.words().list().join("").contains(status.words().list().join(""))
}

// Dialogs

test "the help fits on a standard screen, and the key that closes it does nothing else" {
  expect screen_after("?").contains("Draw Your Own Data") and screen_after("?").contains("any key")
  expect screen_after("?c") == screen_after("")
}

test "Shift and an arrow closes the help" { expect screen_after("?\x1b[1;2A") == screen_after("") }

test "any key closes a dialog and does nothing else, with or without Shift" (key: tui.Key) {
  opener = each("?", "q")
  if key is :page_up | :page_down or (opener == "q" and key is :char('y')) { return }

  var state = built_in(), session = ui.Session.new((80, 24))
  session.send_keys("c{opener}")
  session.send_event(:key(key, each(:plain, :shift)))
  expect render(edit session, edit state) == screen_after("c") and not session.has_quit()
}
