// Scrolling a sidebar that is taller than the window.
import extra/term_ui as ui
import ./app { App }
import ./typing { Choices, built_in, render, screen_after }

test "the fullest sidebar fits on a standard screen" {
  expect screen_after("nc2c3c4cm").contains("at ★")
}

test "a sidebar that doesn't fit can be scrolled" {
  expect not screen_after("nc2c3c4c1", size: (80, 16)).contains("◆ pink")
  expect screen_after("nc2c3c4c1\x1b[6~", size: (80, 16)).contains("◆ pink")
}

const page_down = "\x1b[6~"

// Types into a session that stays open, and so keeps its scrolling. Returns the sidebar's first
// row.
fn sidebar_top(edit session: ui.Session, edit state: App, typed: Str) -> Text {
  session.send_keys(typed, uses_alt: false)

  // In 16 rows, the plot and the gap after it take 30 columns.
  render(edit session, edit state).lines()[0].char_list()[30..].map(char => "{char}").join("")
}

test "n and p show the new title in a sidebar that was scrolled" {
  var state = built_in(), session = ui.Session.new((80, 16))
  expect sidebar_top(edit session, edit state, "c2c3c4c").starts_with("1/9 Uphill")
  expect not sidebar_top(edit session, edit state, page_down).contains("Uphill")
  expect not sidebar_top(edit session, edit state, " ").contains("Uphill")
  expect sidebar_top(edit session, edit state, "n").starts_with("2/9 One bad apple")
  expect not sidebar_top(edit session, edit state, page_down).contains("One bad apple")
  expect sidebar_top(edit session, edit state, "p").starts_with("1/9 Uphill")
}

test "a challenge that's changed while the window is too small starts at its top too" {
  var state = built_in(), session = ui.Session.new((80, 16))
  expect not sidebar_top(edit session, edit state, "c2c3c4c{page_down}").contains("Uphill")
  session.resize((40, 3))
  session.send_keys("n")
  expect render(edit session, edit state).contains("Make the window larger")
  session.resize((80, 16))
  expect sidebar_top(edit session, edit state, "").starts_with("2/9 One bad apple")
}

// Keys that come in a burst are handled with no frame between them.
test "the title is out of sight only if the sidebar was scrolled since n or p" (
  bursts: List<Choices>,
) {
  var state = built_in(), session = ui.Session.new((80, 16))
  var number = 1, is_scrolled = false

  // With these, even free play's sidebar is too tall for the window.
  _ = sidebar_top(edit session, edit state, "c2c3c4cm")
  for burst in bursts.first_items(6) {
    var typed = ""
    for choice in burst.first_items(4) {
      key = [page_down, "n", "p", " ", "glr\r", "?n"][choice % 6]
      typed.add(key)
      if key == page_down { is_scrolled = true }
      if key == "n" { (number, is_scrolled) = (number % 9 + 1, false) }
      if key == "p" { (number, is_scrolled) = ((number + 7) % 9 + 1, false) }
    }

    expect sidebar_top(edit session, edit state, typed).starts_with("{number}/9 ") != is_scrolled
  }
}
