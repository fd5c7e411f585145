// Helpers that type into the view and read its screen. A Session runs it with no terminal.
import extra/term_ui as ui
import ./app { App }
import ./lesson
import ./points { Point }
import ./view

pub fn built_in() -> App { App.new(lesson.built_in(), seed: 1) }
pub fn free_play() -> App { App.new([], seed: 1) }

// Handles what's been sent to the session, and returns its screen.
pub fn render(edit session: ui.Session, edit state: App, folder: Path = "designs") -> Text {
  session
    .render((edit provider) => with ui.View = edit provider { view.show(edit state, folder) })
    .text()
}

pub fn type_keys(
  edit state: App,
  typed: Str,
  size: (Int, Int) = (80, 24),
  folder: Path = "designs",
) -> Text {
  var session = ui.Session.new(size)
  session.send_keys(typed, uses_alt: false)
  render(edit session, edit state, folder)
}

pub fn screen_after(
  typed: Str,
  take state: App = built_in(),
  size: (Int, Int) = (80, 24),
  folder: Path = "designs",
) -> Text {
  type_keys(edit state, typed, size, folder)
}

pub fn data_after(typed: Str) -> List<Point> {
  var state = built_in()
  _ = type_keys(edit state, typed)
  state.data()
}

pub fn quits_after(typed: Str, take state: App = built_in()) -> Bool {
  var session = ui.Session.new((80, 24))
  session.send_keys(typed, uses_alt: false)
  _ = render(edit session, edit state)
  session.has_quit()
}

// Returns what's drawn for a spot. At 80 by 24, a cell is 2.5 units wide and 5 tall.
pub fn glyph_at(screen: Str, x: Int, y: Int) -> Char {
  screen.lines()[20 - y / 5].pad_end(80).char_list()[4 + x * 2 / 5]
}

// Goes from (50, 50) to (90, 10).
pub const to_stray = "lj".repeat(8)

// Generated numbers, each of which chooses a key.
pub type Choices = List<u8> where it.size <= 40
