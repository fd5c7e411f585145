// The page that explains the keys and the marks.
import extra/term_ui as ui
import extra/tui { Run, Style }
import ./look

pub fn show() {
  ui.row(() => {
    ui.column(width: :fill, () => {
      section("Draw", [
        ("arrows", "move by 5, or 1 with Shift"),
        ("h j k l", "the same"),
        ("1 2 3 4", "choose a group"),
        ("Space", "place a point"),
        ("s", "start or stop spraying"),
        ("c v", "stamp a cloud, vary its shape"),
        ("[ ]", "smaller or larger brush"),
        ("x X", "erase one, or a brushful"),
        ("C", "clear, or back to the start"),
        ("u U", "undo, redo"),
      ])
      section("Explore", [
        ("m", "shade: overall, group, off"),
        ("*", "go to the ★"),
        ("n p", "next or previous challenge"),
        ("e", "save the design as a table"),
        ("PgDn", "scroll the sidebar (PgUp too)"),
        ("q", "quit"),
      ])
    })

    ui.column(width: :fill, () => {
      section("Pick up", [
        ("d Enter", "the nearest point"),
        ("b", "the points under the brush"),
        ("g a", "the chosen group, or all"),
      ])
      section("While holding", [
        ("arrows", "drag"),
        ("r R", "turn left, right"),
        ("w W", "wider, narrower"),
        ("t T", "taller, shorter"),
        ("Enter", "put down (Esc puts back)"),
      ])
      section("On the plot", [
        ("● ▲ ■ ◆", "one point"),
        ("○ △ □ ◇", "one locked point"),
        ("2-9 #", "that many, or ten and more"),
        ("⠔⠊ ✚ ╋", "a fitted line and its mean"),
        ("faint", "the starting points' line"),
        ("white", "all groups, or a mixed cell"),
        ("★", "a point here tilts it most"),
      ])
    })
  })

  ui.label("Press any key to go back.", style: look.muted)
}

fn section(title: Str, entries: [(Str, Str)]) {
  ui.label(title, style: look.strong)
  for (keys, meaning) in entries {
    padding = " ".repeat(8 - keys.char_count())
    ui.styled_text([
      Run { text: keys + padding, style: Style { color: :cyan } },
      Run { text: meaning },
    ])
  }

  ui.label("")
}
