// The layout of the screen.
import io
import extra/term_ui as ui
import extra/tui { Run }
import ./app { App }
import ./changes
import ./chart
import ./designs
import ./grid { Grid }
import ./keys
import ./look
import ./points { Point }
import ./sidebar
import ./help

const sidebar_columns = 34
const footer_rows = 2

const drawing_keys =
  "? help  Space point  s spray  c cloud  1-4 group  d/g pick up  m shade  q quit"

const holding_keys = "Arrows drag  r/R turn  w/W width  t/T height  Enter put down  Esc put back"

// This runs several times for each key, so it changes the state only inside a handler.
pub fn show(edit state: App, folder: Path) {
  ui.on_event(event => event is :key(key, mods) and keys.press(edit state, key, mods))
  if ui.is_pressed(:char('e')) { export(edit state, folder) }
  if ui.is_pressed(:char('?')) { state.dialog = :help }
  if ui.is_pressed(:char('q')) { quit_or_ask(edit state) }

  ui.with_size((columns, rows) => {
    plot_columns = columns - chart.axis_columns - 1 - sidebar_columns
    match grid.fitting(plot_columns, rows - chart.axis_rows - footer_rows) {
      some(area) => {
        workspace(state, area)
        footer(state, area, columns)
      }
      none => ui.text("Make the window larger to see the plot.")
    }
  })

  match state.dialog {
    some(:help) => help_dialog(edit state)
    some(:confirm_quit) => quit_dialog(edit state)
    none => {}
  }
}

fn help_dialog(edit state: App) {
  ui.dialog("help", "Draw Your Own Data", width: :fixed(80), () => {
    help.show()
    close_at_any_key(edit state)
  })
}

fn quit_or_ask(edit state: App) {
  // It quits without asking just when there's nothing to lose.
  claim (ui.quit called)
    == every index, _ in (old state).plots { has_nothing_to_lose(old state, index) }

  if state.plots_at_risk().is_empty() { ui.quit() } else { state.dialog = :confirm_quit }
}

spec fn is_empty_or_start(data: [Point], start: [Point]) -> Bool {
  data.size == 0 or (changes.surplus(data, start) == 0 and changes.surplus(start, data) == 0)
}

// The student's latest work is saved, if there is any. It may be on the screen, or as it was before
// some points were picked up, or one undo away.
spec fn has_nothing_to_lose(state: App, index: Size) -> Bool {
  (plot, start) = (state.plots[index], state.challenges[index].start)
  versions = [state.data_of(index), plot.history.current[..], plot.history.after_undo()[..]]
  work = versions.first_where(data => not is_empty_or_start(data, start)) else return true
  work == plot.last_saved
}

fn quit_dialog(edit state: App) {
  ui.dialog("quit", "Quit without saving these points?", () => {
    at_risk = state.plots_at_risk()
    if at_risk.any((index, _) => index != state.plot_index()) {
      for index, _ in at_risk {
        ui.text("Unsaved: {index + 1}/{state.challenges.size} {state.challenges[index].title}")
      }
    }

    if at_risk.any((_, risk) => risk is :cleared) {
      ui.text("Some were cleared, but undo brings them back.")
    }

    ui.text("Press y to quit, or any other key to stay.")
    if ui.is_pressed(:char('y')) { ui.quit() }
    close_at_any_key(edit state)
  })
}

// The paging keys are left to scroll a dialog that's taller than the screen, and Ctrl-C to quit.
fn close_at_any_key(edit state: App) {
  ui.on_event(event => {
    closes = event is :key(key, :plain | :shift) and key is not :page_up | :page_down
    if closes { state.dialog = none }
    closes
  })
}

fn export(edit state: App, folder: Path) {
  // What's judged and saved is what's on the screen, and it counts as saved only once it is.
  claim before designs.save(_, _, attempted, data) {
    attempted == (old state).challenge() and data == (old state).data()
  }

  claim before designs.save(_, _, attempted, data) { points.have_same_locks(data, attempted.start) }

  claim before App.mark_saved(_) { designs.save returned _ }

  name = designs.save(folder, state.challenge_number(), state.challenge(), state.data()) catch e {
    state.notice = match e {
      designs.NotMet(_) => "Not saved: the challenge isn't met yet."
      io.Error(reason) => "Not saved: {reason}"
    }

    return
  }

  state.mark_saved()
  state.notice = "Saved {name} in {folder.display()}"
}

fn workspace(state: App, area: Grid) {
  ui.row(height: :fill, gap: 1, () => {
    width = area.columns + chart.axis_columns
    ui.canvas(width: :fixed(width), (edit frame) => chart.draw(edit frame, area, state))
    sidebar.show(state)
  })
}

// A status that's too long for its row takes the keys' row, and then the bottom of the workspace.
fn footer(state: App, area: Grid, columns: Size) {
  status = status_line(state, area)
  ui.styled_text(status)
  if tui.wrap(status, columns).size < footer_rows {
    ui.label(if state.held is none { drawing_keys } else { holding_keys }, style: look.muted)
  }
}

fn status_line(state: App, area: Grid) -> List<Run> {
  if not state.notice.is_empty() { return [Run { text: state.notice, style: look.strong }] }

  cursor = state.cursor
  cell = area.cell_of(cursor.x, cursor.y)
  here = state.data().filter(point => area.cell_of(point.x, point.y) == cell)
  (count, locked) = (here.size, here.count(point => point.is_locked))
  var runs: List<Run> = [
    look.label(state.group),
    Run { text: "  ({cursor.x}, {cursor.y})", style: look.strong },
    Run { text: "  {tool_name(state)}" },
  ]

  if count > 0 {
    runs.push(Run { text: "  {count.with_noun("point", "points")} in this cell" })
  }

  if locked > 0 { runs.push(Run { text: ", {locked.with_commas()} locked" }) }

  runs
}

fn tool_name(state: App) -> Text {
  if state.held is some(held) { return "HOLDING {held.count()}" }
  if state.is_spraying { return "SPRAYING until s" }
  "brush {state.brush.radius}, {state.brush.shape.name} cloud"
}
