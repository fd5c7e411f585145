// The challenge and the numbers beside the plot.
import extra/term_ui as ui
import extra/tui { Color, Run, Style }
import ./app { App }
import ./challenge { Goal }
import ./exact { Exact, Target }
import ./lesson
import ./look
import ./points { Group, Point }
import ./stats { Sums }

pub fn show(state: App) {
  if ui.has_changed("challenge", "{state.challenge_number()}") {
    ui.scroll_by("sidebar", Int.min_value())
  }

  ui.scroll("sidebar", takes_focus: false, () => {
    challenge_card(state)
    summary(Run { text: "─ all", style: look.strong }, stats.sums(state.data()))
    if state.challenge().has_table() {
      summary(caption("─ start"), stats.sums(state.challenge().start))
    }

    for group in Group.all {
      totals = stats.sums(points.members(state.data(), group))
      if totals.count > 0 { summary(look.label(group), totals) }
    }

    if state.shaded_sums() is some(totals) { shading_legend(state, totals) }
  })
}

fn challenge_card(state: App) {
  spec goals = state.challenge().goals
  claim (solved_banner called)
    == (goals.size > 0
      and every goal in goals { goal.is_met(state.data(), state.challenge().start) })

  current = state.challenge()
  number = caption("{state.challenge_number()}/{state.challenges.size} ")
  ui.styled_text([number, Run { text: current.title, style: look.strong }, caption("  n next")])
  if not current.brief.is_empty() { ui.text(current.brief) }
  for goal in current.goals { goal_row(goal, state.data(), current.start) }
  if not current.is_free_play() and current.is_met(state.data()) {
    solved_banner()
  } else {
    ui.separator()
  }
}

fn solved_banner() {
  ui.label(" Solved! Press e to save it.", style: Style {
    color: :green,
    bold: true,
    reverse: true,
  })
}

fn goal_row(goal: Goal, data: [Point], start: [Point]) {
  verdict = if goal.is_met(data, start) {
    Run { text: "✓ ", style: Style { color: :green } }
  } else {
    Run { text: "✗ ", style: Style { color: :red } }
  }

  ui.styled_text([
    verdict,
    Run { text: lesson.goal_text(goal) },
    caption("  {progress(goal, data, start)}"),
  ])
}

// Says where a goal stands. For one about each group, that's the first group that misses it.
fn progress(goal: Goal, data: [Point], start: [Point]) -> Text {
  match goal.scope {
    :overall => reading(goal, goal.value_for(data, start, none))
    :only(group) => reading(goal, goal.value_for(data, start, group))
    :each_group => {
      group = points.groups_in(data).first_where(one => not goal.holds_for(data, start, one))
        else return ""
      "{look.mark(group)} {reading(goal, goal.value_for(data, start, group))}"
    }
  }
}

// Uses words where the rounded number would seem to contradict the verdict.
fn reading(goal: Goal, measured: Exact?) -> Text {
  value = measured else return "undefined"
  text = value.rounded(goal.measure.places)
  :compared(_, target) = goal.condition else return text
  shown = Target.read(text) else panic("a statistic is a small number")
  match value.side_of(target) {
    :below if shown >= target => "just under"
    :above if shown <= target => "just over"
    :equal if shown != target => "exactly"
    else => text
  }
}

fn summary(name: Run, totals: Sums) {
  mean = if (totals.mean_x(), totals.mean_y()) is (some(x), some(y)) {
    "{x.rounded(1)}, {y.rounded(1)}"
  } else {
    "undefined"
  }

  heading = Run { ..name, text: name.text.pad_end(9) }
  ui.styled_text([
    heading,
    caption("n "),
    Run { text: "{totals.count}" },
    caption("  mean "),
    Run { text: mean },
  ])
  ui.styled_text([
    caption("  slope "),
    trend(totals.slope()),
    caption("  r "),
    trend(totals.correlation()),
  ])
}

fn shading_legend(state: App, totals: Sums) {
  whose = if state.shading is :group { state.group.name } else { "overall" }
  star = state.starred_spot() else return ui.text("No shading: the {whose} slope is undefined.")
  ui.styled_text([
    swatch("raises", look.raising[3]),
    swatch("lowers", look.lowering[3]),
    Run { text: " {whose} slope" },
  ])
  ui.styled_text([
    caption("  a point here makes it "),
    trend(totals.with_point(state.cursor).slope()),
  ])
  ui.styled_text([
    caption("  or at ★ ({star.x}, {star.y}), "),
    trend(totals.with_point(star).slope()),
  ])
}

fn swatch(text: Str, background: Color) -> Run {
  Run { text: " {text} ", style: Style { color: look.white, background } }
}

fn caption(text: Str) -> Run { Run { text, style: look.muted } }

fn trend(value: Exact?) -> Run {
  claim (result.text == "undefined") == (value is none)

  number = value else return Run { text: "undefined" }
  Run { text: number.rounded_with_sign(3), style: look.strong }
}
