// The numbers beside the plot.
import extra/term_ui as ui
import extra/tui { Color, Run, Style }
import ./app { App }
import ./exact { Exact }
import ./look
import ./points { Group }
import ./stats { Sums }

pub fn show(state: App) {
  ui.column(width: :fill, () => {
    summary(Run { text: "─ all", style: look.strong }, stats.sums(state.data()))
    for group in Group.all {
      totals = stats.sums(points.members(state.data(), group))
      if totals.count > 0 { summary(look.label(group), totals) }
    }

    if state.shaded_sums() is some(totals) { shading_legend(state, totals) }
  })
}

fn summary(name: Run, totals: Sums) {
  mean = if (totals.mean_x(), totals.mean_y()) is (some(x), some(y)) {
    "{x.rounded(1)}, {y.rounded(1)}"
  } else {
    "undefined"
  }

  heading = Run { ..name, text: name.text.pad_end(9) }
  ui.styled_text([
    heading,
    caption("n "),
    Run { text: "{totals.count}" },
    caption("  mean "),
    Run { text: mean },
  ])
  ui.styled_text([
    caption("  slope "),
    trend(totals.slope()),
    caption("  r "),
    trend(totals.correlation()),
  ])
}

fn shading_legend(state: App, totals: Sums) {
  whose = if state.shading is :group { state.group.name } else { "overall" }
  ui.separator()
  star = state.starred_spot() else return ui.text("No shading: the {whose} slope is undefined.")
  ui.styled_text([
    Run { text: "A new point " },
    swatch("raises", look.raising[3]),
    swatch("lowers", look.lowering[3]),
    Run { text: " the {whose} slope: to " },
    trend(totals.with_point(state.cursor).slope()),
    Run { text: " here, or " },
    trend(totals.with_point(star).slope()),
    Run { text: " at ★ ({star.x}, {star.y})" },
  ])
}

fn swatch(text: Str, background: Color) -> Run {
  Run { text: " {text} ", style: Style { color: :numbered(231), background } }
}

fn caption(text: Str) -> Run { Run { text, style: look.muted } }

fn trend(value: Exact?) -> Run {
  number = value else return Run { text: "undefined" }
  Run { text: number.rounded_with_sign(3), style: look.strong }
}
