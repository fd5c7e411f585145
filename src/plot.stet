// One set of points to draw on, and whether it holds work that isn't saved.
import ./changes
import ./history { History }
import ./points { Point }

pub data Plot {
  // These never change, so copies of the plot share them.
  start: Frozen<List<Point>>,
  history: History,
  last_saved: List<Point> = [],
}

// What quitting would lose: unsaved points that are on the plot, or ones that undo would bring
// back.
pub type Risk = unsaved | cleared

pub fn Plot.new(start: [Point]) -> Plot {
  Plot { start: Frozen.of(copy start), history: History.new(start) }
}

// Such points hold none of the student's work.
fn Plot.is_blank(self, data: [Point]) -> Bool { data.is_empty() or changes.are_same(data, @start) }

fn Plot.is_unsaved(self, data: [Point]) -> Bool { data != @last_saved and not @is_blank(data) }

fn Plot.is_cleared(self, shown: [Point]) -> Bool {
  if not @is_blank(shown) { return false }

  // Points in hand may have been dragged back to the start, and undo puts them back first.
  if not @is_blank(@history.current) { return @is_unsaved(@history.current) }
  @is_unsaved(@history.after_undo())
}

// `shown` is the plot's points, with any that are in hand where they'd be put down.
pub fn Plot.risk(self, shown: [Point]) -> Risk? {
  if @is_unsaved(shown) { :unsaved } else if @is_cleared(shown) { :cleared } else { none }
}
