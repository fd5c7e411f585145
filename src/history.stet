// The points on the plot, with undo and redo.
import ./points { Point }

// Another version of the points: the first `kept` of the current ones, and then `tail`. Most edits
// only add points, so this is far smaller than a copy of them all.
type Version { kept: Size, tail: Frozen<List<Point>> }

pub type History {
  pub readonly current: List<Point> = [],
  past: List<Version> = [],
  future: List<Version> = [],
}

pub fn History.new() -> History { History {} }

// Changes `current` to this version, and returns the one that changes it back.
fn switch(edit current: List<Point>, version: Version) -> Version {
  tail = current.split_off(version.kept)
  current.extend(version.tail)
  Version { kept: version.kept, tail: Frozen.of(tail) }
}

// Makes one step to undo, unless nothing has changed.
pub fn History.set(edit self, next: [Point]) {
  claim @current == next

  if @current == next { return }
  var kept = 0
  while kept < min(@current.size, next.size) and @current[kept] == next[kept] { kept += 1 }
  @past.push(switch(edit @current, Version { kept, tail: Frozen.of(copy next[kept..]) }))
  @future.clear()
}

pub fn History.add(edit self, added: [Point]) { @set(@current + added) }

// Returns false if there's nothing to undo.
pub fn History.undo(edit self) -> Bool {
  version = @past.pop() else return false
  @future.push(switch(edit @current, version))
  true
}

// Returns false if there's nothing to redo.
pub fn History.redo(edit self) -> Bool {
  version = @future.pop() else return false
  @past.push(switch(edit @current, version))
  true
}
