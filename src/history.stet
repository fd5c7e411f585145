// The points on the plot, with undo and redo.
import ./points { Point, have_same_locks }

// Another version of the points: the first `kept` of the current ones, and then `tail`. Most edits
// only add points, so this is far smaller than a copy of them all.
type Version { kept: Size, tail: Frozen<List<Point>> }

spec fn Version.made_from(self, current: [Point]) -> List<Point> {
  current.first_items(@kept) + @tail
}

pub type History {
  pub readonly current: List<Point> = [],
  past: List<Version> = [],
  future: List<Version> = [],
}

// Every version that these steps lead to from `now` has the same locked points.
spec fn keep_locks(steps: [Version], now: [Point]) -> Bool {
  step = steps.last() else return true
  next = step.made_from(now)
  have_same_locks(next, now) and keep_locks(steps[..steps.size - 1], next)
}

// The locked points are those of `start`, and no run of undos and redos can change them.
pub spec fn History.has_locks_of(self, start: [Point]) -> Bool {
  have_same_locks(@current, start) and keep_locks(@past, @current) and keep_locks(@future, @current)
}

pub fn History.new(start: [Point] = []) -> History {
  claim result.current == start and result.past.is_empty() and result.future.is_empty()

  History { current: start }
}

// Changes `current` to this version, and returns the one that changes it back.
fn switch(edit current: List<Point>, version: Version) -> Version {
  claim current == version.made_from(old current) and result.made_from(current) == old current

  tail = current.split_off(version.kept)
  current.extend(version.tail)
  Version { kept: version.kept, tail: Frozen.of(tail) }
}

// `after` is `before` and one more version, which leads from `now` back to `earlier`.
spec fn adds_way_back(before: [Version], after: [Version], now: [Point], earlier: [Point]) -> Bool {
  after.last() is some(step) and after == before + [step] and step.made_from(now) == earlier
}

// `after` is `before` without its last version, which led from `earlier` to `now`.
spec fn follows_last(before: [Version], after: [Version], now: [Point], earlier: [Point]) -> Bool {
  adds_way_back(after, before, earlier, now)
}

// Makes one step to undo, unless nothing has changed.
pub fn History.set(edit self, next: [Point]) {
  claim @current == next
  claim if next != old @current { adds_way_back(old @past, @past, @current, old @current) }
  claim if (old self).has_locks_of(next) { @has_locks_of(next) }

  if @current == next { return }
  var kept = 0
  while kept < min(@current.size, next.size) and @current[kept] == next[kept] { kept += 1 }
  @past.push(switch(edit @current, Version { kept, tail: Frozen.of(copy next[kept..]) }))
  @future.clear()
}

pub fn History.add(edit self, added: [Point]) {
  claim @current == old @current + added

  @set(@current + added)
}

// Returns the points that an undo would leave.
pub fn History.after_undo(self) -> List<Point> {
  version = @past.last() else return @current
  @current[..version.kept] + version.tail
}

// Returns false if there's nothing to undo.
pub fn History.undo(edit self) -> Bool {
  claim result == (old @past.size > 0) and @current == (old self).after_undo()
  claim if result {
    follows_last(old @past, @past, @current, old @current)
      and adds_way_back(old @future, @future, @current, old @current)
  } else {
    identical(self, old self)
  }

  version = @past.pop() else return false
  @future.push(switch(edit @current, version))
  true
}

// Returns false if there's nothing to redo.
pub fn History.redo(edit self) -> Bool {
  claim result == (old @future.size > 0)
  claim if result {
    follows_last(old @future, @future, @current, old @current)
      and adds_way_back(old @past, @past, @current, old @current)
  } else {
    identical(self, old self)
  }

  version = @future.pop() else return false
  @past.push(switch(edit @current, version))
  true
}
