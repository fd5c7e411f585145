// A teacher's challenge, and how it's judged.
part challenge_proofs

import ./changes
import ./exact { Exact, Side, Target }
import ./points { Group, Point }
import ./stats

pub data Challenge {
  title: Text,
  brief: Text = "",
  goals: List<Goal> = [],
  // The points of its tables, in the order listed. It's empty only if there are no tables.
  start: List<Point> = [],
}

pub fn Challenge.has_table(self) -> Bool { not @start.is_empty() }

pub const free_play = Challenge { title: "Free play", brief: "Draw whatever you like." }

// Each of a teacher's challenges has a goal.
pub fn Challenge.is_free_play(self) -> Bool { @goals.is_empty() }

// Free play is put after the teacher's challenges, so this finds it at once.
pub fn free_play_index(challenges: [Challenge]) -> Size {
  challenges.find_last_where(one => one.is_free_play()) else panic("free play is always there")
}

pub data Goal { scope: Scope, measure: Measure, condition: Condition }

// `each_group` is about the groups that have points.
pub type Scope = overall | each_group | only(Group)

pub table Measure | word: Str | places: Size {
  count           | "n"       | 0
  groups          | "groups"  | 0
  mean_x          | "mean-x"  | 1
  mean_y          | "mean-y"  | 1
  slope           | "slope"   | 3
  correlation     | "r"       | 3
  added           | "added"   | 0
  removed         | "removed" | 0
}

pub type Condition = undefined | compared(Relation, Target)

pub table Relation | sign: Str {
  less             | "<"
  at_most          | "<="
  exactly          | "="
  at_least         | ">="
  more             | ">"
}

table allows(relation: Relation, side: Side) -> Bool {
  :less or :at_most                 | :below => true
  :at_most or :exactly or :at_least | :equal => true
  :at_least or :more                | :above => true
  _                                 | _      => false
}

pub fn Measure.needs_start(self) -> Bool { self is :added | :removed }

pub fn Measure.value_for(self, data: [Point], start: [Point]) -> Exact? {
  totals = stats.sums(data)
  match self {
    :count => exact.ratio(totals.count, 1)
    :groups => exact.ratio(points.groups_in(data).size, 1)
    :mean_x => totals.mean_x()
    :mean_y => totals.mean_y()
    :slope => totals.slope()
    :correlation => totals.correlation()
    :added => exact.ratio(changes.unmatched(data, start), 1)
    :removed => exact.ratio(changes.unmatched(start, data), 1)
  }
}

pub fn Condition.accepts(self, value: Exact?) -> Bool {
  // What's undefined never passes for a number, nor a number for undefined.
  claim if value is none { result == (self is :undefined) }
  claim if self is :undefined { result == (value is none) }

  match self {
    :undefined => value is none
    :compared(relation, target) =>
      value is some(number) and allows(relation, number.side_of(target))
  }
}

// Returns each set of points that the goal is about, where none stands for all of them.
pub fn Goal.subjects(self, data: [Point]) -> List<Group?> {
  match @scope {
    :overall => [none]
    :only(group) => [group]
    :each_group => points.groups_in(data).map(group => some(group))
  }
}

pub fn Goal.value_for(self, data: [Point], start: [Point], subject: Group?) -> Exact? {
  @measure.value_for(points.members(data, subject), points.members(start, subject))
}

pub fn Goal.holds_for(self, data: [Point], start: [Point], subject: Group?) -> Bool {
  // This ties a goal to the verdicts that are proved in challenge_proofs.stet.
  claim if subject is none {
    result == @condition.accepts(@measure.value_for(data, start))
  }

  claim if subject is some(group) {
    result == @condition.accepts(
      @measure.value_for(
        data.filter(point => point.group == group),
        start.filter(point => point.group == group),
      )
    )
  }

  @condition.accepts(@value_for(data, start, subject))
}

pub fn Goal.is_met(self, data: [Point], start: [Point]) -> Bool {
  claim result == match @scope {
    :overall => @holds_for(data, start, none)
    :only(group) => @holds_for(data, start, group)
    // No group with a point is let off, and an empty plot doesn't win by having no groups.
    :each_group => data.size > 0 and every point in data { @holds_for(data, start, point.group) }
  }

  subjects = @subjects(data)
  not subjects.is_empty() and subjects.all(subject => @holds_for(data, start, subject))
}

pub fn Challenge.is_met(self, data: [Point]) -> Bool {
  claim result == every goal in @goals { goal.is_met(data, @start) }

  @goals.all(goal => goal.is_met(data, @start))
}
