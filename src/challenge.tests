import ./helpers { at }
import ./textbook

fn goal(scope: Scope, measure: Measure, relation: Relation, target: Target) -> Goal {
  Goal { scope, measure, condition: :compared(relation, target) }
}

test "rising groups can have a falling trend" {
  goals: List<Goal> = [goal(:each_group, :slope, :more, 0), goal(:overall, :slope, :less, 0)]
  paradox = Challenge { title: "Paradox", goals }
  data = at([(10, 80), (20, 90)]) + at([(80, 10), (90, 20)], :pink)
  expect paradox.is_met(data)

  // A group of one has no slope, so it doesn't rise.
  expect not paradox.is_met(data + at([(50, 50)], :green))
}

test "an empty plot meets no goal about each group" {
  expect not goal(:each_group, :count, :at_most, 5).is_met([], [])
}

test "an r that's shown as 1.000 isn't 1" {
  data = at([(0, 0), (50, 51), (100, 100)])
  expect Measure.correlation.value_for(data, [])?.rounded(3) == "1.000"
  expect not goal(:overall, :correlation, :at_least, 1).is_met(data, [])
  expect goal(:overall, :correlation, :less, 1).is_met(data, [])
}

test "an r of exactly 0.9 is neither above nor below it" {
  data = at([(1, 1), (2, 2), (3, 3), (4, 5), (5, 4)])
  met = Relation.all.filter(
    relation => goal(:overall, :correlation, relation, 0.9).is_met(data, [])
  )
  expect met == [:at_most, :exactly, :at_least]
}

test "an undefined r isn't zero, or anything else" {
  row = at([(0, 5), (9, 5)])
  expect not goal(:overall, :correlation, each(Relation.all), 0).is_met(row, [])
  expect Goal { scope: :overall, measure: :correlation, condition: :undefined }.is_met(row, [])
  expect not Goal { scope: :overall, measure: :slope, condition: :undefined }.is_met(row, [])
}

test "counts include stacked points, and only groups that have points" {
  data = at([(5, 5), (5, 5)]) + at([(5, 5)], :green)
  expect goal(:only(:blue), :count, :exactly, 2).is_met(data, [])
  expect goal(:only(:pink), :count, :exactly, 0).is_met(data, [])
  expect goal(:overall, :groups, :exactly, 2).is_met(data, [])
}

test "a goal about groups counts each color once" (data: List<Point>) {
  colors = Set.of(data.map(point => point.group)).size
  met = Relation.all.filter(relation => goal(:overall, :groups, relation, 2).is_met(data, []))
  expect met.has(:less) == (colors < 2) and met.has(:more) == (colors > 2)
  expect Measure.groups.value_for(data, [])?.rounded(0) == "{colors}"
}

fn changes_of(data: [Point], start: [Point], subject: Group? = none) -> List<Text?> {
  [Measure.added, :removed].map(measure => {
    goal(:overall, measure, :exactly, 0).value_for(data, start, subject)?.rounded(0)
  })
}

test "each point of a stack counts as added or removed, and so does a change of color" {
  start = at([(5, 5), (5, 5), (9, 9)])
  expect changes_of(start.reversed(), start) == ["0", "0"]
  expect changes_of(at([(5, 5), (9, 9), (9, 9), (9, 9)]), start) == ["2", "1"]
  expect changes_of([], start) == ["0", "3"]
  recolored = at([(5, 5), (5, 5)]) + at([(9, 9)], :pink)
  expect changes_of(recolored, start) == ["1", "1"]
  expect changes_of(recolored, start, :blue) == ["0", "1"]
  expect changes_of(recolored, start, :pink) == ["1", "0"]
  expect changes_of(recolored, start, :green) == ["0", "0"]
}

// Points that were generated apart would seldom match, so these are drawn from a few.
test "added and removed are what's left when matching points are paired off" (
  few: [Point; 4],
  ours: List<u8>,
  theirs: List<u8>,
  subject: Group?,
) {
  (data, start) = (ours.map(choice => few[choice % 4]), theirs.map(choice => few[choice % 4]))
  (added, removed) = textbook.paired_off(data, start)
  expect changes_of(data, start, subject) == [added, removed].map(
    left => some("{left.count(p => subject is none or subject == p.group)}")
  )
}
