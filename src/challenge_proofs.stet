// Proofs that judging involves no rounding.
part of challenge

spec fn compares(left: Int, relation: Relation, right: Int) -> Bool {
  match relation {
    :less => left < right
    :at_most => left <= right
    :exactly => left == right
    :at_least => left >= right
    :more => left > right
  }
}

spec fn ratio_compares(top: Int, bottom: Int, relation: Relation, target: Target) -> Bool {
  bottom > 0 and compares(top * 1_000_000, relation, target.units * bottom)
}

// Each verdict is that of the textbook's formula, multiplied out into whole numbers. A target's
// units are millionths.
pub proof fn counts_and_means_are_judged_exactly(
  data: [Point],
  start: [Point],
  relation: Relation,
  target: Target,
) {
  spec totals = stats.sums(data)
  spec condition = Condition.compared(relation, target)
  claim condition.accepts(Measure.count.value_for(data, start))
    == ratio_compares(data.size, 1, relation, target)
  claim condition.accepts(Measure.mean_x.value_for(data, start))
    == ratio_compares(totals.x, data.size, relation, target)
  claim condition.accepts(Measure.mean_y.value_for(data, start))
    == ratio_compares(totals.y, data.size, relation, target)

  ratio_is_judged_exactly(totals.count, 1, relation, target)
  if totals.count > 0 {
    ratio_is_judged_exactly(totals.x, totals.count, relation, target)
    ratio_is_judged_exactly(totals.y, totals.count, relation, target)
  }
}

// A goal about `groups` counts the different colors among the points.
pub proof fn groups_are_judged_exactly(
  data: [Point],
  start: [Point],
  relation: Relation,
  target: Target,
) {
  spec colors = one_if_used(data, :blue)
    + one_if_used(data, :orange)
    + one_if_used(data, :green)
    + one_if_used(data, :pink)
  claim Condition.compared(relation, target).accepts(Measure.groups.value_for(data, start))
    == compares(colors * 1_000_000, relation, target.units)

  prove points.groups_in(data).size == colors
  ratio_is_judged_exactly(points.groups_in(data).size, 1, relation, target)
}

spec fn one_if_used(data: [Point], group: Group) -> Int {
  if any point in data { point.group == group } { 1 } else { 0 }
}

pub proof fn changes_are_judged_exactly(
  data: [Point],
  start: [Point],
  relation: Relation,
  target: Target,
) {
  spec condition = Condition.compared(relation, target)
  claim condition.accepts(Measure.added.value_for(data, start))
    == compares(changes.surplus(data, start) * 1_000_000, relation, target.units)
  claim condition.accepts(Measure.removed.value_for(data, start))
    == compares(changes.surplus(start, data) * 1_000_000, relation, target.units)

  ratio_is_judged_exactly(changes.unmatched(data, start), 1, relation, target)
  ratio_is_judged_exactly(changes.unmatched(start, data), 1, relation, target)
}

// A goal that ends in `undefined` is met by just the data that has no such number.
pub proof fn undefined_is_judged_exactly(data: [Point], start: [Point], measure: Measure) {
  spec has_one_x = every p in data { p.x == data[0].x }
  spec has_one_y = every p in data { p.y == data[0].y }
  claim Condition.undefined.accepts(measure.value_for(data, start)) == match measure {
    :count | :groups | :added | :removed => false
    :mean_x | :mean_y => data.size == 0
    :slope => has_one_x
    :correlation => has_one_x or has_one_y
  }

  stats.undefined_only_without_spread(data)
}

pub proof fn slope_is_judged_exactly(
  data: [Point],
  start: [Point],
  relation: Relation,
  target: Target,
) {
  spec totals = stats.sums(data)
  spec xx = totals.count * totals.xx - totals.x * totals.x
  spec xy = totals.count * totals.xy - totals.x * totals.y
  claim Condition.compared(relation, target).accepts(Measure.slope.value_for(data, start))
    == ratio_compares(xy, xx, relation, target)

  if xx > 0 {
    ratio_is_judged_exactly(totals.co_spread(), totals.x_spread(), relation, target)
  }
}

pub proof fn correlation_is_judged_exactly(
  data: [Point],
  start: [Point],
  relation: Relation,
  target: Target,
) {
  spec totals = stats.sums(data)
  spec xx = totals.count * totals.xx - totals.x * totals.x
  spec yy = totals.count * totals.yy - totals.y * totals.y
  spec xy = totals.count * totals.xy - totals.x * totals.y
  spec ours = exact.signed_square(xy * 1_000_000)
  spec theirs = exact.signed_square(target.units) * (xx * yy)
  claim Condition.compared(relation, target).accepts(Measure.correlation.value_for(data, start))
    == (xx > 0 and yy > 0 and compares(ours, relation, theirs))

  if xx > 0 and yy > 0 {
    root_is_judged_exactly(
      totals.co_spread(),
      totals.x_spread(),
      totals.y_spread(),
      relation,
      target,
    )
  }
}

proof fn root_is_judged_exactly(
  top: i128,
  left: i128,
  right: i128,
  relation: Relation,
  target: Target,
) {
  require left > 0 and right > 0

  spec ours = exact.signed_square(top * 1_000_000)
  spec theirs = exact.signed_square(target.units) * (left * right)
  claim Condition.compared(relation, target).accepts(exact.over_root(top, left, right))
    == compares(ours, relation, theirs)
}

proof fn ratio_is_judged_exactly(top: i128, bottom: i128, relation: Relation, target: Target) {
  require bottom > 0
  claim Condition.compared(relation, target).accepts(exact.ratio(top, bottom))
    == ratio_compares(top, bottom, relation, target)

  root_is_judged_exactly(top, bottom, bottom, relation, target)
  squaring_keeps_order(top * 1_000_000, target.units, bottom)
}

proof fn squaring_keeps_order(left: Int, right: Int, scale: Int) {
  spec squared_right = exact.signed_square(right) * (scale * scale)
  claim if scale > 0 {
    (exact.signed_square(left) < squared_right) == (left < right * scale)
  }

  claim if scale > 0 {
    (exact.signed_square(left) > squared_right) == (left > right * scale)
  }
}
