// The proof that no spot tilts the line more than the starred one.
part of tilt

// A slope is `rise / run`, and after one more point at (x, y) it's `new_rise / new_run`.
spec fn rise(totals: Sums) -> Int { totals.count * totals.xy - totals.x * totals.y }
spec fn run(totals: Sums) -> Int { totals.count * totals.xx - totals.x * totals.x }

spec fn new_rise(totals: Sums, x: Int, y: Int) -> Int {
  (totals.count + 1) * (totals.xy + x * y) - (totals.x + x) * (totals.y + y)
}

spec fn new_run(totals: Sums, x: Int) -> Int {
  (totals.count + 1) * (totals.xx + x * x) - (totals.x + x) * (totals.x + x)
}

spec fn size_of(number: Int) -> Int {
  if number < 0 { -number } else { number }
}

// The two slopes differ by `swing / (run × new_run)`.
spec fn swing(totals: Sums, x: Int, y: Int) -> Int {
  size_of(new_rise(totals, x, y) * run(totals) - rise(totals) * new_run(totals, x))
}

spec fn tilts_no_more(totals: Sums, x: Int, y: Int, star: Spot) -> Bool {
  swing(totals, x, y) * new_run(totals, star.x)
    <= swing(totals, star.x, star.y) * new_run(totals, x)
}

spec fn is_beaten_at_edges(totals: Sums, x: Int, star: Spot) -> Bool {
  tilts_no_more(totals, x, 0, star) and tilts_no_more(totals, x, 100, star)
}

// Refit the line with one more point at the star, and again with one anywhere else. The second
// slope is no further from the old one than the first is.
pub proof fn no_spot_beats_the_star(
  data: [Point],
  ours: Point,
  rival: Point,
  with_ours: [Point],
  with_rival: [Point],
) {
  require strongest_spot(stats.sums(data)) == Spot { x: ours.x, y: ours.y }
  require with_ours == data + [ours] and with_rival == data + [rival]

  spec before = stats.sums(data)
  spec starred = stats.sums(with_ours)
  spec other = stats.sums(with_rival)
  claim run(before) > 0 and run(starred) > 0 and run(other) > 0
  claim size_of(rise(other) * run(before) - rise(before) * run(other)) * run(starred)
    <= size_of(rise(starred) * run(before) - rise(before) * run(starred)) * run(other)

  one_more_point(data, ours, with_ours)
  one_more_point(data, rival, with_rival)
  new_run_is_positive(before, rival.x)
  edges_are_strongest(before, rival.x, rival.y, Spot { x: ours.x, y: ours.y })
}

proof fn one_more_point(data: [Point], point: Point, more: [Point]) {
  require more == data + [point]
  claim run(stats.sums(more)) == new_run(stats.sums(data), point.x)
  claim rise(stats.sums(more)) == new_rise(stats.sums(data), point.x, point.y)
}

proof fn new_run_is_positive(totals: Sums, x: Int) {
  claim if totals.count > 0 and run(totals) > 0 { new_run(totals, x) > 0 }

  gap = totals.count * x - totals.x
  prove totals.count * new_run(totals, x) == (totals.count + 1) * run(totals) + gap * gap
}

// The change at any y is a weighted average of those at the bottom and the top.
proof fn edges_are_strongest(totals: Sums, x: Int, y: Int, star: Spot) {
  require 0 <= y <= 100 and new_run(totals, star.x) > 0 and is_beaten_at_edges(totals, x, star)
  claim tilts_no_more(totals, x, y, star)

  low = new_rise(totals, x, 0) * run(totals) - rise(totals) * new_run(totals, x)
  high = new_rise(totals, x, 100) * run(totals) - rise(totals) * new_run(totals, x)
  here = new_rise(totals, x, y) * run(totals) - rise(totals) * new_run(totals, x)
  prove 100 * here == (100 - y) * low + y * high
  prove swing(totals, x, y) <= swing(totals, x, 0) or swing(totals, x, y) <= swing(totals, x, 100)
}

// So the search needn't look back when it finds a stronger spot.
proof fn stronger_spot_beats_more(totals: Sums, weak: Spot, strong: Spot) {
  spec is_stronger =
    totals.count > 0 and run(totals) > 0 and tilts_no_more(totals, weak.x, weak.y, strong)
  claim every x: Int {
    every y: Int {
      if is_stronger and tilts_no_more(totals, x, y, weak) { tilts_no_more(totals, x, y, strong) }
    }
  } by {
    new_run_is_positive(totals, x)
  }
}
