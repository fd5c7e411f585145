// How much one more point would change a fitted line's slope.
part tilt_proofs

import big { Integer }
import ./grid { Grid }
import ./line
import ./points { Point, Spot, max_coordinate }
import ./stats { Sums }

// The size of a change in slope is `top / bottom`, divided by the old spread of x. That's the same
// wherever the new point goes, so it's left out.
type Change { top: Integer, bottom: Integer }

fn change_at(totals: Sums, spot: Spot) -> Change {
  claim result.top.value() == swing(totals, spot.x, spot.y)
  claim result.bottom.value() == new_run(totals, spot.x)

  after = totals.with_point(spot)
  bottom = Integer.from_i128(after.x_spread())
  new_slope = Integer.from_i128(after.co_spread()).mul(Integer.from_i128(totals.x_spread()))
  old_slope = Integer.from_i128(totals.co_spread()).mul(bottom)
  Change { top: new_slope.sub(old_slope).abs(), bottom }
}

fn Change.exceeds(self, other: Change) -> Bool {
  @top.mul(other.bottom).compare(other.top.mul(@bottom)) > 0
}

// Returns the spot where a point would change the slope most, or none if the slope is undefined. A
// tie goes to the leftmost, and then the lowest.
pub fn strongest_spot(totals: Sums) -> Spot? {
  claim (result is none) == (totals.slope() is none)
  claim if result is some(star) and totals.count > 0 {
    every x in 0..=100 { is_beaten_at_edges(totals, x, star) }
  }

  if totals.slope() is none { return none }

  var best = Spot { x: 0, y: 0 }, largest = change_at(totals, best)
  for x in 0..max_coordinate + 1 {
    invariant if totals.count > 0 {
      every done in 0..x { is_beaten_at_edges(totals, done, best) }
    }

    // At any x the new slope is linear in y, so the change is largest at the bottom or the top.
    for at, spot in [Spot { x, y: 0 }, Spot { x, y: max_coordinate }] {
      invariant largest.top.value() == swing(totals, best.x, best.y)
      invariant largest.bottom.value() == new_run(totals, best.x)
      invariant if totals.count > 0 {
        every done in 0..x { is_beaten_at_edges(totals, done, best) }
      }

      invariant if totals.count > 0 and at > 0 { tilts_no_more(totals, x, 0, best) }
      invariant if totals.count > 0 and at > 1 { tilts_no_more(totals, x, 100, best) }

      change = change_at(totals, spot)
      proof stronger_spot_beats_more(totals, best, spot)
      if change.exceeds(largest) { (best, largest) = (spot, change) }
    }
  }

  best
}

// Returns the largest change that a point in each cell would make, as a share from -1 to 1 of the
// largest anywhere. Returns none if the slope is undefined.
pub fn shares(totals: Sums, area: Grid) -> List<F64>? {
  claim (result is none) == (totals.slope() is none)

  before = try line.slope(totals)
  var cells = List.filled(area.columns * area.rows, 0.0), largest = 0.0
  for at in 0..cells.size {
    for spot in area.spots_in(at) {
      after = line.slope(totals.with_point(spot)) else panic("a new point can't undefine a slope")
      if (after - before).abs() > cells[at].abs() { cells[at] = after - before }
    }

    largest = max(largest, cells[at].abs())
  }

  cells.map(change => change / largest)
}
