import ./grid
import ./helpers { at }
import ./points { Point }
import ./stats

// Fits the line from scratch by another formula, which goes through each pair of points. Returns
// the slope's numerator and denominator.
fn pairwise_slope(data: [Point]) -> (i128, i128) {
  (
    data.sum(a => data.sum(b => (a.x - b.x) * (a.y - b.y))),
    data.sum(a => data.sum(b => (a.x - b.x) * (a.x - b.x))),
  )
}

fn refitted_change(data: [Point], spot: Spot) -> (i128, i128) {
  (rise, run) = pairwise_slope(data)
  (new_rise, new_run) = pairwise_slope(data + [spot.point_in(:blue)])
  (new_rise * run - rise * new_run, new_run * run)
}

type Few = List<Point> where it.size <= 6

test "no spot tilts the line more than the strongest" (data: Few) {
  best = strongest_spot(stats.sums(data)) else {
    expect pairwise_slope(data).1 == 0
    return
  }

  (best_top, best_bottom) = refitted_change(data, best)
  for x in 0..=100 {
    for y in 0..=100 {
      (top, bottom) = refitted_change(data, Spot { x, y })
      expect top.abs() * best_bottom <= best_top.abs() * bottom
    }
  }
}

test "a cell's share is what a point there would really do" (data: Few, spot: Spot) {
  best = strongest_spot(stats.sums(data)) else return
  area = Grid { columns: 201, rows: 101 }
  shaded = shares(stats.sums(data), area) else panic("there's a slope")
  (top, bottom) = refitted_change(data, spot)
  (best_top, best_bottom) = refitted_change(data, best)
  expected = F64(top * best_bottom) / F64(bottom * best_top.abs())
  expect (shaded[area.cell_of(spot.x, spot.y)] - expected).abs() < 0.000000001
}

test "the strongest spot for a tight cloud isn't in a corner" {
  expect strongest_spot(stats.sums(at([(45, 50), (55, 50)]))) == Spot { x: 41, y: 0 }
}

test "every cell is shaded for some spot, and every spot for its own cell" {
  area = grid.fitting(999, each(2, 21, 50, 51, 52, 77, 101)) else panic("it fits")
  var own = 0
  for cell in 0..area.columns * area.rows {
    spots = area.spots_in(cell)
    expect spots.size > 0
    own += spots.count(spot => area.cell_of(spot.x, spot.y) == cell)
  }

  expect own == 101 * 101
}
