// Rounds held points to whole numbers, one axis at a time, and keeps their mean still.

// Places are counted in billionths of a unit. Their total is then exact, and a place that should be
// on a half is on it, whatever its float error.
const unit = 1_000_000_000

// A place that's farther than this from the mean can't be on the plot.
const max_distance = 101 * unit

// A cloud that's all this near its mean has no width, or it would always straddle a mean that ends
// in .5. Two neighbors that are turned by 45° are still a little farther out, so they stay apart.
const narrow = unit / 3

// Which way a place that's on a half goes.
pub type Halves = up | outward

// Takes each point's distance from the mean, and returns its whole steps from the pivot. Before
// they're rounded, the steps add up to `total`. Returns none if a point is far off the plot.
pub fn whole_steps(distances: [F64], total: Int, halves: Halves) -> List<Int>? {
  claim if result is some(steps) {
    steps.size == distances.size and (steps.sum() - total).abs() <= steps.size
  }

  var places = List<Int>()
  for distance in distances {
    places.push(try (distance * F64(unit)).round().to_int(-max_distance, max_distance))
  }

  if places.all(place => place.abs() < narrow) { places = List.filled(places.size, 0) }

  shift = (total * unit - places.sum()) / places.size
  places.map(place => nearest(place + shift, halves))
}

fn nearest(place: Int, halves: Halves) -> Int {
  if place < 0 and halves is :outward { return -((unit / 2 - place) / unit) }
  (place + unit / 2).floor_div(unit)
}
