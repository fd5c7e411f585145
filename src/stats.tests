import ./helpers { at }

fn shown(value: Exact?) -> Text { value.map(number => number.rounded(6)) else "undefined" }

test "a worked example" {
  totals = sums(at([(1, 2), (2, 4), (3, 5), (4, 4), (5, 5)]))
  expect shown(totals.mean_x()) == "3.000000" and shown(totals.mean_y()) == "4.000000"
  expect shown(totals.slope()) == "0.600000" and shown(totals.correlation()) == "0.774597"
}

test "stacked points each count" {
  expect shown(sums(at([(0, 0), (10, 10), (10, 0)])).slope()) == "0.500000"
  expect shown(sums(at([(0, 0), (10, 10), (10, 10), (10, 10), (10, 0)])).slope()) == "0.750000"
}

test "nothing is defined without points" {
  totals = sums([])
  expect totals.mean_x() is none and totals.mean_y() is none
  expect totals.slope() is none and totals.correlation() is none
}

test "a column has no slope, and a row has a slope but no correlation" {
  column = sums(at([(7, 0), (7, 50)]))
  expect column.slope() is none and column.correlation() is none
  row = sums(at([(0, 7), (50, 7)]))
  expect shown(row.slope()) == "0.000000" and row.correlation() is none
}

fn is_near(value: Exact?, expected: F64) -> Bool {
  number = shown(value).to_float() else return expected.is_nan()
  (number - expected).abs() < 0.000001
}

test "the statistics match the textbook's formulas" (data: List<Point>) {
  mean_x = F64(data.sum(p => p.x)) / F64(data.size)
  mean_y = F64(data.sum(p => p.y)) / F64(data.size)
  var xx = 0.0, xy = 0.0, yy = 0.0
  for point in data {
    (dx, dy) = (F64(point.x) - mean_x, F64(point.y) - mean_y)
    xx += dx * dx
    xy += dx * dy
    yy += dy * dy
  }

  totals = sums(data)
  expect is_near(totals.mean_x(), mean_x) and is_near(totals.mean_y(), mean_y)
  expect is_near(totals.slope(), xy / xx)
  expect is_near(totals.correlation(), xy / (xx * yy).sqrt())
}
