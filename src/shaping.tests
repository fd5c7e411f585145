// Makes a change many times, and returns how many of those were within the limit.
fn Shaping.repeat(edit self, change: Reshape, presses: Int) -> Int {
  for taken in 0..presses {
    self = @after(change, Layout {}) catch :over_limit { return taken }
  }

  presses
}

test "one hold takes 200 stretches, and those that were taken back don't count" {
  (stretch, squeeze, other) = each(
    (Reshape.wider, Reshape.narrower, Reshape.taller),
    (Reshape.taller, Reshape.shorter, Reshape.wider),
  )
  var shaping = Shaping.new()
  expect shaping.repeat(stretch, 999) == 200 and shaping.repeat(other, 150) == 150
  expect shaping.repeat(squeeze, 999) == 999 and shaping.repeat(:turn_left, 999) == 999
  expect shaping.repeat(stretch, 999) == 50
}

test "a squeeze takes a stretch back only if the turns between them come to nothing" {
  (left, right, room) = each((1, 0, 0), (1, 1, 30), (72, 0, 30))
  var shaping = Shaping.new()
  expect shaping.repeat(:taller, 201) == 200
  expect shaping.repeat(:turn_left, left) == left and shaping.repeat(:turn_right, right) == right
  expect shaping.repeat(:shorter, 30) == 30 and shaping.repeat(:turn_left, 1) == 1
  expect shaping.repeat(:taller, 999) == room
}
