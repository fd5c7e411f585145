// The keys that move the cursor, draw, erase and undo.
import ./helpers { at }
import ./points
import ./typing { data_after, screen_after }

test "the cursor moves by five, or by one with Shift, and stops at the edge" {
  expect screen_after("\x1b[C\x1b[A\x1b[A").contains("(55, 60)")
  expect screen_after("\x1b[1;2D\x1b[1;2B").contains("(49, 49)")
  expect screen_after("hjLKK").contains("(46, 47)")
  expect screen_after("L" + "lj".repeat(12)).contains("(100, 0)")
}

test "the spray follows the cursor until it's turned off" {
  expect data_after("sll" + each("s", "\x1b") + "ll").size == 9
  expect screen_after("s").contains("SPRAYING")
}

test "c stamps a cloud in the chosen group" {
  expect data_after("3c").map(point => point.group) == List.filled(15, points.Group.green)
}

test "the brush's size has ends, and its shapes go round" {
  expect screen_after("[[[[v").contains("brush 5, falling cloud")
  expect screen_after("]]]]]]]]vvvvv").contains("brush 40, rising cloud")
}

test "x erases one point of a stack, and X all that are under the brush" {
  expect data_after("   x") == at([(50, 50), (50, 50)])
  expect data_after(" llll l X") == at([(50, 50)])
  expect screen_after(" llllx").contains("no point under the brush")
}

test "each edit can be undone and redone" {
  key = each(" ", "c", "s", "x", "X", "C")
  expect data_after("c{key}") != data_after("c")
  expect data_after("c{key}u") == data_after("c")
  expect data_after("c{key}uU") == data_after("c{key}")
}
