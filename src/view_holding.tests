// The keys that pick points up, and drag, turn and stretch them.
import ./helpers { at }
import ./typing { data_after, free_play, screen_after, type_keys }

test "each way of picking up takes its own points" {
  scene = "  2l 1llll hhhhh"
  expect data_after("{scene}dk\r").map(point => point.y) == [50, 55, 50, 50]
  expect data_after("{scene}bk\r").map(point => point.y) == [55, 55, 55, 50]
  expect data_after("{scene}gk\r").map(point => point.y) == [55, 55, 50, 55]
  expect data_after("{scene}ak\r").map(point => point.y) == [55, 55, 55, 55]
  expect screen_after("{scene}3g").contains("There are no green points")
}

test "the numbers follow points that are still in hand" {
  screen = screen_after(" ll dkkkk")
  expect screen.contains("HOLDING 1") and screen.contains("slope +2.000")
  expect screen.contains("Enter put down")
}

test "Esc puts held points back, and one undo reverses a whole move" {
  expect data_after("cgllrrw\x1b") == data_after("c")
  expect data_after("cgllrrw\ru") == data_after("c")
}

test "points whose mean ends in .5 stay put when they're picked up, and drag by whole steps" {
  expect data_after(" L a\r") == at([(50, 50), (51, 50)])
  expect data_after(" L a\ral\r") == at([(55, 50), (56, 50)])
}

test "the keys turn and stretch the way that they say" {
  pair = "hhjj llllkkkk g"
  expect data_after("{pair}r") == at([(41, 39), (59, 61)])
  expect data_after("{pair}R") == at([(39, 41), (61, 59)])
  expect data_after("{pair}wT") == at([(39, 41), (61, 59)])
  expect data_after("{pair}Wtt") == at([(41, 38), (59, 62)])
}

test "stretching two neighbors leaves their mean between them" {
  expect data_after(" L a" + "w".repeat(40) + "\r") == at([(28, 50), (73, 50)])
  expect data_after(" K a" + "t".repeat(40) + "\r") == at([(50, 28), (50, 73)])
}

test "a stretched stack stays stacked, and its mean follows a drag" {
  // The mean x starts at 50⅓, and is dragged by 5.
  expect data_after("  L a" + "w".repeat(40) + "l\r") == at([(40, 50), (40, 50), (86, 50)])
}

test "points whose mean ends in .5 squeeze into one column, and stretch out again" {
  squeezed = " lk lk lk a" + "W".repeat(60)
  expect data_after(squeezed) == at([(58, 50), (58, 55), (58, 60), (58, 65)])
  expect screen_after(squeezed).count("slope undefined  r undefined") == 2
  expect data_after(squeezed + "w".repeat(60) + "\r")
    == at([(50, 50), (55, 55), (60, 60), (65, 65)])
}

test "a row that's turned upright stays a column, however long w is pressed" {
  typed = "hh ll ll a" + "r".repeat(18) + "w".repeat(400) + "\r"
  expect data_after(typed) == at([(50, 40), (50, 50), (50, 60)])
  expect screen_after(typed).count("slope undefined") == 2
}

// Places (45, 40), (50, 50) and (55, 60), and picks them up.
const steep_three = "hjj lkk lkk a"

test "points that were turned into a column have no width to stretch" {
  var state = free_play()
  _ = type_keys(edit state, steep_three + "rrrrr")
  for key in "wwwwwwWW".chars {
    screen = type_keys(edit state, "{key}")
    expect state.data() == at([(50, 39), (50, 50), (50, 61)])
    expect screen.contains("A column has no width to stretch")
      and screen.contains("slope undefined")
  }

  expect type_keys(edit state, "tttw").contains("A column has no width to stretch")
  expect state.data() == at([(50, 35), (50, 50), (50, 65)])
  _ = type_keys(edit state, "TTTRRRRR\r")
  expect state.data() == at([(45, 40), (50, 50), (55, 60)])
}

test "points that were turned into a row have no height to stretch" {
  var state = free_play()
  _ = type_keys(edit state, "hhj llk llk aRRRRR")
  for key in "ttttttTT".chars {
    screen = type_keys(edit state, "{key}")
    expect state.data() == at([(39, 50), (50, 50), (61, 50)])
    expect screen.contains("A row has no height to stretch")
  }
}

test "points that were turned past a column, or squeezed into one, still stretch" {
  (typed, due) = each(
    ("r".repeat(6) + "w".repeat(10), at([(52, 39), (50, 50), (48, 61)])),
    ("W".repeat(60) + "rR" + "w".repeat(60), at([(45, 40), (50, 50), (55, 60)])),
    ("W".repeat(60) + "r".repeat(72) + "w".repeat(60), at([(45, 40), (50, 50), (55, 60)])),
  )

  var state = free_play()
  _ = type_keys(edit state, steep_three)
  for key in typed.chars { expect type_keys(edit state, "{key}").contains("HOLDING 3") }

  expect state.data() == due
}

test "a column at the limit of stretching is refused as a column, until it's turned back" {
  typed = " a" + "w".repeat(200) + "rw"
  expect screen_after(typed).contains("A column has no width to stretch.")
  expect screen_after("{typed}Rw").contains("That's as much as one hold can stretch.")
}
