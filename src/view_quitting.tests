// When q quits at once, and what it asks when it doesn't.
import system { FakeDisk }
import ./app { App }
import ./helpers { readme_week2, week2 }
import ./points { Point }
import ./typing { Choices, data_after, quits_after, screen_after, to_stray, type_keys }

with Fs, Disk, FileInfo, FileControl = FakeDisk.new()

const undo_hint = "undo brings them back"

test "q asks first only if points would be lost" {
  expect screen_after(each("cq", "pce q", "pcegkq")).contains("Quit without saving")
  expect not screen_after(each("q", "pceq", "cqn")).contains("Quit without saving")
}

test "only y gives up unsaved points" {
  expect quits_after(each("q", "cqy", "pceq", "pce uq", "cCqy"))
  expect not quits_after(each("cq", "cqn", "cqq", "cq\r", "cy", "cqny", "ceq"))
  expect screen_after("cq").contains("Press y to quit")
}

test "points that couldn't be saved are still unsaved" {
  Fs.free_bytes = 0
  expect not quits_after("pceq")
}

test "q goes by each plot's own starting points and last saved design" {
  // Erasing a point and placing it again changes the order, but not the points. From (60, 30), the
  // largest brush erases all of them.
  expect quits_after(each("q", "nx Cq", "ndq", "n]]]]]lljjjjXCq", "n{to_stray}xenq"), week2())
  expect quits_after("n]]]]]lljjjjXq", week2())
  expect not quits_after(each(" q", " nq", "nxq", "ndlq", "nx2 q", "p nq", " ndq"), week2())

  // A save on one plot doesn't stand for another, even if their points are the same.
  expect not quits_after("n{to_stray}xnhhhhhhhhhhhhkkkkkk llk llk llk llk eq", week2())
}

test "q quits at once if undo would bring back nothing that's unsaved" {
  expect quits_after(each("Cq", "cuq", "pceCq"))
}

test "q looks back just one step from a cleared plot" {
  expect quits_after("pcC eCq")
  expect not quits_after("p eCcCq") and screen_after("p eCcCq").contains(undo_hint)
}

test "q asks about points that were just cleared away, and u brings them back" {
  expect screen_after(each("cCq", "cCCq", "cCuUq", " Xq", " xq")).contains(undo_hint)
  expect not quits_after(each("cCq", "cCCq", "cCuUq", " Xq", " xq", " hhhhh Xq"))
  expect data_after("cCq u") == data_after("c") and data_after("c").size == 15
  expect not screen_after(each("cq", " hhhhh Xq")).contains(undo_hint)
}

test "q asks if the last step took unsaved points back to the start, or erased the last of them" {
  typed = each("n Cq", "nx q", "n]]]]]X{to_stray}xq")
  expect not quits_after(typed, week2()) and screen_after(typed, week2()).contains(undo_hint)
}

test "points in hand don't keep q from asking about cleared ones" {
  // The second drags a moved point back to where it started.
  typed = each("n Cdq", "ndl\rdhq")
  expect not quits_after(typed, week2()) and screen_after(typed, week2()).contains(undo_hint)
}

test "the question lists the unsaved plots if one of them is out of sight" {
  expect not screen_after(" q", week2()).contains("Unsaved")
  screen = screen_after(" nn q", week2())
  expect screen.contains("Unsaved: 1/4 Topple it") and screen.contains("Unsaved: 4/4 Free play")
  expect screen.count("Unsaved") == 2
}

test "a cleared plot that's out of sight is listed, unless its design was saved" {
  screen = screen_after("2* Cnq", readme_week2())
  expect screen.contains("Unsaved: 1/3 Topple it") and screen.count("Unsaved") == 1
  expect screen.contains(undo_hint) and quits_after("2* eCnq", readme_week2())
}

fn is_untouched(state: App) -> Bool {
  rows = [state.data(), state.challenge().start[..]].map(data => {
    data.map(point => (point.x, point.y, Int(point.group))).sorted()
  })

  rows[0].is_empty() or rows[0] == rows[1]
}

// This keeps its own record of the saves, and finds what undo brings back by pressing u.
test "after any keys, q asks just if a plot has unsaved points, or u would bring some back" (
  choices: Choices,
) {
  alphabet = " cxXCuUdlh\rnpe".char_list()
  var state = readme_week2(), saved = List.filled(3, List<Point>())
  for choice in choices {
    key = alphabet[choice % alphabet.size]
    if type_keys(edit state, "{key}").contains("Saved ") and key == 'e' {
      saved[state.challenge_index] = state.data()
    }

    var probe = copy state, is_at_risk = false, is_cleared = false
    probe.put_down()
    for _ in 0..3 {
      was_untouched = is_untouched(probe)
      if was_untouched { probe.undo() }
      if not is_untouched(probe) and probe.data() != saved[probe.challenge_index] {
        (is_at_risk, is_cleared) = (true, is_cleared or was_untouched)
      }

      probe.step_challenge(1)
    }

    var asked = copy state
    screen = type_keys(edit asked, "q")
    expect quits_after("q", state) != is_at_risk
    expect screen.contains("Quit without") == is_at_risk
      and screen.contains(undo_hint) == is_cleared
  }
}
