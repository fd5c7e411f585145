import ./helpers { at, challenges_in, line_points, locked }
import ./points { Point }

test "a teacher's file is read, even one from Notepad" {
  text =
    "\u{feff}# Week 1\r\n\r\ntitle: A: B\r\nbrief: One.\r\nbrief: Two.\r\n goal:  all r <= -.5\r\n"
  goals: List<Goal> = [
    Goal { scope: :overall, measure: :correlation, condition: :compared(:at_most, -0.5) },
  ]
  expect challenges_in(text) == [Challenge { title: "A: B", brief: "One. Two.", goals }]
}

fn is_each_change(goal: Goal) -> Bool {
  goal.scope is :each_group and goal.measure is :added | :removed
}

test "a goal is shown in words that mean the same" (goal: Goal) {
  text = "title: T\ngoal: {goal_text(goal)}\nstart: line.csv"
  if is_each_change(goal) {
    expect challenges_in(text) fails Mistake { line_number: 2, problem: :each_change }
  } else {
    expect challenges_in(text)[0].goals == [goal]
  }
}

test "every goal in a file reaches its own challenge" (drafts: List<(Goal, List<Goal>)>) {
  if drafts.is_empty() { return }
  var text = "", expected = List<Challenge>()
  for index, (first, rest) in drafts {
    // `each added` and `each removed` are mistakes, so those are asked of all of the points.
    goals = ([first] + rest).map(goal => if is_each_change(goal) {
      Goal { ..goal, scope: :overall }
    } else {
      goal
    })

    has_table = goals.any(goal => goal.measure is :added | :removed)
    text.add("title: Week {index}\n")
    if has_table { text.add("start: line.csv\n") }
    for goal in goals { text.add("goal: {goal_text(goal)}\n") }
    expected.push(Challenge {
      title: "Week {index}",
      goals,
      start: if has_table { line_points } else { [] },
    })
  }

  expect challenges_in(text) == expected
}

// The round trips would pass even if two signs were swapped, since one table reads and writes them.
test "each sign means what a teacher means by it" {
  (sign, passing) = each(("<", "1"), ("<=", "12"), ("=", "2"), (">=", "23"), (">", "3"))
  attempted = challenges_in("title: T\ngoal: n {sign} 2")[0]
  counts = [1, 2, 3].filter(count => attempted.is_met(times(count, at([(0, 0)]))))
  expect counts.map(count => "{count}").join("") == passing
}

test "a mistake is reported with its line" {
  (line, problem) = each(
    ("gaol: r > 0", Problem.unknown_line),
    ("r > 0", Problem.unknown_line),
    ("title:", Problem.no_title),
    ("title: Empty", Problem.no_goals),
    ("start:", Problem.no_table_name),
    ("locked:", Problem.no_table_name),
    ("goal:", Problem.bad_measure),
    ("goal: each", Problem.bad_measure),
    ("goal: red r > 0", Problem.bad_measure),
    ("goal: added = 1", Problem.no_table),
    ("goal: blue removed undefined", Problem.no_table),
    ("goal: each added = 1", Problem.each_change),
    ("goal: r >0", Problem.bad_condition),
    ("goal: r => 0", Problem.bad_condition),
    ("goal: r > high", Problem.bad_number),
    // It's refused, since rounding it would change the challenge.
    ("goal: r > 0.9999999", Problem.bad_number),
  )
  expect challenges_in("title: T\ngoal: n > 1\n{line}") fails Mistake { line_number: 3, problem }
}

test "a bad line is reported first, then a challenge with no goals, and then a missing table" {
  (fourth_line, line_number, problem) = each(
    ("goal: n is 2", 4, Problem.bad_condition),
    ("", 3, Problem.no_goals),
    ("goal: n = 2", 2, Problem.no_table),
  )

  text = "title: A\ngoal: added = 1\ntitle: B\n{fourth_line}"
  expect challenges_in(text) fails Mistake { line_number, problem }
}

test "the first of a challenge's goals that needs a table is the one reported" {
  text = "title: T\ngoal: n > 1\ngoal: removed = 1\ngoal: added = 1"
  expect challenges_in(text) fails Mistake { line_number: 3, problem: :no_table }
}

test "a file has to start with a title" {
  expect challenges_in(each("", "goal: n > 1")) fails Mistake { line_number: 1, problem: :no_title }
}

test "a challenge starts from the points of its own tables, in the order listed" {
  text = "title: A\nstart: 2\ngoal: n > 1\nlocked: 1\nstart: 2\ntitle: B\ngoal: n > 1"
  challenges = parse(text, name => at([(if name == "1" { 1 } else { 2 }, 0)]))
  expect challenges.map(one => one.start)
    == [at([(2, 0)]) + locked(at([(1, 0)])) + at([(2, 0)]), []]
}

test "no built-in challenge is met by an empty plot" {
  expect built_in().size == 8 and not built_in().any(one => one.is_met([]))
}

fn times(count: Size, data: [Point]) -> List<Point> {
  data.flat_map(point => List.filled(count, point))
}

// Each design is one that a student might try, and that misses just one thing in the brief.
test "a built-in challenge isn't met by a design that its brief rules out" {
  rising = times(10, at([(10, 50), (12, 52)]))
  falling = times(10, at([(10, 12), (12, 10)]))
  lower = times(10, at([(30, 30), (32, 32)], :orange) + at([(50, 10), (52, 12)], :green))
  higher = times(10, at([(30, 70), (32, 72)], :orange) + at([(50, 90), (52, 92)], :green))
  (low_stray, high_stray) = (at([(100, 0)], :orange), at([(100, 100)], :orange))
  (title, design) = each(
    ("Uphill", rising),
    ("One bad apple", rising + high_stray),
    ("One bad apple", rising + times(2, low_stray)),
    ("One bad apple", rising + at([(11, 51)], :orange) + at([(100, 0)], :green)),
    ("One bad apple", falling + low_stray),
    ("Out of thin air", rising + high_stray),
    ("Out of thin air", falling + times(2, high_stray)),
    ("Out of thin air", falling + at([(11, 11)], :orange) + at([(100, 100)], :green)),
    ("Out of thin air", falling + low_stray),
    ("Simpson's paradox", rising + higher),
    ("Simpson's paradox", times(10, at([(10, 52), (12, 50)])) + lower),
    ("Tight but gentle", rising),
    ("Tight but gentle", times(5, at([(0, 0), (0, 50), (100, 1), (100, 51)]))),
    ("Steep but loose", times(10, at([(10, 0), (20, 100)]))),
    ("Steep but loose", times(5, at([(0, 0), (0, 50), (100, 1), (100, 51)]))),
    ("Perfect balance", times(2, at([(0, 0), (0, 99), (100, 1), (100, 100)]))),
    ("No answer", rising),
    ("No answer", times(10, at([(50, 0), (50, 100)]))),
  )

  attempted = built_in().first_where(one => one.title == title) else panic("it's built in")
  expect attempted.goals.count(goal => not goal.is_met(design, [])) == 1
}
