test "a teacher's file is read, even one from Notepad" {
  text =
    "\u{feff}# Week 1\r\n\r\ntitle: A: B\r\nbrief: One.\r\nbrief: Two.\r\n goal:  all r <= -.5\r\n"
  goals: List<Goal> = [
    Goal { scope: :overall, measure: :correlation, condition: :compared(:at_most, -0.5) },
  ]
  expect parse(text) == [Challenge { title: "A: B", brief: "One. Two.", goals }]
}

test "a goal is shown in words that mean the same" (goal: Goal) {
  expect parse("title: T\ngoal: {goal_text(goal)}")[0].goals == [goal]
}

test "a mistake is reported with its line" {
  (line, problem) = each(
    ("gaol: r > 0", Problem.unknown_line),
    ("r > 0", Problem.unknown_line),
    ("title:", Problem.no_title),
    ("title: Empty", Problem.no_goals),
    ("goal:", Problem.bad_measure),
    ("goal: each", Problem.bad_measure),
    ("goal: red r > 0", Problem.bad_measure),
    ("goal: r >0", Problem.bad_condition),
    ("goal: r => 0", Problem.bad_condition),
    ("goal: r > high", Problem.bad_number),
    // It's refused, since rounding it would change the challenge.
    ("goal: r > 0.9999999", Problem.bad_number),
  )
  expect parse("title: T\ngoal: n > 1\n{line}") fails Mistake { line_number: 3, problem }
}

test "a file has to start with a title" {
  expect parse(each("", "goal: n > 1")) fails Mistake { line_number: 1, problem: :no_title }
}

test "no built-in challenge is met by an empty plot" {
  expect built_in().size == 8 and not built_in().any(one => one.is_met([]))
}
