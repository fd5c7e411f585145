// These tests read the sidebar's text, and compare it with the textbook's numbers.
import ./challenge { Challenge, Measure, Relation }
import ./helpers { Dozen, Scene, at, challenges_in, four_slopes }
import ./textbook

// The screen is large enough that nothing wraps or scrolls.
fn lines_for(state: App) -> List<Text> {
  var session = ui.Session.new((70, 30))
  frame = session.render((edit provider) => with ui.View = edit provider { show(state) })
  frame.text().lines().map(line => Text(line.trim_end())).filter(line => not line.is_empty())
}

fn expected_summary(heading: Str, data: [Point]) -> List<Text> {
  [
    "{heading.pad_end(9)}n {data.size}  mean {textbook.mean_text(data)}",
    "  slope {textbook.slope_text(data)}  r {textbook.correlation_text(data)}",
  ]
}

fn expected_legend(scene: Scene) -> List<Text> {
  if scene.shading is :off { return [] }
  whose = if scene.shading is :overall { "overall" } else { scene.group.name }
  data = scene.shaded()
  (star, _) = textbook.strongest(textbook.tilts(data))
    else return ["No shading: the {whose} slope is undefined."]

  [
    " raises  lowers  {whose} slope",
    "  a point here makes it {textbook.slope_text(data + [scene.cursor.point_in(:blue)])}",
    "  or at ★ ({star.x}, {star.y}), {textbook.slope_text(data + [star.point_in(:blue)])}",
  ]
}

fn check_numbers(scene: Scene) {
  var expected = expected_summary("─ all", scene.data)
  for index, heading in ["● blue", "▲ orange", "■ green", "◆ pink"] {
    members = scene.data.filter(point => Int(point.group) == index)
    if not members.is_empty() { expected += expected_summary(heading, members) }
  }

  // Free play's card takes three lines.
  expect lines_for(scene.app())[3..] == expected + expected_legend(scene)
}

test "every number in the sidebar is the textbook's" (scene: Scene) { check_numbers(scene) }

test "a challenge's own plot has the textbook's numbers for now and for the start" (
  scene: Scene,
  first: Point,
  rest: Dozen,
) {
  start = [first] + rest
  expect lines_for(scene.app_from(start))[2..6]
    == expected_summary("─ all", start + scene.data) + expected_summary("─ start", start)
}

test "the legend is about the line that's shaded" {
  check_numbers(Scene { data: four_slopes, group: each(Group.all), shading: each(app.Shading.all) })
}

test "a worked example" {
  scene = Scene {
    data: at([(10, 20), (20, 40), (30, 50), (40, 40), (50, 50)]),
    cursor: points.Spot { x: 90, y: 0 },
    shading: :overall,
  }

  lines = lines_for(scene.app())
  expect lines[3..5] == ["─ all    n 5  mean 30.0, 40.0", "  slope +0.600  r +0.775"]
  expect lines[8] == "  a point here makes it -0.350"
}

fn card_for(goals: [Text], data: [Point]) -> List<Text> {
  challenges = challenges_in("title: T\n" + goals.map(goal => "goal: {goal}\n").join(""))
  lines_for(Scene { data }.app(challenges))[1..goals.size + 2]
}

test "a challenge is solved only when every goal has its tick" {
  (first, second, third) = (each(true, false), each(true, false), each(true, false))
  goals: List<Text> = [
    if first { "n = 2" } else { "n = 3" },
    if second { "slope > 0" } else { "slope < 0" },
    if third { "groups = 1" } else { "groups = 2" },
  ]

  card = card_for(goals, at([(0, 0), (10, 10)]))
  for index, is_met in [first, second, third] {
    expect card[index].starts_with(if is_met { "✓ {goals[index]}" } else { "✗ {goals[index]}" })
  }

  expect card[3].contains("Solved!") == (first and second and third)
}

test "a goal shows the value for its own points" {
  row = each(
    "✓ n = 11  11",
    "✗ groups < 4  4",
    "✓ mean-x > 40  46.5",
    "✗ mean-y < 40  52.1",
    "✓ blue slope > 1  1.528",
    "✓ orange r < 0  -1.000",
    "✗ green n >= 3  2",
    "✗ pink r undefined  -1.000",
    "✗ each slope > 0  ▲ -0.720",
    "✗ each n > 2  ■ 2",
    "✓ each n >= 2",
  )

  goal = row.trim_prefix("✓ ").trim_prefix("✗ ").cut_text("  ").0
  expect card_for([goal], four_slopes)[0] == row
}

test "words replace a number that would seem to contradict the verdict" {
  // A quarter and a third are both shown as 0.3.
  quarter = at([(0, 0), (0, 0), (0, 0), (1, 0)])
  expect card_for(["mean-x = 0.25"], quarter)[0] == "✓ mean-x = 0.25  exactly"
  expect card_for(["mean-x >= 0.3"], quarter)[0] == "✗ mean-x >= 0.3  just under"
  expect card_for(["mean-x < 0.26"], quarter)[0] == "✓ mean-x < 0.26  just under"
  expect card_for(["mean-x > 0.24"], quarter)[0] == "✓ mean-x > 0.24  0.3"
  third = at([(0, 0), (0, 0), (0, 1)])
  expect card_for(["mean-y > 0.3"], third)[0] == "✓ mean-y > 0.3  just over"
  expect card_for(["mean-y <= 0.33"], third)[0] == "✗ mean-y <= 0.33  just over"
  expect card_for(["mean-y < 0.34"], third)[0] == "✓ mean-y < 0.34  0.3"
}

fn overall_goal(measure: Measure, relation: Relation, target: Target) -> Goal {
  Goal { scope: :overall, measure, condition: :compared(relation, target) }
}

test "a student who believes a goal's reading gets its verdict right" (scene: Scene, nudge: i8) {
  measure = each(Measure.all)
  value = measure.value_for(scene.data, four_slopes) else return

  // Only a target that's close to the value can be crossed by rounding.
  near = Target.read(value.rounded(each(0, 1, 3, 6))) else panic("it's a number")
  target = Target.units(near.units + Int(nudge))
  text = reading(overall_goal(measure, :exactly, target), value)
  shown = Target.read(text)
  seems_under = text == "just under" or (shown is some(number) and number < target)
  seems_over = text == "just over" or (shown is some(number) and number > target)
  expect seems_under == overall_goal(measure, :less, target).is_met(scene.data, four_slopes)
  expect seems_over == overall_goal(measure, :more, target).is_met(scene.data, four_slopes)
  expect (text == "exactly" or shown == target)
    == overall_goal(measure, :exactly, target).is_met(scene.data, four_slopes)
}
