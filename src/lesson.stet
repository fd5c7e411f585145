// The text in which a teacher writes challenges. challenges.txt is an example.
import ./challenge { Challenge, Condition, Goal, Measure, Relation, Scope }
import ./exact { Target }
import ./points { Group, Point }

const built_in_text: [u8] = embed "challenges.txt"

pub table Problem | message: LogLine {
  not_utf8        | "this line isn't UTF-8 text, and the lesson must be saved as UTF-8"
  unknown_line    | "expected a line that starts with title:, brief:, goal:, start: or locked:"
  no_title        | "a challenge has to start with a title"
  no_goals        | "this challenge has no goals"
  no_table_name   | "expected the name of a table"
  bad_measure     | "expected n, groups, mean-x, mean-y, slope, r, added or removed, perhaps after each or a color"
  each_change     | "added and removed may come after a color, but not after each"
  no_table        | "added and removed need a challenge that has a table"
  bad_condition   | "expected undefined, or one of < <= = >= > and a number, with spaces between"
  bad_number      | "expected a number with at most 12 digits before the point and 6 after it"
}

pub data Mistake { line_number: Int, problem: Problem }

// A challenge that's being read, with the lines to report if it turns out to lack something.
type Draft {
  challenge: Challenge,
  title_line: Int,
  // The line of its first goal about `added` or `removed`.
  needs_table_at: Int? = none,
}

pub fn built_in() -> List<Challenge> {
  parse(built_in_text.utf8_lossy(), _ => panic("the built-in challenges have no tables")) catch _ {
    panic("the built-in challenges are valid")
  }
}

pub fn decode(contents: [u8]) -> Str {
  if contents.utf8() is some(text) { return text }
  index = contents.split('\n').list().find_where(line => line.utf8() is none)
    else panic("a line break is never a part of another character")
  fail Mistake { line_number: index + 1, problem: :not_utf8 }
}

// Calls `read_table` with the name on each start: or locked: line.
pub fn parse<E>(text: Str, read_table: fn(Str) -> List<Point> fails E) -> List<Challenge> {
  var drafts = List<Draft>()
  for index, untrimmed in text.trim_prefix("\u{feff}").lines() {
    (line, line_number) = (untrimmed.trim(), index + 1)
    if line.is_empty() or line.starts_with("#") { continue }
    add_line(edit drafts, line, line_number, read_table) catch Problem(problem) {
      fail Mistake { line_number, problem }
    }
  }

  check_complete(drafts)
  var challenges = List<Challenge>()
  for draft in take drafts { challenges.push(draft.challenge) }
  challenges
}

// This waits until every line is read, since a goal may come before its challenge's tables.
fn check_complete(drafts: [Draft]) {
  if drafts.is_empty() { fail Mistake { line_number: 1, problem: :no_title } }
  if drafts.first_where(draft => draft.challenge.goals.is_empty()) is some(draft) {
    fail Mistake { line_number: draft.title_line, problem: :no_goals }
  }

  for draft in drafts {
    if draft.needs_table_at is some(line_number) and not draft.challenge.has_table() {
      fail Mistake { line_number, problem: :no_table }
    }
  }
}

fn add_line<E>(
  edit drafts: List<Draft>,
  line: Str,
  line_number: Int,
  read_table: fn(Str) -> List<Point> fails E,
) {
  (key, some(rest)) = line.cut(':') else fail Problem.unknown_line
  value = rest.trim()
  if key == "title" {
    if value.is_empty() { fail Problem.no_title }
    return drafts.push(Draft { challenge: Challenge { title: value }, title_line: line_number })
  }

  edit draft = drafts.last() else fail Problem.no_title
  edit current = draft.challenge
  match key {
    "brief" => current.brief = "{current.brief} {value}".trim()
    "goal" => {
      goal = parse_goal(value.words().list())
      current.goals.push(goal)
      if goal.measure.needs_start() and draft.needs_table_at is none {
        draft.needs_table_at = line_number
      }
    }
    "start" | "locked" => {
      if value.is_empty() { fail Problem.no_table_name }
      current.start += read_table(value).map(point => Point { ..point, is_locked: key == "locked" })
    }
    else => fail Problem.unknown_line
  }
}

fn parse_goal(words: [Str]) -> Goal {
  scope = parse_scope(words.first() else fail Problem.bad_measure)
  rest = if scope is none { words } else { words[1..] }
  name = rest.first() else fail Problem.bad_measure
  measure = Measure.all.first_where(one => one.word == name) else fail Problem.bad_measure
  if scope == :each_group and measure.needs_start() { fail Problem.each_change }
  Goal { scope: scope else :overall, measure, condition: parse_condition(rest[1..]) }
}

fn parse_scope(word: Str) -> Scope? {
  match word {
    "all" => :overall
    "each" => :each_group
    else => :only(try Group.from_name(word))
  }
}

fn parse_condition(words: [Str]) -> Condition {
  if words is ["undefined"] { return :undefined }
  [sign, number] = words else fail Problem.bad_condition
  relation = Relation.all.first_where(one => one.sign == sign) else fail Problem.bad_condition
  :compared(relation, Target.read(number) else fail Problem.bad_number)
}

// Writes a goal as a teacher would.
pub fn goal_text(goal: Goal) -> Text {
  scope = match goal.scope {
    :overall => ""
    :each_group => "each "
    :only(group) => "{group.name} "
  }

  condition = match goal.condition {
    :undefined => "undefined"
    :compared(relation, target) => "{relation.sign} {target.text().without_trailing_zeros()}"
  }

  "{scope}{goal.measure.word} {condition}"
}
