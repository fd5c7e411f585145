// Saves successful designs as CSV tables, under names that say which challenge they met.
import io
import unicode
import ./challenge { Challenge, free_play_index }
import ./points { Point }

// This leaves room for the numbers, within any file system's limit on a name.
const max_stem_bytes = 100

// A name that someone else is still saving after this long is passed over. If that keeps happening,
// the disk itself may be stuck, so the save fails.
const wait_for_name = 1s
const max_busy_names = 3

pub data NotMet {}

// A stacked point gets a row of its own. No cell ever needs quotes.
pub fn to_table(data: [Point]) -> Text {
  claim result == "x,y,group\n" + data.map(p => "{p.x},{p.y},{p.group.name}\n").join("")

  var text = "x,y,group\n"
  for point in data { text.add("{point.x},{point.y},{point.group.name}\n") }
  text
}

// Turns "Simpson's paradox" into "simpsons-paradox".
fn file_stem(title: Str) -> Text {
  var spaced = ""
  for char in unicode.lower(title).replace("'", "").chars {
    spaced.push_char(if unicode.is_letter(char) or char.is_digit() { char } else { ' ' })
  }

  stem = spaced.first_bytes(max_stem_bytes).words().list().join("-")
  if stem.is_empty() { "design" } else { stem }
}

// Saves the points under the first free name, and returns that name. The second table for challenge
// 1 is 1-uphill-2.csv, and free play has no number in front.
pub fn save(folder: Path, challenge_number: Size, attempted: Challenge, data: [Point]) -> Text {
  // What's written is the table of the points that were judged, and they passed.
  claim before io.save_new(_, bytes, _) { attempted.is_met(data) and bytes == to_table(data).bytes }
  claim if succeeds { io.save_new returned _ }

  // The screen is frozen during a save, so it mustn't wait long for someone else's.
  claim before io.save_new(_, _, wait) { wait <= 2s }

  if not attempted.is_met(data) { fail NotMet {} }
  prefix = if attempted.is_free_play() { "" } else { "{challenge_number}-" }
  (stem, text) = (file_stem(attempted.title), to_table(data))
  io.make_folders(folder)
  var number = 0, busy_names = 0
  loop {
    number += 1
    name = "{prefix}{stem}-{number}.csv"
    io.save_new("{folder}/{name}", text, wait: wait_for_name) catch e {
      match e.reason {
        :exists => {}
        :busy if busy_names < max_busy_names => busy_names += 1
        else => fail e
      }

      continue
    }

    return name
  }
}

// Returns the position of the challenge that a table's own name gives, or none if its number is no
// challenge's. Free play has no number, and takes the names with none in front.
pub fn challenge_named_by(path: Str, challenges: [Challenge]) -> Size? {
  claim if result is some(index) { index < challenges.size }

  (prefix, rest) = (path.cut_last('/').1 else path).cut('-')
  is_numbered = rest is not none and not prefix.is_empty() and prefix.bytes.all(c => c.is_digit())
  if not is_numbered { return free_play_index(challenges) }
  number = try Size.of(try prefix.parse_digits(10))
  named = try challenges.get(number - 1)
  if named.is_free_play() { none } else { number - 1 }
}
