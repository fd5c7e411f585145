import random
import ./designs
import ./helpers { at, unlocked }

// A table doesn't say which points were locked.
test "a saved table is read as the points that it was saved from" (data: List<Point>) {
  if data.is_empty() { return }
  expect parse(designs.to_table(data)) == unlocked(data)
}

test "a spreadsheet's table is read, and its points are blue if it has no groups" {
  expect parse("\u{feff}x,y\r\n10, 20\r\n10,20\r\n\r\n10,30\r\n")
    == at([(10, 20), (10, 20), (10, 30)])
  expect parse("\n \n x ,\ty, group \n 0 , 100 , pink ") == at([(0, 100)], :pink)
}

test "a bad row is reported with its line, and never rounded, clamped or skipped" {
  (row, problem) = each(
    ("12.5,40,blue", Problem.bad_coordinate),
    ("101,40,blue", Problem.bad_coordinate),
    ("10,-1,blue", Problem.bad_coordinate),
    ("10,18446744073709551656,blue", Problem.bad_coordinate),
    ("1 0,40,blue", Problem.bad_coordinate),
    (",,", Problem.bad_coordinate),
    ("x,y,group", Problem.bad_coordinate),
    ("10,40,red", Problem.bad_group),
    ("10,40,", Problem.bad_group),
    ("10,40", Problem.wrong_width),
    ("10,40,blue,", Problem.wrong_width),
    ("# a remark", Problem.wrong_width),
    (`""`, Problem.wrong_width),
    (`"10,40",blue`, Problem.stray_quote),
    (`10,40,"`, Problem.stray_quote),
  )

  expect parse("x,y,group\n\n1,2,blue\n{row}\n3,4,blue\n") fails Mistake.bad_line(4, problem)
}

test "a color isn't dropped from a table whose heading has no groups" {
  expect parse("x,y\n1,2,pink") fails Mistake.bad_line(2, :wrong_width)
}

test "a bad heading is reported with its line" {
  heading = each("1,2", "y,x", "x", "x;y", "x,y,color", "x,y,group,weight")
  expect parse("\n{heading}\n1,2\n") fails Mistake.bad_line(2, :bad_heading)
}

test "a table has to have a point" {
  expect parse(each("", "\u{feff}", "x,y,group\n", "x,y\r\n\r\n")) fails Mistake.no_points
}

test "any line is blank, or one point, or refused" (line: Text) {
  if line.contains("\n") { return }
  data = parse("x,y\n1,2\n{line}") catch mistake {
    expect mistake is :bad_line(3, _)
    return
  }

  expect data.size == if line.is_blank() { 1 } else { 2 }
}

fn outcome(text: Str) -> (List<Point>, Mistake?) {
  data = parse(text) catch mistake { return ([], mistake) }
  (data, none)
}

test "a pair of quotes around any cells changes neither the points nor the mistake" (
  data: List<Point>,
  spoiled: (u8, Text)?,
  seed: Int,
) {
  var cells =
    designs.to_table(data).lines().flat_map(line => line.split(',').map(cell => copy cell))
  if spoiled is some((place, text)) {
    cells[place % cells.size] = text.replace(`"`, "").replace(",", "").replace("\n", "")

    // A byte-order mark belongs to the file, and not to its first cell.
    cells[0] = cells[0].replace("\u{feff}", "")
  }

  var rng = random.new(seed)
  quoted = cells.map(cell => [cell, "\"{cell}\"", " \" {cell}\t\" "][rng.below(3)])
  [plain, wrapped] = [cells, quoted].map(all => all.chunks(3).map(row => row.join(",")).join("\n"))
    else panic("there are two")
  expect outcome(wrapped) == outcome(plain)
}

test "any other quote is refused at its line" (point: Point, places: List<u8>) {
  var lines = designs.to_table([point]).lines().map(line => copy line)
  index = each(0, 1)
  for place in places.first_items(4) { lines[index].insert(place % (lines[index].size + 1), `"`) }

  is_right = lines[index].split(',').all(cell => {
    bare = cell.replace(`"`, "")
    cell == bare or cell == "\"{bare}\""
  })

  (data, mistake) = outcome(lines.join("\n"))
  if is_right {
    expect data == unlocked([point])
  } else {
    expect mistake is some(:bad_line(number, _)) and number == index + 1
  }
}
