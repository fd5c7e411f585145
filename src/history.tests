type Step = add(Point) | set(List<Point>) | undo | redo

test "undo and redo match a list of whole copies" (steps: List<Step>) {
  var history = History.new(), copies: List<List<Point>> = [[]], at = 0
  for step in steps {
    var next = copy copies[at]
    match step {
      :add(point) => {
        history.add([point])
        next.push(point)
      }
      :set(data) => {
        history.set(data)
        next = data
      }
      :undo => {
        expect history.undo() == (at > 0)
        at = max(at - 1, 0)
      }
      :redo => {
        expect history.redo() == (at < copies.size - 1)
        at = min(at + 1, copies.size - 1)
      }
    }

    if step is :add(_) | :set(_) and next != copies[at] {
      at += 1
      copies.truncate(at)
      copies.push(next)
    }

    expect history.current == copies[at]
  }
}
