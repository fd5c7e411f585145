import ./points { Coordinate, Group, Point }

pub fn at(pairs: [(Coordinate, Coordinate)], group: Group = :blue) -> List<Point> {
  pairs.map(((x, y)) => Point { x, y, group })
}
