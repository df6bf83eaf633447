// Squares and directions on the drawing, where x grows to the east and y to the south.

pub table Direction | dx: Int | dy: Int {
  north             | 0       | -1
  east              | 1       | 0
  south             | 0       | 1
  west              | -1      | 0
}

// The direction on the right of someone who faces this way.
pub table right_of(facing: Direction) -> Direction {
  :north => :east
  :east  => :south
  :south => :west
  :west  => :north
}

pub fn opposite(direction: Direction) -> Direction { right_of(right_of(direction)) }

pub data Point { x: Int, y: Int }

pub fn Point.step(self, direction: Direction) -> Point {
  Point { x: @x + direction.dx, y: @y + direction.dy }
}

pub spec fn is_beside(a: Point, b: Point) -> Bool {
  (b.x == a.x and (b.y == a.y - 1 or b.y == a.y + 1))
    or (b.y == a.y and (b.x == a.x - 1 or b.x == a.x + 1))
}

pub fn Point.neighbors(self) -> List<Point> {
  claim every other: Point { result.has(other) == is_beside(self, other) }

  Direction.all.map(direction => @step(direction))
}

// Returns none unless the squares are side by side.
pub fn Point.direction_to(self, other: Point) -> Direction? {
  Direction.all.first_where(direction => @step(direction) == other)
}

// A rectangle of squares, which includes all four of its edges.
pub data Area { left: Int, top: Int, right: Int, bottom: Int }

pub fn Area.at(point: Point) -> Area { Area.between(point, point) }

pub fn Area.between(a: Point, b: Point) -> Area {
  Area { left: min(a.x, b.x), top: min(a.y, b.y), right: max(a.x, b.x), bottom: max(a.y, b.y) }
}

// The smallest area that holds all of the points, or none if there aren't any.
pub fn Area.around(points: [Point]) -> Area? {
  xs = points.map(point => point.x)
  ys = points.map(point => point.y)
  Area { left: try xs.min(), top: try ys.min(), right: try xs.max(), bottom: try ys.max() }
}

pub fn Area.width(self) -> Int { @right - @left + 1 }
pub fn Area.height(self) -> Int { @bottom - @top + 1 }

pub fn Area.is_empty(self) -> Bool { @right < @left or @bottom < @top }

pub fn Area.middle(self) -> Point {
  Point { x: (@left + @right).floor_div(2), y: (@top + @bottom).floor_div(2) }
}

pub fn Area.has(self, point: Point) -> Bool {
  @left <= point.x <= @right and @top <= point.y <= @bottom
}

pub fn Area.holds(self, other: Area) -> Bool {
  @left <= other.left and other.right <= @right and @top <= other.top and other.bottom <= @bottom
}

pub fn Area.nearest_to(self, point: Point) -> Point {
  Point { x: point.x.clamp(@left, @right), y: point.y.clamp(@top, @bottom) }
}

pub fn Area.overlaps(self, other: Area) -> Bool {
  @left <= other.right and other.left <= @right and @top <= other.bottom and other.top <= @bottom
}

pub fn Area.shared_with(self, other: Area) -> Area {
  Area {
    left: max(@left, other.left),
    top: max(@top, other.top),
    right: min(@right, other.right),
    bottom: min(@bottom, other.bottom),
  }
}

pub fn Area.moved(self, dx: Int, dy: Int) -> Area {
  Area { left: @left + dx, top: @top + dy, right: @right + dx, bottom: @bottom + dy }
}

pub fn Area.grown(self, margin: Int) -> Area {
  Area {
    left: @left - margin,
    top: @top - margin,
    right: @right + margin,
    bottom: @bottom + margin,
  }
}

pub fn Area.has_on_edge(self, point: Point) -> Bool {
  point.x == @left or point.x == @right or point.y == @top or point.y == @bottom
}

// Its squares, in reading order.
pub fn Area.points(self) -> List<Point> {
  var points = List<Point>()
  for y in @top..=@bottom {
    for x in @left..=@right { points.push(Point { x, y }) }
  }

  points
}
