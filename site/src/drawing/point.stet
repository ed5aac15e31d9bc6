// Positions and directions in a drawing, where y goes down.

pub data Point { x: F64, y: F64 }

pub fn Point.new(x: F64, y: F64) -> Point { Point { x, y } }

pub fn Point.plus(self, other: Point) -> Point { Point(@x + other.x, @y + other.y) }

pub fn Point.times(self, factor: F64) -> Point { Point(@x * factor, @y * factor) }

pub fn Point.moved(self, direction: Point, distance: F64) -> Point {
  @plus(direction.times(distance))
}

pub fn Point.dot(self, other: Point) -> F64 { @x * other.x + @y * other.y }

pub fn Point.halfway_to(self, other: Point) -> Point { @plus(other).times(0.5) }

// The point as it's written in an SVG path.
pub fn Point.svg(self) -> Text { "{@x.to_fixed(1)},{@y.to_fixed(1)}" }

pub fn path_through(points: [Point]) -> Text { "M{points.map(point => point.svg()).join(" L")}" }

// The top left and bottom right corners of the box round some points.
pub fn bounds(points: [Point]) -> (Point, Point) {
  var low = points[0], high = points[0]
  for point in points {
    low = Point(min(low.x, point.x), min(low.y, point.y))
    high = Point(max(high.x, point.x), max(high.y, point.y))
  }

  (low, high)
}
