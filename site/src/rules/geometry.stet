// Points and lines on the cutting board. As in SVG, y grows downward.

pub const board_width = 1000
pub const board_height = 480
pub const millimeters_per_unit = 0.5

pub data Point { x: F64, y: F64 }

pub fn point(x: F64, y: F64) -> Point { Point { x, y } }

// The point at distance 1 from the origin, at this angle in radians.
pub fn heading(angle: F64) -> Point { point(angle.cos(), angle.sin()) }

pub fn Point.plus(self, other: Point) -> Point { point(@x + other.x, @y + other.y) }
pub fn Point.minus(self, other: Point) -> Point { point(@x - other.x, @y - other.y) }
pub fn Point.times(self, factor: F64) -> Point { point(@x * factor, @y * factor) }
pub fn Point.dot(self, other: Point) -> F64 { @x * other.x + @y * other.y }
pub fn Point.cross(self, other: Point) -> F64 { @x * other.y - @y * other.x }
pub fn Point.length(self) -> F64 { @dot(self).sqrt() }
pub fn Point.distance(self, other: Point) -> F64 { @minus(other).length() }

pub fn Point.toward(self, other: Point, fraction: F64) -> Point {
  @plus(other.minus(self).times(fraction))
}

// An endless line. Its direction has length 1.
pub data Line { origin: Point, direction: Point }

pub fn line_through(from: Point, to: Point) -> Line? {
  length = from.distance(to)
  if length == 0.0 { return none }
  Line { origin: from, direction: to.minus(from).times(1.0 / length) }
}

// The point that's this far along the line from its origin.
pub fn Line.at(self, distance: F64) -> Point { @origin.plus(@direction.times(distance)) }

// How far along the line a point is, and how far to its side.
pub fn Line.along(self, spot: Point) -> F64 { @direction.dot(spot.minus(@origin)) }
pub fn Line.aside(self, spot: Point) -> F64 { @direction.cross(spot.minus(@origin)) }

// The parallel line whose points are all `distance` aside of this one.
pub fn Line.shifted(self, distance: F64) -> Line {
  sideways = point(-@direction.y, @direction.x)
  Line { origin: @origin.plus(sideways.times(distance)), direction: @direction }
}

pub data Segment { from: Point, to: Point }

pub fn Segment.nearest_to(self, spot: Point) -> Point {
  line = line_through(@from, @to) else return @from
  line.at(line.along(spot).clamp(0.0, @from.distance(@to)))
}

pub data Bounds { low: Point, high: Point }

pub fn bounds_of(points: [Point]) -> Bounds {
  require points.size > 0

  var low = points[0], high = points[0]
  for spot in points {
    low = point(min(low.x, spot.x), min(low.y, spot.y))
    high = point(max(high.x, spot.x), max(high.y, spot.y))
  }

  Bounds { low, high }
}

pub fn Bounds.width(self) -> F64 { @high.x - @low.x }
pub fn Bounds.height(self) -> F64 { @high.y - @low.y }
pub fn Bounds.middle(self) -> Point { @low.toward(@high, 0.5) }
