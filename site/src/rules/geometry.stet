// Points on the map, which is measured in tenths of a meter from its top left corner.

pub data Point { x: F64, y: F64 }

pub fn Point.plus(self, other: Point) -> Point { Point { x: @x + other.x, y: @y + other.y } }

pub fn Point.minus(self, other: Point) -> Point { Point { x: @x - other.x, y: @y - other.y } }

pub fn Point.dot(self, other: Point) -> F64 { @x * other.x + @y * other.y }

pub fn Point.distance_to(self, other: Point) -> F64 {
  gap = @minus(other)
  gap.dot(gap).sqrt()
}

// The point that's `share` of the way from here to `other`.
pub fn Point.toward(self, other: Point, share: F64) -> Point {
  Point { x: @x + (other.x - @x) * share, y: @y + (other.y - @y) * share }
}

pub fn Point.distance_to_segment(self, start: Point, end: Point) -> F64 {
  along = end.minus(start)
  share = @minus(start).dot(along) / along.dot(along)
  @distance_to(start.toward(end, share.clamp(0.0, 1.0)))
}

test "a segment is measured from its side, or from its nearer end" {
  (start, end) = (Point { x: 10.0, y: 0.0 }, Point { x: 20.0, y: 0.0 })
  expect Point { x: 15.0, y: 7.0 }.distance_to_segment(start, end) == 7.0
  expect Point { x: 23.0, y: 4.0 }.distance_to_segment(start, end) == 5.0
}
