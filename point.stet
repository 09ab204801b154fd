// Plane geometry, which knows nothing of cams.

// A place on the drawing, in millimeters. The axle is at (0, 0), x runs right and y runs up.
pub data Point { x: F64, y: F64 }

pub fn Point.length_squared(self) -> F64 { @x * @x + @y * @y }

// Returns the point after it has gone `turn` radians around the axle.
pub fn Point.turned_clockwise(self, turn: F64) -> Point {
  (sine, cosine) = (turn.sin(), turn.cos())
  Point { x: @x * cosine + @y * sine, y: @y * cosine - @x * sine }
}

// Returns the point after the drawing has been turned to put `top` straight above the axle. `top`
// has a length of 1.
pub fn Point.with_top(self, top: Point) -> Point {
  Point { x: @x * top.y - @y * top.x, y: @x * top.x + @y * top.y }
}

// Returns true if this is less than half a turn clockwise of `other`, as seen from the axle.
pub fn Point.is_clockwise_of(self, other: Point) -> Bool { @x * other.y > @y * other.x }

// Returns true if a line of `path` that runs clockwise has this point between it and the axle.
pub fn Point.is_inside(self, path: [Point]) -> Bool {
  claim result == any end in 1..path.size { @is_under(path[end - 1], path[end]) }

  for end in 1..path.size {
    if @is_under(path[end - 1], path[end]) { return true }
  }

  false
}

// Returns true if this is in the triangle that runs clockwise from the axle to `start` and `end`.
// The two sides that meet at the axle count, so that nothing slips between neighboring triangles.
pub fn Point.is_under(self, start: Point, end: Point) -> Bool {
  not start.is_clockwise_of(self)
    and not @is_clockwise_of(end)
    and (@x - start.x) * (end.y - start.y) > (@y - start.y) * (end.x - start.x)
}

// Returns true if the straight lines that join `path` all stay at least `distance` away.
pub fn Point.is_clear_of(self, path: [Point], distance: F64) -> Bool {
  claim result == every end in 1..path.size {
    @distance_squared_to(path[end - 1], path[end]) >= distance * distance
  }

  for end in 1..path.size {
    if not @distance_squared_to(path[end - 1], path[end]) >= distance * distance { return false }
  }

  true
}

// Returns the square of the distance to the nearest place on a line that has two ends.
pub fn Point.distance_squared_to(self, start: Point, end: Point) -> F64 {
  line = Point { x: end.x - start.x, y: end.y - start.y }
  offset = Point { x: @x - start.x, y: @y - start.y }
  along = offset.x * line.x + offset.y * line.y
  if along <= 0.0 { return offset.length_squared() }
  if along >= line.length_squared() {
    return Point { x: @x - end.x, y: @y - end.y }.length_squared()
  }

  across = offset.x * line.y - offset.y * line.x
  across * across / line.length_squared()
}
