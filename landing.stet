// Lowers a roller from straight above the axle, and finds where a piece of wood stops it.

import ./point { Point }

pub data Landing {
  // How far the roller's center is above the axle.
  height: F64,

  // The direction of the roller's rim where it touches, from left to right.
  tangent: Point,
}

// Returns how far the wood's push leans from straight up, in degrees.
pub fn Landing.slope(self) -> F64 { (@tangent.y.abs() / @tangent.x).atan().to_degrees() }

// Keeps whichever landing the roller comes to first.
pub fn Landing.rise_to(edit self, other: Landing?) {
  if other is some(landing) and landing.height > @height { self = landing }
}

// Returns none if the roller passes beside the corner.
pub fn land_on_corner(corner: Point, roller_radius: F64) -> Landing? {
  if not corner.x.abs() < roller_radius { return none }

  above = (roller_radius * roller_radius - corner.x * corner.x).sqrt()
  Landing { height: corner.y + above, tangent: Point { x: above, y: corner.x } }
}

// Returns none if the roller wouldn't touch between the line's ends.
pub fn land_on_line(start: Point, end: Point, roller_radius: F64) -> Landing? {
  (left, right) = if start.x < end.x { (start, end) } else { (end, start) }
  if not (left.x < right.x and left.x < roller_radius and -roller_radius < right.x) { return none }

  line = Point { x: right.x - left.x, y: right.y - left.y }
  length = line.length_squared().sqrt()
  touch_x = roller_radius * line.y / length
  if not left.x <= touch_x <= right.x { return none }

  touch_y = left.y + (touch_x - left.x) / line.x * line.y
  Landing { height: touch_y + roller_radius * line.x / length, tangent: line }
}
