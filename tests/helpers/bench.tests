// Measures an outline as if it were wood on the bench. Nothing here calls the library's geometry,
// so that a slip in one isn't in both.

import math { tau }
import /cam { Toy }
import /point { Point }
import ./calls { Cam, cam_for }
import ./points { axle }

// Rounding may move a measurement by this much, in millimeters or degrees.
pub const slack = 1e-7

// How far past the wall a cam may reach, and how finely that can be measured in a box of ours.
pub const wall_margin = 1e-9
const wall_slack = 1e-12

pub fn distance(a: Point, b: Point) -> F64 { (a.x - b.x).hypot(a.y - b.y) }

pub fn direction(to: Point, from: Point) -> F64 { (to.y - from.y).atan2(to.x - from.x) }

// Returns a number that's positive if a, b and c turn left, and negative if they turn right.
pub fn turning(a: Point, b: Point, c: Point) -> F64 {
  (b.x - a.x) * (c.y - a.y) - (b.y - a.y) * (c.x - a.x)
}

fn crosses_itself(outline: [Point]) -> Bool {
  for i in 1..outline.size {
    for j in 1..i {
      (a, b, c, d) = (outline[i - 1], outline[i], outline[j - 1], outline[j])
      if turning(a, b, c) * turning(a, b, d) < 0.0 and turning(c, d, a) * turning(c, d, b) < 0.0 {
        return true
      }
    }
  }

  false
}

// Returns the place between a and b that's nearest to `center`.
fn foot(center: Point, a: Point, b: Point) -> Point {
  along = (center.x - a.x) * (b.x - a.x) + (center.y - a.y) * (b.y - a.y)
  share = (along / distance(a, b).powi(2)).clamp(0.0, 1.0)
  Point { x: a.x + share * (b.x - a.x), y: a.y + share * (b.y - a.y) }
}

pub fn gap(center: Point, outline: [Point]) -> F64 {
  var nearest = F64.infinity()
  for i in 1..outline.size {
    nearest = min(nearest, distance(center, foot(center, outline[i - 1], outline[i])))
  }

  nearest
}

// Returns the outline as it stands when the way from the axle to `center` points straight up.
pub fn upright(outline: [Point], center: Point) -> List<Point> {
  height = distance(axle, center)
  outline.map(point => Point {
    x: turning(axle, point, center) / height,
    y: (point.x * center.x + point.y * center.y) / height,
  })
}

// Lowers a roller onto an outline from straight above the axle, and returns the height at which its
// center stops. A roller of size 0 finds the top of the wood.
pub fn resting_height(outline: [Point], roller: F64) -> F64 {
  var height = 0.0
  for i in 1..outline.size {
    (a, b) = (outline[i - 1], outline[i])

    // It can land on a corner, or on an edge that faces up.
    if a.x.abs() < roller {
      height = max(height, a.y + (roller * roller - a.x * a.x).sqrt())
    }

    if a.x < b.x {
      tilt = direction(b, a)
      share = (roller * tilt.sin() - a.x) / (b.x - a.x)
      if 0.0 <= share <= 1.0 {
        height = max(height, a.y + share * (b.y - a.y) + roller * tilt.cos())
      }
    }
  }

  height
}

// An outline that's refused may double back, and a line stops the roller whichever way it runs.
pub fn resting_height_either_way(outline: [Point], roller: F64) -> F64 {
  max(resting_height(outline, roller), resting_height(outline.reversed(), roller))
}

// Returns where the roller's center should be at each sample.
pub fn wanted_centers(lifts: [F64], toy: Toy, radius: Int) -> List<Point> {
  lowest = lifts.min() else never
  List.filled_by(lifts.size, sample => {
    height = F64(radius) + toy.roller_radius + lifts[sample] - lowest
    turn = tau * F64(sample) / F64(lifts.size)
    Point { x: height * turn.sin(), y: height * turn.cos() }
  })
}

// Returns the angle between the rod and a push from `touch`, in degrees.
pub fn lean(center: Point, touch: Point) -> F64 {
  (x, y) = (center.x - touch.x, center.y - touch.y)
  (x * center.y - y * center.x).abs().atan2(x * center.x + y * center.y).to_degrees()
}

// Lowers a roller onto an outline, and returns the lean of the push from the wood that stops it. If
// it touches several places at once, any of them may be the one that pushes.
pub fn resting_leans(outline: [Point], roller: F64) -> List<F64> {
  center = Point { x: 0.0, y: resting_height_either_way(outline, roller) }
  var leans = List<F64>()
  for i in 1..outline.size {
    touch = foot(center, outline[i - 1], outline[i])
    if distance(center, touch).is_near(roller, 1e-12) { leans.push(lean(center, touch)) }
  }

  expect not leans.is_empty()
  leans
}

pub fn expect_working_cam(lifts: [F64], toy: Toy, radius: Int, outline: [Point]) {
  expect outline[lifts.size] == outline[0]
  expect not crosses_itself(outline)
  for sample, center in wanted_centers(lifts, toy, radius) {
    touch = outline[sample]
    expect distance(center, touch).is_near(toy.roller_radius, slack)
    expect gap(center, outline) >= toy.roller_radius - toy.tolerance - slack
    expect lean(center, touch) <= toy.slope_limit + slack
    expect distance(axle, touch) <= F64(toy.box_width) / 2.0 + wall_margin + wall_slack

    // The roller rests no lower than its lift, and no higher than the tolerance allows. One that's
    // smaller by the tolerance gets all the way down.
    (wood, wanted) = (upright(outline, center), distance(axle, center))
    expect resting_height(wood, toy.roller_radius) >= wanted - slack
    expect resting_height(wood, toy.roller_radius) <= wanted + toy.tolerance + slack
    expect resting_height(wood, toy.roller_radius - toy.tolerance) <= wanted + slack

    // Whatever wood it comes to rest on, the push doesn't jam it.
    expect resting_leans(wood, toy.roller_radius).any(push => push <= toy.slope_limit + slack)
  }
}

// A ride turns a cam under the roller a tenth of a degree at a time.
pub const ride_steps = 3600

// How high the roller's center rests at each step, on a cam of this radius.
pub data Ride { radius: Int, heights: List<F64> }

pub fn ride(lifts: [F64], toy: Toy) -> Ride {
  Cam { radius, outline } = cam_for(lifts, toy)
  heights = List.filled_by(ride_steps, step => {
    turn = tau * F64(step) / F64(ride_steps)
    resting_height(upright(outline, Point { x: turn.sin(), y: turn.cos() }), toy.roller_radius)
  })

  Ride { radius, heights }
}

// Returns the farthest that the roller gets from `wanted`, whose lifts are evenly spaced from 0 up.
pub fn Ride.lift_error(self, wanted: [F64], toy: Toy) -> F64 {
  var error = 0.0
  for i, lift in wanted {
    height = @heights[i * ride_steps / wanted.size]
    error = max(error, (height - toy.roller_radius - F64(@radius) - lift).abs())
  }

  error
}

pub fn Ride.steepest_slope(self) -> F64 {
  var slope = 0.0
  for step, here in @heights {
    next = @heights[(step + 1) % ride_steps]
    run = (here + next) / 2.0 * tau / F64(ride_steps)
    slope = max(slope, (next - here).abs().atan2(run).to_degrees())
  }

  slope
}
