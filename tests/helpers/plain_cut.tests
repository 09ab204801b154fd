// A plain version of `cut`'s rules. It measures with the bench's tools, and never with the
// library's geometry.

import math { tau }
import /cam { Misfit, Toy }
import /point { Point }
import ./bench {
  direction, distance, expect_working_cam, gap, lean, resting_height, resting_height_either_way,
  resting_leans, slack, turning, upright, wall_margin, wanted_centers,
}
import ./calls { Cam, cam_for }
import ./points { axle }

// What the plain version finds at one sample.
data Reading {
  center: Point,
  touch: Point,
  path_slope: F64,

  // The roller's radius over that of its path, which is negative in a hollow.
  sharpness: F64,

  // How much room the cam needs here, from the axle.
  extent: F64,
}

fn take_readings(lifts: [F64], toy: Toy, radius: Int) -> List<Reading> {
  (count, roller) = (lifts.size, toy.roller_radius)
  centers = wanted_centers(lifts, toy, radius)
  List.filled_by(count, i => {
    (before, here, after) = (centers[(i + count - 1) % count], centers[i], centers[(i + 1) % count])
    height = distance(axle, here)

    // A tangent makes the same angle with a chord as the chord subtends at a third point.
    tangent = direction(here, before) + direction(after, here) - direction(after, before)
    touch = Point { x: here.x + roller * tangent.sin(), y: here.y - roller * tangent.cos() }
    climb = max((distance(axle, before) - height).abs(), (distance(axle, after) - height).abs())
    sides = distance(before, here) * distance(here, after) * distance(before, after)
    Reading {
      center: here,
      touch,
      path_slope: max(lean(here, touch), climb.atan2(height * tau / F64(count)).to_degrees()),
      sharpness: -2.0 * turning(before, here, after) / sides * roller,
      extent: max(distance(axle, touch), height - roller),
    }
  })
}

fn outline_of(readings: [Reading]) -> List<Point> {
  List.filled_by(readings.size + 1, i => readings[i % readings.size].touch)
}

// The slope for each place that the roller rests on.
fn Reading.slopes(self, outline: [Point], toy: Toy) -> List<F64> {
  resting_leans(upright(outline, @center), toy.roller_radius).map(push => max(@path_slope, push))
}

// An excess is how far a rule is broken, which is negative if it's kept with room to spare.

fn Reading.box_excess(self, toy: Toy) -> F64 { @extent - F64(toy.box_width) / 2.0 - wall_margin }

// Too sharp a peak, or an outline that doubles back on either side of the sample.
fn bend_excess(readings: [Reading], i: Size) -> F64 {
  count = readings.size
  (before, here, after) =
    (readings[(i + count - 1) % count], readings[i], readings[(i + 1) % count])
  backward = max(turning(axle, before.touch, here.touch), turning(axle, here.touch, after.touch))
  max(here.sharpness - 1.0, backward)
}

// Wood that stops the roller too high, pokes too far into it, or lies over its center.
fn Reading.wood_excess(self, outline: [Point], toy: Toy) -> F64 {
  (wood, wanted) = (upright(outline, @center), distance(axle, @center))
  too_high = resting_height_either_way(wood, toy.roller_radius) - wanted - toy.tolerance
  too_deep = toy.roller_radius - toy.tolerance - gap(@center, outline)
  max(too_high, max(too_deep, resting_height(wood, 0.0) - wanted))
}

// Returns true if the cam breaks any rule by more than `margin`.
fn breaks_a_rule(lifts: [F64], toy: Toy, radius: Int, margin: F64) -> Bool {
  readings = take_readings(lifts, toy, radius)
  for i, reading in readings {
    excesses = [
      reading.path_slope - toy.slope_limit,
      reading.box_excess(toy),
      bend_excess(readings, i),
    ]
    if excesses.any(excess => not excess <= margin) { return true }
  }

  outline = outline_of(readings)
  if readings.any(reading => not reading.wood_excess(outline, toy) <= margin) { return true }

  // A negative margin asks whether rounding could break a rule, and so whether a tie could.
  readings.any(reading => {
    slopes = reading.slopes(outline, toy)
    slope = (if margin < 0.0 { slopes.max() } else { slopes.min() }) else never
    not slope - toy.slope_limit <= margin
  })
}

// Within the slack, rounding may decide a reason either way.
fn agrees(is_reported: Bool, excess: F64) -> Bool {
  if is_reported { excess > -slack } else { excess <= slack }
}

fn expect_true_misfit(lifts: [F64], toy: Toy, misfit: Misfit) {
  rise = (lifts.max() else never) - (lifts.min() else never)
  var largest = toy.min_radius
  while F64(largest + 1) + rise <= F64(toy.box_width) / 2.0 + wall_margin { largest += 1 }
  expect misfit.radius == largest and not misfit.offenses.is_empty()

  readings = take_readings(lifts, toy, largest)
  outline = outline_of(readings)
  for i, reading in readings {
    offense = misfit.offenses.first_where(listed => listed.sample == i)
    undercut_excess = max(bend_excess(readings, i), reading.wood_excess(outline, toy))
    jams = offense?.jams else false
    expect reading.slopes(outline, toy).any(slope => agrees(jams, slope - toy.slope_limit))
    expect agrees(offense?.is_undercut else false, undercut_excess)
    expect agrees(offense?.hits_box else false, reading.box_excess(toy))
  }

  for offense in misfit.offenses {
    reading = readings[offense.sample]
    expect reading.slopes(outline, toy).any(slope => offense.slope.is_near(slope, slack))
    expect offense.angle.is_near(
      (90.0 - direction(reading.center, axle).to_degrees()).floor_mod(360.0),
      slack,
    )
  }
}

// Cuts a cam, and checks the answer on the bench and against the plain version. Returns true if a
// cam was cut.
pub fn check_cut(lifts: [F64], toy: Toy) -> Bool {
  Cam { radius, outline } = cam_for(lifts, toy) catch :no_fit(misfit) {
    expect_true_misfit(lifts, toy, misfit)
    for any_radius in toy.min_radius..=toy.box_width / 2 {
      expect breaks_a_rule(lifts, toy, any_radius, -slack)
    }

    return false
  }

  expect_working_cam(lifts, toy, radius, outline)
  expect radius >= toy.min_radius and not breaks_a_rule(lifts, toy, radius, slack)
  for smaller in toy.min_radius..radius { expect breaks_a_rule(lifts, toy, smaller, -slack) }
  for i, point in outline_of(take_readings(lifts, toy, radius)) {
    expect distance(point, outline[i]) <= slack
  }

  true
}
