// Cuts cams for generated toys, and measures each outline as if it were wood on the bench. Nothing
// here calls the library's geometry.

import math { pi, tau }
import random
import /cam { Misfit, Toy }
import /point { Point }
import ./helpers/calls { Cam, cam_for, radius_for }
import ./helpers/motions { nods, sudden_peck }
import ./helpers/points { axle }
import ./helpers/toys { bird, pecker, roomy_bird }

// Rounding may move a measurement by this much, in millimeters or degrees.
const slack = 1e-7

// How far past the wall a cam may reach, and how finely that can be measured in a box of ours.
const wall_margin = 1e-9
const wall_slack = 1e-12

type Easing = sudden | straight | smooth
type Height = Int where -30 <= it <= 30
type Poses = List<Height> where 1 <= it.size <= 8
type SampleCount = Int where 3 <= it <= 60
type RollerSize = Int where 1 <= it <= 15
type SlopeLimit = Int where 1 <= it <= 89
type MinRadius = Int where 1 <= it <= 40
type BoxWidth = Int where 1 <= it <= 240

// A toy in whole numbers, so that measurements often tie with their limits.
data Order {
  poses: Poses,
  easing: Easing,
  samples: SampleCount,
  roller: RollerSize,
  slope_limit: SlopeLimit,
  min_radius: MinRadius,
  box_width: BoxWidth,
}

// The bird moves through `poses` in one turn.
fn motion(poses: [F64], easing: Easing, samples: Size) -> List<F64> {
  List.filled_by(samples, sample => {
    pose = sample * poses.size / samples
    elapsed = F64(sample * poses.size % samples) / F64(samples)
    moved = match easing {
      :sudden => 0.0
      :straight => elapsed
      :smooth => (1.0 - (pi * elapsed).cos()) / 2.0
    }

    poses[pose] + moved * (poses[(pose + 1) % poses.size] - poses[pose])
  })
}

fn Order.lifts(self) -> List<F64> { motion(@poses.map(pose => F64(pose)), @easing, @samples) }

fn Order.toy(self) -> Toy {
  Toy {
    roller_radius: F64(@roller),
    slope_limit: F64(@slope_limit),
    tolerance: 0.2,
    min_radius: @min_radius,
    box_width: @box_width,
  }
}

fn between(edit rng: random.Rng, low: F64, high: F64) -> F64 { low + rng.float() * (high - low) }

// Lifts that aren't round numbers, and may be far above or below zero.
fn any_lifts(edit rng: random.Rng, easing: Easing, samples: Size) -> List<F64> {
  (lowest, rise) = (between(edit rng, -100.0, 100.0), between(edit rng, 0.0, 30.0))
  poses = List.filled_by(2 + rng.below(7), _ => between(edit rng, lowest, lowest + rise))
  motion(poses, easing, samples)
}

// Half of these have a tolerance that's under a twentieth of the roller's radius.
fn any_toy(edit rng: random.Rng) -> Toy {
  roller_radius = between(edit rng, 0.5, 15.0)
  Toy {
    roller_radius,
    slope_limit: between(edit rng, 10.0, 89.0),
    tolerance: roller_radius
      * between(edit rng, 0.001, if rng.below(2) == 0 { 0.05 } else { 0.999 }),
    min_radius: 1 + rng.below(20),
    box_width: 20 + rng.below(180),
  }
}

fn distance(a: Point, b: Point) -> F64 { (a.x - b.x).hypot(a.y - b.y) }

fn direction(to: Point, from: Point) -> F64 { (to.y - from.y).atan2(to.x - from.x) }

// Returns a number that's positive if a, b and c turn left, and negative if they turn right.
fn turning(a: Point, b: Point, c: Point) -> F64 {
  (b.x - a.x) * (c.y - a.y) - (b.y - a.y) * (c.x - a.x)
}

fn crosses_itself(outline: [Point]) -> Bool {
  for i in 1..outline.size {
    for j in 1..i {
      (a, b, c, d) = (outline[i - 1], outline[i], outline[j - 1], outline[j])
      if turning(a, b, c) * turning(a, b, d) < 0.0 and turning(c, d, a) * turning(c, d, b) < 0.0 {
        return true
      }
    }
  }

  false
}

// Returns the place between a and b that's nearest to `center`.
fn foot(center: Point, a: Point, b: Point) -> Point {
  along = (center.x - a.x) * (b.x - a.x) + (center.y - a.y) * (b.y - a.y)
  share = (along / distance(a, b).powi(2)).clamp(0.0, 1.0)
  Point { x: a.x + share * (b.x - a.x), y: a.y + share * (b.y - a.y) }
}

fn gap(center: Point, outline: [Point]) -> F64 {
  var nearest = F64.infinity()
  for i in 1..outline.size {
    nearest = min(nearest, distance(center, foot(center, outline[i - 1], outline[i])))
  }

  nearest
}

// Returns the outline as it stands when the way from the axle to `center` points straight up.
fn upright(outline: [Point], center: Point) -> List<Point> {
  height = distance(axle, center)
  outline.map(point => Point {
    x: turning(axle, point, center) / height,
    y: (point.x * center.x + point.y * center.y) / height,
  })
}

// Lowers a roller onto an outline from straight above the axle, and returns the height at which its
// center stops. A roller of size 0 finds the top of the wood.
fn resting_height(outline: [Point], roller: F64) -> F64 {
  var height = 0.0
  for i in 1..outline.size {
    (a, b) = (outline[i - 1], outline[i])

    // It can land on a corner, or on an edge that faces up.
    if a.x.abs() < roller {
      height = max(height, a.y + (roller * roller - a.x * a.x).sqrt())
    }

    if a.x < b.x {
      tilt = direction(b, a)
      share = (roller * tilt.sin() - a.x) / (b.x - a.x)
      if 0.0 <= share <= 1.0 {
        height = max(height, a.y + share * (b.y - a.y) + roller * tilt.cos())
      }
    }
  }

  height
}

// Returns where the roller's center should be at each sample.
fn wanted_centers(lifts: [F64], toy: Toy, radius: Int) -> List<Point> {
  lowest = lifts.min() else never
  List.filled_by(lifts.size, sample => {
    height = F64(radius) + toy.roller_radius + lifts[sample] - lowest
    turn = tau * F64(sample) / F64(lifts.size)
    Point { x: height * turn.sin(), y: height * turn.cos() }
  })
}

// Returns the angle between the rod and a push from `touch`, in degrees.
fn lean(center: Point, touch: Point) -> F64 {
  (x, y) = (center.x - touch.x, center.y - touch.y)
  (x * center.y - y * center.x).abs().atan2(x * center.x + y * center.y).to_degrees()
}

// An outline that's refused may double back, and a line stops the roller whichever way it runs.
fn resting_height_either_way(outline: [Point], roller: F64) -> F64 {
  max(resting_height(outline, roller), resting_height(outline.reversed(), roller))
}

// Lowers a roller onto an outline, and returns the lean of the push from the wood that stops it. If
// it touches several places at once, any of them may be the one that pushes.
fn resting_leans(outline: [Point], roller: F64) -> List<F64> {
  center = Point { x: 0.0, y: resting_height_either_way(outline, roller) }
  var leans = List<F64>()
  for i in 1..outline.size {
    touch = foot(center, outline[i - 1], outline[i])
    if distance(center, touch).is_near(roller, 1e-12) { leans.push(lean(center, touch)) }
  }

  expect not leans.is_empty()
  leans
}

fn expect_working_cam(lifts: [F64], toy: Toy, radius: Int, outline: [Point]) {
  expect outline[lifts.size] == outline[0]
  expect not crosses_itself(outline)
  for sample, center in wanted_centers(lifts, toy, radius) {
    touch = outline[sample]
    expect distance(center, touch).is_near(toy.roller_radius, slack)
    expect gap(center, outline) >= toy.roller_radius - toy.tolerance - slack
    expect lean(center, touch) <= toy.slope_limit + slack
    expect distance(axle, touch) <= F64(toy.box_width) / 2.0 + wall_margin + wall_slack

    // The roller rests no lower than its lift, and no higher than the tolerance allows. One that's
    // smaller by the tolerance gets all the way down.
    (wood, wanted) = (upright(outline, center), distance(axle, center))
    expect resting_height(wood, toy.roller_radius) >= wanted - slack
    expect resting_height(wood, toy.roller_radius) <= wanted + toy.tolerance + slack
    expect resting_height(wood, toy.roller_radius - toy.tolerance) <= wanted + slack

    // Whatever wood it comes to rest on, the push doesn't jam it.
    expect resting_leans(wood, toy.roller_radius).any(push => push <= toy.slope_limit + slack)
  }
}

// What a plain version of the rules in README.md finds at one sample.
data Reading {
  center: Point,
  touch: Point,
  path_slope: F64,

  // The roller's radius over that of its path, which is negative in a hollow.
  sharpness: F64,

  // How much room the cam needs here, from the axle.
  reach: F64,
}

fn take_readings(lifts: [F64], toy: Toy, radius: Int) -> List<Reading> {
  (count, roller) = (lifts.size, toy.roller_radius)
  centers = wanted_centers(lifts, toy, radius)
  List.filled_by(count, i => {
    (before, here, after) = (centers[(i + count - 1) % count], centers[i], centers[(i + 1) % count])
    height = distance(axle, here)

    // A tangent makes the same angle with a chord as the chord subtends at a third point.
    tangent = direction(here, before) + direction(after, here) - direction(after, before)
    touch = Point { x: here.x + roller * tangent.sin(), y: here.y - roller * tangent.cos() }
    climb = max((distance(axle, before) - height).abs(), (distance(axle, after) - height).abs())
    sides = distance(before, here) * distance(here, after) * distance(before, after)
    Reading {
      center: here,
      touch,
      path_slope: max(lean(here, touch), climb.atan2(height * tau / F64(count)).to_degrees()),
      sharpness: -2.0 * turning(before, here, after) / sides * roller,
      reach: max(distance(axle, touch), height - roller),
    }
  })
}

fn outline_of(readings: [Reading]) -> List<Point> {
  List.filled_by(readings.size + 1, i => readings[i % readings.size].touch)
}

// The slope for each place that the roller rests on.
fn Reading.slopes(self, outline: [Point], toy: Toy) -> List<F64> {
  resting_leans(upright(outline, @center), toy.roller_radius).map(push => max(@path_slope, push))
}

// An excess is how far a rule is broken, which is negative if it's kept with room to spare.

fn Reading.box_excess(self, toy: Toy) -> F64 { @reach - F64(toy.box_width) / 2.0 - wall_margin }

// Too sharp a peak, or an outline that doubles back on either side of the sample.
fn bend_excess(readings: [Reading], i: Size) -> F64 {
  count = readings.size
  (before, here, after) =
    (readings[(i + count - 1) % count], readings[i], readings[(i + 1) % count])
  backward = max(turning(axle, before.touch, here.touch), turning(axle, here.touch, after.touch))
  max(here.sharpness - 1.0, backward)
}

// Wood that stops the roller too high, pokes too far into it, or lies over its center.
fn Reading.wood_excess(self, outline: [Point], toy: Toy) -> F64 {
  (wood, wanted) = (upright(outline, @center), distance(axle, @center))
  too_high = resting_height_either_way(wood, toy.roller_radius) - wanted - toy.tolerance
  too_deep = toy.roller_radius - toy.tolerance - gap(@center, outline)
  max(too_high, max(too_deep, resting_height(wood, 0.0) - wanted))
}

// Returns true if the cam breaks any rule by more than `margin`.
fn breaks_a_rule(lifts: [F64], toy: Toy, radius: Int, margin: F64) -> Bool {
  readings = take_readings(lifts, toy, radius)
  for i, reading in readings {
    excesses = [
      reading.path_slope - toy.slope_limit,
      reading.box_excess(toy),
      bend_excess(readings, i),
    ]
    if excesses.any(excess => not excess <= margin) { return true }
  }

  outline = outline_of(readings)
  if readings.any(reading => not reading.wood_excess(outline, toy) <= margin) { return true }

  // A negative margin asks whether rounding could break a rule, and so whether a tie could.
  readings.any(reading => {
    slopes = reading.slopes(outline, toy)
    slope = (if margin < 0.0 { slopes.max() } else { slopes.min() }) else never
    not slope - toy.slope_limit <= margin
  })
}

// Within the slack, rounding may decide a reason either way.
fn agrees(is_reported: Bool, excess: F64) -> Bool {
  if is_reported { excess > -slack } else { excess <= slack }
}

fn expect_true_misfit(lifts: [F64], toy: Toy, misfit: Misfit) {
  rise = (lifts.max() else never) - (lifts.min() else never)
  var largest = toy.min_radius
  while F64(largest + 1) + rise <= F64(toy.box_width) / 2.0 + wall_margin { largest += 1 }
  expect misfit.radius == largest and not misfit.offenses.is_empty()

  readings = take_readings(lifts, toy, largest)
  outline = outline_of(readings)
  for i, reading in readings {
    offense = misfit.offenses.first_where(listed => listed.sample == i)
    undercut_excess = max(bend_excess(readings, i), reading.wood_excess(outline, toy))
    jams = offense?.jams else false
    expect reading.slopes(outline, toy).any(slope => agrees(jams, slope - toy.slope_limit))
    expect agrees(offense?.is_undercut else false, undercut_excess)
    expect agrees(offense?.hits_box else false, reading.box_excess(toy))
  }

  for offense in misfit.offenses {
    reading = readings[offense.sample]
    expect reading.slopes(outline, toy).any(slope => offense.slope.is_near(slope, slack))
    expect offense.angle.is_near(
      (90.0 - direction(reading.center, axle).to_degrees()).floor_mod(360.0),
      slack,
    )
  }
}

// Returns true if a cam was cut.
fn check_cut(lifts: [F64], toy: Toy) -> Bool {
  Cam { radius, outline } = cam_for(lifts, toy) catch :no_fit(misfit) {
    expect_true_misfit(lifts, toy, misfit)
    for any_radius in toy.min_radius..=toy.box_width / 2 {
      expect breaks_a_rule(lifts, toy, any_radius, -slack)
    }

    return false
  }

  expect_working_cam(lifts, toy, radius, outline)
  expect radius >= toy.min_radius and not breaks_a_rule(lifts, toy, radius, slack)
  for smaller in toy.min_radius..radius { expect breaks_a_rule(lifts, toy, smaller, -slack) }
  for i, point in outline_of(take_readings(lifts, toy, radius)) {
    expect distance(point, outline[i]) <= slack
  }

  true
}

test "a cam works on the bench, and a plain version finds no smaller one" (order: Order) {
  _ = check_cut(order.lifts(), order.toy())
}

test "so it is for jagged motions with steep slopes, where far parts get in the roller's way" {
  var rng = random.new(1), accepted = 0
  for _ in 0..150 {
    order = Order {
      poses: List.filled_by(8, _ => rng.below(31)),
      easing: :straight,
      samples: 8 + 4 * rng.below(5),
      roller: 8 + rng.below(8),
      slope_limit: 80,
      min_radius: 1,
      box_width: 160,
    }

    if check_cut(order.lifts(), order.toy()) { accepted += 1 }
  }

  // The test is only worth having if it meets both outcomes often.
  expect 10 <= accepted <= 140
}

// At a radius of 4, the line down into this notch passes 1.9 mm over the roller's center. That's
// far enough from the center for the tolerance, but on the wrong side of it.
test "a cam grows until the roller's center is out of the wood" {
  notched = List.filled_by(24, i => if i == 6 { 0.0 } else if i == 7 { 5.0 } else { 20.0 })
  toy = Toy { roller_radius: 3.0, slope_limit: 85.0, tolerance: 2.5, min_radius: 1, box_width: 200 }
  expect check_cut(notched, toy)
}

// At a radius of 12, the motion's slope is under 30 degrees everywhere. But at 105 degrees the
// roller lands on a straight line of the outline, which leans by 34.
test "a cam grows until the line that the roller rests on doesn't jam" {
  lifts = motion([0.0, 1.0, 9.0, 0.0, 1.0, 8.0, 8.0, 6.0], :straight, 24)
  toy = Toy { ..roomy_bird, roller_radius: 8.0 }
  Cam { radius, outline } = cam_for(lifts, toy)
  for center in wanted_centers(lifts, toy, radius) {
    expect resting_leans(upright(outline, center), 8.0).all(push => push <= 30.0)
  }
}

// At 312 degrees, a corner of the step is exactly as far from the roller's center as the sample's
// own point is.
test "a roller may rest on two places at once" {
  toy = Toy { roller_radius: 13.0, slope_limit: 1.0, tolerance: 0.2, min_radius: 2, box_width: 1 }
  expect not check_cut(motion([5.0, 0.0], :sudden, 30), toy)
}

// At a radius of 12, the wood pokes less than 0.5 mm into the roller at 60 and 120 degrees. But it
// comes from the side, and so lifts it by 0.63.
test "a cam grows until the roller rests within the tolerance of its lift" {
  Cam { radius, outline } = cam_for(sudden_peck, pecker)
  for center in wanted_centers(sudden_peck, pecker, radius) {
    expect resting_height(upright(outline, center), 8.0) - distance(axle, center) <= 0.5
  }

  expect radius == 14
}

test "so it does beside a sudden step, whose wood pokes into the roller's side" {
  (lifts, toy) =
    (motion([0.0, 16.0, 16.0, 16.0], :sudden, 24), Toy { ..roomy_bird, slope_limit: 60.0 })
  expect ride(lifts, toy).lift_error(lifts, toy) <= toy.tolerance
}

test "README.md's two nods work on the bench, finely or coarsely sampled" {
  (samples, radius) = each((360, 22), (24, 24))
  toy = Toy { ..bird, box_width: 100 }
  expect radius_for(nods(samples, 2, 20.0), toy) == radius
  expect check_cut(nods(samples, 2, 20.0), toy)
}

test "so it is for any roller, tolerance and first radius" (
  seed: u64,
  easing: Easing,
  samples: SampleCount,
) {
  var rng = random.new(seed)
  _ = check_cut(any_lifts(edit rng, easing, samples), any_toy(edit rng))
}

test "so it is with the 360 samples that README.md recommends" {
  var rng = random.new(2), accepted = 0
  for round in 0..45 {
    lifts = any_lifts(edit rng, Easing.all[round % 3], 360)
    if check_cut(lifts, any_toy(edit rng)) { accepted += 1 }
  }

  expect 10 <= accepted <= 35
}

test "so it is for noise with a loose tolerance, where wood can cover the roller's center" {
  var rng = random.new(3), accepted = 0
  for _ in 0..150 {
    lifts = List.filled_by(20 + rng.below(20), _ => between(edit rng, 0.0, 40.0))
    toy = any_toy(edit rng)
    roller_radius = between(edit rng, 0.5, 3.0)
    if check_cut(lifts, Toy {
      ..toy,
      roller_radius,
      slope_limit: 89.0,
      tolerance: 0.95 * roller_radius,
    }) {
      accepted += 1
    }
  }

  expect 10 <= accepted <= 140
}

test "so it is for corners with gentle slopes, where the roller rests beside its own point" {
  var rng = random.new(4), accepted = 0
  for _ in 0..150 {
    poses = List.filled_by(8, _ => between(edit rng, 0.0, 10.0))
    toy = Toy {
      roller_radius: between(edit rng, 5.0, 15.0),
      slope_limit: between(edit rng, 15.0, 30.0),
      tolerance: between(edit rng, 0.2, 1.0),
      min_radius: 1,
      box_width: 56,
    }

    if check_cut(motion(poses, :straight, 12 + rng.below(37)), toy) { accepted += 1 }
  }

  expect 10 <= accepted <= 140
}

test "so it is for sudden pecks, whose steep sides lift the roller by more than they poke into it" {
  var rng = random.new(5), accepted = 0
  for _ in 0..150 {
    lifts = List.filled_by(8 + rng.below(17), _ => if rng.below(2) == 0 {
      0.0
    } else {
      between(edit rng, 0.0, 20.0)
    })

    toy = Toy {
      roller_radius: between(edit rng, 1.0, 8.0),
      slope_limit: between(edit rng, 45.0, 89.0),
      tolerance: between(edit rng, 0.1, 0.9),
      min_radius: 1,
      box_width: 90,
    }

    if check_cut(lifts, toy) { accepted += 1 }
  }

  expect 10 <= accepted <= 140
}

// The rules only speak of the samples. The tests below turn a cam under the roller a tenth of a
// degree at a time, and measure the figures in README.md's "Where the promises stop".

const ride_steps = 3600

// How high the roller's center rests at each step, on a cam of this radius.
data Ride { radius: Int, heights: List<F64> }

fn ride(lifts: [F64], toy: Toy) -> Ride {
  Cam { radius, outline } = cam_for(lifts, toy)
  heights = List.filled_by(ride_steps, step => {
    turn = tau * F64(step) / F64(ride_steps)
    resting_height(upright(outline, Point { x: turn.sin(), y: turn.cos() }), toy.roller_radius)
  })

  Ride { radius, heights }
}

// Returns the farthest that the roller gets from `wanted`, whose lifts are evenly spaced from 0 up.
fn Ride.lift_error(self, wanted: [F64], toy: Toy) -> F64 {
  var error = 0.0
  for i, lift in wanted {
    height = @heights[i * ride_steps / wanted.size]
    error = max(error, (height - toy.roller_radius - F64(@radius) - lift).abs())
  }

  error
}

fn Ride.steepest_slope(self) -> F64 {
  var slope = 0.0
  for step, here in @heights {
    next = @heights[(step + 1) % ride_steps]
    run = (here + next) / 2.0 * tau / F64(ride_steps)
    slope = max(slope, (next - here).abs().atan2(run).to_degrees())
  }

  slope
}

test "with 360 samples, a smooth motion is followed between them too" {
  turned = ride(nods(360, 2, 20.0), roomy_bird)
  expect turned.lift_error(nods(ride_steps, 2, 20.0), roomy_bird) < 0.003
  expect turned.steepest_slope().is_near(29.7, 0.05)
}

test "with 24 samples, the roller strays between them and climbs more steeply than the limit" {
  turned = ride(nods(24, 2, 20.0), roomy_bird)
  expect turned.lift_error(nods(ride_steps, 2, 20.0), roomy_bird).is_near(0.62, 0.005)
  expect turned.steepest_slope().is_near(34.1, 0.05)
}

test "with 3 samples, even a still bird gets a steep triangle" {
  turned = ride([0.0, 0.0, 0.0], Toy { ..roomy_bird, min_radius: 30 })
  expect turned.steepest_slope().is_near(52.4, 0.1)
}

test "with 3 samples, a line can pass much nearer to the axle than the radius" {
  made = cam_for([0.0, 15.0, 0.0], roomy_bird)
  expect made.radius == 8 and gap(axle, made.outline).is_near(2.5, 0.05)
}

test "the ends of a rest at the top bulge, so it doesn't fit a box with no play" {
  lifts = motion([0.0, 15.0, 15.0, 0.0], :smooth, 360)
  expect radius_for(lifts, Toy { ..bird, box_width: 60 }) fails :no_fit(_)
  made = cam_for(lifts, Toy { ..bird, box_width: 61 })
  expect made.radius == 15 and distance(axle, made.outline[90]).is_near(30.00004, 0.000005)
}

test "a cam grows to follow the steps in rounded lifts" {
  (step, radius) = each((0.01, 22), (0.1, 38), (1.0, 118))
  lifts = nods(360, 2, 20.0).map(lift => (lift / step).round() * step)
  expect radius_for(lifts, Toy { ..bird, box_width: 300 }) == radius
}

test "more samples make the cam larger if the motion has corners" {
  (samples, radius) = each((72, 9), (360, 33), (720, 52))
  peck = motion([0, 4, 8, 12, 12, 12, 8, 4, 0, 0, 0, 0].map(lift => F64(lift)), :straight, samples)
  expect radius_for(peck, roomy_bird) == radius
}
