// The geometry of a cam of one size. Lengths are in millimeters.
//
// The roller slides up and down above the axle. Seen from the cam, its center travels around a
// path, and the outline lies one roller's radius inside that path.

import math { tau }
import ./landing { Landing, land_on_corner, land_on_line }
import ./point { Point }

part proofs/headroom

// It takes three samples to go around the axle.
pub const min_samples = 3

// How far a cam may pass the box's wall, so that rounding doesn't refuse one that just reaches it.
const wall_margin = 1e-9

// The lifts are evenly spaced around one turn, and `radius` is the cam's where they're lowest.
pub type Profile { pub readonly lifts: [F64], lowest: F64, radius: Int, roller_radius: F64 }
  where lifts.size >= min_samples

pub fn Profile.new(lifts: [F64], radius: Int, roller_radius: F64) -> Profile {
  require lifts.size >= min_samples

  lowest = lifts.min() else never
  Profile { lifts, lowest, radius, roller_radius }
}

// Returns a point for each sample, and then the first one again. They're laid out like a clock's
// face, with sample 0 at the top.
pub fn Profile.outline(self) -> List<Point> {
  claim result.size == @lifts.size + 1
  claim every sample in 0..@lifts.size { identical(result[sample], @point(sample)) }
  claim identical(result[@lifts.size], result[0])

  var points = List<Point>()
  for sample in 0..@lifts.size { points.push(@point(sample)) }
  points.push(@point(0))
  points
}

// Returns where the roller touches the cam at a sample.
pub fn Profile.point(self, sample: Size) -> Point {
  require sample < @lifts.size

  @contact(sample).turned_clockwise(F64(sample) * @step())
}

// Returns where the roller's center is at a sample.
pub fn Profile.center(self, sample: Size) -> Point {
  require sample < @lifts.size

  Point { x: 0.0, y: @center_height(sample) }.turned_clockwise(F64(sample) * @step())
}

// Returns true if the outline moves clockwise on both sides of this sample. If it does at every
// sample, it can't cross itself.
pub fn Profile.runs_onward(self, sample: Size) -> Bool {
  require sample < @lifts.size

  here = @point(sample)
  here.is_clockwise_of(@point(@previous(sample))) and @point(@next(sample)).is_clockwise_of(here)
}

// The functions below see the cam as it stands when their sample is under the roller.

// Lowers the roller onto the outline. It's meant to stop on the sample's own point, but the
// straight lines cut across hollows, so other wood may stop it first.
pub fn Profile.landing(self, outline: [Point], sample: Size) -> Landing {
  require sample < @lifts.size < outline.size

  claim every tolerance: F64 {
    @keeps_lift(result, sample, tolerance) == @lets_roller_down(outline, sample, tolerance)
  }

  top = Point { x: 0.0, y: 1.0 }.turned_clockwise(F64(sample) * @step())
  var highest = Landing { height: @center_height(sample), tangent: @heading(sample) }
  var start = outline[0].with_top(top)
  for next in 1..outline.size {
    invariant identical(start, outline[next - 1].with_top(top))
    invariant every tolerance: F64 {
      @keeps_lift(highest, sample, tolerance)
        == @lets_roller_down(outline[..next], sample, tolerance)
    }

    end = outline[next].with_top(top)

    // Landing on the sample's own point again would only add rounding.
    if next - 1 != sample { highest.rise_to(land_on_corner(start, @roller_radius)) }
    highest.rise_to(land_on_line(start, end, @roller_radius))
    start = end
  }

  highest
}

// Returns the slope in degrees, which is how far the cam's push leans from the way that the roller
// slides. Engineers call it the pressure angle. It's the steeper of the path's and that of the wood
// which the roller lands on.
pub fn Profile.slope(self, landing: Landing, sample: Size) -> F64 {
  require sample < @lifts.size

  (on_path, at_rest) = (@path_slope(sample), landing.slope())
  if at_rest > on_path { at_rest } else { on_path }
}

// Returns true if the roller lands at most `tolerance` above its wanted height.
pub fn Profile.keeps_lift(self, landing: Landing, sample: Size, tolerance: F64) -> Bool {
  require sample < @lifts.size

  landing.height <= @center_height(sample) + tolerance
}

// No corner or line of the outline stops a lowered roller more than `tolerance` above its wanted
// height. The sample's own point is taken to stop it at just that height.
pub spec fn Profile.lets_roller_down(self, outline: [Point], sample: Int, tolerance: F64) -> Bool {
  if not 0 <= sample < @lifts.size { return false }
  top = Point { x: 0.0, y: 1.0 }.turned_clockwise(F64(sample) * @step())
  ceiling = @center_height(sample) + tolerance
  @center_height(sample) <= ceiling and every next in 1..outline.size {
    (start, end) = (outline[next - 1].with_top(top), outline[next].with_top(top))
    (next - 1 == sample or not is_above(land_on_corner(start, @roller_radius), ceiling))
      and not is_above(land_on_line(start, end, @roller_radius), ceiling)
  }
}

spec fn is_above(landing: Landing?, height: F64) -> Bool {
  landing is some(stop) and stop.height > height
}

// Returns the slope in degrees for a roller that keeps exactly to its path.
pub fn Profile.path_slope(self, sample: Size) -> F64 {
  require sample < @lifts.size

  // The path is level at each tip of a zigzag, so the climb to each neighbor counts too.
  heading = @heading(sample)
  run = @center_height(sample) * @step()
  behind = (@lifts[sample] - @lifts[@previous(sample)]).abs() / run
  ahead = (@lifts[@next(sample)] - @lifts[sample]).abs() / run
  max(heading.y.abs() / heading.x, max(behind, ahead)).atan().to_degrees()
}

// Returns true if the roller's path bends toward the axle less sharply than the roller's own rim.
// A hollow always passes, since the outline there is wider than the roller.
pub fn Profile.bends_gently(self, sample: Size) -> Bool {
  require sample < @lifts.size

  (heading, ahead) = (@heading(sample), @chord_ahead(sample))
  curvature = 2.0 * (ahead.x * heading.y - ahead.y * heading.x) / ahead.length_squared()
  curvature * @roller_radius < 1.0
}

// Returns true if this sample clears the walls of a box that has the axle in its middle.
pub fn Profile.fits(self, sample: Size, box_width: Int) -> Bool {
  require sample < @lifts.size

  contact = @contact(sample)
  @has_headroom(sample, box_width) and is_in_box(contact.x.hypot(contact.y), box_width)
}

// Returns true if the bottom of the roller is inside the box. The wood has to come up that far,
// even if they touch off to one side.
pub fn Profile.has_headroom(self, sample: Size, box_width: Int) -> Bool {
  require sample < @lifts.size

  // The first test is exact for a radius that's too large for a float to hold.
  @radius <= box_width / 2 and is_in_box(@roller_bottom(sample), box_width)
}

// This subtracts, since adding the margin to the wall could round it up.
fn is_in_box(distance: F64, box_width: Int) -> Bool {
  distance - F64(box_width) / 2.0 <= wall_margin
}

// Returns where the roller touches the cam.
fn Profile.contact(self, sample: Size) -> Point {
  require sample < @lifts.size

  heading = @heading(sample)

  // This starts from the bottom of the roller, so that a level stretch gets its exact radius.
  Point {
    x: @roller_radius * heading.y,
    y: @roller_bottom(sample) + @roller_radius * (1.0 - heading.x),
  }
}

// Returns the direction of the roller's path, with a length of 1. It's that of the circle through
// this sample and its two neighbors.
fn Profile.heading(self, sample: Size) -> Point {
  require sample < @lifts.size

  (behind, ahead) = (@chord_behind(sample), @chord_ahead(sample))
  x = ahead.x / ahead.length_squared() - behind.x / behind.length_squared()
  y = ahead.y / ahead.length_squared() - behind.y / behind.length_squared()
  length = x.hypot(y)
  Point { x: x / length, y: y / length }
}

fn Profile.chord_ahead(self, sample: Size) -> Point {
  require sample < @lifts.size

  @chord(sample, @next(sample), @step())
}

fn Profile.chord_behind(self, sample: Size) -> Point {
  require sample < @lifts.size

  @chord(sample, @previous(sample), -@step())
}

// Returns the way from the roller's center at a sample to its center at a neighbor, which is `turn`
// radians clockwise of it.
fn Profile.chord(self, sample: Size, neighbor: Size, turn: F64) -> Point {
  require sample < @lifts.size, neighbor < @lifts.size

  height = @center_height(neighbor)

  // This is height * (1 - cos(turn)), in a form that keeps its digits when samples are close.
  half_sine = (turn / 2.0).sin()
  droop = 2.0 * height * half_sine * half_sine
  Point { x: height * turn.sin(), y: @lifts[neighbor] - @lifts[sample] - droop }
}

// Returns the distance from the axle to the bottom of the roller.
fn Profile.roller_bottom(self, sample: Size) -> F64 {
  require sample < @lifts.size

  F64(@radius) + (@lifts[sample] - @lowest)
}

// Returns the distance from the axle to the roller's center.
fn Profile.center_height(self, sample: Size) -> F64 {
  require sample < @lifts.size

  @roller_bottom(sample) + @roller_radius
}

// Returns the angle between two samples, in radians.
fn Profile.step(self) -> F64 { tau / F64(@lifts.size) }

fn Profile.next(self, sample: Size) -> Size { (sample + 1) % @lifts.size }

fn Profile.previous(self, sample: Size) -> Size { (sample + @lifts.size - 1) % @lifts.size }
