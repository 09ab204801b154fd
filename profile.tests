import ./tests/helpers/motions { nods, off_center_disc }

fn Point.is_at(self, x: F64, y: F64) -> Bool { @x.is_near(x, 1e-9) and @y.is_near(y, 1e-9) }

test "a still bird gets a circle, which runs clockwise from the top" {
  profile = Profile.new([0.0, 0.0, 0.0, 0.0], 10, 3.0)
  expect profile.point(0).is_at(0.0, 10.0)
  expect profile.point(1).is_at(10.0, 0.0)
  expect profile.point(2).is_at(0.0, -10.0)
  expect profile.point(3).is_at(-10.0, 0.0)
}

test "the motion of an off-center disc gives that disc back" {
  lifts = off_center_disc(each(3, 12, 360), disc: 30.0, offset: 8.0, roller: 5.0)
  profile = Profile.new(lifts, 22, 5.0)
  for sample in 0..lifts.size {
    point = profile.point(sample)
    expect point.x.hypot(point.y + 8.0).is_near(30.0, 1e-9)
  }
}

test "lifts are measured from the lowest one" {
  shift = each(-4.0, 100.0)
  lifts = nods(24, 2, 8.0)
  shifted = lifts.map(lift => lift + shift)
  for sample in 0..24 {
    expected = Profile.new(lifts, 20, 5.0).point(sample)
    expect Profile.new(shifted, 20, 5.0).point(sample).is_at(expected.x, expected.y)
  }
}

test "the slope on an off-center disc is the lean of the line from its middle to the roller" {
  profile = Profile.new(off_center_disc(3600, disc: 30.0, offset: 8.0, roller: 5.0), 22, 5.0)
  for sample in 0..3600 by 50 {
    lean = (8.0 * (F64(sample) / 10.0).to_radians().sin() / 35.0).asin().to_degrees()
    expect profile.path_slope(sample).is_near(lean.abs(), 0.02)
  }
}

test "a zigzag is steep, though its tips are level" {
  profile = Profile.new(nods(360, 180, 1.0), 20, 5.0)
  expect profile.path_slope(0).is_near(66.43, 0.01)  // This climbs 1 mm in 0.436 mm.
}

test "a step between the last sample and the first is steep on both sides" {
  profile = Profile.new(List.filled_by(360, i => F64(i) / 36.0), 20, 5.0)
  expect profile.path_slope(359) > 80.0 and profile.path_slope(0) > 80.0
  expect profile.path_slope(358) < 5.0 and profile.path_slope(1) < 5.0
}

// The path's radius of curvature at the top of these nods is h * h / (h + 180), where h is the
// height of the roller's center. That's 10 mm, the roller's radius, when h is 47.7 mm.
test "a peak is too sharp just when the textbook's formula says so" {
  lifts = nods(720, 6, 10.0)
  expect not Profile.new(lifts, 27, 10.0).bends_gently(60)
  expect Profile.new(lifts, 28, 10.0).bends_gently(60)
}

test "a hollow is never too sharp" {
  expect Profile.new(nods(720, 6, 10.0), 1, 10.0).bends_gently(0)
}

test "the outline doubles back under a peak that's too sharp" {
  lifts = nods(720, 6, 10.0)
  expect not Profile.new(lifts, 27, 10.0).runs_onward(60)
  expect Profile.new(lifts, 28, 10.0).runs_onward(60)
}

test "a cam may reach exactly to the wall" {
  profile = Profile.new(nods(360, 1, 10.0), 20, each(0.1, 3.3, 5.0))
  expect profile.fits(180, 60)
  expect not Profile.new(nods(360, 1, 10.001), 20, 5.0).fits(180, 60)
}

test "a lopsided peak reaches past the bottom of the roller" {
  profile = Profile.new([0.0, 0.0, 0.0, 0.0, 0.0, 10.0, 9.0, 5.0], 10, 8.0)
  expect not profile.fits(5, 40)
  expect profile.fits(5, 42)
}

test "a radius that a float would round down to the wall doesn't fit" {
  expect not Profile.new([0.0, 0.0, 0.0], (1 << 60) + 1, 5.0).fits(0, 1 << 61)
}
