import ./motions { nods, off_center_disc }

fn Point.is_at(self, x: F64, y: F64) -> Bool { @x.is_near(x, 1e-9) and @y.is_near(y, 1e-9) }

test "a still bird gets a circle, which runs clockwise from the top" {
  profile = Profile.new([0.0, 0.0, 0.0, 0.0], 10, 3.0)
  expect profile.point(0).is_at(0.0, 10.0)
  expect profile.point(1).is_at(10.0, 0.0)
  expect profile.point(2).is_at(0.0, -10.0)
  expect profile.point(3).is_at(-10.0, 0.0)
}

test "the motion of an off-center disc gives that disc back" {
  lifts = off_center_disc(each(3, 12, 360), disc: 30.0, offset: 8.0, roller: 5.0)
  profile = Profile.new(lifts, 22, 5.0)
  for sample in 0..lifts.size {
    point = profile.point(sample)
    expect point.x.hypot(point.y + 8.0).is_near(30.0, 1e-9)
  }
}

test "lifts are measured from the lowest one" {
  shift = each(-4.0, 100.0)
  lifts = nods(24, 2, 8.0)
  shifted = lifts.map(lift => lift + shift)
  for sample in 0..24 {
    expected = Profile.new(lifts, 20, 5.0).point(sample)
    expect Profile.new(shifted, 20, 5.0).point(sample).is_at(expected.x, expected.y)
  }
}
