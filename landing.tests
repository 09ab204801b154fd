import ./tests/helpers/points { at }

test "a corner stops a roller that doesn't pass beside it" {
  side = each(-1.0, 1.0)
  landing = land_on_corner(at(3.0 * side, 10.0), 5.0) else panic("it's in the way")
  expect landing.height == 14.0 and landing.slope().is_near(36.87, 0.01)
  expect land_on_corner(at(5.0 * side, 10.0), 5.0) is none
}

// This line rises 3 in 4, so a roller of 5 touches it 3 to the right of the axle.
test "a line stops a roller that touches it between its ends" {
  landing = land_on_line(at(-1.0, 7.0), at(7.0, 13.0), 5.0) else panic("it's in the way")
  expect landing.height == 14.0 and landing.slope().is_near(36.87, 0.01)
  expect land_on_line(at(-5.0, 4.0), at(-1.0, 7.0), 5.0) is none
}

test "a line that runs backward stops a roller, but an upright one leaves that to its corners" {
  expect land_on_line(at(7.0, 13.0), at(-1.0, 7.0), 5.0)?.height == 14.0
  expect land_on_line(at(2.0, 7.0), at(2.0, 13.0), 5.0) is none
}
