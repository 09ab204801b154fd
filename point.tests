import ./tests/helpers/points { at }

test "the nearest place on a line is an end, or straight across" {
  (start, end) = (at(1.0, 1.0), at(5.0, 1.0))
  expect at(-2.0, 5.0).distance_squared_to(start, end) == 25.0
  expect at(2.0, -2.0).distance_squared_to(start, end) == 9.0
  expect at(6.0, 2.0).distance_squared_to(start, end) == 2.0
  expect at(1.0, 3.0).distance_squared_to(start, start) == 4.0
}

test "the nearest place is found on a line as short as those of a finely sampled cam" {
  (start, end) = (at(0.0, 0.0), at(0.01, 0.0))
  for thousandths in -5..=15 {
    x = F64(thousandths) / 1000.0
    beyond = x - x.clamp(0.0, 0.01)
    expect at(x, 1.0).distance_squared_to(start, end).is_near(1.0 + beyond * beyond, 1e-12)
  }
}

test "a path may come too close between its points" {
  path = [at(-9.0, 9.0), at(-9.0, 2.0), at(9.0, 2.0)]
  expect at(0.0, 0.0).is_clear_of(path, 2.0)
  expect not at(0.0, 0.0).is_clear_of(path, 2.1)
}

test "a point is inside a path if a line passes over it, even at a corner" {
  diamond = [at(0.0, 4.0), at(4.0, 0.0), at(0.0, -4.0), at(-4.0, 0.0), at(0.0, 4.0)]
  (x, y) = (each(-5..=5), each(-5..=5))
  expect at(F64(x), F64(y)).is_inside(diamond) == (x.abs() + y.abs() < 4)
}

test "a line that runs counterclockwise has nothing under it" {
  expect not at(F64(each(-5..=5)), F64(each(-5..=5))).is_under(at(4.0, 0.0), at(0.0, 4.0))
}
