import ./motions { marked, ruled, ruled_peck }

test "the lift and the leeway run straight between marks, and from the last round to the first" {
  marks = marked([(100.0, 0.0, 1.0), (140.0, 8.0, 5.0)])
  (degree, lift, leeway) =
    each((100, 0.0, 1.0), (110, 2.0, 2.0), (140, 8.0, 5.0), (300, 4.0, 3.0), (0, 2.5, 2.25))
  expect Sketch { marks }.read_at(degree) == Mark { angle: F64(degree), lift, leeway }
}

test "marks may be as close together as floats can be, even across the end of the turn" {
  gap = 256.0 * F64.epsilon()
  across = ruled([(gap, 1e6), (360.0 - gap, -1e6)], 1.0)
  expect Sketch { marks: across }.read_at(0).lift == 0.0

  beside = ruled([(0.0, 1e6), (F64.from_bits(1), -1e6)], 1.0)
  expect Sketch { marks: beside }.read_at(0).lift == 1e6
}

test "a reach of 0 changes nothing" {
  marks = ruled_peck(1.0)
  sketch = Sketch { marks }
  expect sketch.eased(0) == List.filled_by(360, degree => sketch.read_at(degree).lift)
}

test "easing spreads a spike by its weights, wrapping round" {
  marks = ruled([(0.0, 0.0), (1.0, 16.0), (2.0, 0.0)], 1.0)
  lifts = Sketch { marks }.eased(3)
  expect lifts[358..] == [1.0, 2.0] and lifts[..5] == [3.0, 4.0, 3.0, 2.0, 1.0]
  expect lifts[5..358].all(lift => lift == 0.0)
}

test "one mark is a still bird, whose height no reach changes" {
  marks = ruled([(each(0.0, 77.3, 359.9), 0.1)], 1.0)
  expect Sketch { marks }.eased(each(0..=45)) == List.filled(360, 0.1)
}
