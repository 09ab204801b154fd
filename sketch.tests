import ./tests/helpers/motions {
  marked, ruled, ruled_peck, step_between_degrees, tight_pose, traced_nods,
}

test "the lift and the leeway run straight between marks, and from the last round to the first" {
  marks = marked([(100.0, 0.0, 1.0), (140.0, 8.0, 5.0)])
  (degree, lift, leeway) =
    each((100, 0.0, 1.0), (110, 2.0, 2.0), (140, 8.0, 5.0), (300, 4.0, 3.0), (0, 2.5, 2.25))
  expect Sketch.new(marks).read_at(degree) == Mark { angle: F64(degree), lift, leeway }
}

test "marks may be as close together as floats can be, even across the end of the turn" {
  gap = 256.0 * F64.epsilon()
  across = ruled([(gap, 1e6), (360.0 - gap, -1e6)], 1.0)
  expect Sketch.new(across).read_at(0).lift == 0.0

  beside = ruled([(0.0, 1e6), (F64.from_bits(1), -1e6)], 1.0)
  expect Sketch.new(beside).read_at(0).lift == 1e6
}

test "a reach of 0 changes nothing" {
  marks = ruled_peck(1.0)
  sketch = Sketch.new(marks)
  expect sketch.eased(0) == List.filled_by(360, degree => sketch.read_at(degree).lift)
}

test "easing spreads a spike by its weights, wrapping round" {
  marks = ruled([(0.0, 0.0), (1.0, 16.0), (2.0, 0.0)], 1.0)
  lifts = Sketch.new(marks).eased(3)
  expect lifts[358..] == [1.0, 2.0] and lifts[..5] == [3.0, 4.0, 3.0, 2.0, 1.0]
  expect lifts[5..358].all(lift => lift == 0.0)
}

test "one mark is a still bird, whose height no reach changes" {
  marks = ruled([(each(0.0, 77.3, 359.9), 0.1)], 1.0)
  expect Sketch.new(marks).eased(each(0..=45)) == List.filled(360, 0.1)
}

fn numbers(first: Int, last: Int) -> List<Int> { List.filled_by(last + 1 - first, i => first + i) }

fn allowed_reaches(marks: [Mark]) -> List<Int> {
  sketch = Sketch.new(marks)
  numbers(0, 45).filter(reach => sketch.allows(sketch.eased(reach)))
}

fn missed_marks(marks: [Mark]) -> List<Size> {
  sketch = Sketch.new(marks)
  sketch.marks_missed_by(sketch.eased(0))
}

test "the leeway limits the reach" {
  expect allowed_reaches(ruled_peck(0.1)) == numbers(0, 3)
  expect allowed_reaches(traced_nods(pixel: 1.0, leeway: 0.45)) == numbers(0, 6)
}

test "a reach may be allowed though lesser ones aren't" {
  expect allowed_reaches(tight_pose()) == numbers(0, 11) + [44, 45]
}

// A reach of 3 takes 1.25 mm off a tip whose sides climb 1 mm in each degree.
test "a motion may stray by the leeway and a billionth, up or down" {
  tip = [(0.0, 0.0), (49.0, each(49.0, -49.0)), (98.0, 0.0)]
  expect allowed_reaches(ruled(tip, 1.25)) == numbers(0, 3)
  expect allowed_reaches(ruled(tip, 1.25 - 0.999e-9)) == numbers(0, 3)
  expect allowed_reaches(ruled(tip, 1.25 - 1.001e-9)) == numbers(0, 2)
}

test "a mark between degrees gets the billionth too" {
  side = each(1.0, -1.0)
  expect missed_marks(ruled([(10.0, 0.0), (10.5, side * (0.1 + 0.999e-9)), (11.0, 0.0)], 0.1)) == []
  expect missed_marks(ruled([(10.0, 0.0), (10.5, side * (0.1 + 1.001e-9)), (11.0, 0.0)], 0.1))
    == [1]
}

test "the leeway holds at a whole degree that has no mark" {
  marks = marked([(0.0, 0.0, 1.0), (180.0, 0.0, 3.0)])
  var lifts = List.filled(360, 0.0)
  lifts[270] = 2.0
  expect Sketch.new(marks).allows(lifts)
  lifts[270] = 2.001
  expect not Sketch.new(marks).allows(lifts)
}

test "no reach can follow a step between two degrees" {
  expect allowed_reaches(step_between_degrees()).is_empty()
  expect missed_marks(step_between_degrees()) == [1, 2]
}

test "a mark past 359 degrees is compared with the line from there round to 0" {
  marks = ruled([(0.0, 8.0), (359.0, 0.0), (359.25, 2.0), (359.5, 4.002)], 0.001)
  expect missed_marks(marks) == [3]
}
