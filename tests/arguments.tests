// Arguments are refused just when they're out of range, and the first bad one is named.

import /cam { Toy }
import ./helpers/calls { mistake_in, radius_for, sketch_mistake_in }
import ./helpers/motions { marked, nods, raised, ruled_peck }
import ./helpers/toys { bird, bird_from_1mm }

test "cut refuses bad lifts and a short array" {
  expect mistake_in([], bird_from_1mm) == :too_few_lifts
  expect mistake_in([0.0, 1.0], bird_from_1mm) == :too_few_lifts
  expect mistake_in([0.0, each(F64.nan(), -F64.infinity()), 0.0], bird_from_1mm)
    == :lift_not_finite(1)
  expect mistake_in([0.0, 1.0, 0.0], bird_from_1mm, each(0, 3)) == :outline_too_short
}

test "cut accepts lifts beyond a million millimeters" {
  expect radius_for(raised(nods(360, 2, 20.0), 1e9), bird) == 22
}

test "a toy that can't be built is refused" {
  lifts = [0.0, 1.0, 0.0]
  size = each(0.0, -1.0, F64.nan(), F64.infinity())
  expect mistake_in(lifts, Toy { ..bird_from_1mm, roller_radius: size }) == :roller_radius
  expect mistake_in(lifts, Toy { ..bird_from_1mm, slope_limit: size }) == :slope_limit
  expect mistake_in(lifts, Toy { ..bird_from_1mm, slope_limit: 90.0 }) == :slope_limit
  expect mistake_in(lifts, Toy { ..bird_from_1mm, tolerance: size }) == :tolerance
  expect mistake_in(lifts, Toy { ..bird_from_1mm, tolerance: 5.0 }) == :tolerance
  expect mistake_in(lifts, Toy { ..bird_from_1mm, min_radius: 0 }) == :min_radius
  expect mistake_in(lifts, Toy { ..bird_from_1mm, box_width: 0 }) == :box_width
}

test "a tolerance that's lost in rounding is named, and isn't blamed on the motion" {
  still = List.filled(360, 0.0)
  toy = Toy { ..bird_from_1mm, tolerance: F64.epsilon() }
  expect radius_for(still, toy) fails :bad_input(:tolerance)
}

test "the finest tolerance works with the largest roller, and neither can go further" {
  toy = Toy { ..bird_from_1mm, roller_radius: 1e6, tolerance: 1e-9, min_radius: each(1, 100) }
  still = List.filled(each(3, 360), 0.0)
  expect radius_for(still, toy) == toy.min_radius
  expect radius_for(still, Toy { ..toy, roller_radius: 1.001e6 }) fails :bad_input(:roller_radius)
  expect radius_for(still, Toy { ..toy, tolerance: 0.999e-9 }) fails :bad_input(:tolerance)
}

test "as each of cut's bad arguments is mended, the next one is named" {
  var lifts: List<F64> = [0.0, F64.nan()]
  var toy = Toy {
    roller_radius: 0.0,
    slope_limit: 0.0,
    tolerance: 0.0,
    min_radius: 0,
    box_width: 0,
  }

  expect mistake_in(lifts, toy, 0) == :too_few_lifts
  lifts.push(F64.infinity())
  expect mistake_in(lifts, toy, 0) == :lift_not_finite(1)
  lifts[1] = 1.0
  expect mistake_in(lifts, toy, 0) == :lift_not_finite(2)
  lifts[2] = 0.0
  expect mistake_in(lifts, toy, 0) == :roller_radius
  toy.roller_radius = 5.0
  expect mistake_in(lifts, toy, 0) == :slope_limit
  toy.slope_limit = 30.0
  expect mistake_in(lifts, toy, 0) == :tolerance
  toy.tolerance = 0.2
  expect mistake_in(lifts, toy, 0) == :min_radius
  toy.min_radius = 1
  expect mistake_in(lifts, toy, 0) == :box_width
  toy.box_width = 1
  expect mistake_in(lifts, toy, 0) == :outline_too_short
  expect mistake_in(lifts, toy, 4) is none
}

test "a mark's angle has to be within the turn, and past the one before" {
  angle = each(360.001, 360.0 + 256.0 * F64.epsilon(), -1e-300, F64.nan(), F64.infinity())
  expect sketch_mistake_in(marked([(angle, 0.0, 1.0)])) == :angle(0)
  expect sketch_mistake_in(marked([(0.0, 0.0, 1.0), (angle, 0.0, 1.0)])) == :angle(1)
  expect sketch_mistake_in(marked([(90.0, 0.0, 1.0), (each(90.0, 89.0), 5.0, 0.0)])) == :angle(1)
}

test "no mark may follow one at 360 degrees" {
  expect sketch_mistake_in(marked([(0.0, 0.0, 1.0), (360.0, 0.0, 1.0), (360.0, 0.0, 1.0)]))
    == :angle(2)
  expect sketch_mistake_in(marked([(360.0, 0.0, 1.0), (each(0.0, 90.0), 0.0, 1.0)])) == :angle(1)
}

test "a mark at 360 degrees has the same ranges as any other, even if there's one at 0" {
  first = (each(0.0, 90.0), 0.0, 1.0)
  expect sketch_mistake_in(marked([first, (360.0, 0.0, 0.0)])) == :leeway(1)
  expect sketch_mistake_in(marked([first, (360.0, each(1000000.001, F64.nan()), 1.0)])) == :lift(1)
}

test "a mark's lift may reach a million millimeters, and no further" {
  side = each(-1.0, 1.0)
  expect sketch_mistake_in(marked([(0.0, side * 1e6, 1.0)])) is none
  expect sketch_mistake_in(marked([(0.0, side * each(1000000.001, F64.nan()), 1.0)])) == :lift(0)
}

test "a leeway may reach either end of its range, and no further" {
  for leeway in [0.001, 1e6] {
    expect sketch_mistake_in(marked([(0.0, 0.0, leeway)])) is none
  }

  for leeway in [0.000999, -1.0, 1000000.001, F64.nan()] {
    expect sketch_mistake_in(marked([(0.0, 0.0, leeway)])) == :leeway(0)
  }
}

test "cut_sketch names the outline's room before the lifts'" {
  expect sketch_mistake_in(ruled_peck(0.1), bird, 360, 359) == :outline_too_short
  expect sketch_mistake_in(ruled_peck(0.1), bird, 361, 359) == :lifts_too_short
  expect sketch_mistake_in(ruled_peck(0.1), bird, 361, 360) is none
}

test "as each of cut_sketch's bad arguments is mended, the next one is named" {
  var toy = Toy { ..bird, slope_limit: 90.0, box_width: 0 }
  expect sketch_mistake_in([], toy, 0, 0) == :no_marks
  var marks = marked([(-1.0, 2e6, 0.0), (400.0, 0.0, 1.0)])
  expect sketch_mistake_in(marks, toy, 0, 0) == :angle(0)
  marks[0].angle = 0.0
  expect sketch_mistake_in(marks, toy, 0, 0) == :lift(0)
  marks[0].lift = 0.0
  expect sketch_mistake_in(marks, toy) == :leeway(0)
  marks[0].leeway = 1.0
  expect sketch_mistake_in(marks, toy, 0, 0) == :angle(1)
  marks[1].angle = 40.0
  expect sketch_mistake_in(marks, toy, 0, 0) == :toy(:slope_limit)
  toy.slope_limit = 30.0
  expect sketch_mistake_in(marks, toy, 0, 0) == :toy(:box_width)
  toy.box_width = 151
  expect sketch_mistake_in(marks, toy, 0, 0) == :outline_too_short
}
