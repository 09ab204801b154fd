// An accepted cam is within the slope limit at every sample. If no size fits, the angles that jam
// are listed.

import /cam { Toy }
import ./helpers/bench { resting_leans, upright, wanted_centers }
import ./helpers/calls { Cam, cam_for, misfit_of, radius_for }
import ./helpers/motions { nods, through_poses }
import ./helpers/plain_cut { check_cut }
import ./helpers/toys { bird, bird_from_1mm, roomy_bird }

// With n nods of height 2a around a mean height m, the steepest tangent is n * a / sqrt(m^2 - a^2).
// For 30 degrees, m is 36.06 mm, of which 10 is a and 5 is the roller.
test "a cam grows until it doesn't jam" {
  expect radius_for(nods(720, 2, 20.0), bird_from_1mm) == 22
}

// At a radius of 12, the motion's slope is under 30 degrees everywhere. But at 105 degrees the
// roller lands on a straight line of the outline, which leans by 34.
test "a cam grows until the line that the roller rests on doesn't jam" {
  lifts = through_poses([0.0, 1.0, 9.0, 0.0, 1.0, 8.0, 8.0, 6.0], :straight, 24)
  toy = Toy { ..roomy_bird, roller_radius: 8.0 }
  Cam { radius, outline } = cam_for(lifts, toy)
  for center in wanted_centers(lifts, toy, radius) {
    expect resting_leans(upright(outline, center), 8.0).all(push => push <= 30.0)
  }
}

// At 312 degrees, a corner of the step is exactly as far from the roller's center as the sample's
// own point is.
test "a roller may rest on two places at once" {
  toy = Toy { roller_radius: 13.0, slope_limit: 1.0, tolerance: 0.2, min_radius: 2, box_width: 1 }
  expect not check_cut(through_poses([5.0, 0.0], :sudden, 30), toy)
}

test "a sudden drop is listed by the angles on each side of it" {
  snail = List.filled_by(36, i => F64((i + 27) % 36) / 3.5)
  misfit = misfit_of(snail, Toy { ..bird_from_1mm, box_width: 80 })
  expect misfit.radius == 30
  expect misfit.offenses.map(offense => (offense.sample, offense.angle)) == [(8, 80.0), (9, 90.0)]
  expect misfit.offenses.all(offense => offense.jams)

  // At the foot of the drop, the cliff is in the roller's way.
  expect misfit.offenses.map(offense => offense.is_undercut) == [false, true]

  // The bottom of the roller is level with the wall at 80 degrees, and the lip juts out past it.
  expect misfit.offenses.map(offense => offense.hits_box) == [true, false]

  // It drops 10 mm while the roller's center, 35 mm from the axle, travels 6.11 mm.
  expect misfit.offenses[1].slope.is_near(58.58, 0.01)
}

test "offending angles needn't be whole" {
  lifts = [0.0, 0.0, 0.0, 12.0, 0.0, 0.0, 0.0]
  expect radius_for(lifts, bird) == 19

  misfit = misfit_of(lifts, Toy { ..bird, box_width: 40 })
  expect misfit.radius == 8
  expect misfit.offenses.map(offense => (offense.sample, offense.angle.to_fixed(3)))
    == [(2, "102.857"), (4, "205.714")]
  for offense in misfit.offenses {
    expect offense.jams and not offense.is_undercut and not offense.hits_box
    expect offense.slope.to_fixed(2) == "45.80"
  }
}
