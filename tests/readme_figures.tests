// Measures the figures that README.md gives for samples, and for where the promises stop.

import /cam { Toy }
import ./helpers/bench { distance, gap, ride, ride_steps }
import ./helpers/calls { cam_for, radius_for }
import ./helpers/motions { nods, through_poses }
import ./helpers/plain_cut { check_cut }
import ./helpers/points { axle }
import ./helpers/toys { bird, roomy_bird }

test "README.md's two nods work on the bench, finely or coarsely sampled" {
  (samples, radius) = each((360, 22), (24, 24))
  toy = Toy { ..bird, box_width: 100 }
  expect radius_for(nods(samples, 2, 20.0), toy) == radius
  expect check_cut(nods(samples, 2, 20.0), toy)
}

test "with 360 samples, a smooth motion is followed between them too" {
  turned = ride(nods(360, 2, 20.0), roomy_bird)
  expect turned.lift_error(nods(ride_steps, 2, 20.0), roomy_bird) < 0.003
  expect turned.steepest_slope().is_near(29.7, 0.05)
}

test "with 24 samples, the roller strays between them and climbs more steeply than the limit" {
  turned = ride(nods(24, 2, 20.0), roomy_bird)
  expect turned.lift_error(nods(ride_steps, 2, 20.0), roomy_bird).is_near(0.62, 0.005)
  expect turned.steepest_slope().is_near(34.1, 0.05)
}

test "with 3 samples, even a still bird gets a steep triangle" {
  turned = ride([0.0, 0.0, 0.0], Toy { ..roomy_bird, min_radius: 30 })
  expect turned.steepest_slope().is_near(52.4, 0.1)
}

test "with 3 samples, a line can pass much nearer to the axle than the radius" {
  made = cam_for([0.0, 15.0, 0.0], roomy_bird)
  expect made.radius == 8 and gap(axle, made.outline).is_near(2.5, 0.05)
}

test "the ends of a rest at the top bulge, so it doesn't fit a box with no play" {
  lifts = through_poses([0.0, 15.0, 15.0, 0.0], :smooth, 360)
  expect radius_for(lifts, Toy { ..bird, box_width: 60 }) fails :no_fit(_)
  made = cam_for(lifts, Toy { ..bird, box_width: 61 })
  expect made.radius == 15 and distance(axle, made.outline[90]).is_near(30.00004, 0.000005)
}

test "a cam grows to follow the steps in rounded lifts" {
  (step, radius) = each((0.01, 22), (0.1, 38), (1.0, 118))
  lifts = nods(360, 2, 20.0).map(lift => (lift / step).round() * step)
  expect radius_for(lifts, Toy { ..bird, box_width: 300 }) == radius
}

test "more samples make the cam larger if the motion has corners" {
  (samples, radius) = each((72, 9), (360, 33), (720, 52))
  peck = through_poses(
    [0, 4, 8, 12, 12, 12, 8, 4, 0, 0, 0, 0].map(lift => F64(lift)),
    :straight,
    samples,
  )
  expect radius_for(peck, roomy_bird) == radius
}
