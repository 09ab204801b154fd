// Cuts cams for generated toys, and measures each outline as if it were wood on the bench. Nothing
// here calls the library's geometry.

import random
import /cam { Toy }
import ./helpers/bench { distance, gap, ride, ride_steps }
import ./helpers/calls { cam_for, radius_for }
import ./helpers/generators { Order, SampleCount, any_lifts, any_toy, between }
import ./helpers/motions { Pace, nods, through_poses }
import ./helpers/plain_cut { check_cut }
import ./helpers/points { axle }
import ./helpers/toys { bird, roomy_bird }

test "a cam works on the bench, and a plain version finds no smaller one" (order: Order) {
  _ = check_cut(order.lifts(), order.toy())
}

test "so it is for jagged motions with steep slopes, where far parts get in the roller's way" {
  var rng = random.new(1), accepted = 0
  for _ in 0..150 {
    order = Order {
      poses: List.filled_by(8, _ => rng.below(31)),
      pace: :straight,
      samples: 8 + 4 * rng.below(5),
      roller: 8 + rng.below(8),
      slope_limit: 80,
      min_radius: 1,
      box_width: 160,
    }

    if check_cut(order.lifts(), order.toy()) { accepted += 1 }
  }

  // The test is only worth having if it meets both outcomes often.
  expect 10 <= accepted <= 140
}

test "README.md's two nods work on the bench, finely or coarsely sampled" {
  (samples, radius) = each((360, 22), (24, 24))
  toy = Toy { ..bird, box_width: 100 }
  expect radius_for(nods(samples, 2, 20.0), toy) == radius
  expect check_cut(nods(samples, 2, 20.0), toy)
}

test "so it is for any roller, tolerance and first radius" (
  seed: u64,
  pace: Pace,
  samples: SampleCount,
) {
  var rng = random.new(seed)
  _ = check_cut(any_lifts(edit rng, pace, samples), any_toy(edit rng))
}

test "so it is with the 360 samples that README.md recommends" {
  var rng = random.new(2), accepted = 0
  for round in 0..45 {
    lifts = any_lifts(edit rng, Pace.all[round % 3], 360)
    if check_cut(lifts, any_toy(edit rng)) { accepted += 1 }
  }

  expect 10 <= accepted <= 35
}

test "so it is for noise with a loose tolerance, where wood can cover the roller's center" {
  var rng = random.new(3), accepted = 0
  for _ in 0..150 {
    lifts = List.filled_by(20 + rng.below(20), _ => between(edit rng, 0.0, 40.0))
    toy = any_toy(edit rng)
    roller_radius = between(edit rng, 0.5, 3.0)
    if check_cut(lifts, Toy {
      ..toy,
      roller_radius,
      slope_limit: 89.0,
      tolerance: 0.95 * roller_radius,
    }) {
      accepted += 1
    }
  }

  expect 10 <= accepted <= 140
}

test "so it is for corners with gentle slopes, where the roller rests beside its own point" {
  var rng = random.new(4), accepted = 0
  for _ in 0..150 {
    poses = List.filled_by(8, _ => between(edit rng, 0.0, 10.0))
    toy = Toy {
      roller_radius: between(edit rng, 5.0, 15.0),
      slope_limit: between(edit rng, 15.0, 30.0),
      tolerance: between(edit rng, 0.2, 1.0),
      min_radius: 1,
      box_width: 56,
    }

    if check_cut(through_poses(poses, :straight, 12 + rng.below(37)), toy) { accepted += 1 }
  }

  expect 10 <= accepted <= 140
}

test "so it is for sudden pecks, whose steep sides lift the roller by more than they poke into it" {
  var rng = random.new(5), accepted = 0
  for _ in 0..150 {
    lifts = List.filled_by(8 + rng.below(17), _ => if rng.below(2) == 0 {
      0.0
    } else {
      between(edit rng, 0.0, 20.0)
    })

    toy = Toy {
      roller_radius: between(edit rng, 1.0, 8.0),
      slope_limit: between(edit rng, 45.0, 89.0),
      tolerance: between(edit rng, 0.1, 0.9),
      min_radius: 1,
      box_width: 90,
    }

    if check_cut(lifts, toy) { accepted += 1 }
  }

  expect 10 <= accepted <= 140
}

test "with 360 samples, a smooth motion is followed between them too" {
  turned = ride(nods(360, 2, 20.0), roomy_bird)
  expect turned.lift_error(nods(ride_steps, 2, 20.0), roomy_bird) < 0.003
  expect turned.steepest_slope().is_near(29.7, 0.05)
}

test "with 24 samples, the roller strays between them and climbs more steeply than the limit" {
  turned = ride(nods(24, 2, 20.0), roomy_bird)
  expect turned.lift_error(nods(ride_steps, 2, 20.0), roomy_bird).is_near(0.62, 0.005)
  expect turned.steepest_slope().is_near(34.1, 0.05)
}

test "with 3 samples, even a still bird gets a steep triangle" {
  turned = ride([0.0, 0.0, 0.0], Toy { ..roomy_bird, min_radius: 30 })
  expect turned.steepest_slope().is_near(52.4, 0.1)
}

test "with 3 samples, a line can pass much nearer to the axle than the radius" {
  made = cam_for([0.0, 15.0, 0.0], roomy_bird)
  expect made.radius == 8 and gap(axle, made.outline).is_near(2.5, 0.05)
}

test "the ends of a rest at the top bulge, so it doesn't fit a box with no play" {
  lifts = through_poses([0.0, 15.0, 15.0, 0.0], :smooth, 360)
  expect radius_for(lifts, Toy { ..bird, box_width: 60 }) fails :no_fit(_)
  made = cam_for(lifts, Toy { ..bird, box_width: 61 })
  expect made.radius == 15 and distance(axle, made.outline[90]).is_near(30.00004, 0.000005)
}

test "a cam grows to follow the steps in rounded lifts" {
  (step, radius) = each((0.01, 22), (0.1, 38), (1.0, 118))
  lifts = nods(360, 2, 20.0).map(lift => (lift / step).round() * step)
  expect radius_for(lifts, Toy { ..bird, box_width: 300 }) == radius
}

test "more samples make the cam larger if the motion has corners" {
  (samples, radius) = each((72, 9), (360, 33), (720, 52))
  peck = through_poses(
    [0, 4, 8, 12, 12, 12, 8, 4, 0, 0, 0, 0].map(lift => F64(lift)),
    :straight,
    samples,
  )
  expect radius_for(peck, roomy_bird) == radius
}
