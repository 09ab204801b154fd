// Cuts cams for generated toys. `check_cut` measures each on the bench and compares it with a plain
// version's, which checks all of cut's rules at once.

import random
import /cam { Toy }
import ./helpers/generators { Order, SampleCount, any_lifts, any_toy, between }
import ./helpers/motions { Pace, through_poses }
import ./helpers/plain_cut { check_cut }

test "cut agrees with the bench and a plain version on any toy in whole numbers" (order: Order) {
  _ = check_cut(order.lifts(), order.toy())
}

test "cut agrees with the bench on any roller, tolerance and starting radius" (
  seed: u64,
  pace: Pace,
  samples: SampleCount,
) {
  var rng = random.new(seed)
  _ = check_cut(any_lifts(edit rng, pace, samples), any_toy(edit rng))
}

test "cut agrees with the bench on the 360 samples that README.md recommends" {
  var rng = random.new(2), accepted = 0
  for round in 0..45 {
    lifts = any_lifts(edit rng, Pace.all[round % 3], 360)
    if check_cut(lifts, any_toy(edit rng)) { accepted += 1 }
  }

  expect 10 <= accepted <= 35
}

test "cut agrees with the bench on steep, jagged motions, whose far parts get in the roller's way" {
  var rng = random.new(1), accepted = 0
  for _ in 0..150 {
    order = Order {
      poses: List.filled_by(8, _ => rng.below(31)),
      pace: :straight,
      samples: 8 + 4 * rng.below(5),
      roller: 8 + rng.below(8),
      slope_limit: 80,
      min_radius: 1,
      box_width: 160,
    }

    if check_cut(order.lifts(), order.toy()) { accepted += 1 }
  }

  // The test is only worth having if it meets both outcomes often.
  expect 10 <= accepted <= 140
}

test "cut agrees with the bench on noise with a loose tolerance, where wood can cover the roller" {
  var rng = random.new(3), accepted = 0
  for _ in 0..150 {
    lifts = List.filled_by(20 + rng.below(20), _ => between(edit rng, 0.0, 40.0))
    toy = any_toy(edit rng)
    roller_radius = between(edit rng, 0.5, 3.0)
    if check_cut(lifts, Toy {
      ..toy,
      roller_radius,
      slope_limit: 89.0,
      tolerance: 0.95 * roller_radius,
    }) {
      accepted += 1
    }
  }

  expect 10 <= accepted <= 140
}

test "cut agrees with the bench on gentle corners, where the roller rests beside its own point" {
  var rng = random.new(4), accepted = 0
  for _ in 0..150 {
    poses = List.filled_by(8, _ => between(edit rng, 0.0, 10.0))
    toy = Toy {
      roller_radius: between(edit rng, 5.0, 15.0),
      slope_limit: between(edit rng, 15.0, 30.0),
      tolerance: between(edit rng, 0.2, 1.0),
      min_radius: 1,
      box_width: 56,
    }

    if check_cut(through_poses(poses, :straight, 12 + rng.below(37)), toy) { accepted += 1 }
  }

  expect 10 <= accepted <= 140
}

test "cut agrees with the bench on sudden pecks, which lift the roller more than they poke it" {
  var rng = random.new(5), accepted = 0
  for _ in 0..150 {
    lifts = List.filled_by(8 + rng.below(17), _ => if rng.below(2) == 0 {
      0.0
    } else {
      between(edit rng, 0.0, 20.0)
    })

    toy = Toy {
      roller_radius: between(edit rng, 1.0, 8.0),
      slope_limit: between(edit rng, 45.0, 89.0),
      tolerance: between(edit rng, 0.1, 0.9),
      min_radius: 1,
      box_width: 90,
    }

    if check_cut(lifts, toy) { accepted += 1 }
  }

  expect 10 <= accepted <= 140
}
