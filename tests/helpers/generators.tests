// Generates motions and toys.

import random
import /cam { Toy }
import ./motions { Pace, through_poses }

type Height = Int where -30 <= it <= 30
type Poses = List<Height> where 1 <= it.size <= 8
pub type SampleCount = Int where 3 <= it <= 60
type RollerSize = Int where 1 <= it <= 15
type SlopeLimit = Int where 1 <= it <= 89
type MinRadius = Int where 1 <= it <= 40
type BoxWidth = Int where 1 <= it <= 240

// A toy in whole numbers, so that measurements often tie with their limits.
pub data Order {
  poses: Poses,
  pace: Pace,
  samples: SampleCount,
  roller: RollerSize,
  slope_limit: SlopeLimit,
  min_radius: MinRadius,
  box_width: BoxWidth,
}

pub fn Order.lifts(self) -> List<F64> {
  through_poses(@poses.map(pose => F64(pose)), @pace, @samples)
}

pub fn Order.toy(self) -> Toy {
  Toy {
    roller_radius: F64(@roller),
    slope_limit: F64(@slope_limit),
    tolerance: 0.2,
    min_radius: @min_radius,
    box_width: @box_width,
  }
}

pub fn between(edit rng: random.Rng, low: F64, high: F64) -> F64 {
  low + rng.float() * (high - low)
}

// Lifts that aren't round numbers, and may be far above or below zero.
pub fn any_lifts(edit rng: random.Rng, pace: Pace, samples: Size) -> List<F64> {
  (lowest, rise) = (between(edit rng, -100.0, 100.0), between(edit rng, 0.0, 30.0))
  poses = List.filled_by(2 + rng.below(7), _ => between(edit rng, lowest, lowest + rise))
  through_poses(poses, pace, samples)
}

// Half of these have a tolerance that's under a twentieth of the roller's radius.
pub fn any_toy(edit rng: random.Rng) -> Toy {
  roller_radius = between(edit rng, 0.5, 15.0)
  Toy {
    roller_radius,
    slope_limit: between(edit rng, 10.0, 89.0),
    tolerance: roller_radius
      * between(edit rng, 0.001, if rng.below(2) == 0 { 0.05 } else { 0.999 }),
    min_radius: 1 + rng.below(20),
    box_width: 20 + rng.below(180),
  }
}
