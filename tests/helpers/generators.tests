// Generates motions, sketches and toys.

import random
import /cam { Toy }
import /sketch { Mark }
import ./motions { Pace, ruled, through_poses }

type Height = Int where -30 <= it <= 30
type Poses = List<Height> where 1 <= it.size <= 8
pub type SampleCount = Int where 3 <= it <= 60
type RollerSize = Int where 1 <= it <= 15
type SlopeLimit = Int where 1 <= it <= 89
type MinRadius = Int where 1 <= it <= 40
type BoxWidth = Int where 1 <= it <= 240

// A toy in whole numbers, so that measurements often tie with their limits.
pub data Order {
  poses: Poses,
  pace: Pace,
  samples: SampleCount,
  roller: RollerSize,
  slope_limit: SlopeLimit,
  min_radius: MinRadius,
  box_width: BoxWidth,
}

pub fn Order.lifts(self) -> List<F64> {
  through_poses(@poses.map(pose => F64(pose)), @pace, @samples)
}

pub fn Order.toy(self) -> Toy {
  Toy {
    roller_radius: F64(@roller),
    slope_limit: F64(@slope_limit),
    tolerance: 0.2,
    min_radius: @min_radius,
    box_width: @box_width,
  }
}

pub fn between(edit rng: random.Rng, low: F64, high: F64) -> F64 {
  low + rng.float() * (high - low)
}

// Lifts that aren't round numbers, and may be far above or below zero.
pub fn any_lifts(edit rng: random.Rng, pace: Pace, samples: Size) -> List<F64> {
  (lowest, rise) = (between(edit rng, -100.0, 100.0), between(edit rng, 0.0, 30.0))
  poses = List.filled_by(2 + rng.below(7), _ => between(edit rng, lowest, lowest + rise))
  through_poses(poses, pace, samples)
}

// Half of these have a tolerance that's under a twentieth of the roller's radius.
pub fn any_toy(edit rng: random.Rng) -> Toy {
  roller_radius = between(edit rng, 0.5, 15.0)
  Toy {
    roller_radius,
    slope_limit: between(edit rng, 10.0, 89.0),
    tolerance: roller_radius
      * between(edit rng, 0.001, if rng.below(2) == 0 { 0.05 } else { 0.999 }),
    min_radius: 1 + rng.below(20),
    box_width: 20 + rng.below(180),
  }
}

// Its roller, limits and tolerance are in narrower ranges than `any_toy`'s.
pub fn any_ordinary_toy(edit rng: random.Rng) -> Toy {
  Toy {
    roller_radius: 1.0 + 14.0 * rng.float(),
    slope_limit: 20.0 + 50.0 * rng.float(),
    tolerance: 0.05 + 0.5 * rng.float(),
    min_radius: 1 + rng.below(20),
    box_width: 20 + rng.below(160),
  }
}

// Up to eight marks, each with its own leeway. About half of them are on whole degrees.
pub fn any_marks(edit rng: random.Rng) -> List<Mark> {
  var angles = List.filled_by(1 + rng.below(8), _ => {
    if rng.below(2) == 0 { F64(rng.below(360)) } else { 360.0 * rng.float() }
  })

  angles.sort_by(angle => angle)
  angles.dedup()
  (lowest, rise) = (200.0 * rng.float() - 100.0, 25.0 * rng.float())
  most_leeway = F64(10).pow(3.0 * rng.float() - 2.0)
  angles.map(angle => Mark {
    angle,
    lift: lowest + rise * rng.float(),
    leeway: 0.001 + most_leeway * rng.float(),
  })
}

pub fn any_marks_from_0(edit rng: random.Rng) -> List<Mark> {
  var marks = any_marks(edit rng)
  marks[0].angle = 0.0
  marks
}

// The last line is steep, so the step between the two ends changes the cam.
pub fn any_marks_ending_off(edit rng: random.Rng, leeway: F64) -> List<Mark> {
  poses = [
    (0.0, 0.0),
    (F64(60 + 10 * rng.below(10)), F64(rng.below(11))),
    (F64(160 + 10 * rng.below(15)), F64(rng.below(11))),
    (F64(310 + 10 * rng.below(5)), F64(5 + rng.below(6))),
    (360.0, [-2.0, -1.5, -1.0, 1.0, 1.5, 2.0][rng.below(6)]),
  ]

  ruled(poses, leeway)
}
