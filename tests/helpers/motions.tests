// Motions that the tests share.

import math { pi, tau }
import /sketch { Mark }

// A smooth rise and fall of `height`, repeated `count` times in a turn.
pub fn nods(samples: Size, count: Int, height: F64) -> List<F64> {
  List.filled_by(samples, i => height / 2.0 * (1.0 - (tau * F64(count * i) / F64(samples)).cos()))
}

pub fn raised(lifts: [F64], base: F64) -> List<F64> { lifts.map(lift => base + lift) }

// How the bird gets from one pose to the next.
pub type Pace = sudden | straight | smooth

// The bird moves through `poses` in one turn.
pub fn through_poses(poses: [F64], pace: Pace, samples: Size) -> List<F64> {
  List.filled_by(samples, sample => {
    pose = sample * poses.size / samples
    elapsed = F64(sample * poses.size % samples) / F64(samples)
    moved = match pace {
      :sudden => 0.0
      :straight => elapsed
      :smooth => (1.0 - (pi * elapsed).cos()) / 2.0
    }

    poses[pose] + moved * (poses[(pose + 1) % poses.size] - poses[pose])
  })
}

// The height of a roller's center on a round disc, whose middle starts `offset` below the axle.
pub fn off_center_disc(samples: Size, disc: F64, offset: F64, roller: F64) -> List<F64> {
  List.filled_by(samples, i => {
    turn = tau * F64(i) / F64(samples)
    ((disc + roller).powi(2) - (offset * turn.sin()).powi(2)).sqrt() - offset * turn.cos()
  })
}

pub const sudden_peck = [0.0, 0.0, 0.0, 10.0, 0.0, 0.0, 0.0, 0.0, 0.0, 0.0, 0.0, 0.0]

// A mark for each (angle, lift), all with one leeway.
pub fn ruled(poses: [(F64, F64)], leeway: F64) -> List<Mark> {
  poses.map(((angle, lift)) => Mark { angle, lift, leeway })
}

// A mark for each (angle, lift, leeway).
pub fn marked(poses: [(F64, F64, F64)]) -> List<Mark> {
  poses.map(((angle, lift, leeway)) => Mark { angle, lift, leeway })
}

// A mark for each of the lifts, which are one degree apart.
pub fn traced(lifts: [F64], leeway: F64) -> List<Mark> {
  List.filled_by(lifts.size, i => Mark { angle: F64(i), lift: lifts[i], leeway })
}

pub fn ruled_peck(leeway: F64) -> List<Mark> {
  ruled([(0.0, 0.0), (90.0, 12.0), (150.0, 12.0), (240.0, 0.0)], leeway)
}

// README.md's two nods, with a mark at each whole degree whose lift is rounded to a pixel.
pub fn traced_nods(pixel: F64, leeway: F64) -> List<Mark> {
  traced(nods(360, 2, 20.0).map(lift => (lift / pixel).round() * pixel), leeway)
}

// Repeats the first mark at 360 degrees.
pub fn closed(marks: [Mark]) -> List<Mark> { marks + [Mark { ..marks[0], angle: 360.0 }] }

// It ends with a steep drop, to below where it began.
pub fn drop_past_the_start() -> List<Mark> {
  ruled([(0.0, 0.0), (60.0, 6.0), (340.0, 10.0), (360.0, -1.5)], 2.0)
}

pub fn tight_pose() -> List<Mark> {
  marked([(150.0, 0.0, 2.0), (170.0, 4.0, 0.1), (210.0, 10.0, 3.0), (270.0, 6.0, 1.0)])
}

pub fn step_between_degrees() -> List<Mark> {
  ruled([(0.0, 0.0), (100.25, 0.0), (100.75, 10.0), (200.0, 10.0)], 0.5)
}
