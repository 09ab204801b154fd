// Motions that the tests share.

import math { tau }

// A smooth rise and fall of `height`, repeated `count` times in a turn.
pub fn nods(samples: Size, count: Int, height: F64) -> List<F64> {
  List.filled_by(samples, i => height / 2.0 * (1.0 - (tau * F64(count * i) / F64(samples)).cos()))
}

// The height of a roller's center on a round disc, whose middle starts `offset` below the axle.
pub fn off_center_disc(samples: Size, disc: F64, offset: F64, roller: F64) -> List<F64> {
  List.filled_by(samples, i => {
    turn = tau * F64(i) / F64(samples)
    ((disc + roller).powi(2) - (offset * turn.sin()).powi(2)).sqrt() - offset * turn.cos()
  })
}
