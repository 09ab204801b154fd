// Toys that the tests share.

import /cam { Toy }

// The toy of README.md's examples.
pub const bird = Toy {
  roller_radius: 5.0,
  slope_limit: 30.0,
  tolerance: 0.2,
  min_radius: 8,
  box_width: 151,
}

pub const roomy_bird = Toy { ..bird, box_width: 200 }

// Its search starts as low as one can, so that the motion alone decides the radius.
pub const bird_from_1mm = Toy { ..roomy_bird, min_radius: 1 }

// It has a larger roller and looser limits, for motions with sudden pecks.
pub const pecker = Toy {
  roller_radius: 8.0,
  slope_limit: 45.0,
  tolerance: 0.5,
  min_radius: 8,
  box_width: 150,
}
