// Shows that a lift which has no room in the box has none on a larger cam, even in floats.

part of profile

pub proof fn headroom_only_shrinks(
  lifts: [F64],
  roller_radius: F64,
  sample: Size,
  box_width: Int,
  radius: Int,
  larger: Int,
) {
  require lifts.size >= min_samples, sample < lifts.size

  claim if radius <= larger
      and Profile.new(lifts, larger, roller_radius).has_headroom(sample, box_width) {
    Profile.new(lifts, radius, roller_radius).has_headroom(sample, box_width)
  }

  lowest = lifts.min() else return
  if Int.min_value() <= radius <= larger <= Int.max_value() {
    conversion_keeps_order(radius, larger)
    sum_keeps_order(F64(radius), F64(larger), lifts[sample] - lowest, F64(box_width) / 2.0)
  }
}

proof fn conversion_keeps_order(small: Int, large: Int) {
  require Int.min_value() <= small <= large <= Int.max_value()

  claim -1e19 <= F64(small) <= F64(large) <= 1e19
}

proof fn sum_keeps_order(small: F64, large: F64, rise: F64, wall: F64) {
  require small.is_finite(), large.is_finite(), small <= large

  claim if large + rise - wall <= wall_margin { small + rise - wall <= wall_margin }
}
