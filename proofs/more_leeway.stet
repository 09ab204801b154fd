// Shows that more leeway changes no motion, and only allows more of them.

part of sketch

// The poses are the same, and `looser` has at least as much leeway at every mark and whole degree.
pub spec fn Sketch.is_within(self, looser: Sketch) -> Bool {
  has_same_poses(self, looser)
    and every at in 0..@marks.size { @marks[at].leeway <= looser.marks[at].leeway }
    and every degree in 0..360 { @read_at(degree).leeway <= looser.read_at(degree).leeway }
}

pub spec fn has_same_poses(a: Sketch, b: Sketch) -> Bool {
  a.marks.size == b.marks.size and every at in 0..a.marks.size {
    identical(a.marks[at].angle, b.marks[at].angle)
      and identical(a.marks[at].lift, b.marks[at].lift)
  }
}

pub proof fn motion_ignores_leeway(a: Sketch, b: Sketch, reach: Reach, ending: Ending) {
  require has_same_poses(a, b), is_rising(a.marks)

  claim identical(a.motion(reach, ending), b.motion(reach, ending))

  // One step for each ending.
  easing_ignores_leeway(a, b, reach)
  easing_ignores_leeway(a.without_end_mark(), b.without_end_mark(), reach)
}

proof fn easing_ignores_leeway(a: Sketch, b: Sketch, reach: Reach) {
  require has_same_poses(a, b), is_rising(a.marks)

  claim identical(a.eased_lifts(reach), b.eased_lifts(reach))

  prove every degree in 0..360 { identical(a.read_at(degree).lift, b.read_at(degree).lift) } by {
    reading_ignores_leeway(a, b, degree)
  }

  prove identical(
    range_list(0, 360).map(degree => a.read_at(degree).lift),
    range_list(0, 360).map(degree => b.read_at(degree).lift),
  )
}

pub proof fn more_leeway_allows(drawn: Sketch, looser: Sketch, lifts: [F64]) {
  require drawn.is_within(looser), is_rising(drawn.marks), drawn.is_followed_by(lifts)

  claim looser.is_followed_by(lifts)

  prove every degree in 0..360 {
    (lifts[degree] - looser.read_at(degree).lift).abs() <= looser.read_at(degree).leeway + 1e-9
  } by {
    reading_ignores_leeway(drawn, looser, degree)
    margin_keeps_order(
      (lifts[degree] - drawn.read_at(degree).lift).abs(),
      drawn.read_at(degree).leeway,
      looser.read_at(degree).leeway,
    )
  }
}

proof fn reading_ignores_leeway(a: Sketch, b: Sketch, degree: Degree) {
  require has_same_poses(a, b), is_rising(a.marks)

  claim identical(a.read_at(degree).lift, b.read_at(degree).lift)

  prove a.first_past(F64(degree)) == b.first_past(F64(degree))
}

proof fn margin_keeps_order(stray: F64, less: F64, more: F64) {
  require less <= more, stray <= less + 1e-9

  claim stray <= more + 1e-9
}
