// Shows that a motion which follows a sketch keeps each pose that's on a whole degree.

part of sketch

// Nothing calls this, since it's a check on `is_followed_by`. That joins the lifts with the code's
// own `lift_at`, so the two would agree on a slip there. This compares a lift with the mark itself.
// It fails if the lifts are joined a degree late, say, or if `is_followed_by` overlooks a mark.
pub proof fn keeps_pose(drawn: Sketch, lifts: [F64], at: Size, degree: Size) {
  require drawn.is_followed_by(lifts), at < drawn.marks.size
  require degree <= 360, drawn.marks[at].angle == F64(degree)

  claim (lifts[degree % 360] - drawn.marks[at].lift).abs() <= drawn.marks[at].leeway + 1e-9

  prove drawn.is_met_at(at, lifts)
  prove lift_at(lifts, drawn.marks[at].angle) == lifts[degree % 360]
}
