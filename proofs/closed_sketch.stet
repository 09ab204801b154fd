// Shows that a closed sketch's last mark asks for nothing that the others don't.

part of sketch

// A motion that follows a closed sketch without its last mark follows all of it.
pub proof fn keeps_repeat(whole: Sketch, shortened: Sketch, lifts: [F64]) {
  require is_closed(whole.marks), is_rising(whole.marks)
  require identical(shortened.marks, whole.marks[..whole.marks.size - 1])
  require shortened.is_followed_by(lifts)

  claim whole.is_followed_by(lifts)

  prove every degree in 0..360 {
    (lifts[degree] - whole.read_at(degree).lift).abs() <= whole.read_at(degree).leeway + 1e-9
  } by {
    reads_alike(whole, shortened, degree)
    allows_alike(shortened.read_at(degree), whole.read_at(degree), lifts[degree], lifts[degree])
  }

  (first, last) = (whole.marks[0], whole.marks[whole.marks.size - 1])

  // The lifts pass both marks at the same height.
  prove shortened.is_met_at(0, lifts)
  prove first.angle == F64(0) and last.angle == F64(360)
  prove lift_at(lifts, first.angle) == lifts[0]
  prove lift_at(lifts, last.angle) == lifts[0]
  allows_alike(first, last, lift_at(lifts, first.angle), lift_at(lifts, last.angle))
}

// The two may still be zeros of different signs.
spec fn is_alike(a: F64, b: F64) -> Bool { a == b or a.is_nan() and b.is_nan() }

proof fn allows_alike(a: Mark, b: Mark, lift_a: F64, lift_b: F64) {
  require is_alike(a.lift, b.lift), is_alike(a.leeway, b.leeway), is_alike(lift_a, lift_b)
  require (lift_a - a.lift).abs() <= a.leeway + 1e-9

  claim (lift_b - b.lift).abs() <= b.leeway + 1e-9
}

proof fn reads_alike(whole: Sketch, shortened: Sketch, degree: Degree) {
  require is_closed(whole.marks), is_rising(whole.marks)
  require identical(shortened.marks, whole.marks[..whole.marks.size - 1])

  claim is_alike(shortened.read_at(degree).lift, whole.read_at(degree).lift)
  claim is_alike(shortened.read_at(degree).leeway, whole.read_at(degree).leeway)

  angle = F64(degree)
  (next, shortened_next) = (whole.first_past(angle), shortened.first_past(angle))

  // Since the angles rise, both searches stop at the same place.
  prove next == shortened_next

  // Only the last line differs, and it ends at the same place in both.
  if next == shortened.marks.size {
    (first, start, last) = (whole.marks[0], whole.marks[next - 1], whole.marks[next])
    prove identical(first.angle + 360.0, last.angle)
    (along, span) = (angle - start.angle, last.angle - start.angle)
    runs_alike(start.lift, first.lift, last.lift, along, span)
    runs_alike(start.leeway, first.leeway, last.leeway, along, span)
  }
}

proof fn runs_alike(start: F64, a: F64, b: F64, along: F64, span: F64) {
  require a == b

  claim is_alike(start + (a - start) * along / span, start + (b - start) * along / span)
}

spec fn is_rising(marks: [Mark]) -> Bool {
  every at in 1..marks.size { marks[at - 1].angle < marks[at].angle }
}
