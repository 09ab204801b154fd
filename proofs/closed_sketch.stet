// Shows that a closed sketch's end mark asks for nothing that the others don't.

part of sketch

// Both endings give the same motion, unless the ends differ in lift.
proof fn has_one_motion(whole: Sketch, reach: Reach) {
  require is_rising(whole.marks)
  require not whole.has_end_mark() or whole.marks[whole.marks.size - 1].lift == whole.marks[0].lift

  claim identical(whole.motion(reach, :without_end_mark), whole.motion(reach, :with_end_mark))

  if whole.has_end_mark() { eases_alike(whole, reach) }
}

// An end mark that has the first mark's lift doesn't change the motion, whatever its leeway.
pub proof fn eases_alike(whole: Sketch, reach: Reach) {
  require whole.has_end_mark(), is_rising(whole.marks)
  require whole.marks[whole.marks.size - 1].lift == whole.marks[0].lift

  spec open = whole.without_end_mark()
  claim identical(open.eased_lifts(reach), whole.eased_lifts(reach))

  prove every degree in 0..360 {
    identical(open.read_at(degree).lift, whole.read_at(degree).lift)
  } by {
    reads_alike(whole, degree)
  }

  prove identical(
    range_list(0, 360).map(degree => open.read_at(degree).lift),
    range_list(0, 360).map(degree => whole.read_at(degree).lift),
  )
}

// A reach of 0 never misses a closed sketch's end mark.
pub proof fn meets_end_mark(whole: Sketch) {
  require whole.is_closed(), is_rising(whole.marks)
  require every mark in whole.marks { -1e6 <= mark.lift <= 1e6 and mark.leeway >= 0.0 }

  claim whole.is_met_at(whole.marks.size - 1, whole.eased_lifts(0))

  (first, second) = (whole.marks[0], whole.marks[1])
  prove whole.first_past(F64(0)) == 1
  starts_level(first.lift, second.lift, F64(0) - first.angle, second.angle - first.angle)
  prove whole.read_at(0).lift == first.lift
  drawn = range_list(0, 360).map(degree => whole.read_at(degree).lift)
  prove drawn[0] == first.lift
  mean_of_one(drawn)
  prove identical(whole.eased_lifts(0)[0], weighted_mean(drawn, 0, 0)) by {
    unfold whole.eased_lifts(0)
  }

  prove whole.eased_lifts(0)[0] == first.lift
  prove lift_at(whole.eased_lifts(0), whole.marks[whole.marks.size - 1].angle) == first.lift
}

proof fn mean_of_one(lifts: [F64]) {
  require lifts.size == 360, -1e6 <= lifts[0] <= 1e6

  claim weighted_mean(lifts, 0, 0) == lifts[0]

  unfold weighted_mean
}

proof fn starts_level(start: F64, end: F64, along: F64, span: F64) {
  require -1e6 <= start <= 1e6, -1e6 <= end <= 1e6, along == 0.0, span > 0.0

  claim start + (end - start) * along / span == start
}

// A motion follows a closed sketch just if it follows it without its end mark.
pub proof fn follows_alike(whole: Sketch, lifts: [F64]) {
  require whole.is_closed(), is_rising(whole.marks)

  spec open = whole.without_end_mark()
  claim whole.is_followed_by(lifts) == open.is_followed_by(lifts)

  prove every degree in 0..360 {
    identical(open.read_at(degree).lift, whole.read_at(degree).lift)
      and identical(open.read_at(degree).leeway, whole.read_at(degree).leeway)
  } by {
    reads_alike(whole, degree)
  }

  prove every at in 0..open.marks.size { open.is_met_at(at, lifts) == whole.is_met_at(at, lifts) }

  if not open.is_followed_by(lifts) { return }
  (first, last) = (whole.marks[0], whole.marks[whole.marks.size - 1])

  // The lifts pass both marks at the same height.
  prove open.is_met_at(0, lifts)
  prove first.angle == F64(0) and last.angle == F64(360)
  prove lift_at(lifts, first.angle) == lifts[0]
  allows_alike(first, last, lift_at(lifts, first.angle), lift_at(lifts, last.angle))
}

proof fn allows_alike(a: Mark, b: Mark, lift_a: F64, lift_b: F64) {
  require a.lift == b.lift, a.leeway == b.leeway, lift_a == lift_b
  require (lift_a - a.lift).abs() <= a.leeway + 1e-9

  claim (lift_b - b.lift).abs() <= b.leeway + 1e-9
}

proof fn reads_alike(whole: Sketch, degree: Degree) {
  require whole.has_end_mark(), is_rising(whole.marks)

  spec open = whole.without_end_mark()
  spec first = whole.marks[0]
  spec last = whole.marks[whole.marks.size - 1]
  claim if last.lift == first.lift {
    identical(open.read_at(degree).lift, whole.read_at(degree).lift)
  }

  claim if last.leeway == first.leeway {
    identical(open.read_at(degree).leeway, whole.read_at(degree).leeway)
  }

  angle = F64(degree)
  (next, open_next) = (whole.first_past(angle), open.first_past(angle))

  // Since the angles rise, both searches stop at the same place.
  prove next == open_next

  // Only the last line differs, and it ends at the same place in both.
  if next == open.marks.size {
    start = whole.marks[next - 1]
    prove identical(first.angle + 360.0, last.angle)
    (along, span) = (angle - start.angle, last.angle - start.angle)
    runs_alike(start.lift, first.lift, last.lift, along, span)
    runs_alike(start.leeway, first.leeway, last.leeway, along, span)
  }
}

// This holds even if the two ends are zeros of different signs.
proof fn runs_alike(start: F64, a: F64, b: F64, along: F64, span: F64) {
  claim if a == b {
    identical(start + (a - start) * along / span, start + (b - start) * along / span)
  }
}

spec fn is_rising(marks: [Mark]) -> Bool {
  every at in 1..marks.size { marks[at - 1].angle < marks[at].angle }
}
