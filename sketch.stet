// A motion that's drawn as marks joined by straight lines, and how far it may be eased. It knows
// nothing of cams.

part easings, proofs/closed_sketch, proofs/more_leeway, proofs/poses

// A sketch is read at each whole degree.
pub const degrees = 360
pub const max_reach = 45

// Added to every leeway, so that rounding doesn't decide a tie in numbers such as 0.1.
const leeway_margin = 1e-9

pub type Degree = Int where 0 <= it < degrees

// How many degrees to each side are blended into an eased lift.
pub type Reach = Int where 0 <= it <= max_reach

// The lift at each whole degree.
pub type Motion = List<F64> where it.size == degrees

// A pose in a sketch. The lift and the leeway change in a straight line from one mark to the next.
pub data Mark {
  // From 0 to 360, which is the same place as 0, and greater than that of the mark before.
  angle: F64,

  // From `-max_lift` to `max_lift`.
  lift: F64,

  // How far the motion may stray here, up or down, with 1e-9 more for rounding. From `min_leeway`
  // to `max_leeway`.
  leeway: F64,
}

pub type Sketch { pub readonly marks: [Mark] }
  claim @marks.size >= 1 and every mark in @marks { 0.0 <= mark.angle <= 360.0 }

pub fn Sketch.new(marks: [Mark]) -> Sketch {
  proved require marks.size >= 1 and every mark in marks { 0.0 <= mark.angle <= 360.0 }

  Sketch { marks }
}

// Replaces each whole degree's lift by a mean of those within `reach`, of which the nearer weigh
// more.
pub fn Sketch.eased(self, reach: Reach) -> Motion {
  claim identical(result, @eased_lifts(reach))

  drawn: Motion = List.filled_by(degrees, degree => @read_at(degree).lift)
  List.filled_by(degrees, degree => weighted_mean(drawn, degree, reach))
}

pub spec fn Sketch.eased_lifts(self, reach: Reach) -> [F64] {
  opaque

  claim result.size == 360

  drawn = range_list(0, 360).map(degree => @read_at(degree).lift)
  range_list(0, 360).map(degree => weighted_mean(drawn, degree, reach))
}

// Returns true if the motion is within the leeway at every whole degree and every mark.
pub fn Sketch.allows(self, lifts: Motion) -> Bool {
  claim result == @is_followed_by(lifts)

  for degree in 0..degrees {
    if not @read_at(degree).allows(lifts[degree]) { return false }
  }

  @marks.all(mark => mark.allows(lift_at(lifts, mark.angle)))
}

pub spec fn Sketch.is_followed_by(self, lifts: [F64]) -> Bool {
  lifts.size == 360
    and every degree in 0..360 {
      (lifts[degree] - @read_at(degree).lift).abs() <= @read_at(degree).leeway + 1e-9
    }
    and every at in 0..@marks.size { @is_met_at(at, lifts) }
}

pub spec fn Sketch.is_met_at(self, at: Int, lifts: [F64]) -> Bool {
  mark = @marks.get(at) else return false
  lifts.size == 360 and (lift_at(lifts, mark.angle) - mark.lift).abs() <= mark.leeway + 1e-9
}

// Returns the position of each mark where the motion is outside the leeway.
pub fn Sketch.marks_missed_by(self, lifts: Motion) -> List<Size> {
  claim result == range_list(0, @marks.size).filter(at => not @is_met_at(at, lifts))

  var missed = List<Size>()
  for at, mark in @marks {
    invariant missed == range_list(0, at).filter(done => not @is_met_at(done, lifts))

    if not mark.allows(lift_at(lifts, mark.angle)) { missed.push(at) }
  }

  missed
}

// Returns the mark that the sketch's lines pass through at a whole degree.
pub fn Sketch.read_at(self, degree: Degree) -> Mark {
  angle = F64(degree)
  (first, last) = (@marks[0], @marks[@marks.size - 1])
  next = @first_past(angle)
  start = if next > 0 { @marks[next - 1] } else { Mark { ..last, angle: last.angle - 360.0 } }
  end = if next < @marks.size { @marks[next] } else { Mark { ..first, angle: first.angle + 360.0 } }

  // Dividing last keeps round numbers exact.
  (along, span) = (angle - start.angle, end.angle - start.angle)
  Mark {
    angle,
    lift: start.lift + (end.lift - start.lift) * along / span,
    leeway: start.leeway + (end.leeway - start.leeway) * along / span,
  }
}

fn Sketch.first_past(self, angle: F64) -> Size {
  @marks.partition_point(mark => mark.angle <= angle)
}

fn Mark.allows(self, lift: F64) -> Bool { (lift - @lift).abs() <= @leeway + leeway_margin }

// Returns the height at `angle` of the straight lines that join `lifts`.
fn lift_at(lifts: [F64], angle: F64) -> F64 {
  require lifts.size == degrees, 0.0 <= angle <= 360.0

  claim every whole in 0..=degrees {
    if angle == F64(whole) { result == lifts[whole % degrees] or result.is_nan() }
  }

  degree = angle.to_int(0, degrees - 1) else return lifts[0]  // 360 is the same place as 0.
  (start, end) = (lifts[degree], lifts[(degree + 1) % degrees])
  start + (end - start) * (angle - F64(degree))
}

fn weighted_mean(lifts: [F64], degree: Degree, reach: Reach) -> F64 {
  require lifts.size == degrees

  // This adds up differences, so that a level stretch keeps its exact height.
  here = lifts[degree]
  var pull = 0.0
  for away in 1..=reach {
    (behind, ahead) = (lifts[(degree + degrees - away) % degrees], lifts[(degree + away) % degrees])
    pull += F64(reach + 1 - away) * ((behind - here) + (ahead - here))
  }

  total_weight = (reach + 1) * (reach + 1)
  here + pull / F64(total_weight)
}
