// A plain version of `cut_sketch`'s rules, which shares only `cut` with the library.

import /cam { EasedMisfit, Misfit, Offense, SketchProblem, Toy }
import /sketch { Mark }
import ./calls { draw, radius_for }

// Returns the height at `angle` of the straight lines that join some (angle, height) corners.
fn joined(corners: [(F64, F64)], angle: F64) -> F64 {
  (start, start_height) = corners.min_by(corner => (angle - corner.0).floor_mod(360.0)) else never

  // If there are corners at both 0 and 360, a line starts at the first and ends at the last.
  (end, end_height) =
    corners.min_by(corner => ((corner.0 - angle).floor_mod(360.0), -corner.0)) else never
  if start == end or start == angle { return start_height }

  span = (end - start).floor_mod(360.0)
  share = (angle - start).floor_mod(360.0) / if span == 0.0 { 360.0 } else { span }
  (1.0 - share) * start_height + share * end_height
}

fn plainly_read(marks: [Mark]) -> List<Mark> {
  lifts = marks.map(mark => (mark.angle, mark.lift))
  leeways = marks.map(mark => (mark.angle, mark.leeway))
  List.filled_by(360, degree => {
    angle = F64(degree)
    Mark { angle, lift: joined(lifts, angle), leeway: joined(leeways, angle) }
  })
}

fn plainly_eased(readings: [Mark], reach: Int) -> List<F64> {
  List.filled_by(360, degree => {
    var total = 0.0, weights = 0.0
    for away in -reach..=reach {
      weight = F64(reach + 1 - away.abs())
      total += weight * readings[(degree + away).floor_mod(360)].lift
      weights += weight
    }

    total / weights
  })
}

fn strays_from(mark: Mark, lift: F64) -> Bool { (lift - mark.lift).abs() - mark.leeway > 1e-9 }

fn plainly_missed(marks: [Mark], lifts: [F64]) -> List<Int> {
  corners = List.filled_by(360, degree => (F64(degree), lifts[degree]))
  List
    .filled_by(marks.size, at => at)
    .filter(at => strays_from(marks[at], joined(corners, marks[at].angle)))
}

fn plainly_follows(lifts: [F64], marks: [Mark], readings: [Mark]) -> Bool {
  strays = List.filled_by(360, i => strays_from(readings[i], lifts[i]))
  not strays.has(true) and plainly_missed(marks, lifts).is_empty()
}

// What `cut` makes of one allowed easing.
pub data Trial {
  reach: Int,
  has_last_mark: Bool,
  lifts: List<F64>,
  radius: Int,
  offenses: List<Offense>,
}

// If there are marks at both 0 and 360 degrees, the motion is also read without the last. Either
// has to follow all the marks.
pub fn try_each_easing(marks: [Mark], toy: Toy) -> List<Trial> {
  whole = plainly_read(marks)
  var motions: List<(Bool, List<Mark>)> = [(true, whole)]
  if [0.0, 360.0].all(end => marks.any(mark => mark.angle == end)) {
    motions.push((false, plainly_read(marks.filter(mark => mark.angle < 360.0))))
  }

  var trials = List<Trial>()
  for (has_last_mark, readings) in motions {
    for reach in 0..=45 {
      lifts = plainly_eased(readings, reach)
      if not plainly_follows(lifts, marks, whole) { continue }

      radius = radius_for(lifts, toy) catch :no_fit(Misfit { radius, offenses }) {
        trials.push(Trial { reach, has_last_mark, lifts, radius, offenses })
        continue
      }

      trials.push(Trial { reach, has_last_mark, lifts, radius, offenses: [] })
    }
  }

  trials
}

pub fn best_of(trials: [Trial]) -> Trial? {
  trials
    .filter(trial => trial.offenses.is_empty())
    .min_by(trial => (trial.radius, trial.reach, trial.has_last_mark))
}

fn widest_of(trials: [Trial]) -> Trial? {
  trials.min_by(trial => (-trial.reach, trial.has_last_mark))
}

fn expect_same_misfit(widest: EasedMisfit, trial: Trial) {
  expect (widest.reach, widest.misfit.radius) == (trial.reach, trial.radius)
  expect widest.misfit.offenses.size == trial.offenses.size
  for i, offense in widest.misfit.offenses {
    expect offense.slope.is_near(trial.offenses[i].slope, 1e-7)
    expect offense == Offense { ..trial.offenses[i], slope: offense.slope }
  }
}

pub type Outcome = as_drawn | eased | out_of_reach | too_large

pub fn compare_with_plain_version(marks: [Mark], toy: Toy) -> Outcome {
  compare_with_trials(marks, toy, try_each_easing(marks, toy))
}

pub fn compare_with_trials(marks: [Mark], toy: Toy, trials: [Trial]) -> Outcome {
  drawing = draw(marks, toy) catch SketchProblem(problem) {
    expect best_of(trials) is none
    if problem is :no_fit(widest) {
      expect_same_misfit(widest, widest_of(trials) else panic("no reach is allowed"))
      return :too_large
    }

    missed = plainly_missed(marks, plainly_eased(plainly_read(marks), 0))
    expect trials.is_empty() and not missed.is_empty()
    expect problem is :no_reach(listed) and listed == missed
    return :out_of_reach
  }

  best = best_of(trials) else panic("no size fits")
  expect drawing.choice() == (best.radius, best.reach)
  for degree, lift in best.lifts { expect (drawing.lifts[degree] - lift).abs() <= 1e-9 }
  expect plainly_follows(drawing.lifts, marks, plainly_read(marks))
  if best.reach == 0 { :as_drawn } else { :eased }
}
