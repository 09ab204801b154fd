// Cuts cams from sketches whose answers are known, and then from generated ones.

import random
import /cam { EasedMisfit, Misfit, SketchProblem, Toy }
import ./helpers/calls { draw }
import ./helpers/generators { any_marks, any_marks_from_0, any_ordinary_toy }
import ./helpers/motions {
  closed, marked, ruled, ruled_peck, step_between_degrees, tight_pose, traced_nods,
}
import ./helpers/plain_sketch {
  Outcome, best_of, compare_with_plain_version, compare_with_trials, try_each_easing,
}
import ./helpers/toys { bird }

test "a ruled peck gets a smaller cam once its corners are eased" {
  drawing = draw(ruled_peck(0.1))
  expect drawing.choice() == (9, 3)
  expect drawing.has_lift(0, 0.0833) and drawing.has_lift(45, 6.0) and drawing.has_lift(90, 11.9167)
  expect draw(ruled_peck(0.01)).choice() == (33, 0)
}

test "of the reaches that give the smallest radius, the least is chosen" {
  expect draw(ruled_peck(0.5)).choice() == (8, 4)
}

test "a tracing's pixels are eased away" {
  expect draw(traced_nods(pixel: 0.1, leeway: 0.1)).choice() == (22, 3)
}

// A reach of 6 is allowed too, but needs 24 mm.
test "the widest reach doesn't always give the smallest cam" {
  expect draw(traced_nods(pixel: 1.0, leeway: 0.45)).choice() == (23, 5)
}

test "a tight leeway at the tips keeps two quick pecks sharp" {
  poses = [(0.0, 0.0), (40.0, 8.0), (80.0, 0.0), (180.0, 0.0), (220.0, 8.0), (260.0, 0.0)]
  var marks = ruled(poses, 1.0)
  loose = draw(marks)
  expect loose.choice() == (13, 12) and loose.has_lift(40, 7.1385)

  for tip in [1, 4] { marks[tip].leeway = 0.2 }
  tight = draw(marks)
  expect tight.choice() == (37, 2) and tight.has_lift(40, 7.8222)
}

test "a reach is found beyond those that miss a tight pose" {
  drawing = draw(tight_pose())
  expect drawing.choice() == (8, 44)
  expect drawing.has_lift(0, 3.75) and drawing.has_lift(170, 3.9119)
}

test "marks may be between whole degrees" {
  drawing = draw(ruled([(22.5, 0.0), (200.5, 10.0), (292.5, 9.0)], 0.3))
  expect drawing.choice() == (8, 3)
  expect drawing.has_lift(0, 2.25) and drawing.has_lift(22, 0.1183)
}

test "one mark is a still bird, at its own height" {
  drawing = draw(marked([(each(77.0, 360.0), -3.0, 0.001)]))
  expect drawing.choice() == (8, 0) and drawing.lifts == List.filled(360, -3.0)
}

// A reach of 1 takes just 0.1 mm off each corner.
test "a tie passes at a leeway that a float can't hold" {
  poses = [(0.0, 0.0), (30.0, 12.0), (90.0, 12.0), (120.0, 0.0)]
  drawing = draw(ruled(poses, 0.1))
  expect drawing.choice() == (42, 1) and drawing.has_lift(0, 0.1) and drawing.has_lift(30, 11.9)
  expect draw(ruled(poses, 0.099999)) fails SketchProblem.no_fit(EasedMisfit {
    reach: 0,
    misfit: Misfit { radius: 63, .. },
  })
}

test "a tie passes at any height, and saves wood" {
  low = each(0.0, -0.3, 1234.5, 999_982.0, -1e6)
  poses = [(0.0, low), (80.0, low + 18.0), (140.0, low + 18.0), (220.0, low)]
  expect draw(ruled(poses, 0.1)).choice() == (17, 2)
}

test "if no size fits a quick drop, the widest reach's offenses are listed" {
  var drop: List<(F64, F64)> = [(0.0, 0.0), (340.0, 12.0)]
  if each(false, true) { drop.push((360.0, 0.0)) }
  toy = Toy { ..bird, box_width: 121 }
  expect draw(ruled(drop, 3.0), toy).choice() == (23, 28)

  drawing = draw(ruled(drop, 1.0), toy) catch SketchProblem.no_fit(widest) {
    offenses = widest.misfit.offenses
    expect widest.reach == 8 and widest.misfit.radius == 48
    expect offenses.map(offense => offense.angle) == [349.0, 350.0, 351.0, 352.0, 353.0, 354.0]
    expect offenses.all(offense => offense.jams and not (offense.is_undercut or offense.hits_box))
    expect (offenses[3].slope - 30.85).abs() <= 0.005
    return
  }

  panic("a radius of {drawing.radius} fits")
}

test "the widest reach may be the answer" {
  drawing = draw(ruled([(0.0, 0.0), (340.0, 12.0)], each(4.0, 1e6)))
  expect drawing.choice() == (12, 45) and drawing.has_lift(0, 3.9901) and drawing.has_lift(350, 6.0)
}

test "if no reach is allowed, the marks that are missed are listed" {
  expect draw(step_between_degrees()) fails SketchProblem.no_reach([1, 2])
}

test "the widest box doesn't slow the search or overflow" {
  widest = Toy { ..bird, box_width: Int.max_value() }
  expect draw(ruled_peck(0.1), widest).choice() == (9, 3)
  too_large = Toy { ..widest, min_radius: Int.max_value() }
  expect draw(ruled_peck(0.1), too_large) fails SketchProblem.no_fit(_)
}

test "a plain version gives the same answer" (seed: u64) {
  var rng = random.new(seed)
  _ = compare_with_plain_version(any_marks(edit rng), any_ordinary_toy(edit rng))
}

test "so it does for each kind of answer" {
  var rng = random.new(1)
  outcomes = List.filled_by(
    80,
    _ => compare_with_plain_version(any_marks(edit rng), any_ordinary_toy(edit rng)),
  )
  for kind in Outcome.all { expect outcomes.count(outcome => outcome == kind) >= 5 }
}

test "so it does if the last mark is moved to 360 degrees, and there's none at 0" (seed: u64) {
  var rng = random.new(seed)
  var marks = any_marks(edit rng).filter(mark => mark.angle > 0.0)
  edit last = marks.last() else return
  last.angle = 360.0
  _ = compare_with_plain_version(marks, any_ordinary_toy(edit rng))
}

test "so it does for a tracing with a mark at each degree" {
  expect compare_with_plain_version(traced_nods(pixel: 1.0, leeway: 0.45), bird) == :eased
}

test "so it does if the marks at 0 and 360 degrees differ" {
  set_time_limit(120s)
  var rng = random.new(1), kept = 0, left_out = 0, outcomes = List<Outcome>()
  for _ in 0..120 {
    var marks = closed(any_marks_from_0(edit rng))
    edit last = marks[marks.size - 1]
    last.lift += last.leeway * (2.0 * rng.float() - 1.0)
    last.leeway = 0.001 + 2.0 * last.leeway * rng.float()
    toy = any_ordinary_toy(edit rng)
    trials = try_each_easing(marks, toy)
    outcomes.push(compare_with_trials(marks, toy, trials))
    if best_of(trials) is some(best) {
      if best.has_last_mark { kept += 1 } else { left_out += 1 }
    }
  }

  expect kept >= 10 and left_out >= 10
  for kind in Outcome.all { expect outcomes.count(outcome => outcome == kind) >= 5 }
}

// Easing lowers the tip, so the lesser reaches run out of room while the wider ones still grow.
test "a cam may fit a box that's too small for the sketch as it's drawn" {
  marks = ruled([(0.0, 0.0), (40.0, 8.0), (80.0, 0.0)], 3.0)
  toy = Toy { ..bird, min_radius: 1, box_width: 25 }
  expect compare_with_plain_version(marks, toy) == :eased
  expect 2 * (draw(marks, toy).radius + 8) > toy.box_width
}

// A reach of 0 passes under mark 2, and the hill beyond it draws a wider one up.
test "a wider reach may meet a mark that a reach of 0 misses" {
  bump = marked([(0.0, 0.0, 5.0), (100.0, 0.0, 5.0), (100.5, 0.3, 0.05), (101.0, 0.0, 5.0)])
  expect draw(bump) fails SketchProblem.no_reach([2])
  expect compare_with_plain_version(bump + marked([(200.0, 10.0, 5.0)]), bird) == :eased
}
