// Cuts cams from sketches whose answers are known, and then from generated ones.

import random
import /cam { EasedMisfit, Misfit, SketchProblem, Toy }
import /sketch { Mark }
import ./helpers/calls { draw, sketch_misfit_of }
import ./helpers/generators { any_marks, any_marks_ending_off, any_marks_from_0, any_ordinary_toy }
import ./helpers/motions {
  closed, marked, ruled, ruled_peck, step_between_degrees, tight_pose, traced_nods,
}
import ./helpers/plain_sketch {
  Outcome, best_of, compare_with_plain_version, compare_with_trials, try_each_easing,
}
import ./helpers/toys { bird }

test "a ruled peck gets a smaller cam once its corners are eased" {
  drawing = draw(ruled_peck(0.1))
  expect drawing.choice() == (9, 3)
  expect drawing.has_lift(0, 0.0833) and drawing.has_lift(45, 6.0) and drawing.has_lift(90, 11.9167)
  expect draw(ruled_peck(0.01)).choice() == (33, 0)
}

test "of the reaches that give the smallest radius, the least is chosen" {
  expect draw(ruled_peck(0.5)).choice() == (8, 4)
}

test "a tracing's pixels are eased away" {
  expect draw(traced_nods(pixel: 0.1, leeway: 0.1)).choice() == (22, 3)
}

// A reach of 6 is allowed too, but needs 24 mm.
test "the widest reach doesn't always give the smallest cam" {
  expect draw(traced_nods(pixel: 1.0, leeway: 0.45)).choice() == (23, 5)
}

test "a tight leeway at the tips keeps two quick pecks sharp" {
  poses = [(0.0, 0.0), (40.0, 8.0), (80.0, 0.0), (180.0, 0.0), (220.0, 8.0), (260.0, 0.0)]
  var marks = ruled(poses, 1.0)
  loose = draw(marks)
  expect loose.choice() == (13, 12) and loose.has_lift(40, 7.1385)

  for tip in [1, 4] { marks[tip].leeway = 0.2 }
  tight = draw(marks)
  expect tight.choice() == (37, 2) and tight.has_lift(40, 7.8222)
}

test "a reach is found beyond those that miss a tight pose" {
  drawing = draw(tight_pose())
  expect drawing.choice() == (8, 44)
  expect drawing.has_lift(0, 3.75) and drawing.has_lift(170, 3.9119)
}

test "marks may be between whole degrees" {
  drawing = draw(ruled([(22.5, 0.0), (200.5, 10.0), (292.5, 9.0)], 0.3))
  expect drawing.choice() == (8, 3)
  expect drawing.has_lift(0, 2.25) and drawing.has_lift(22, 0.1183)
}

test "one mark is a still bird, at its own height" {
  drawing = draw(marked([(each(77.0, 360.0), -3.0, 0.001)]))
  expect drawing.choice() == (8, 0) and drawing.lifts == List.filled(360, -3.0)
}

test "a mark at 360 degrees serves as the one at 0 if there's none" {
  drawing = draw(marked([(120.0, 0.0, 1.0), (200.0, 0.0, 1.0), (360.0, 9.0, 0.2)]))
  expect drawing.choice() == (8, 5)
  expect drawing.has_lift(0, 8.8724) and drawing.has_lift(60, 4.5) and drawing.has_lift(280, 4.5)
  expect drawing == draw(marked([(0.0, 9.0, 0.2), (120.0, 0.0, 1.0), (200.0, 0.0, 1.0)]))
}

test "it's still the last when the missed marks are counted" {
  marks = ruled([(100.25, 0.0), (100.75, 10.0), (200.0, 10.0), (360.0, 0.0)], 0.5)
  expect draw(marks) fails SketchProblem.no_reach([0, 1])
}

test "a sketch may run from edge to edge" {
  drawing = draw(closed(ruled_peck(0.1)))
  expect drawing.choice() == (9, 3) and drawing == draw(ruled_peck(0.1))
  expect draw(ruled([(0.0, 0.0), (360.0, 0.0)], 1.0)).choice() == (8, 0)
}

test "so may a tracing" {
  expect draw(closed(traced_nods(pixel: 0.1, leeway: 0.1))).choice() == (22, 3)
}

fn peck_ending_in(lift: F64, leeway: F64) -> List<Mark> {
  ruled_peck(0.1) + [Mark { angle: 360.0, lift, leeway }]
}

test "a repeat that differs is left out, if the cam keeps to it anyway and is no larger" {
  (lift, leeway) = each((0.05, 0.1), (0.0, 0.09), (0.0, 5.0), (3.0, 5.0))
  expect draw(peck_ending_in(lift, leeway)) == draw(ruled_peck(0.1))
}

// Without the last mark, the lift at 0 degrees is 0.0833.
test "the cam keeps to a repeat that's tighter or lower" {
  tighter = draw(peck_ending_in(0.0, 0.01))
  expect tighter.choice() == (33, 0) and tighter.has_lift(0, 0.0)
  lower = draw(peck_ending_in(-0.05, 0.1))
  expect lower.lifts[0].abs() <= 0.1 and (lower.lifts[0] + 0.05).abs() <= 0.1
}

test "a rise that runs off the page isn't taken for a still bird" {
  expect draw(ruled([(0.0, 0.0), (360.0, 12.0)], 1.0)) fails SketchProblem.no_reach([1])
}

test "a repeat that's far off is listed, whatever else is wrong" {
  far = [Mark { angle: 360.0, lift: 50.0, leeway: 0.5 }]
  expect draw(step_between_degrees() + far) fails SketchProblem.no_reach([1, 2, 4])
  drop = ruled([(0.0, 0.0), (340.0, 12.0)], 1.0)
  expect draw(drop + far, Toy { ..bird, box_width: 121 }) fails SketchProblem.no_reach([2])
}

test "if both motions have the widest reach, the offenses are those without the repeat" {
  (drop, toy) = (ruled([(0.0, 0.0), (340.0, 12.0)], 1.0), Toy { ..bird, box_width: 121 })
  widest = sketch_misfit_of(drop + ruled([(360.0, 0.01)], 1.0), toy)
  expect widest == sketch_misfit_of(drop, toy) and widest.reach == 8 and widest.misfit.radius == 48
}

test "more leeway doesn't lose the cam of a sketch whose ends differ" {
  poses = [(0.0, 0.0), (40.0, 8.0), (230.0, 0.0), (340.0, 6.0), (360.0, -0.1)]
  drawing = draw(ruled(poses, each(0.1, 0.2)))
  expect drawing.choice() == (67, 0) and drawing.has_lift(0, 0.0) and drawing.has_lift(350, 3.0)
}

test "nor does it make the cam larger, where the last mark helps" {
  poses = [(0.0, 10.0), (100.0, 9.0), (260.0, 12.0), (290.0, 10.0), (330.0, 3.0), (360.0, 9.0)]
  drawing = draw(ruled(poses, each(0.8, 1.0)))
  expect drawing.choice() == (14, 8) and drawing.has_lift(0, 9.2444) and drawing.has_lift(350, 7.0)
}

fn drop_past_the_start() -> List<Mark> {
  ruled([(0.0, 0.0), (60.0, 6.0), (340.0, 10.0), (360.0, -1.5)], 2.0)
}

test "a smaller starting radius doesn't lose the cam, or make it larger" {
  toy = Toy { ..bird, min_radius: each(8, 43), box_width: each(111, 151) }
  drawing = draw(drop_past_the_start(), toy)
  expect drawing.choice() == (43, 4) and drawing.has_lift(0, 0.48) and drawing.has_lift(350, 5.0)
}

test "if no size fits, the reach that's named keeps to the last mark too" {
  widest = sketch_misfit_of(drop_past_the_start(), Toy { ..bird, box_width: 81 })
  expect widest.reach == 9 and widest.misfit.radius == 30
  expect widest.misfit.offenses.map(offense => offense.sample) == List.filled_by(14, i => 343 + i)
}

test "a last mark that can't be met is listed, whatever the box" {
  marks = ruled([(0.0, 0.0), (350.0, 12.0), (360.0, 12.0)], 1.0)
  expect draw(marks, Toy { ..bird, box_width: each(151, 301) }) fails SketchProblem.no_reach([2])
}

test "it's listed with the other marks that are missed" {
  marks = step_between_degrees() + ruled([(360.0, 12.0)], 0.5)
  expect draw(marks) fails SketchProblem.no_reach([1, 2, 4])
}

test "a nearly still bird only moves if its last mark needs it to" {
  still = draw(ruled([(0.0, 0.0), (360.0, 0.5)], 1.0))
  expect still.choice() == (8, 0) and still.lifts == List.filled(360, 0.0)
  moving = draw(ruled([(0.0, 0.0), (360.0, 1.5)], 1.0))
  expect moving.choice() == (8, 13) and moving.has_lift(0, 0.6964)
}

fn tracing_a_pixel_off(leeway: F64) -> List<Mark> {
  poses = List.filled_by(360, degree => {
    lift = 10.0 * F64(degree + 20).to_radians().sin()
    (F64(degree), (lift / 0.25).round() * 0.25)
  })

  ruled(poses + [(360.0, 3.75)], leeway)
}

test "a tracing whose ends are a pixel apart needs two pixels of leeway" {
  widest = sketch_misfit_of(tracing_a_pixel_off(0.25))
  expect widest.reach == 0 and widest.misfit.radius == 55
  expect draw(tracing_a_pixel_off(0.5)).choice() == (8, 5)
}

// A reach of 1 takes just 0.1 mm off each corner.
test "a tie passes at a leeway that a float can't hold" {
  poses = [(0.0, 0.0), (30.0, 12.0), (90.0, 12.0), (120.0, 0.0)]
  drawing = draw(ruled(poses, 0.1))
  expect drawing.choice() == (42, 1) and drawing.has_lift(0, 0.1) and drawing.has_lift(30, 11.9)
  expect draw(ruled(poses, 0.099999)) fails SketchProblem.no_fit(EasedMisfit {
    reach: 0,
    misfit: Misfit { radius: 63, .. },
  })
}

test "a tie passes at any height, and saves wood" {
  low = each(0.0, -0.3, 1234.5, 999_982.0, -1e6)
  poses = [(0.0, low), (80.0, low + 18.0), (140.0, low + 18.0), (220.0, low)]
  expect draw(ruled(poses, 0.1)).choice() == (17, 2)
}

test "if no size fits a quick drop, the widest reach's offenses are listed" {
  var drop: List<(F64, F64)> = [(0.0, 0.0), (340.0, 12.0)]
  if each(false, true) { drop.push((360.0, 0.0)) }
  toy = Toy { ..bird, box_width: 121 }
  expect draw(ruled(drop, 3.0), toy).choice() == (23, 28)

  drawing = draw(ruled(drop, 1.0), toy) catch SketchProblem.no_fit(widest) {
    offenses = widest.misfit.offenses
    expect widest.reach == 8 and widest.misfit.radius == 48
    expect offenses.map(offense => offense.angle) == [349.0, 350.0, 351.0, 352.0, 353.0, 354.0]
    expect offenses.all(offense => offense.jams and not (offense.is_undercut or offense.hits_box))
    expect (offenses[3].slope - 30.85).abs() <= 0.005
    return
  }

  panic("a radius of {drawing.radius} fits")
}

test "the widest reach may be the answer" {
  drawing = draw(ruled([(0.0, 0.0), (340.0, 12.0)], each(4.0, 1e6)))
  expect drawing.choice() == (12, 45) and drawing.has_lift(0, 3.9901) and drawing.has_lift(350, 6.0)
}

test "a tighter mark at 360 narrows the reach that a refusal names" {
  marks = ruled([(0.0, 0.0), (340.0, 12.0)], 1.0) + ruled([(360.0, 0.0)], 0.5)
  widest = sketch_misfit_of(marks, Toy { ..bird, box_width: 121 })
  offenses = widest.misfit.offenses
  expect widest.reach == 3 and widest.misfit.radius == 48
  expect offenses.map(offense => offense.angle) == List.filled_by(10, i => F64(349 + i))
  expect offenses.all(offense => offense.jams and not (offense.is_undercut or offense.hits_box))
}

test "if no reach is allowed, the marks that are missed are listed" {
  expect draw(step_between_degrees()) fails SketchProblem.no_reach([1, 2])
}

test "the widest box doesn't slow the search or overflow" {
  widest = Toy { ..bird, box_width: Int.max_value() }
  expect draw(ruled_peck(0.1), widest).choice() == (9, 3)
  too_large = Toy { ..widest, min_radius: Int.max_value() }
  expect draw(ruled_peck(0.1), too_large) fails SketchProblem.no_fit(_)
}

test "a plain version gives the same answer" (seed: u64) {
  var rng = random.new(seed)
  _ = compare_with_plain_version(any_marks(edit rng), any_ordinary_toy(edit rng))
}

test "so it does for each kind of answer" {
  var rng = random.new(1)
  outcomes = List.filled_by(
    80,
    _ => compare_with_plain_version(any_marks(edit rng), any_ordinary_toy(edit rng)),
  )
  for kind in Outcome.all { expect outcomes.count(outcome => outcome == kind) >= 5 }
}

test "so it does if the last mark is moved to 360 degrees, and there's none at 0" (seed: u64) {
  var rng = random.new(seed)
  var marks = any_marks(edit rng).filter(mark => mark.angle > 0.0)
  edit last = marks.last() else return
  last.angle = 360.0
  _ = compare_with_plain_version(marks, any_ordinary_toy(edit rng))
}

test "so it does for a tracing with a mark at each degree" {
  expect compare_with_plain_version(traced_nods(pixel: 1.0, leeway: 0.45), bird) == :eased
}

test "so it does if the marks at 0 and 360 degrees differ" {
  set_time_limit(120s)
  var rng = random.new(1), kept = 0, left_out = 0, outcomes = List<Outcome>()
  for _ in 0..120 {
    var marks = closed(any_marks_from_0(edit rng))
    edit last = marks[marks.size - 1]
    last.lift += last.leeway * (2.0 * rng.float() - 1.0)
    last.leeway = 0.001 + 2.0 * last.leeway * rng.float()
    toy = any_ordinary_toy(edit rng)
    trials = try_each_easing(marks, toy)
    outcomes.push(compare_with_trials(marks, toy, trials))
    if best_of(trials) is some(best) {
      if best.has_last_mark { kept += 1 } else { left_out += 1 }
    }
  }

  expect kept >= 10 and left_out >= 10
  for kind in Outcome.all { expect outcomes.count(outcome => outcome == kind) >= 5 }
}

fn radius_if_any(marks: [Mark], toy: Toy = bird) -> Int? {
  drawing = draw(marks, toy) catch SketchProblem(_) { return none }
  drawing.radius
}

test "more leeway never loses a cam or makes it larger" {
  set_time_limit(120s)
  var rng = random.new(1), compared = 0
  for _ in 0..100 {
    var marks = any_marks_ending_off(edit rng, 1.0), smallest: Int? = none
    for (leeway, last_leeway) in [(1.0, 0.5), (2.0, 0.5), (2.0, 1.0), (2.0, 4.0)] {
      for edit mark in marks {
        mark.leeway = if mark.angle < 360.0 { leeway } else { last_leeway }
      }

      looser = radius_if_any(marks)
      if smallest is some(before) {
        expect looser is some(radius) and radius <= before
        compared += 1
      }

      smallest = looser
    }
  }

  expect compared >= 50
}

test "starting from just below the answer finds nothing that a lower start missed" {
  set_time_limit(120s)
  var rng = random.new(2), compared = 0
  for _ in 0..100 {
    marks = any_marks_ending_off(edit rng, 2.0)
    radius = radius_if_any(marks) else continue
    if radius == bird.min_radius { continue }
    expect radius_if_any(marks, Toy { ..bird, min_radius: radius - 1 }) == radius
    compared += 1
  }

  expect compared >= 50
}

test "marks that can't be met are listed in a box of any size" {
  var rng = random.new(3), compared = 0
  for _ in 0..100 {
    marks = any_marks_ending_off(edit rng, 0.5)
    _ = draw(marks, Toy { ..bird, box_width: 301 }) catch SketchProblem(problem) {
      if problem is not :no_reach(_) { continue }
      expect draw(marks, Toy { ..bird, box_width: 1 }) fails SketchProblem(same) and same == problem
      compared += 1
    }
  }

  expect compared >= 20
}

test "a closed sketch gets the very same answer without its last mark" (seed: u64) {
  var rng = random.new(seed)
  (marks, toy) = (any_marks_from_0(edit rng), any_ordinary_toy(edit rng))
  drawing = draw(marks, toy) catch SketchProblem(problem) {
    expect draw(closed(marks), toy) fails SketchProblem(same) and same == problem
    return
  }

  expect draw(closed(marks), toy) == drawing
}

// Easing lowers the tip, so the lesser reaches run out of room while the wider ones still grow.
test "a cam may fit a box that's too small for the sketch as it's drawn" {
  marks = ruled([(0.0, 0.0), (40.0, 8.0), (80.0, 0.0)], 3.0)
  toy = Toy { ..bird, min_radius: 1, box_width: 25 }
  expect compare_with_plain_version(marks, toy) == :eased
  expect 2 * (draw(marks, toy).radius + 8) > toy.box_width
}

// A reach of 0 passes under mark 2, and the hill beyond it draws a wider one up.
test "a wider reach may meet a mark that a reach of 0 misses" {
  bump = marked([(0.0, 0.0, 5.0), (100.0, 0.0, 5.0), (100.5, 0.3, 0.05), (101.0, 0.0, 5.0)])
  expect draw(bump) fails SketchProblem.no_reach([2])
  expect compare_with_plain_version(bump + marked([(200.0, 10.0, 5.0)]), bird) == :eased
}
