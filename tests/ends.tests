// A sketch may end with a mark at 360 degrees. If it has one at 0 too, the cam keeps to both.

import random
import /cam { SketchProblem, Toy }
import /sketch { Mark }
import ./helpers/calls { draw, sketch_misfit_of }
import ./helpers/generators { any_marks_ending_off, any_marks_from_0, any_ordinary_toy }
import ./helpers/motions {
  closed, drop_past_the_start, marked, ruled, ruled_peck, step_between_degrees, traced_nods,
}
import ./helpers/toys { bird }

test "a mark at 360 degrees serves as the one at 0 if there's none" {
  drawing = draw(marked([(120.0, 0.0, 1.0), (200.0, 0.0, 1.0), (360.0, 9.0, 0.2)]))
  expect drawing.choice() == (8, 5)
  expect drawing.has_lift(0, 8.8724) and drawing.has_lift(60, 4.5) and drawing.has_lift(280, 4.5)
  expect drawing == draw(marked([(0.0, 9.0, 0.2), (120.0, 0.0, 1.0), (200.0, 0.0, 1.0)]))
}

test "a mark at 360 degrees that serves as the one at 0 still counts as the last" {
  marks = ruled([(100.25, 0.0), (100.75, 10.0), (200.0, 10.0), (360.0, 0.0)], 0.5)
  expect draw(marks) fails SketchProblem.no_reach([0, 1])
}

test "a sketch may run from edge to edge" {
  drawing = draw(closed(ruled_peck(0.1)))
  expect drawing.choice() == (9, 3) and drawing == draw(ruled_peck(0.1))
  expect draw(ruled([(0.0, 0.0), (360.0, 0.0)], 1.0)).choice() == (8, 0)
}

test "a tracing may run from edge to edge" {
  expect draw(closed(traced_nods(pixel: 0.1, leeway: 0.1))).choice() == (22, 3)
}

test "a closed sketch gets the very same answer without its last mark" (seed: u64) {
  var rng = random.new(seed)
  (marks, toy) = (any_marks_from_0(edit rng), any_ordinary_toy(edit rng))
  drawing = draw(marks, toy) catch SketchProblem(problem) {
    expect draw(closed(marks), toy) fails SketchProblem(same) and same == problem
    return
  }

  expect draw(closed(marks), toy) == drawing
}

fn peck_ending_in(lift: F64, leeway: F64) -> List<Mark> {
  ruled_peck(0.1) + [Mark { angle: 360.0, lift, leeway }]
}

test "an end mark that differs is left out, if the cam keeps to it anyway and is no larger" {
  (lift, leeway) = each((0.05, 0.1), (0.0, 0.09), (0.0, 5.0), (3.0, 5.0))
  expect draw(peck_ending_in(lift, leeway)) == draw(ruled_peck(0.1))
}

// Without the last mark, the lift at 0 degrees is 0.0833.
test "the cam keeps to an end mark that's tighter or lower than the first" {
  tighter = draw(peck_ending_in(0.0, 0.01))
  expect tighter.choice() == (33, 0) and tighter.has_lift(0, 0.0)
  lower = draw(peck_ending_in(-0.05, 0.1))
  expect lower.lifts[0].abs() <= 0.1 and (lower.lifts[0] + 0.05).abs() <= 0.1
}

test "a nearly still bird only moves if its last mark needs it to" {
  still = draw(ruled([(0.0, 0.0), (360.0, 0.5)], 1.0))
  expect still.choice() == (8, 0) and still.lifts == List.filled(360, 0.0)
  moving = draw(ruled([(0.0, 0.0), (360.0, 1.5)], 1.0))
  expect moving.choice() == (8, 13) and moving.has_lift(0, 0.6964)
}

fn tracing_a_pixel_off(leeway: F64) -> List<Mark> {
  poses = List.filled_by(360, degree => {
    lift = 10.0 * F64(degree + 20).to_radians().sin()
    (F64(degree), (lift / 0.25).round() * 0.25)
  })

  ruled(poses + [(360.0, 3.75)], leeway)
}

test "a tracing whose ends are a pixel apart needs two pixels of leeway" {
  widest = sketch_misfit_of(tracing_a_pixel_off(0.25))
  expect widest.reach == 0 and widest.misfit.radius == 55
  expect draw(tracing_a_pixel_off(0.5)).choice() == (8, 5)
}

test "a rise that runs off the page isn't taken for a still bird" {
  expect draw(ruled([(0.0, 0.0), (360.0, 12.0)], 1.0)) fails SketchProblem.no_reach([1])
}

test "an end mark that's far off is listed, whatever else is wrong" {
  far = [Mark { angle: 360.0, lift: 50.0, leeway: 0.5 }]
  expect draw(step_between_degrees() + far) fails SketchProblem.no_reach([1, 2, 4])
  drop = ruled([(0.0, 0.0), (340.0, 12.0)], 1.0)
  expect draw(drop + far, Toy { ..bird, box_width: 121 }) fails SketchProblem.no_reach([2])
}

test "an end mark that can't be met is listed, whatever the box" {
  marks = ruled([(0.0, 0.0), (350.0, 12.0), (360.0, 12.0)], 1.0)
  expect draw(marks, Toy { ..bird, box_width: each(151, 301) }) fails SketchProblem.no_reach([2])
}

test "an end mark that's missed is listed with the other marks that are" {
  marks = step_between_degrees() + ruled([(360.0, 12.0)], 0.5)
  expect draw(marks) fails SketchProblem.no_reach([1, 2, 4])
}

test "marks that can't be met are listed in a box of any size" {
  var rng = random.new(3), compared = 0
  for _ in 0..100 {
    marks = any_marks_ending_off(edit rng, 0.5)
    _ = draw(marks, Toy { ..bird, box_width: 301 }) catch SketchProblem(problem) {
      if problem is not :no_reach(_) { continue }
      expect draw(marks, Toy { ..bird, box_width: 1 }) fails SketchProblem(same) and same == problem
      compared += 1
    }
  }

  expect compared >= 20
}

test "if both motions have the widest reach, the offenses are those without the end mark" {
  (drop, toy) = (ruled([(0.0, 0.0), (340.0, 12.0)], 1.0), Toy { ..bird, box_width: 121 })
  widest = sketch_misfit_of(drop + ruled([(360.0, 0.01)], 1.0), toy)
  expect widest == sketch_misfit_of(drop, toy) and widest.reach == 8 and widest.misfit.radius == 48
}

test "if no size fits, the reach that's named keeps to the end mark too" {
  widest = sketch_misfit_of(drop_past_the_start(), Toy { ..bird, box_width: 81 })
  expect widest.reach == 9 and widest.misfit.radius == 30
  expect widest.misfit.offenses.map(offense => offense.sample) == List.filled_by(14, i => 343 + i)
}

test "a tighter mark at 360 narrows the reach that a refusal names" {
  marks = ruled([(0.0, 0.0), (340.0, 12.0)], 1.0) + ruled([(360.0, 0.0)], 0.5)
  widest = sketch_misfit_of(marks, Toy { ..bird, box_width: 121 })
  offenses = widest.misfit.offenses
  expect widest.reach == 3 and widest.misfit.radius == 48
  expect offenses.map(offense => offense.angle) == List.filled_by(10, i => F64(349 + i))
  expect offenses.all(offense => offense.jams and not (offense.is_undercut or offense.hits_box))
}
