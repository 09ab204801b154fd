// More leeway, or a smaller starting radius, never loses a cam or makes it larger. The sketches
// here have ends that differ, since those have two motions to choose from.

import random
import /cam { SketchProblem, Toy }
import /sketch { Mark }
import ./helpers/calls { draw }
import ./helpers/generators { any_marks_ending_off }
import ./helpers/motions { drop_past_the_start, ruled }
import ./helpers/toys { bird }

test "more leeway doesn't lose the cam of a sketch whose ends differ" {
  poses = [(0.0, 0.0), (40.0, 8.0), (230.0, 0.0), (340.0, 6.0), (360.0, -0.1)]
  drawing = draw(ruled(poses, each(0.1, 0.2)))
  expect drawing.choice() == (67, 0) and drawing.has_lift(0, 0.0) and drawing.has_lift(350, 3.0)
}

test "more leeway doesn't make the cam larger where the end mark helps" {
  poses = [(0.0, 10.0), (100.0, 9.0), (260.0, 12.0), (290.0, 10.0), (330.0, 3.0), (360.0, 9.0)]
  drawing = draw(ruled(poses, each(0.8, 1.0)))
  expect drawing.choice() == (14, 8) and drawing.has_lift(0, 9.2444) and drawing.has_lift(350, 7.0)
}

test "a smaller starting radius doesn't lose the cam, or make it larger" {
  toy = Toy { ..bird, min_radius: each(8, 43), box_width: each(111, 151) }
  drawing = draw(drop_past_the_start(), toy)
  expect drawing.choice() == (43, 4) and drawing.has_lift(0, 0.48) and drawing.has_lift(350, 5.0)
}

fn radius_if_any(marks: [Mark], toy: Toy = bird) -> Int? {
  drawing = draw(marks, toy) catch SketchProblem(_) { return none }
  drawing.radius
}

test "more leeway never loses a cam or makes it larger" {
  set_time_limit(120s)
  var rng = random.new(1), compared = 0
  for _ in 0..100 {
    var marks = any_marks_ending_off(edit rng, 1.0), smallest: Int? = none
    for (leeway, last_leeway) in [(1.0, 0.5), (2.0, 0.5), (2.0, 1.0), (2.0, 4.0)] {
      for edit mark in marks {
        mark.leeway = if mark.angle < 360.0 { leeway } else { last_leeway }
      }

      looser = radius_if_any(marks)
      if smallest is some(before) {
        expect looser is some(radius) and radius <= before
        compared += 1
      }

      smallest = looser
    }
  }

  expect compared >= 50
}

test "starting from just below the answer finds nothing that a lower start missed" {
  set_time_limit(120s)
  var rng = random.new(2), compared = 0
  for _ in 0..100 {
    marks = any_marks_ending_off(edit rng, 2.0)
    radius = radius_if_any(marks) else continue
    if radius == bird.min_radius { continue }
    expect radius_if_any(marks, Toy { ..bird, min_radius: radius - 1 }) == radius
    compared += 1
  }

  expect compared >= 50
}
