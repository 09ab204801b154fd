// A sketch gets the smallest cam of any allowed reach, and the least reach that gives it. If no
// size fits, the widest allowed reach is named.

import /cam { SketchProblem, Toy }
import ./helpers/calls { draw }
import ./helpers/motions { marked, ruled, ruled_peck, tight_pose, traced_nods }
import ./helpers/plain_sketch { compare_with_plain_version }
import ./helpers/toys { bird }

test "a ruled peck gets a smaller cam once its corners are eased" {
  drawing = draw(ruled_peck(0.1))
  expect drawing.choice() == (9, 3)
  expect drawing.has_lift(0, 0.0833) and drawing.has_lift(45, 6.0) and drawing.has_lift(90, 11.9167)
  expect draw(ruled_peck(0.01)).choice() == (33, 0)
}

test "a tracing's pixels are eased away" {
  expect draw(traced_nods(pixel: 0.1, leeway: 0.1)).choice() == (22, 3)
}

test "marks may be between whole degrees" {
  drawing = draw(ruled([(22.5, 0.0), (200.5, 10.0), (292.5, 9.0)], 0.3))
  expect drawing.choice() == (8, 3)
  expect drawing.has_lift(0, 2.25) and drawing.has_lift(22, 0.1183)
}

test "a sketch of one mark gets a disc, and lifts at the mark's own height" {
  drawing = draw(marked([(each(77.0, 360.0), -3.0, 0.001)]))
  expect drawing.choice() == (8, 0) and drawing.lifts == List.filled(360, -3.0)
}

test "of the reaches that give the smallest radius, the least is chosen" {
  expect draw(ruled_peck(0.5)).choice() == (8, 4)
}

// A reach of 6 is allowed too, but needs 24 mm.
test "the widest reach doesn't always give the smallest cam" {
  expect draw(traced_nods(pixel: 1.0, leeway: 0.45)).choice() == (23, 5)
}

test "the widest reach may be the answer" {
  drawing = draw(ruled([(0.0, 0.0), (340.0, 12.0)], each(4.0, 1e6)))
  expect drawing.choice() == (12, 45) and drawing.has_lift(0, 3.9901) and drawing.has_lift(350, 6.0)
}

test "a reach is found beyond those that miss a tight pose" {
  drawing = draw(tight_pose())
  expect drawing.choice() == (8, 44)
  expect drawing.has_lift(0, 3.75) and drawing.has_lift(170, 3.9119)
}

// Easing lowers the tip, so the lesser reaches run out of room while the wider ones still grow.
test "a cam may fit a box that's too small for the sketch as it's drawn" {
  marks = ruled([(0.0, 0.0), (40.0, 8.0), (80.0, 0.0)], 3.0)
  toy = Toy { ..bird, min_radius: 1, box_width: 25 }
  expect compare_with_plain_version(marks, toy) == :eased
  expect 2 * (draw(marks, toy).radius + 8) > toy.box_width
}

test "if no size fits a quick drop, the widest reach's offenses are listed" {
  var drop: List<(F64, F64)> = [(0.0, 0.0), (340.0, 12.0)]
  if each(false, true) { drop.push((360.0, 0.0)) }
  toy = Toy { ..bird, box_width: 121 }
  expect draw(ruled(drop, 3.0), toy).choice() == (23, 28)

  drawing = draw(ruled(drop, 1.0), toy) catch SketchProblem.no_fit(widest) {
    offenses = widest.misfit.offenses
    expect widest.reach == 8 and widest.misfit.radius == 48
    expect offenses.map(offense => offense.angle) == [349.0, 350.0, 351.0, 352.0, 353.0, 354.0]
    expect offenses.all(offense => offense.jams and not (offense.is_undercut or offense.hits_box))
    expect (offenses[3].slope - 30.85).abs() <= 0.005
    return
  }

  panic("a radius of {drawing.radius} fits")
}

test "the widest box doesn't slow cut_sketch's search or overflow" {
  widest = Toy { ..bird, box_width: Int.max_value() }
  expect draw(ruled_peck(0.1), widest).choice() == (9, 3)
  too_large = Toy { ..widest, min_radius: Int.max_value() }
  expect draw(ruled_peck(0.1), too_large) fails SketchProblem.no_fit(_)
}
