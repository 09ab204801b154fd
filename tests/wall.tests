// A cam has to turn in its box. It may just reach the wall, and pass it by a billionth of a
// millimeter, whatever height its lifts start from.

import random
import /cam { Misfit, SketchProblem, Toy }
import ./helpers/calls { cam_for, draw, misfit_of, radius_for, sketch_misfit_of }
import ./helpers/motions { nods, raised, ruled_peck, traced }
import ./helpers/toys { bird, bird_from_1mm }

test "a cam may fill its box exactly" {
  expect radius_for(nods(720, 2, 20.0), Toy { ..bird_from_1mm, box_width: 84 }) == 22
  expect radius_for(nods(720, 2, 20.0), Toy { ..bird_from_1mm, box_width: 83 }) fails :no_fit(_)
}

test "an odd box has its wall at half a millimeter" {
  lifts = nods(360, 1, 7.5)
  expect radius_for(lifts, Toy { ..bird, box_width: 31 }) == 8

  misfit = misfit_of(lifts, Toy { ..bird, box_width: 30 })
  expect misfit.radius == 8
  expect misfit.offenses.map(offense => offense.angle) == List.filled_by(61, i => F64(150 + i))
  for offense in misfit.offenses {
    expect offense.hits_box and not offense.jams and not offense.is_undercut
  }
}

test "a cam that's a millionth past the wall hits it" {
  lifts = raised(nods(360, 1, 7.000001), 9.1)
  misfit = misfit_of(lifts, Toy { ..bird, box_width: 30 })
  expect misfit.radius == 8
  expect misfit.offenses.map(offense => (offense.angle, offense.hits_box)) == [(180.0, true)]
}

test "a real bulge past the wall counts, however small" {
  widest = sketch_misfit_of(ruled_peck(0.1), Toy { ..bird, box_width: 42 })
  expect widest.reach == 3 and widest.misfit.radius == 9
  expect widest.misfit.offenses.map(offense => (offense.angle, offense.hits_box))
    == [(93.0, true), (147.0, true)]
}

test "if cut's starting radius is already too large, the angles that hit the box are listed" {
  misfit = misfit_of(nods(8, 1, 10.0), Toy { ..bird, min_radius: 30, box_width: 76 })
  expect misfit.radius == 30
  expect misfit.offenses.map(offense => offense.angle) == [135.0, 180.0, 225.0]
  expect misfit.offenses.all(offense => offense.hits_box)
  expect not misfit.offenses.any(offense => offense.jams or offense.is_undercut)
}

test "a sketch's starting radius may already be too large for the box" {
  widest = sketch_misfit_of(ruled_peck(0.1), Toy { ..bird, min_radius: 30, box_width: 82 })
  offenses = widest.misfit.offenses
  expect widest.reach == 3 and widest.misfit.radius == 30
  expect offenses.map(offense => offense.angle) == List.filled_by(77, i => F64(82 + i))
  expect offenses.all(offense => offense.hits_box and not (offense.jams or offense.is_undercut))
}

test "a cam that just reaches the wall still fits when its lifts are raised" {
  expect radius_for(raised(nods(360, 2, 20.0), 44.4), Toy { ..bird, box_width: 84 }) == 22
  expect radius_for(raised(nods(360, 1, 7.0), 9.1), Toy { ..bird, box_width: 30 }) == 8
}

test "a raised sketch may just reach the wall" {
  marks = traced(raised(nods(360, 2, 20.0), 44.4), 0.001)
  expect draw(marks, Toy { ..bird, box_width: 84 }).choice() == (22, 0)
}

test "raising the lifts doesn't change the radius that's named when no size fits" {
  lifts = raised(nods(360, 2, 20.0), each(0.0, 44.4))
  misfit = misfit_of(lifts, Toy { ..bird, box_width: 82 })
  expect misfit.radius == 21 and misfit.offenses.size == 24
  expect misfit.offenses[0].angle == 34.0 and misfit.offenses[23].angle == 326.0
}

// The box is far from any cam below, so that a test can find a cam's radius before it closes in.
const unboxed_bird = Toy { ..bird, box_width: 400 }

// The radius that's given or named, and the samples that offend, if any do.
data Answer { radius: Int, offenders: List<Size> = [] }

fn refusal(misfit: Misfit) -> Answer {
  Answer { radius: misfit.radius, offenders: misfit.offenses.map(offense => offense.sample) }
}

fn answer_for(lifts: [F64], toy: Toy) -> Answer {
  radius = radius_for(lifts, toy) catch :no_fit(misfit) { return refusal(misfit) }
  Answer { radius }
}

fn answer_for_tracing(lifts: [F64], toy: Toy) -> Answer {
  made = draw(traced(lifts, 0.001), toy) catch SketchProblem.no_fit(widest) {
    return refusal(widest.misfit)
  }

  Answer { radius: made.radius }
}

// A height in tenths of a millimeter, from which a rise of 30 mm is within README.md's limit. Most
// are near a power of two, where a float's steps change size.
fn any_base(edit rng: random.Rng) -> F64 {
  near = min(1 << (4 + rng.below(17)), 999_970)
  F64(10 * near * [-1, 1][rng.below(2)] - rng.below(301)) / 10.0
}

test "in a box with no room to spare, cut's answer is the same from any height" {
  var rng = random.new(1)
  for _ in 0..300 {
    height = F64(1 + rng.below(60)) / 2.0
    lifts = nods([24, 72, 360][rng.below(3)], 1 + rng.below(3), height)
    toy = Toy { ..unboxed_bird, roller_radius: [0.5, 5.0, 12.3, 1e6][rng.below(4)] }
    radius = answer_for(lifts, toy).radius
    filled = 2 * radius + ((2.0 * height).to_int() else never)
    higher = raised(lifts, any_base(edit rng))
    expect answer_for(higher, Toy { ..toy, box_width: filled }) == Answer { radius }

    // The radius that's named here just reaches the wall too.
    too_small = Toy { ..toy, box_width: filled - 2 }
    expect answer_for(higher, too_small) == answer_for(lifts, too_small)
  }
}

test "in a box with no room to spare, a tracing's answer is the same from any height" {
  var rng = random.new(2)
  for _ in 0..40 {
    height = 10 + rng.below(21)
    lifts = nods(360, 2, F64(height))
    radius = answer_for_tracing(lifts, unboxed_bird).radius
    toy = Toy { ..bird, box_width: 2 * (radius + height) }
    expect answer_for_tracing(raised(lifts, any_base(edit rng)), toy) == Answer { radius }
  }
}

test "the highest lift may pass the wall by a billionth, and no more" {
  (radius, box_width) = each((8, 30), (993, 2000))
  toy = Toy { ..bird, min_radius: radius, box_width }
  expect answer_for(nods(360, 1, 7.0 + 0.999e-9), toy) == Answer { radius }
  expect answer_for(nods(360, 1, 7.0 + 1.001e-9), toy) == Answer { radius, offenders: [180] }
}

// A lopsided peak is touched off to one side, so its wood reaches farther than its lift.
test "the wood beside a peak may pass the wall by a billionth, and no more" {
  var accepted = 0, refused = 0
  for step in 0..40 {
    var lifts = nods(360, 1, 7.0)
    lifts[181] -= 1e-6 * F64(step)
    made = cam_for(lifts, unboxed_bird)
    expect made.radius == 8
    bulge = made.outline[180].x.hypot(made.outline[180].y) - 15.0
    offenders = answer_for(lifts, Toy { ..bird, box_width: 30 }).offenders
    expect offenders == if bulge <= 1e-9 { [] } else { [180] }
    if offenders.is_empty() { accepted += 1 } else { refused += 1 }
  }

  expect accepted >= 5 and refused >= 5
}
