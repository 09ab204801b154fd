// Cuts cams that just reach the box's wall, and cams that just pass it.

import random
import /cam { Misfit, SketchProblem, Toy }
import ./helpers/calls { cam_for, draw, radius_for }
import ./helpers/motions { nods, raised, traced }
import ./helpers/toys { bird }

// The box is far from any cam below, so that a test can find a cam's radius before it closes in.
const unboxed_bird = Toy { ..bird, box_width: 400 }

// The radius that's given or named, and the samples that offend, if any do.
data Answer { radius: Int, offenders: List<Size> = [] }

fn refusal(misfit: Misfit) -> Answer {
  Answer { radius: misfit.radius, offenders: misfit.offenses.map(offense => offense.sample) }
}

fn answer_for(lifts: [F64], toy: Toy) -> Answer {
  radius = radius_for(lifts, toy) catch :no_fit(misfit) { return refusal(misfit) }
  Answer { radius }
}

fn answer_for_tracing(lifts: [F64], toy: Toy) -> Answer {
  made = draw(traced(lifts, 0.001), toy) catch SketchProblem.no_fit(widest) {
    return refusal(widest.misfit)
  }

  Answer { radius: made.radius }
}

// A height in tenths of a millimeter, from which a rise of 30 mm is within README.md's limit. Most
// are near a power of two, where a float's steps change size.
fn any_base(edit rng: random.Rng) -> F64 {
  near = min(1 << (4 + rng.below(17)), 999_970)
  F64(10 * near * [-1, 1][rng.below(2)] - rng.below(301)) / 10.0
}

test "in a box with no room to spare, the answer is the same from any height" {
  var rng = random.new(1)
  for _ in 0..300 {
    height = F64(1 + rng.below(60)) / 2.0
    lifts = nods([24, 72, 360][rng.below(3)], 1 + rng.below(3), height)
    toy = Toy { ..unboxed_bird, roller_radius: [0.5, 5.0, 12.3, 1e6][rng.below(4)] }
    radius = answer_for(lifts, toy).radius
    filled = 2 * radius + ((2.0 * height).to_int() else never)
    higher = raised(lifts, any_base(edit rng))
    expect answer_for(higher, Toy { ..toy, box_width: filled }) == Answer { radius }

    // The radius that's named here just reaches the wall too.
    too_small = Toy { ..toy, box_width: filled - 2 }
    expect answer_for(higher, too_small) == answer_for(lifts, too_small)
  }
}

test "so it is for a tracing" {
  var rng = random.new(2)
  for _ in 0..40 {
    height = 10 + rng.below(21)
    lifts = nods(360, 2, F64(height))
    radius = answer_for_tracing(lifts, unboxed_bird).radius
    toy = Toy { ..bird, box_width: 2 * (radius + height) }
    expect answer_for_tracing(raised(lifts, any_base(edit rng)), toy) == Answer { radius }
  }
}

test "the highest lift may pass the wall by a billionth, and no more" {
  (radius, box_width) = each((8, 30), (993, 2000))
  toy = Toy { ..bird, min_radius: radius, box_width }
  expect answer_for(nods(360, 1, 7.0 + 0.999e-9), toy) == Answer { radius }
  expect answer_for(nods(360, 1, 7.0 + 1.001e-9), toy) == Answer { radius, offenders: [180] }
}

// A lopsided peak is touched off to one side, so its wood reaches farther than its lift.
test "so may the wood beside it" {
  var accepted = 0, refused = 0
  for step in 0..40 {
    var lifts = nods(360, 1, 7.0)
    lifts[181] -= 1e-6 * F64(step)
    made = cam_for(lifts, unboxed_bird)
    expect made.radius == 8
    bulge = made.outline[180].x.hypot(made.outline[180].y) - 15.0
    offenders = answer_for(lifts, Toy { ..bird, box_width: 30 }).offenders
    expect offenders == if bulge <= 1e-9 { [] } else { [180] }
    if offenders.is_empty() { accepted += 1 } else { refused += 1 }
  }

  expect accepted >= 5 and refused >= 5
}
