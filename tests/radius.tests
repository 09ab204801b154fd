// cut finds the smallest radius that passes, from the starting radius up, and only then writes the
// outline.

import random
import /cam { Toy, cut }
import ./helpers/calls { misfit_of, old_outline, old_point, radius_for }
import ./helpers/motions { nods }
import ./helpers/toys { bird, bird_from_1mm, roomy_bird }

test "a still bird gets the radius that it started from" {
  radius = each(1, 8, 100)
  expect radius_for([2.0, 2.0, 2.0], Toy { ..roomy_bird, min_radius: radius }) == radius
}

test "a cam can pass at one size and fail at a larger one" {
  lifts = [40.0, 40.0, 40.0, 40.0, 2.0, 0.0, 0.0, 5.0, 12.0]
  toy = Toy { ..bird, roller_radius: 2.0, slope_limit: 80.0, tolerance: 0.01 }
  expect radius_for(lifts, Toy { ..toy, min_radius: 1 }) == 6
  expect radius_for(lifts, Toy { ..toy, min_radius: 7 }) == 15
}

test "the widest box doesn't slow cut's search or overflow" {
  widest = Toy { ..bird_from_1mm, box_width: Int.max_value() }
  expect radius_for(nods(720, 2, 20.0), widest) == 22
  expect radius_for(nods(720, 2, 20.0), Toy {
    ..widest,
    min_radius: Int.max_value(),
  }) fails :no_fit(_)
}

test "lifts that overflow a float don't fit" {
  misfit = misfit_of([-F64.max_value(), F64.max_value(), 0.0], bird_from_1mm)
  expect misfit.offenses.size == 3
}

// From far below an atom to near the largest float, and closely around a workshop's sizes.
fn any_magnitude(edit rng: random.Rng) -> F64 {
  decades = if rng.below(4) == 0 { 300.0 } else { 20.0 }
  F64(10).pow(decades * (2.0 * rng.float() - 1.0))
}

// Any roller can follow a disc, with no slope and no wood in its way.
test "rounding never makes a disc grow or not fit, whatever the size of the toy's numbers" {
  var rng = random.new(1), accepted = 0
  for _ in 0..4000 {
    (one, other) = (any_magnitude(edit rng), any_magnitude(edit rng))
    toy = Toy {
      roller_radius: max(one, other),
      slope_limit: min(any_magnitude(edit rng), 89.0),
      tolerance: min(one, other),
      min_radius: 1 + rng.below(100),
      box_width: 200,
    }

    radius = radius_for(List.filled(3 + rng.below(60), 0.0), toy) catch problem {
      expect problem is :bad_input(:roller_radius | :tolerance)
      expect toy.tolerance < 1e-9 or toy.roller_radius > 1e6
      continue
    }

    expect radius == toy.min_radius
    accepted += 1
  }

  expect accepted >= 200
}

test "the outline is closed, and the rest of the array is left alone" {
  var outline = old_outline(14)
  radius = cut(nods(12, 1, 10.0), bird_from_1mm, edit outline)
  expect outline[0].y.is_near(F64(radius), 1e-9)
  expect outline[12] == outline[0] and outline[13] == old_point
}

test "the outline is untouched if no size fits" {
  var outline = old_outline(361)
  expect cut(
    nods(360, 2, 20.0),
    Toy { ..bird_from_1mm, box_width: 60 },
    edit outline,
  ) fails :no_fit(_)
  expect outline == old_outline(361)
}
