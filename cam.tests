import random
import ./tests/helpers/calls { misfit_of, old_outline, old_point, radius_for }
import ./tests/helpers/motions { nods, sudden_peck }
import ./tests/helpers/toys { bird, bird_from_1mm, pecker, roomy_bird }

test "a still bird gets the radius that it started from" {
  radius = each(1, 8, 100)
  expect radius_for([2.0, 2.0, 2.0], Toy { ..roomy_bird, min_radius: radius }) == radius
}

// With n nods of height 2a around a mean height m, the steepest tangent is n * a / sqrt(m^2 - a^2).
// For 30 degrees, m is 36.06 mm, of which 10 is a and 5 is the roller.
test "a cam grows until it doesn't jam" {
  expect radius_for(nods(720, 2, 20.0), bird_from_1mm) == 22
}

// profile.tests works out this radius.
test "a cam grows until the roller can follow its peaks" {
  toy = Toy { ..bird_from_1mm, roller_radius: 10.0, slope_limit: 60.0 }
  expect radius_for(nods(720, 6, 10.0), toy) == 28
}

test "the widest box doesn't slow the search or overflow" {
  widest = Toy { ..bird_from_1mm, box_width: Int.max_value() }
  expect radius_for(nods(720, 2, 20.0), widest) == 22
  expect radius_for(nods(720, 2, 20.0), Toy {
    ..widest,
    min_radius: Int.max_value(),
  }) fails :no_fit(_)
}

test "the outline is closed, and the rest of the array is left alone" {
  var outline = old_outline(14)
  radius = cut(nods(12, 1, 10.0), bird_from_1mm, edit outline)
  expect outline[0].y.is_near(F64(radius), 1e-9)
  expect outline[12] == outline[0] and outline[13] == old_point
}

test "the outline is untouched if no size fits" {
  var outline = old_outline(361)
  expect cut(
    nods(360, 2, 20.0),
    Toy { ..bird_from_1mm, box_width: 60 },
    edit outline,
  ) fails :no_fit(_)
  expect outline == old_outline(361)
}

// From far below an atom to near the largest float, and closely around a workshop's sizes.
fn any_magnitude(edit rng: random.Rng) -> F64 {
  decades = if rng.below(4) == 0 { 300.0 } else { 20.0 }
  F64(10).pow(decades * (2.0 * rng.float() - 1.0))
}

// Any roller can follow a disc, with no slope and no wood in its way.
test "rounding never makes a disc grow or not fit, whatever the size of the toy's numbers" {
  var rng = random.new(1), accepted = 0
  for _ in 0..4000 {
    (one, other) = (any_magnitude(edit rng), any_magnitude(edit rng))
    toy = Toy {
      roller_radius: max(one, other),
      slope_limit: min(any_magnitude(edit rng), 89.0),
      tolerance: min(one, other),
      min_radius: 1 + rng.below(100),
      box_width: 200,
    }

    radius = radius_for(List.filled(3 + rng.below(60), 0.0), toy) catch problem {
      expect problem is :bad_input(:roller_radius | :tolerance)
      expect toy.tolerance < 1e-9 or toy.roller_radius > 1e6
      continue
    }

    expect radius == toy.min_radius
    accepted += 1
  }

  expect accepted >= 200
}

test "a sudden drop is listed by the angles on each side of it" {
  snail = List.filled_by(36, i => F64((i + 27) % 36) / 3.5)
  misfit = misfit_of(snail, Toy { ..bird_from_1mm, box_width: 80 })
  expect misfit.radius == 30
  expect misfit.offenses.map(offense => (offense.sample, offense.angle)) == [(8, 80.0), (9, 90.0)]
  expect misfit.offenses.all(offense => offense.jams)

  // At the foot of the drop, the cliff is in the roller's way.
  expect misfit.offenses.map(offense => offense.is_undercut) == [false, true]

  // The bottom of the roller is level with the wall at 80 degrees, and the lip juts out past it.
  expect misfit.offenses.map(offense => offense.hits_box) == [true, false]

  // It drops 10 mm while the roller's center, 35 mm from the axle, travels 6.11 mm.
  expect misfit.offenses[1].slope.is_near(58.58, 0.01)
}

test "peaks that are too sharp are listed as undercut" {
  toy = Toy { ..bird_from_1mm, roller_radius: 10.0, slope_limit: 60.0, box_width: 74 }
  misfit = misfit_of(nods(360, 6, 10.0), toy)
  expect misfit.radius == 27
  expect misfit.offenses.all(offense => offense.is_undercut and not offense.jams)
  expect misfit.offenses.all(offense => (offense.angle.floor_mod(60.0) - 30.0).abs() <= 3.0)
  for peak in 30..360 by 60 {
    expect misfit.offenses.any(offense => offense.sample == peak)
  }
}

test "lifts that overflow a float don't fit" {
  misfit = misfit_of([-F64.max_value(), F64.max_value(), 0.0], bird_from_1mm)
  expect misfit.offenses.size == 3
}

test "a cam grows until the roller fits in a notch that's one sample wide" {
  notched = List.filled_by(24, i => if i == 6 { 0.0 } else { 4.0 })
  toy = Toy { ..bird_from_1mm, slope_limit: 60.0 }
  loose_radius = radius_for(notched, Toy { ..toy, tolerance: 4.0 })
  expect radius_for(notched, toy) > loose_radius

  misfit = misfit_of(notched, Toy { ..toy, box_width: 2 * (loose_radius + 4) + 1 })
  expect misfit.offenses.any(offense => offense.angle == 90.0)
  expect misfit.offenses.all(offense => offense.is_undercut and not offense.jams)
}

// Beside the peck, the roller rests 0.628 mm too high at a radius of 12, 0.507 at 13 and 0.41
// at 14.
test "the tolerance limits how high the roller rests" {
  (tolerance, radius) = each((0.5, 14), (0.62, 13), (0.63, 12))
  expect radius_for(sudden_peck, Toy { ..pecker, tolerance }) == radius
}

test "a roller may rest too high by exactly the tolerance" {
  profile = Profile.new(sudden_peck, 12, 8.0)
  (before, after) = (profile.landing(profile.outline(), 2), profile.landing(profile.outline(), 4))
  excess = max(before.height, after.height) - (12.0 + 8.0)
  expect radius_for(sudden_peck, Toy { ..pecker, tolerance: excess }) == 12
  expect radius_for(sudden_peck, Toy { ..pecker, tolerance: excess - 1e-14 }) == 13
}

test "the angles where the roller rests too high are listed as undercut" {
  var outline = old_outline(13)
  toy = Toy { ..pecker, box_width: 47 }
  expect cut(sudden_peck, toy, edit outline) fails :no_fit(_)
  expect outline == old_outline(13)

  misfit = misfit_of(sudden_peck, toy)
  expect misfit.radius == 13
  expect misfit.offenses.map(offense => offense.angle) == [60.0, 120.0]
  for offense in misfit.offenses {
    expect offense.is_undercut and not offense.jams and not offense.hits_box
    expect offense.slope.is_near(42.29, 0.005)
  }
}

test "a cam grows until the roller gets down between two pecks" {
  lifts = [0.0, 2.0, 0.0, 5.0, 0.0, 0.0, 0.0, 0.0, 0.0, 0.0, 0.0, 0.0]
  expect radius_for(lifts, Toy { ..pecker, slope_limit: 30.0 }) == 10
}

test "a cam grows until a small roller gets down between steep walls" {
  lifts = [0, 0, 14, 7, 16, 0, 0, 16, 16, 0, 0, 0, 2, 12, 3, 0].map(lift => F64(lift))
  expect radius_for(lifts, Toy { ..pecker, roller_radius: 2.0, slope_limit: 85.0 }) == 14
}

test "a point that overflows undercuts even the samples that are far from it" {
  misfit =
    misfit_of(List.filled_by(12, i => if i == 3 { F64.max_value() } else { 0.0 }), bird_from_1mm)
  expect misfit.offenses.count(offense => offense.is_undercut) == 12
}

test "a cam can pass at one size and fail at a larger one" {
  lifts = [40.0, 40.0, 40.0, 40.0, 2.0, 0.0, 0.0, 5.0, 12.0]
  toy = Toy { ..bird, roller_radius: 2.0, slope_limit: 80.0, tolerance: 0.01 }
  expect radius_for(lifts, Toy { ..toy, min_radius: 1 }) == 6
  expect radius_for(lifts, Toy { ..toy, min_radius: 7 }) == 15
}

test "offending angles needn't be whole" {
  lifts = [0.0, 0.0, 0.0, 12.0, 0.0, 0.0, 0.0]
  expect radius_for(lifts, bird) == 19

  misfit = misfit_of(lifts, Toy { ..bird, box_width: 40 })
  expect misfit.radius == 8
  expect misfit.offenses.map(offense => (offense.sample, offense.angle.to_fixed(3)))
    == [(2, "102.857"), (4, "205.714")]
  for offense in misfit.offenses {
    expect offense.jams and not offense.is_undercut and not offense.hits_box
    expect offense.slope.to_fixed(2) == "45.80"
  }
}
