// The roller follows an accepted cam, and rests within the tolerance of each lift. If no size fits,
// the angles where it doesn't are listed.

import /cam { Toy, cut }
import /profile { Profile }
import ./helpers/bench { distance, resting_height, ride, upright, wanted_centers }
import ./helpers/calls { Cam, cam_for, misfit_of, old_outline, radius_for }
import ./helpers/motions { nods, sudden_peck, through_poses }
import ./helpers/plain_cut { check_cut }
import ./helpers/points { axle }
import ./helpers/toys { bird_from_1mm, pecker, roomy_bird }

// profile.tests works out this radius.
test "a cam grows until the roller can follow its peaks" {
  toy = Toy { ..bird_from_1mm, roller_radius: 10.0, slope_limit: 60.0 }
  expect radius_for(nods(720, 6, 10.0), toy) == 28
}

test "peaks that are too sharp are listed as undercut" {
  toy = Toy { ..bird_from_1mm, roller_radius: 10.0, slope_limit: 60.0, box_width: 74 }
  misfit = misfit_of(nods(360, 6, 10.0), toy)
  expect misfit.radius == 27
  expect misfit.offenses.all(offense => offense.is_undercut and not offense.jams)
  expect misfit.offenses.all(offense => (offense.angle.floor_mod(60.0) - 30.0).abs() <= 3.0)
  for peak in 30..360 by 60 {
    expect misfit.offenses.any(offense => offense.sample == peak)
  }
}

test "a cam grows until the roller fits in a notch that's one sample wide" {
  notched = List.filled_by(24, i => if i == 6 { 0.0 } else { 4.0 })
  toy = Toy { ..bird_from_1mm, slope_limit: 60.0 }
  loose_radius = radius_for(notched, Toy { ..toy, tolerance: 4.0 })
  expect radius_for(notched, toy) > loose_radius

  misfit = misfit_of(notched, Toy { ..toy, box_width: 2 * (loose_radius + 4) + 1 })
  expect misfit.offenses.any(offense => offense.angle == 90.0)
  expect misfit.offenses.all(offense => offense.is_undercut and not offense.jams)
}

// At a radius of 4, the line down into this notch passes 1.9 mm over the roller's center. That's
// far enough from the center for the tolerance, but on the wrong side of it.
test "a cam grows until the roller's center is out of the wood" {
  notched = List.filled_by(24, i => if i == 6 { 0.0 } else if i == 7 { 5.0 } else { 20.0 })
  toy = Toy { roller_radius: 3.0, slope_limit: 85.0, tolerance: 2.5, min_radius: 1, box_width: 200 }
  expect check_cut(notched, toy)
}

test "a cam grows until the roller gets down between two pecks" {
  lifts = [0.0, 2.0, 0.0, 5.0, 0.0, 0.0, 0.0, 0.0, 0.0, 0.0, 0.0, 0.0]
  expect radius_for(lifts, Toy { ..pecker, slope_limit: 30.0 }) == 10
}

test "a cam grows until a small roller gets down between steep walls" {
  lifts = [0, 0, 14, 7, 16, 0, 0, 16, 16, 0, 0, 0, 2, 12, 3, 0].map(lift => F64(lift))
  expect radius_for(lifts, Toy { ..pecker, roller_radius: 2.0, slope_limit: 85.0 }) == 14
}

// At a radius of 12, the wood pokes less than 0.5 mm into the roller at 60 and 120 degrees. But it
// comes from the side, and so lifts it by 0.63.
test "a cam grows until the roller rests within the tolerance of its lift" {
  Cam { radius, outline } = cam_for(sudden_peck, pecker)
  for center in wanted_centers(sudden_peck, pecker, radius) {
    expect resting_height(upright(outline, center), 8.0) - distance(axle, center) <= 0.5
  }

  expect radius == 14
}

test "the roller rests within the tolerance beside a sudden step, whose wood pokes into its side" {
  (lifts, toy) =
    (through_poses([0.0, 16.0, 16.0, 16.0], :sudden, 24), Toy { ..roomy_bird, slope_limit: 60.0 })
  expect ride(lifts, toy).lift_error(lifts, toy) <= toy.tolerance
}

// Beside the peck, the roller rests 0.628 mm too high at a radius of 12, 0.507 at 13 and 0.41
// at 14.
test "the tolerance limits how high the roller rests" {
  (tolerance, radius) = each((0.5, 14), (0.62, 13), (0.63, 12))
  expect radius_for(sudden_peck, Toy { ..pecker, tolerance }) == radius
}

test "a roller may rest too high by exactly the tolerance" {
  profile = Profile.new(sudden_peck, 12, 8.0)
  (before, after) = (profile.landing(profile.outline(), 2), profile.landing(profile.outline(), 4))
  excess = max(before.height, after.height) - (12.0 + 8.0)
  expect radius_for(sudden_peck, Toy { ..pecker, tolerance: excess }) == 12
  expect radius_for(sudden_peck, Toy { ..pecker, tolerance: excess - 1e-14 }) == 13
}

test "the angles where the roller rests too high are listed as undercut" {
  var outline = old_outline(13)
  toy = Toy { ..pecker, box_width: 47 }
  expect cut(sudden_peck, toy, edit outline) fails :no_fit(_)
  expect outline == old_outline(13)

  misfit = misfit_of(sudden_peck, toy)
  expect misfit.radius == 13
  expect misfit.offenses.map(offense => offense.angle) == [60.0, 120.0]
  for offense in misfit.offenses {
    expect offense.is_undercut and not offense.jams and not offense.hits_box
    expect offense.slope.is_near(42.29, 0.005)
  }
}

test "a point that overflows undercuts even the samples that are far from it" {
  misfit =
    misfit_of(List.filled_by(12, i => if i == 3 { F64.max_value() } else { 0.0 }), bird_from_1mm)
  expect misfit.offenses.count(offense => offense.is_undercut) == 12
}
