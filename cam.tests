import ./motions { nods }

const bird = Toy { roller_radius: 5.0, slope_limit: 30.0, min_radius: 1, box_width: 200 }
const old_point = Point { x: 123.0, y: -456.0 }

fn old_drawing(size: Size) -> List<Point> { List.filled(size, old_point) }

fn radius_for(lifts: [F64], toy: Toy) -> Int {
  var outline = old_drawing(lifts.size + 1)
  cut(lifts, toy, edit outline)
}

test "a still bird gets the radius that it started from" {
  radius = each(1, 8, 100)
  expect radius_for([2.0, 2.0, 2.0], Toy { ..bird, min_radius: radius }) == radius
}

// With n nods of height 2a around a mean height m, the steepest tangent is n * a / sqrt(m^2 - a^2).
// For 30 degrees, m is 36.06 mm, of which 10 is a and 5 is the roller.
test "a cam grows until it doesn't jam" { expect radius_for(nods(720, 2, 20.0), bird) == 22 }

// profile.tests works out this radius.
test "a cam grows until the roller can follow its peaks" {
  toy = Toy { ..bird, roller_radius: 10.0, slope_limit: 60.0 }
  expect radius_for(nods(720, 6, 10.0), toy) == 28
}

test "a cam may fill its box exactly" {
  expect radius_for(nods(720, 2, 20.0), Toy { ..bird, box_width: 84 }) == 22
  expect radius_for(nods(720, 2, 20.0), Toy { ..bird, box_width: 83 }) fails :no_fit
}

test "the widest box doesn't slow the search or overflow" {
  widest = Toy { ..bird, box_width: Int.max_value() }
  expect radius_for(nods(720, 2, 20.0), widest) == 22
  expect radius_for(nods(720, 2, 20.0), Toy { ..widest, min_radius: Int.max_value() }) fails :no_fit
}

test "the outline is closed, and the rest of the array is left alone" {
  var outline = old_drawing(14)
  radius = cut(nods(12, 1, 10.0), bird, edit outline)
  expect outline[0].y.is_near(F64(radius), 1e-9)
  expect outline[12] == outline[0] and outline[13] == old_point
}

test "the outline is untouched if no size fits" {
  var outline = old_drawing(361)
  expect cut(nods(360, 2, 20.0), Toy { ..bird, box_width: 60 }, edit outline) fails :no_fit
  expect outline == old_drawing(361)
}

fn mistake_in(lifts: [F64], toy: Toy, outline_size: Size = 4) -> BadInput? {
  var outline = old_drawing(outline_size)
  _ = cut(lifts, toy, edit outline) catch problem {
    expect outline == old_drawing(outline_size)
    return if problem is :bad_input(mistake) { mistake } else { none }
  }

  none
}

test "bad lifts and a short array are refused" {
  expect mistake_in([], bird) == :too_few_lifts
  expect mistake_in([0.0, 1.0], bird) == :too_few_lifts
  expect mistake_in([0.0, each(F64.nan(), -F64.infinity()), 0.0], bird) == :lift_not_finite(1)
  expect mistake_in([0.0, 1.0, 0.0], bird, each(0, 3)) == :outline_too_short
}

test "a toy that can't be built is refused" {
  lifts = [0.0, 1.0, 0.0]
  size = each(0.0, -1.0, F64.nan(), F64.infinity())
  expect mistake_in(lifts, Toy { ..bird, roller_radius: size }) == :roller_radius
  expect mistake_in(lifts, Toy { ..bird, slope_limit: size }) == :slope_limit
  expect mistake_in(lifts, Toy { ..bird, slope_limit: 90.0 }) == :slope_limit
  expect mistake_in(lifts, Toy { ..bird, min_radius: 0 }) == :min_radius
  expect mistake_in(lifts, Toy { ..bird, box_width: 0 }) == :box_width
}
