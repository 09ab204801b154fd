// Searches for the smallest radius that passes.

part of cam

// Returns the smallest radius that passes and true, or else the last one that was worth trying and
// false. Each is tried in turn, since a cam can pass at one size and fail at a larger one.
inline fn choose_radius(lifts: [F64], toy: Toy) -> (Int, Bool) {
  require lifts.size >= min_samples

  claim result.0 >= toy.min_radius and result.1 == works(lifts, toy, result.0)
  claim every smaller in toy.min_radius..result.0 { not works(lifts, toy, smaller) }
  claim result.1 or every larger: Int { larger <= result.0 or not works(lifts, toy, larger) }
  claim result.1 or is_last_to_try(lifts, toy, result.0)

  var radius = toy.min_radius
  while not passes(lifts, toy, radius) {
    invariant radius == toy.min_radius or has_room(lifts, toy, radius)
    decreases toy.box_width / 2 - radius

    if not can_grow(lifts, toy, radius) { return (radius, false) }
    radius += 1
  }

  (radius, true)
}

// Returns the smallest radius that passes with any of `easings`, and the position of the first that
// it passes with. They all grow together, so that no time goes on radii beyond the answer.
fn choose_easing(easings: [Easing], toy: Toy) -> (Int, Size)? {
  claim if result is some((radius, at)) {
    radius >= toy.min_radius
      and at < easings.size
      and works(easings[at].lifts, toy, radius)
      and every earlier in 0..at { not works(easings[earlier].lifts, toy, radius) }
      and every easing in easings { needs_at_least(easing.lifts, toy, radius) }
  }

  claim if result is none {
    every easing in easings { never_works(easing.lifts, toy) }
  }

  var radius = toy.min_radius
  loop {
    // Each smaller radius has failed with every easing.
    invariant every easing in easings { needs_at_least(easing.lifts, toy, radius) }
    decreases toy.box_width / 2 - radius

    if easings.find_where(easing => passes(easing.lifts, toy, radius)) is some(at) {
      return (radius, at)
    }

    if not easings.any(easing => can_grow(easing.lifts, toy, radius)) { return none }
    radius += 1
  }
}

fn find_misfit(lifts: Motion, toy: Toy) -> Misfit {
  claim if never_works(lifts, toy) { is_misfit_of(result, lifts, toy) }

  (radius, _) = choose_radius(lifts, toy)
  Misfit { radius, offenses: list_offenses(lifts, toy, radius) }
}

// Returns true if the box has room for the highest lift on a cam that's 1 mm larger.
fn can_grow(lifts: [F64], toy: Toy, radius: Int) -> Bool {
  require lifts.size >= min_samples

  claim if result {
    radius < toy.box_width / 2 and has_room(lifts, toy, radius + 1)
  }

  claim result or every larger: Int { larger <= radius or not has_room(lifts, toy, larger) }
  claim result or every larger: Int { larger <= radius or not works(lifts, toy, larger) }

  if radius >= toy.box_width / 2 { return false }
  grown = Profile.new(lifts, radius + 1, toy.roller_radius)
  for sample in 0..lifts.size {
    if not grown.has_headroom(sample, toy.box_width) {
      prove every larger: Int {
        larger <= radius or not (has_room(lifts, toy, larger) or works(lifts, toy, larger))
      } by {
        no_larger_cam_works(lifts, toy, sample, radius + 1, larger)
      }

      return false
    }
  }

  true
}
