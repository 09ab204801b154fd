// Searches for the smallest radius that passes: `search_radii` for one motion, and `search_easings`
// for several at once. Both try each radius in turn, since a cam can pass at one size and fail at a
// larger one.

part of cam

// How the search for one motion ended. `none_up_to` has the last radius that was worth trying.
type Sizing = smallest(Int) | none_up_to(Int)

inline fn search_radii(lifts: [F64], toy: Toy) -> Sizing {
  require lifts.size >= min_samples

  claim match result {
    :smallest(radius) => is_smallest_radius(radius, lifts, toy)
    :none_up_to(last) => never_works(lifts, toy) and is_last_to_try(lifts, toy, last)
  }

  var radius = toy.min_radius
  while not passes(lifts, toy, radius) {
    invariant radius == toy.min_radius or has_room(lifts, toy, radius)
    decreases toy.box_width / 2 - radius

    if not can_grow(lifts, toy, radius) { return :none_up_to(radius) }
    radius += 1
  }

  :smallest(radius)
}

// The smallest radius that passes with any easing, and the position of the first that it
// passes with.
data Choice { radius: Int, at: Size }

// The easings all grow together, so that no time goes on radii beyond the answer.
fn search_easings(easings: [Easing], toy: Toy) -> Choice? {
  claim if result is some(Choice { radius, at }) {
    radius >= toy.min_radius
      and at < easings.size
      and works(easings[at].lifts, toy, radius)
      and every earlier in 0..at { not works(easings[earlier].lifts, toy, radius) }
      and every easing in easings { needs_at_least(easing.lifts, toy, radius) }
  }

  claim if result is none {
    every easing in easings { never_works(easing.lifts, toy) }
  }

  var radius = toy.min_radius
  loop {
    // Each smaller radius has failed with every easing.
    invariant every easing in easings { needs_at_least(easing.lifts, toy, radius) }
    decreases toy.box_width / 2 - radius

    if easings.find_where(easing => passes(easing.lifts, toy, radius)) is some(at) {
      return Choice { radius, at }
    }

    if not easings.any(easing => can_grow(easing.lifts, toy, radius)) { return none }
    radius += 1
  }
}

// Returns the radius at which `search_radii` would give up, without judging any cam. Easings run
// out of room at different radii, so `search_easings` doesn't learn this of any one.
fn last_radius_to_try(lifts: [F64], toy: Toy) -> Int {
  require lifts.size >= min_samples

  claim is_last_to_try(lifts, toy, result)

  var radius = toy.min_radius
  while can_grow(lifts, toy, radius) {
    decreases toy.box_width / 2 - radius

    radius += 1
  }

  radius
}

// Returns true if the box has room for the highest lift on a cam that's 1 mm larger.
fn can_grow(lifts: [F64], toy: Toy, radius: Int) -> Bool {
  require lifts.size >= min_samples

  claim if result {
    radius < toy.box_width / 2 and has_room(lifts, toy, radius + 1)
  }

  claim result or every larger: Int { larger <= radius or not has_room(lifts, toy, larger) }
  claim result or every larger: Int { larger <= radius or not works(lifts, toy, larger) }

  if radius >= toy.box_width / 2 { return false }
  grown = Profile.new(lifts, radius + 1, toy.roller_radius)
  for sample in 0..lifts.size {
    if not grown.has_headroom(sample, toy.box_width) {
      prove every larger: Int {
        larger <= radius or not (has_room(lifts, toy, larger) or works(lifts, toy, larger))
      } by {
        no_larger_cam_works(lifts, toy, sample, radius + 1, larger)
      }

      return false
    }
  }

  true
}
