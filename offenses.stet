// Judges a cam of one size, sample by sample.

part of cam

// This and `search_radii` are inlined, which saves `cut` 3% of its work on a dozen samples.
inline fn passes(lifts: [F64], toy: Toy, radius: Int) -> Bool {
  require lifts.size >= min_samples

  claim result == works(lifts, toy, radius)

  profile = Profile.new(lifts, radius, toy.roller_radius)

  // Most sizes fail here, which spares comparing each sample with the whole outline.
  for sample in 0..lifts.size {
    if not (profile.path_slope(sample) <= toy.slope_limit and profile.bends_gently(sample)) {
      return false
    }
  }

  outline = profile.outline()
  for sample in 0..lifts.size {
    if offense_at(profile, outline, toy, sample) is not none { return false }
  }

  true
}

// Says why no size fits, given the last radius that was worth trying.
fn misfit_at(lifts: [F64], toy: Toy, radius: Int) -> Misfit {
  require lifts.size >= min_samples

  claim if never_works(lifts, toy) and is_last_to_try(lifts, toy, radius) {
    is_misfit_of(result, lifts, toy)
  }

  Misfit { radius, offenses: list_offenses(lifts, toy, radius) }
}

fn list_offenses(lifts: [F64], toy: Toy, radius: Int) -> List<Offense> {
  require lifts.size >= min_samples

  claim lists_faults(result, lifts, toy, radius)
  claim result.is_empty() == works(lifts, toy, radius)
  claim every offense in result {
    has_its_angle(offense, lifts.size)
      and has_its_reasons(offense, Profile.new(lifts, radius, toy.roller_radius), toy)
  }

  profile = Profile.new(lifts, radius, toy.roller_radius)
  outline = profile.outline()
  var offenses = List<Offense>()
  for sample in 0..lifts.size {
    invariant every offense in offenses {
      has_its_angle(offense, lifts.size) and has_its_reasons(offense, profile, toy)
    }

    invariant offenses.map(offense => offense.sample)
      == range_list(0, sample).filter(done => not works_at(profile, toy, done))
    invariant offenses.is_empty() == every done in 0..sample { works_at(profile, toy, done) }

    if offense_at(profile, outline, toy, sample) is some(offense) { offenses.push(offense) }
  }

  offenses
}

// Each test asks whether the sample is good, so that a NaN from an overflow offends too.
fn offense_at(profile: Profile, outline: [Point], toy: Toy, sample: Size) -> Offense? {
  require sample < profile.lifts.size < outline.size

  claim if identical(outline, profile.outline()) {
    (result is none) == works_at(profile, toy, sample)
  }

  claim if result is some(offense) {
    offense.sample == sample and has_its_angle(offense, profile.lifts.size)
  }

  claim if identical(outline, profile.outline()) and result is some(offense) {
    has_its_reasons(offense, profile, toy)
  }

  landing = profile.landing(outline, sample)
  slope = profile.slope(landing, sample)
  jams = not slope <= toy.slope_limit

  // Wood that's too deep in the roller also holds it too high. But a landing overlooks a point that
  // has overflowed, and the second test doesn't.
  is_clear = profile.keeps_lift(landing, sample, toy.tolerance)
    and clears_roller(profile, outline, sample, toy.roller_radius - toy.tolerance)
  is_undercut = not (profile.bends_gently(sample) and profile.runs_onward(sample) and is_clear)
  hits_box = not profile.fits(sample, toy.box_width)
  if not (jams or is_undercut or hits_box) { return none }

  angle = 360.0 * F64(sample) / F64(profile.lifts.size)
  Offense { sample, angle, slope, jams, is_undercut, hits_box }
}

// Returns true if the roller's center is outside the outline, and at least `distance` from it.
fn clears_roller(profile: Profile, outline: [Point], sample: Size, distance: F64) -> Bool {
  require sample < profile.lifts.size

  claim if identical(outline, profile.outline()) {
    result == roller_is_clear(profile, sample, distance)
  }

  prove if identical(outline, profile.outline()) {
    every edge in 0..profile.lifts.size {
      identical(outline[edge], profile.point(edge))
        and identical(
          outline[edge + 1],
          profile.point(if edge + 1 == profile.lifts.size { 0 } else { edge + 1 }),
        )
    }
  }

  center = profile.center(sample)
  center.is_clear_of(outline, distance) and not center.is_inside(outline)
}
