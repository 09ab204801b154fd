// The terms in which both calls make their claims about a cam. None of this is built. It restates
// search.stet and offenses.stet on purpose, so that a slip in one doesn't change the other.

part of cam

// What's promised of the radius that's given.
spec fn is_smallest_radius(radius: Int, lifts: [F64], toy: Toy) -> Bool {
  radius >= toy.min_radius and works(lifts, toy, radius) and needs_at_least(lifts, toy, radius)
}

spec fn needs_at_least(lifts: [F64], toy: Toy, radius: Int) -> Bool {
  every smaller in toy.min_radius..radius { not works(lifts, toy, smaller) }
}

spec fn never_works(lifts: [F64], toy: Toy) -> Bool {
  every radius: Int { radius < toy.min_radius or not works(lifts, toy, radius) }
}

spec fn works(lifts: [F64], toy: Toy, radius: Int) -> Bool {
  opaque

  lifts.size >= 3 and every sample in 0..lifts.size {
    works_at(Profile.new(lifts, radius, toy.roller_radius), toy, sample)
  }
}

// The outline always has one point more than the lifts. Testing that lets `works` be opaque.
spec fn works_at(profile: Profile, toy: Toy, sample: Int) -> Bool {
  0 <= sample < profile.lifts.size < profile.outline().size
    and profile.slope(profile.landing(profile.outline(), sample), sample) <= toy.slope_limit
    and roller_can_follow(profile, toy, sample)
    and profile.fits(sample, toy.box_width)
}

// The sample isn't undercut.
spec fn roller_can_follow(profile: Profile, toy: Toy, sample: Int) -> Bool {
  0 <= sample < profile.lifts.size
    and profile.bends_gently(sample)
    and profile.runs_onward(sample)
    and roller_is_clear(profile, sample, toy.roller_radius - toy.tolerance)
    and profile.lets_roller_down(profile.outline(), sample, toy.tolerance)
}

// No edge of the outline, including the one that closes it, is too near the roller's center or
// passes over it.
spec fn roller_is_clear(profile: Profile, sample: Int, distance: F64) -> Bool {
  count = profile.lifts.size
  0 <= sample < count and every edge in 0..count {
    center = profile.center(sample)
    (start, end) =
      (profile.point(edge), profile.point(if edge + 1 == count { 0 } else { edge + 1 }))
    center.distance_squared_to(start, end) >= distance * distance
      and not center.is_under(start, end)
  }
}

// What's promised of a refusal, for lifts that never work. It lists each sample that fails at the
// last radius to try, and says where it is, how steep it is, and all that's wrong there.
spec fn is_misfit_of(misfit: Misfit, lifts: [F64], toy: Toy) -> Bool {
  is_last_to_try(lifts, toy, misfit.radius)
    and not misfit.offenses.is_empty()
    and lists_faults(misfit.offenses, lifts, toy, misfit.radius)
    and every offense in misfit.offenses {
      has_its_angle(offense, lifts.size)
        and has_its_reasons(offense, Profile.new(lifts, misfit.radius, toy.roller_radius), toy)
    }
}

// The radius is the largest that has room, or the starting radius if none has.
spec fn is_last_to_try(lifts: [F64], toy: Toy, radius: Int) -> Bool {
  (radius == toy.min_radius or (radius > toy.min_radius and has_room(lifts, toy, radius)))
    and every larger: Int { larger <= radius or not has_room(lifts, toy, larger) }
}

// On a cam of this radius, no lift passes the wall by more than a billionth of a millimeter.
spec fn has_room(lifts: [F64], toy: Toy, radius: Int) -> Bool {
  lowest = lifts.min() else return false
  radius <= toy.box_width / 2 and every lift in lifts {
    F64(radius) + (lift - lowest) - F64(toy.box_width) / 2.0 <= 1e-9
  }
}

// The offenses name each sample that doesn't work, once and in order, and no other.
spec fn lists_faults(offenses: [Offense], lifts: [F64], toy: Toy, radius: Int) -> Bool {
  lifts.size >= 3
    and offenses.map(offense => offense.sample) == range_list(0, lifts.size)
      .filter(sample => not works_at(Profile.new(lifts, radius, toy.roller_radius), toy, sample))
}

spec fn has_its_angle(offense: Offense, samples: Size) -> Bool {
  identical(offense.angle, 360.0 * F64(offense.sample) / F64(samples))
}

// The offense gives its sample's slope, at least one reason, and each reason exactly if it applies.
spec fn has_its_reasons(offense: Offense, profile: Profile, toy: Toy) -> Bool {
  sample = offense.sample
  if sample >= profile.lifts.size { return false }
  slope = profile.slope(profile.landing(profile.outline(), sample), sample)
  identical(offense.slope, slope)
    and (offense.jams or offense.is_undercut or offense.hits_box)
    and offense.jams != (slope <= toy.slope_limit)
    and offense.is_undercut != roller_can_follow(profile, toy, sample)
    and offense.hits_box != profile.fits(sample, toy.box_width)
}

// The easing is allowed, and its cam works at this radius.
spec fn gives_cam(drawn: Sketch, reach: Reach, ending: Ending, toy: Toy, radius: Int) -> Bool {
  drawn.is_allowed(reach, ending) and works(drawn.motion(reach, ending), toy, radius)
}

spec fn has_cam(drawn: Sketch, reach: Reach, toy: Toy, radius: Int) -> Bool {
  gives_cam(drawn, reach, :without_end_mark, toy, radius)
    or gives_cam(drawn, reach, :with_end_mark, toy, radius)
}
