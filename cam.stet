// Turns a sampled or sketched motion into the outline of a cam for a roller follower. Lengths are
// in millimeters, and angles are in degrees.

// A panic would close the drawing program.
must not panic

import ./point { Point }
import ./profile { Profile, headroom_only_shrinks, min_samples }
import ./sketch {
  Easing, Ending, Mark, Reach, Sketch, degrees, eases_alike, follows_alike, meets_end_mark,
  more_leeway_allows, motion_ignores_leeway,
}

part arguments, cut_sketch, offenses, promises, search
part proofs/easings, proofs/growing, proofs/relaxing

// With a finer tolerance or a larger roller, a float's rounding would be taken for an undercut.
export const min_tolerance = 1e-9
export const max_roller_radius = 1e6

// The parts of the toy that the cam has to work with.
pub data Toy {
  // Above 0, and at most `max_roller_radius`.
  roller_radius: F64,

  // The steepest slope (pressure angle) that won't jam. 30 is usual for a sliding rod.
  slope_limit: F64,

  // How far above its wanted height the roller may rest at a sample, when it's lowered onto the
  // outline, joined by straight lines. 0.2 is about the width of a pencil line. At least
  // `min_tolerance`, and below the roller's radius.
  tolerance: F64,

  // The radius to start from, which has to leave enough wood around the axle.
  min_radius: Int,

  // The inside width of the box. The cam turns in the middle of it, and may pass the wall by 1e-9
  // for rounding.
  box_width: Int,
}

// A mistake in the arguments.
pub type BadInput =
  | too_few_lifts
  | lift_not_finite(Size)
  | roller_radius
  | slope_limit
  | tolerance
  | min_radius
  | box_width
  | outline_too_short

// A sample where the cam doesn't work, for one or more of three reasons.
pub data Offense {
  // The position in `lifts`.
  sample: Size,
  angle: F64,
  slope: F64,

  // The slope is over the limit.
  jams: Bool,

  // The roller can't follow here. The bend is too sharp, the outline doubles back, or another part
  // of it holds the roller too high by more than the tolerance.
  is_undercut: Bool,

  // The cam would hit the box's wall.
  hits_box: Bool,
}

// Why no size fits.
pub data Misfit {
  // The largest radius that leaves room in the box for the highest lift, or `min_radius` if even
  // that doesn't.
  radius: Int,

  // All that's wrong with a cam of that radius, in order of angle.
  offenses: List<Offense>,
}

pub type Problem = bad_input(BadInput) | no_fit(Misfit)

// Finds the smallest cam that works, writes its outline, and returns its radius at the lowest lift.
//
// `lifts` has the roller's height at three or more evenly spaced angles, starting at 0 and stopping
// short of 360. `outline` needs room for one point more than that, since the first is repeated to
// close it. It's only changed if the call succeeds.
export fn cut(lifts: [F64], toy: Toy, edit outline: [Point]) -> Int fails Problem {
  claim terminates

  // Only bad arguments are called bad, the first one is named, and no failure touches the drawing.
  claim (fails :bad_input(_)) == not is_sound(lifts, toy, outline.size)
  claim if fails :bad_input(mistake) { is_first_mistake(mistake, lifts, toy, outline.size) }
  claim if fails { identical(outline, old outline) }

  // The radius is the smallest that works.
  claim if succeeds { is_smallest_radius(result, lifts, toy) }

  // The array holds that cam's outline, which is closed, and the rest of it is as it was.
  claim if succeeds {
    identical(outline[..lifts.size + 1], Profile.new(lifts, result, toy.roller_radius).outline())
      and identical(outline[lifts.size], outline[0])
      and identical(outline[lifts.size + 1..], (old outline)[lifts.size + 1..])
  }

  // Whatever `works` says, the line to saw never turns back, and the highest lift is in the box,
  // a billionth of a millimeter apart.
  claim if succeeds {
    every i in 0..lifts.size {
      outline[i + 1].x * outline[i].y > outline[i + 1].y * outline[i].x
    }
  }

  claim if succeeds and lifts.min() is some(lowest) {
    every lift in lifts {
      F64(result) + (lift - lowest) - F64(toy.box_width) / 2.0 <= 1e-9
    }
  }

  // Nor does any part of that line hold the bird too high.
  claim if succeeds {
    every sample in 0..lifts.size {
      Profile.new(lifts, result, toy.roller_radius)
        .lets_roller_down(outline[..lifts.size + 1], sample, toy.tolerance)
    }
  }

  // If none fits, then no radius at all would have, and the reason is given.
  claim if fails :no_fit(misfit) { never_works(lifts, toy) and is_misfit_of(misfit, lifts, toy) }

  // The maker always has something to change, and a slope that's over her limit is called a jam.
  claim if fails :no_fit(misfit) {
    every offense in misfit.offenses {
      (offense.jams or offense.is_undercut or offense.hits_box)
        and offense.jams != (offense.slope <= toy.slope_limit)
    }
  }

  if find_mistake(lifts, toy, outline.size) is some(mistake) { fail :bad_input(mistake) }

  radius = match search_radii(lifts, toy) {
    :smallest(smallest) => smallest
    :none_up_to(last) => fail :no_fit(misfit_at(lifts, toy, last))
  }

  points = Profile.new(lifts, radius, toy.roller_radius).outline()
  for at, point in points { outline[at] = point }
  radius
}
