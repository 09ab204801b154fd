// Cuts a cam from a sketch, which is eased as far as its leeway permits if that saves wood.

part of cam

export const max_lift = 1e6
export const min_leeway = 0.001
export const max_leeway = 1e6

// The cam that was cut from a sketch.
pub data EasedCam {
  // The radius at the lowest eased lift.
  radius: Int,

  // How many degrees to each side were blended into each lift.
  reach: Reach,
}

// A mistake in the arguments of `cut_sketch`. `angle`, `lift` and `leeway` give the mark's
// position, and `toy` names one of the toy's fields as `cut` would.
pub type BadSketchInput =
  | no_marks
  | angle(Size)
  | lift(Size)
  | leeway(Size)
  | toy(BadInput)
  | outline_too_short
  | lifts_too_short

// Why no size fits a sketch.
pub data EasedMisfit {
  // The widest reach that's allowed.
  reach: Reach,

  // What `cut` says of that reach's lifts.
  misfit: Misfit,
}

// Why a sketch was refused. `no_reach` has the position of each mark that a reach of 0 misses, in
// order.
pub type SketchProblem = bad_input(BadSketchInput) | no_reach(List<Size>) | no_fit(EasedMisfit)

// Finds the smallest cam that works with any easing that the marks' leeway allows, and the least
// reach that gives it. If there are marks at both 0 and 360 degrees, each reach is tried without
// the last and then with it, and has to keep to every mark either way.
//
// `outline` needs room for 361 points, and `lifts` for 360 eased lifts, one for each whole degree
// and in the marks' own heights. They're only changed if the call succeeds.
export fn cut_sketch(marks: [Mark], toy: Toy, edit outline: [Point], edit lifts: [F64]) -> EasedCam
    fails SketchProblem {
  spec drawn = Sketch.new(marks)
  claim terminates

  // Only bad arguments are called bad, and the first one is named.
  claim (fails :bad_input(_)) == not is_sound_sketch(marks, toy, outline.size, lifts.size)
  claim if fails :bad_input(mistake) {
    is_first_sketch_mistake(mistake, marks, toy, outline.size, lifts.size)
  }

  // No failure touches the drawing, and nothing touches its spare room.
  claim if fails {
    identical(outline, old outline) and identical(lifts, old lifts)
  }

  claim if succeeds {
    identical(outline[361..], (old outline)[361..]) and identical(lifts[360..], (old lifts)[360..])
  }

  // The lifts never stray from any of the sketch by more than the leeway and a billionth of
  // a millimeter.
  claim if succeeds { drawn.is_followed_by(lifts[..360]) }

  // They're those of the reach that's named, and are read without an end mark if that does as well.
  claim if succeeds {
    can_omit = gives_cam(drawn, result.reach, :without_end_mark, toy, result.radius)
    ending: Ending = if can_omit { :without_end_mark } else { :with_end_mark }
    identical(lifts[..360], drawn.motion(result.reach, ending))
      and gives_cam(drawn, result.reach, ending, toy, result.radius)
  }

  // The radius and the outline are what `cut` is proved to give for those lifts.
  claim if succeeds {
    is_smallest_radius(result.radius, lifts[..360], toy)
      and identical(
        outline[..361],
        Profile.new(lifts[..360], result.radius, toy.roller_radius).outline(),
      )
  }

  // No allowed easing gives a smaller radius, and no lesser reach gives the same.
  claim if succeeds {
    every reach in 0..=45 {
      every smaller in toy.min_radius..result.radius { not has_cam(drawn, reach, toy, smaller) }
    }
  }

  claim if succeeds {
    every lesser in 0..result.reach { not has_cam(drawn, lesser, toy, result.radius) }
  }

  // If it says that no reach is allowed, then none is, and it lists what a reach of 0 misses.
  claim if fails :no_reach(missed) {
    every reach in 0..=45 { not drawn.allows_reach(reach) } and missed == drawn.missed_marks()
  }

  // If it says that none fits, then no radius would have with any allowed easing.
  claim if fails :no_fit(_) {
    every reach in 0..=45 {
      every radius: Int {
        radius < toy.min_radius or not has_cam(drawn, reach, toy, radius)
      }
    }
  }

  // The offenses are those of the widest allowed reach, without an end mark if that's allowed.
  claim if fails :no_fit(widest) {
    every reach in 0..=45 { reach <= widest.reach or not drawn.allows_reach(reach) }
  }

  claim if fails :no_fit(widest) {
    can_omit = drawn.is_allowed(widest.reach, :without_end_mark)
    ending: Ending = if can_omit { :without_end_mark } else { :with_end_mark }
    eased = drawn.motion(widest.reach, ending)
    drawn.is_allowed(widest.reach, ending) and is_misfit_of(widest.misfit, eased, toy)
  }

  if find_sketch_mistake(marks, toy, outline.size, lifts.size) is some(mistake) {
    fail :bad_input(mistake)
  }

  sketch = Sketch.new(marks)
  easings = sketch.allowed_easings()

  // If two have the widest reach, this is the first, which is the one that's preferred.
  widest = easings.max_by(easing => easing.reach)
    else fail :no_reach(sketch.marks_missed_by(sketch.eased(0)))
  Choice { radius, at } = search_easings(easings, toy) else {
    proof none_fits(easings, sketch, toy, widest)
    misfit = misfit_at(widest.lifts, toy, last_radius_to_try(widest.lifts, toy))
    fail :no_fit(EasedMisfit { reach: widest.reach, misfit })
  }

  proof first_is_best(easings, sketch, toy, radius, at)
  points = Profile.new(easings[at].lifts, radius, toy.roller_radius).outline()
  for degree, point in points { outline[degree] = point }
  for degree, lift in easings[at].lifts { lifts[degree] = lift }
  EasedCam { radius, reach: easings[at].reach }
}
