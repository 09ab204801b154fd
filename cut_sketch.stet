// Cuts a cam from a sketch, which is eased as far as its leeway permits if that saves wood.

part of cam

export const max_lift = 1e6
export const min_leeway = 0.001
export const max_leeway = 1e6

// The cam that was cut from a sketch.
pub data EasedCam {
  // The radius at the lowest eased lift.
  radius: Int,

  // How many degrees to each side were blended into each lift.
  reach: Reach,
}

// A mistake in the arguments of `cut_sketch`. `angle`, `lift` and `leeway` give the mark's
// position, and `toy` names one of the toy's fields as `cut` would.
pub type BadSketchInput =
  | no_marks
  | angle(Size)
  | lift(Size)
  | leeway(Size)
  | toy(BadInput)
  | outline_too_short
  | lifts_too_short

// Why no size fits a sketch.
pub data EasedMisfit {
  // The widest reach that's allowed.
  reach: Reach,

  // What `cut` says of that reach's lifts.
  misfit: Misfit,
}

// Why a sketch was refused. `no_reach` has the position of each mark that a reach of 0 misses, in
// order.
pub type SketchProblem = bad_input(BadSketchInput) | no_reach(List<Size>) | no_fit(EasedMisfit)

// Finds the smallest cam that works with any easing that the marks' leeway allows, and the least
// reach that gives it. If there are marks at both 0 and 360 degrees, each reach is tried without
// the last and then with it, and has to keep to every mark either way.
//
// `outline` needs room for 361 points, and `lifts` for 360 eased lifts, one for each whole degree
// and in the marks' own heights. They're only changed if the call succeeds.
export fn cut_sketch(marks: [Mark], toy: Toy, edit outline: [Point], edit lifts: [F64]) -> EasedCam
    fails SketchProblem {
  spec drawn = Sketch.new(marks)
  claim terminates

  // Only bad arguments are called bad, and the first one is named.
  claim (fails :bad_input(_)) == not is_sound_sketch(marks, toy, outline.size, lifts.size)
  claim if fails :bad_input(mistake) {
    is_first_sketch_mistake(mistake, marks, toy, outline.size, lifts.size)
  }

  // No failure touches the drawing, and nothing touches its spare room.
  claim if fails {
    identical(outline, old outline) and identical(lifts, old lifts)
  }

  claim if succeeds {
    identical(outline[361..], (old outline)[361..]) and identical(lifts[360..], (old lifts)[360..])
  }

  // The lifts never stray from any of the sketch by more than the leeway and a billionth of
  // a millimeter.
  claim if succeeds { drawn.is_followed_by(lifts[..360]) }

  // They're those of the reach that's named, and are read without a repeat if that does as well.
  claim if succeeds {
    can_omit = gives_cam(drawn, result.reach, :without_repeat, toy, result.radius)
    ending: Ending = if can_omit { :without_repeat } else { :with_repeat }
    identical(lifts[..360], motion(drawn, result.reach, ending))
      and gives_cam(drawn, result.reach, ending, toy, result.radius)
  }

  // The radius and the outline are what `cut` is proved to give for those lifts.
  claim if succeeds {
    is_smallest_radius(result.radius, lifts[..360], toy)
      and identical(
        outline[..361],
        Profile.new(lifts[..360], result.radius, toy.roller_radius).outline(),
      )
  }

  // No allowed easing gives a smaller radius, and no lesser reach gives the same.
  claim if succeeds {
    every reach in 0..=45 {
      every smaller in toy.min_radius..result.radius { not has_cam(drawn, reach, toy, smaller) }
    }
  }

  claim if succeeds {
    every lesser in 0..result.reach { not has_cam(drawn, lesser, toy, result.radius) }
  }

  // If it says that no reach is allowed, then none is, and it lists what a reach of 0 misses.
  claim if fails :no_reach(missed) {
    every reach in 0..=45 { not allows_reach(drawn, reach) } and missed == missed_marks(drawn)
  }

  // If it says that none fits, then no radius would have with any allowed easing.
  claim if fails :no_fit(_) {
    every reach in 0..=45 {
      every radius: Int {
        radius < toy.min_radius or not has_cam(drawn, reach, toy, radius)
      }
    }
  }

  // The offenses are those of the widest allowed reach, without a repeat if that's allowed.
  claim if fails :no_fit(widest) {
    every reach in 0..=45 { reach <= widest.reach or not allows_reach(drawn, reach) }
  }

  claim if fails :no_fit(widest) {
    can_omit = is_allowed(drawn, widest.reach, :without_repeat)
    ending: Ending = if can_omit { :without_repeat } else { :with_repeat }
    eased = motion(drawn, widest.reach, ending)
    is_allowed(drawn, widest.reach, ending) and is_misfit_of(widest.misfit, eased, toy)
  }

  if find_sketch_mistake(marks, toy, outline.size, lifts.size) is some(mistake) {
    fail :bad_input(mistake)
  }

  sketch = Sketch.new(marks)
  easings = allowed_easings(sketch)

  // If two have the widest reach, this is the first, which is the one without a repeat.
  widest = easings.max_by(easing => easing.reach)
    else fail :no_reach(sketch.marks_missed_by(sketch.eased(0)))
  Choice { radius, at } = search_easings(easings, toy) else {
    proof none_fits(easings, sketch, toy, widest)
    misfit = misfit_at(widest.lifts, toy, last_radius_to_try(widest.lifts, toy))
    fail :no_fit(EasedMisfit { reach: widest.reach, misfit })
  }

  proof first_is_best(easings, sketch, toy, radius, at)
  points = Profile.new(easings[at].lifts, radius, toy.roller_radius).outline()
  for degree, point in points { outline[degree] = point }
  for degree, lift in easings[at].lifts { lifts[degree] = lift }
  EasedCam { radius, reach: easings[at].reach }
}

// A mark at 360 degrees is a repeat if there's one at 0 too, even if they differ. If there's no
// repeat, both endings give the same motion.
type Ending = without_repeat | with_repeat

spec fn motion(drawn: Sketch, reach: Reach, ending: Ending) -> [F64] {
  opaque

  claim result.size == 360

  if has_repeat(drawn.marks) and ending == :without_repeat {
    Sketch.new(drawn.marks[..drawn.marks.size - 1]).eased_lifts(reach)
  } else {
    drawn.eased_lifts(reach)
  }
}

// However the motion was read, it has to follow the whole sketch.
spec fn is_allowed(drawn: Sketch, reach: Reach, ending: Ending) -> Bool {
  drawn.is_followed_by(motion(drawn, reach, ending))
}

spec fn allows_reach(drawn: Sketch, reach: Reach) -> Bool {
  is_allowed(drawn, reach, :without_repeat) or is_allowed(drawn, reach, :with_repeat)
}

spec fn gives_cam(drawn: Sketch, reach: Reach, ending: Ending, toy: Toy, radius: Int) -> Bool {
  is_allowed(drawn, reach, ending) and works(motion(drawn, reach, ending), toy, radius)
}

spec fn has_cam(drawn: Sketch, reach: Reach, toy: Toy, radius: Int) -> Bool {
  gives_cam(drawn, reach, :without_repeat, toy, radius)
    or gives_cam(drawn, reach, :with_repeat, toy, radius)
}

spec fn missed_marks(drawn: Sketch) -> [Int] {
  range_list(0, drawn.marks.size).filter(at => not drawn.is_met_at(at, drawn.eased_lifts(0)))
}

data Easing { reach: Reach, ending: Ending, lifts: Motion }

// Returns them from the least reach to the widest, and the one without a repeat first. Each is
// tried, since a reach can be allowed though a lesser one isn't.
fn allowed_easings(drawn: Sketch) -> List<Easing> {
  proved require are_sound_marks(drawn.marks)

  claim lists_allowed(result, drawn, max_reach + 1)

  marks = drawn.marks
  (first, last) = (marks[0], marks[marks.size - 1])
  is_repeat = first.angle == 0.0 and last.angle == 360.0
  shortened = if is_repeat { Sketch.new(marks[..marks.size - 1]) } else { drawn }

  var easings = List<Easing>()
  for reach in 0..max_reach + 1 {
    invariant lists_allowed(easings, drawn, reach)

    without = Easing { reach, ending: :without_repeat, lifts: shortened.eased(reach) }
    prove identical(without.lifts, motion(drawn, reach, :without_repeat))
    if drawn.allows(without.lifts) { easings.push(without) }

    // A repeat of the same lift would give the same motion again, and double the search.
    if is_repeat and last.lift != first.lift {
      lifts = drawn.eased(reach)
      if drawn.allows(lifts) { easings.push(Easing { reach, ending: :with_repeat, lifts }) }
    } else {
      prove identical(shortened.eased_lifts(reach), drawn.eased_lifts(reach)) by {
        if is_repeat { eases_alike(drawn, shortened, reach) }
      }
    }
  }

  easings
}

// The easings are those that are allowed with each reach below `end`, in order, and no other.
spec fn lists_allowed(easings: [Easing], drawn: Sketch, end: Int) -> Bool {
  end <= max_reach + 1
    and every easing in easings {
      easing.reach < end
        and is_allowed(drawn, easing.reach, easing.ending)
        and identical(easing.lifts, motion(drawn, easing.reach, easing.ending))
    }
    and every reach in 0..end {
      if is_allowed(drawn, reach, :without_repeat) {
        any easing in easings { easing.reach == reach and easing.ending == :without_repeat }
      }
    }
    and every reach in 0..end {
      if is_allowed(drawn, reach, :with_repeat) {
        any easing in easings {
          easing.reach == reach and identical(easing.lifts, motion(drawn, reach, :with_repeat))
        }
      }
    }
    and every later in 0..easings.size {
      every earlier in 0..later { easings[earlier].rank() < easings[later].rank() }
    }
}

spec fn Easing.rank(self) -> Int {
  2 * @reach + if @ending == :with_repeat { 1 } else { 0 }
}
