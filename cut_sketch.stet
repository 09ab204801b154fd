// Cuts a cam from a sketch, which is eased as far as its leeway permits if that saves wood.

part of cam

export const max_lift = 1e6
export const min_leeway = 0.001
export const max_leeway = 1e6

// The cam that was cut from a sketch.
pub data EasedCam {
  // The radius at the lowest eased lift.
  radius: Int,

  // How many degrees to each side were blended into each lift.
  reach: Reach,
}

// A mistake in the arguments of `cut_sketch`. `angle`, `lift` and `leeway` give the mark's
// position, and `toy` names one of the toy's fields as `cut` would.
pub type BadSketchInput =
  | no_marks
  | angle(Size)
  | lift(Size)
  | leeway(Size)
  | toy(BadInput)
  | outline_too_short
  | lifts_too_short

// Why no size fits a sketch.
pub data EasedMisfit {
  // The widest reach that's allowed.
  reach: Reach,

  // What `cut` says of that reach's lifts.
  misfit: Misfit,
}

// Why a sketch was refused. `no_reach` has the position of each mark that a reach of 0 misses, in
// order.
pub type SketchProblem = bad_input(BadSketchInput) | no_reach(List<Size>) | no_fit(EasedMisfit)

// Finds the smallest cam that works with any easing that the marks' leeway allows, and the least
// reach that gives it.
//
// `outline` needs room for 361 points, and `lifts` for 360 eased lifts, one for each whole degree
// and in the marks' own heights. They're only changed if the call succeeds.
export fn cut_sketch(marks: [Mark], toy: Toy, edit outline: [Point], edit lifts: [F64]) -> EasedCam
    fails SketchProblem {
  if find_sketch_mistake(marks, toy, outline.size, lifts.size) is some(mistake) {
    fail :bad_input(mistake)
  }

  drawn = Sketch.new(marks)
  easings = allowed_easings(drawn)
  widest = easings.last() else fail :no_reach(drawn.marks_missed_by(drawn.eased(0)))
  (radius, at) = choose_easing(easings, toy) else fail :no_fit(widest.misfit(toy))

  points = Profile.new(easings[at].lifts, radius, toy.roller_radius).outline()
  for degree, point in points { outline[degree] = point }
  for degree, lift in easings[at].lifts { lifts[degree] = lift }
  EasedCam { radius, reach: easings[at].reach }
}

spec fn is_sound_sketch(marks: [Mark], toy: Toy, outline_size: Int, lifts_size: Int) -> Bool {
  are_sound_marks(marks) and is_sound_toy(toy) and outline_size >= 361 and lifts_size >= 360
}

spec fn are_sound_marks(marks: [Mark]) -> Bool {
  marks.size >= 1 and every at in 0..marks.size { sound_fields(marks, at) == 3 }
}

// How many of a mark's three fields come before its first bad one.
spec fn sound_fields(marks: [Mark], at: Int) -> Int {
  mark = marks.get(at) else return 0
  if not 0.0 <= mark.angle < 360.0 { return 0 }
  if at > 0 and not marks[at - 1].angle < mark.angle { return 0 }
  if not -1e6 <= mark.lift <= 1e6 { return 1 }
  if not 0.001 <= mark.leeway <= 1e6 { return 2 }
  3
}

spec fn is_first_bad_field(marks: [Mark], at: Int, field: Int) -> Bool {
  at < marks.size
    and sound_fields(marks, at) == field
    and every earlier in 0..at { sound_fields(marks, earlier) == 3 }
}

spec fn is_first_sketch_mistake(
  mistake: BadSketchInput,
  marks: [Mark],
  toy: Toy,
  outline_size: Int,
  lifts_size: Int,
) -> Bool {
  can_be_cut = are_sound_marks(marks) and is_sound_toy(toy)
  match mistake {
    :no_marks => marks.size == 0
    :angle(at) => is_first_bad_field(marks, at, 0)
    :lift(at) => is_first_bad_field(marks, at, 1)
    :leeway(at) => is_first_bad_field(marks, at, 2)

    // It's what `cut` names if its other arguments are good.
    :toy(field) => are_sound_marks(marks) and is_first_mistake(field, [0.0, 0.0, 0.0], toy, 4)
    :outline_too_short => can_be_cut and outline_size < 361
    :lifts_too_short => can_be_cut and outline_size >= 361 and lifts_size < 360
  }
}

fn find_sketch_mistake(
  marks: [Mark],
  toy: Toy,
  outline_size: Size,
  lifts_size: Size,
) -> BadSketchInput? {
  claim (result is none) == is_sound_sketch(marks, toy, outline_size, lifts_size)
  claim if result is some(mistake) {
    is_first_sketch_mistake(mistake, marks, toy, outline_size, lifts_size)
  }

  if marks.is_empty() { return :no_marks }
  for at, mark in marks {
    is_in_order = at == 0 or marks[at - 1].angle < mark.angle
    if not (0.0 <= mark.angle < 360.0 and is_in_order) { return :angle(at) }
    if not -max_lift <= mark.lift <= max_lift { return :lift(at) }
    if not min_leeway <= mark.leeway <= max_leeway { return :leeway(at) }
  }

  if find_toy_mistake(toy) is some(mistake) { return :toy(mistake) }
  if outline_size <= degrees { return :outline_too_short }
  if lifts_size < degrees { return :lifts_too_short }
  none
}

data Easing { reach: Reach, lifts: Motion }

// Returns them from the least reach to the widest. Each is tried, since a reach can be allowed
// though a lesser one isn't.
fn allowed_easings(drawn: Sketch) -> List<Easing> {
  var easings = List<Easing>()
  for reach in 0..max_reach + 1 {
    lifts = drawn.eased(reach)
    if drawn.allows(lifts) { easings.push(Easing { reach, lifts }) }
  }

  easings
}

// Returns the smallest radius that passes with any of `easings`, and the position of the first that
// it passes with. They all grow together, so that no time goes on radii beyond the answer.
fn choose_easing(easings: [Easing], toy: Toy) -> (Int, Size)? {
  var radius = toy.min_radius
  loop {
    decreases toy.box_width / 2 - radius

    if easings.find_where(easing => passes(easing.lifts, toy, radius)) is some(at) {
      return (radius, at)
    }

    if not easings.any(easing => can_grow(easing.lifts, toy, radius)) { return none }
    radius += 1
  }
}

fn Easing.misfit(self, toy: Toy) -> EasedMisfit {
  (radius, _) = choose_radius(@lifts, toy)
  misfit = Misfit { radius, offenses: list_offenses(@lifts, toy, radius) }
  EasedMisfit { reach: @reach, misfit }
}
