// Finds the first mistake in either call's arguments. The spec functions say what counts as one.

part of cam

fn find_mistake(lifts: [F64], toy: Toy, outline_size: Size) -> BadInput? {
  claim (result is none) == is_sound(lifts, toy, outline_size)
  claim if result is some(mistake) { is_first_mistake(mistake, lifts, toy, outline_size) }

  if lifts.size < min_samples { return :too_few_lifts }
  if lifts.find_where(lift => not lift.is_finite()) is some(at) { return :lift_not_finite(at) }
  if find_toy_mistake(toy) is some(mistake) { return mistake }
  if outline_size <= lifts.size { return :outline_too_short }
  none
}

fn find_toy_mistake(toy: Toy) -> BadInput? {
  if not 0.0 < toy.roller_radius <= max_roller_radius { return :roller_radius }
  if not 0.0 < toy.slope_limit < 90.0 { return :slope_limit }
  if not min_tolerance <= toy.tolerance < toy.roller_radius { return :tolerance }
  if toy.min_radius < 1 { return :min_radius }
  if toy.box_width < 1 { return :box_width }
  none
}

fn find_sketch_mistake(
  marks: [Mark],
  toy: Toy,
  outline_size: Size,
  lifts_size: Size,
) -> BadSketchInput? {
  claim (result is none) == is_sound_sketch(marks, toy, outline_size, lifts_size)
  claim if result is some(mistake) {
    is_first_sketch_mistake(mistake, marks, toy, outline_size, lifts_size)
  }

  if marks.is_empty() { return :no_marks }
  for at, mark in marks {
    is_in_order = at == 0 or marks[at - 1].angle < mark.angle
    if not (0.0 <= mark.angle <= 360.0 and is_in_order) { return :angle(at) }
    if not -max_lift <= mark.lift <= max_lift { return :lift(at) }
    if not min_leeway <= mark.leeway <= max_leeway { return :leeway(at) }
  }

  if find_toy_mistake(toy) is some(mistake) { return :toy(mistake) }
  if outline_size <= degrees { return :outline_too_short }
  if lifts_size < degrees { return :lifts_too_short }
  none
}

spec fn is_sound(lifts: [F64], toy: Toy, outline_size: Int) -> Bool {
  3 <= lifts.size < outline_size and every lift in lifts { lift.is_finite() } and is_sound_toy(toy)
}

spec fn is_sound_toy(toy: Toy) -> Bool {
  1e-9 <= toy.tolerance < toy.roller_radius <= 1e6
    and 0.0 < toy.slope_limit < 90.0
    and toy.min_radius >= 1
    and toy.box_width >= 1
}

spec fn is_first_mistake(mistake: BadInput, lifts: [F64], toy: Toy, outline_size: Int) -> Bool {
  has_mistake(mistake, lifts, toy, outline_size) and every other: BadInput {
    if place_in_arguments(other) < place_in_arguments(mistake) {
      not has_mistake(other, lifts, toy, outline_size)
    }
  }
}

spec fn has_mistake(mistake: BadInput, lifts: [F64], toy: Toy, outline_size: Int) -> Bool {
  match mistake {
    :too_few_lifts => lifts.size < 3
    :lift_not_finite(at) => at < lifts.size and not lifts[at].is_finite()
    :roller_radius => not 0.0 < toy.roller_radius <= 1e6
    :slope_limit => not 0.0 < toy.slope_limit < 90.0
    :tolerance => not 1e-9 <= toy.tolerance < toy.roller_radius
    :min_radius => toy.min_radius < 1
    :box_width => toy.box_width < 1
    :outline_too_short => outline_size < lifts.size + 1
  }
}

// Where a mistake is: in which argument of `cut`, and then in which of its lifts or fields.
spec fn place_in_arguments(mistake: BadInput) -> (Int, Int) {
  match mistake {
    :too_few_lifts => (1, -1)
    :lift_not_finite(at) => (1, at)
    :roller_radius => (2, 0)
    :slope_limit => (2, 1)
    :tolerance => (2, 2)
    :min_radius => (2, 3)
    :box_width => (2, 4)
    :outline_too_short => (3, 0)
  }
}

spec fn is_sound_sketch(marks: [Mark], toy: Toy, outline_size: Int, lifts_size: Int) -> Bool {
  are_sound_marks(marks) and is_sound_toy(toy) and outline_size >= 361 and lifts_size >= 360
}

spec fn are_sound_marks(marks: [Mark]) -> Bool {
  marks.size >= 1 and every at in 0..marks.size { is_sound_mark(marks, at) }
}

spec fn is_sound_mark(marks: [Mark], at: Int) -> Bool {
  mark = marks.get(at) else return false
  has_sound_angle(marks, at) and has_sound_lift(mark) and has_sound_leeway(mark)
}

spec fn has_sound_angle(marks: [Mark], at: Int) -> Bool {
  mark = marks.get(at) else return false
  0.0 <= mark.angle <= 360.0 and (at == 0 or marks[at - 1].angle < mark.angle)
}

spec fn has_sound_lift(mark: Mark) -> Bool { -1e6 <= mark.lift <= 1e6 }

spec fn has_sound_leeway(mark: Mark) -> Bool { 0.001 <= mark.leeway <= 1e6 }

spec fn is_first_bad_mark(marks: [Mark], at: Int) -> Bool {
  0 <= at < marks.size
    and not is_sound_mark(marks, at)
    and every earlier in 0..at { is_sound_mark(marks, earlier) }
}

spec fn is_first_sketch_mistake(
  mistake: BadSketchInput,
  marks: [Mark],
  toy: Toy,
  outline_size: Int,
  lifts_size: Int,
) -> Bool {
  can_be_cut = are_sound_marks(marks) and is_sound_toy(toy)
  match mistake {
    :no_marks => marks.size == 0
    :angle(at) => is_first_bad_mark(marks, at) and not has_sound_angle(marks, at)
    :lift(at) =>
      is_first_bad_mark(marks, at) and has_sound_angle(marks, at) and not has_sound_lift(marks[at])
    :leeway(at) =>
      is_first_bad_mark(marks, at) and has_sound_angle(marks, at) and has_sound_lift(marks[at])

    // It's what `cut` names if its other arguments are good.
    :toy(field) => are_sound_marks(marks) and is_first_mistake(field, [0.0, 0.0, 0.0], toy, 4)
    :outline_too_short => can_be_cut and outline_size < 361
    :lifts_too_short => can_be_cut and outline_size >= 361 and lifts_size < 360
  }
}
