// Shows that what the search finds of a sketch's easings holds for all that are allowed.

part of cam

proof fn first_is_best(easings: [Easing], drawn: Sketch, toy: Toy, radius: Int, at: Size) {
  require lists_allowed(easings, drawn, 46)
  require at < easings.size, works(easings[at].lifts, toy, radius)
  require every earlier in 0..at { not works(easings[earlier].lifts, toy, radius) }
  require every easing in easings { needs_at_least(easing.lifts, toy, radius) }

  spec chosen = easings[at]
  claim every reach in 0..=45 {
    every smaller in toy.min_radius..radius { not has_cam(drawn, reach, toy, smaller) }
  }

  claim every lesser in 0..chosen.reach { not has_cam(drawn, lesser, toy, radius) }
  claim gives_cam(drawn, chosen.reach, chosen.ending, toy, radius)
  claim gives_cam(drawn, chosen.reach, :without_repeat, toy, radius)
    == (chosen.ending == :without_repeat)

  prove every easing in easings {
    easing.rank() >= chosen.rank() or not works(easing.lifts, toy, radius)
  }
}

proof fn none_fits(easings: [Easing], drawn: Sketch, toy: Toy, widest: Easing) {
  require lists_allowed(easings, drawn, 46)
  require every easing in easings { never_works(easing.lifts, toy) }
  require any easing in easings { identical(easing, widest) }
  require every easing in easings {
    easing.reach < widest.reach or easing.reach == widest.reach and widest.rank() <= easing.rank()
  }

  claim every reach in 0..=45 {
    every radius: Int {
      radius < toy.min_radius or not has_cam(drawn, reach, toy, radius)
    }
  }

  claim every reach in 0..=45 { reach <= widest.reach or not allows_reach(drawn, reach) }
  claim is_allowed(drawn, widest.reach, widest.ending)
  claim identical(widest.lifts, motion(drawn, widest.reach, widest.ending))
  claim is_allowed(drawn, widest.reach, :without_repeat) == (widest.ending == :without_repeat)
}

// A closed sketch has the motions, the allowed easings and the missed marks of one without its last
// mark. `cut_sketch`'s claims fix its whole answer from those.
pub proof fn closing_changes_nothing(marks: [Mark], reach: Reach, ending: Ending) {
  require are_sound_marks(marks), is_closed(marks)

  spec whole = Sketch.new(marks)
  spec open = Sketch.new(marks[..marks.size - 1])
  claim are_sound_marks(open.marks)
  claim identical(motion(whole, reach, ending), motion(open, reach, ending))
  claim is_allowed(whole, reach, ending) == is_allowed(open, reach, ending)
  claim missed_marks(whole) == missed_marks(open)

  eases_alike(whole, open, reach)
  keeps_repeat(whole, open, motion(open, reach, ending))
  eases_alike(whole, open, 0)
  meets_repeat(whole)
  (lifts, last) = (whole.eased_lifts(0), open.marks.size)
  prove every at in 0..last { whole.is_met_at(at, lifts) == open.is_met_at(at, lifts) }
  prove range_list(0, last).filter(at => not whole.is_met_at(at, lifts))
    == range_list(0, last).filter(at => not open.is_met_at(at, lifts))
  prove range_list(0, marks.size) == range_list(0, last) + [last]
}
