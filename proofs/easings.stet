// Shows that what the search finds of a sketch's easings holds for all that are allowed.

part of cam

proof fn first_is_best(easings: [Easing], drawn: Sketch, toy: Toy, radius: Int, at: Size) {
  require drawn.has_easings(easings, 46)
  require at < easings.size, works(easings[at].lifts, toy, radius)
  require every earlier in 0..at { not works(easings[earlier].lifts, toy, radius) }
  require every easing in easings { needs_at_least(easing.lifts, toy, radius) }

  spec chosen = easings[at]
  claim every reach in 0..=45 {
    every smaller in toy.min_radius..radius { not has_cam(drawn, reach, toy, smaller) }
  }

  claim every lesser in 0..chosen.reach { not has_cam(drawn, lesser, toy, radius) }
  claim gives_cam(drawn, chosen.reach, chosen.ending, toy, radius)
  claim gives_cam(drawn, chosen.reach, :without_end_mark, toy, radius)
    == (chosen.ending == :without_end_mark)

  prove every easing in easings {
    not easing.is_preferred_to(chosen) or not works(easing.lifts, toy, radius)
  }
}

proof fn none_fits(easings: [Easing], drawn: Sketch, toy: Toy, widest: Easing) {
  require drawn.has_easings(easings, 46)
  require every easing in easings { never_works(easing.lifts, toy) }
  require any easing in easings { identical(easing, widest) }
  require every easing in easings {
    easing.reach < widest.reach
      or easing.reach == widest.reach and not easing.is_preferred_to(widest)
  }

  claim every reach in 0..=45 {
    every radius: Int {
      radius < toy.min_radius or not has_cam(drawn, reach, toy, radius)
    }
  }

  claim every reach in 0..=45 { reach <= widest.reach or not drawn.allows_reach(reach) }
  claim drawn.is_allowed(widest.reach, widest.ending)
  claim identical(widest.lifts, drawn.motion(widest.reach, widest.ending))
  claim drawn.is_allowed(widest.reach, :without_end_mark) == (widest.ending == :without_end_mark)
}

// A closed sketch has the motions, the allowed easings and the missed marks of one without its end
// mark. `cut_sketch`'s claims fix its whole answer from those.
pub proof fn closing_changes_nothing(marks: [Mark], reach: Reach, ending: Ending) {
  require are_sound_marks(marks), Sketch.new(marks).is_closed()

  spec whole = Sketch.new(marks)
  spec open = whole.without_end_mark()
  claim are_sound_marks(open.marks)
  claim identical(whole.motion(reach, ending), open.motion(reach, ending))
  claim whole.is_allowed(reach, ending) == open.is_allowed(reach, ending)
  claim whole.missed_marks() == open.missed_marks()

  eases_alike(whole, reach)
  follows_alike(whole, open.motion(reach, ending))
  eases_alike(whole, 0)
  meets_end_mark(whole)
  (lifts, last) = (whole.eased_lifts(0), open.marks.size)
  prove every at in 0..last { whole.is_met_at(at, lifts) == open.is_met_at(at, lifts) }
  prove range_list(0, last).filter(at => not whole.is_met_at(at, lifts))
    == range_list(0, last).filter(at => not open.is_met_at(at, lifts))
  prove range_list(0, marks.size) == range_list(0, last) + [last]
}
