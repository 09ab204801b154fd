// Shows that asking less of a cam never costs the maker one.

part of cam

// Cuts a sketch, and then cuts it again with at least as much leeway and a starting radius that's
// no larger. Returns true unless that loses the cam or makes it larger. It's only here to be
// proved.
pub fn relaxing_never_hurts(marks: [Mark], toy: Toy, looser: [Mark], min_radius: Int) -> Bool {
  proved require are_sound_marks(marks) and are_sound_marks(looser)
  proved require Sketch.new(marks).is_within(Sketch.new(looser))
    and 1 <= min_radius <= toy.min_radius

  claim result

  var outline = List.filled(degrees + 1, Point { x: 0.0, y: 0.0 })
  var lifts = List.filled(degrees, 0.0)
  first = cut_sketch(marks, toy, edit outline, edit lifts) catch _ { return true }
  relaxed = Toy { ..toy, min_radius }
  spec drawn = Sketch.new(marks)
  spec loosened = Sketch.new(looser)
  proof still_gives_cam(drawn, loosened, first, :without_end_mark, toy, min_radius)
  proof still_gives_cam(drawn, loosened, first, :with_end_mark, toy, min_radius)

  second = cut_sketch(looser, relaxed, edit outline, edit lifts) catch _ { return false }
  second.radius <= first.radius
}

proof fn still_gives_cam(
  drawn: Sketch,
  looser: Sketch,
  made: EasedCam,
  ending: Ending,
  toy: Toy,
  min_radius: Int,
) {
  require are_sound_marks(drawn.marks), drawn.is_within(looser)

  spec reach = made.reach
  spec radius = made.radius
  claim if gives_cam(drawn, reach, ending, toy, radius) {
    gives_cam(looser, reach, ending, Toy { ..toy, min_radius }, radius)
  }

  motion_ignores_leeway(drawn, looser, reach, ending)
  lifts = drawn.motion(reach, ending)
  if drawn.is_allowed(reach, ending) { more_leeway_allows(drawn, looser, lifts) }
}
