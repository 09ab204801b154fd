// Shows that a search may stop at the first radius that has no room for one of the lifts.

part of cam

proof fn no_larger_cam_works(lifts: [F64], toy: Toy, sample: Int, radius: Int, larger: Int) {
  require lifts.size >= min_samples, 0 <= sample < lifts.size
  require not Profile.new(lifts, radius, toy.roller_radius).has_headroom(sample, toy.box_width)

  claim larger < radius or not (has_room(lifts, toy, larger) or works(lifts, toy, larger))

  headroom_only_shrinks(lifts, toy.roller_radius, sample, toy.box_width, radius, larger)
}
