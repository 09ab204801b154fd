// Lists the easings that a sketch allows, and holds the rule for its end mark.
//
// An end mark is one at 360 degrees, in a sketch that has one at 0 too. They're at the same place,
// but may differ in lift or leeway. So each reach is tried on two motions, first the one that's
// read without the end mark and then the one that's read with it. However a motion was read, it's
// only allowed if it follows the whole sketch. If there's no end mark, the two are the same.

part of sketch

pub type Ending = without_end_mark | with_end_mark

pub data Easing { reach: Reach, ending: Ending, lifts: Motion }

// Returns them in the order that they're preferred, which is by reach and then by ending. Every
// reach is tried, since one can be allowed though a lesser one isn't.
pub fn Sketch.allowed_easings(self) -> List<Easing> {
  proved require is_rising(@marks)

  claim @has_easings(result, max_reach + 1)

  // Unless the ends differ in lift, the second motion is the first again, and would only double the
  // search.
  has_two_motions = @end_mark() is some(last) and last.lift != @marks[0].lift

  var easings = List<Easing>()
  for reach in 0..max_reach + 1 {
    invariant @has_easings(easings, reach)

    if @try_easing(reach, :without_end_mark) is some(easing) { easings.push(easing) }
    if has_two_motions {
      if @try_easing(reach, :with_end_mark) is some(easing) { easings.push(easing) }
    } else {
      proof has_one_motion(self, reach)
    }
  }

  easings
}

// Returns none if the easing isn't allowed.
fn Sketch.try_easing(self, reach: Reach, ending: Ending) -> Easing? {
  claim (result is not none) == @is_allowed(reach, ending)
  claim if result is some(easing) {
    easing.reach == reach
      and easing.ending == ending
      and identical(easing.lifts, @motion(reach, ending))
  }

  is_shortened = ending == :without_end_mark and @end_mark() is not none
  read = if is_shortened { Sketch.new(@marks[..@marks.size - 1]) } else { self }
  lifts = read.eased(reach)
  if @allows(lifts) { Easing { reach, ending, lifts } } else { none }
}

fn Sketch.end_mark(self) -> Mark? {
  (first, last) = (@marks[0], @marks[@marks.size - 1])
  if first.angle == 0.0 and last.angle == 360.0 { last } else { none }
}

// The spec functions below state the same rule for claims, and share none of the code above.

pub spec fn Sketch.has_end_mark(self) -> Bool {
  @marks.size >= 2 and @marks[0].angle == 0.0 and @marks[@marks.size - 1].angle == 360.0
}

// The sketch ends at 360 degrees just as it began at 0.
pub spec fn Sketch.is_closed(self) -> Bool {
  @has_end_mark() and @marks[@marks.size - 1] == Mark { ..@marks[0], angle: 360.0 }
}

pub spec fn Sketch.without_end_mark(self) -> Sketch {
  if @has_end_mark() { Sketch.new(@marks[..@marks.size - 1]) } else { self }
}

pub spec fn Sketch.motion(self, reach: Reach, ending: Ending) -> [F64] {
  opaque

  claim result.size == 360

  match ending {
    :without_end_mark => @without_end_mark().eased_lifts(reach)
    :with_end_mark => @eased_lifts(reach)
  }
}

pub spec fn Sketch.is_allowed(self, reach: Reach, ending: Ending) -> Bool {
  @is_followed_by(@motion(reach, ending))
}

pub spec fn Sketch.allows_reach(self, reach: Reach) -> Bool {
  @is_allowed(reach, :without_end_mark) or @is_allowed(reach, :with_end_mark)
}

// The marks that a reach of 0 misses, when the motion is read with all of them.
pub spec fn Sketch.missed_marks(self) -> [Int] {
  range_list(0, @marks.size).filter(at => not @is_met_at(at, @eased_lifts(0)))
}

// The easings are those that are allowed with each reach below `end`, in order, and no other.
pub spec fn Sketch.has_easings(self, easings: [Easing], end: Int) -> Bool {
  end <= max_reach + 1
    and every easing in easings {
      easing.reach < end
        and @is_allowed(easing.reach, easing.ending)
        and identical(easing.lifts, @motion(easing.reach, easing.ending))
    }
    and every reach in 0..end {
      @lists_if_allowed(easings, reach, :without_end_mark)
        and @lists_if_allowed(easings, reach, :with_end_mark)
    }
    and every later in 0..easings.size {
      every earlier in 0..later { easings[earlier].is_preferred_to(easings[later]) }
    }
}

// A motion that both endings give need only be listed under the first.
spec fn Sketch.lists_if_allowed(self, easings: [Easing], reach: Reach, ending: Ending) -> Bool {
  not @is_allowed(reach, ending) or any easing in easings {
    easing.reach == reach
      and Int(easing.ending) <= Int(ending)
      and identical(easing.lifts, @motion(reach, ending))
  }
}

pub spec fn Easing.is_preferred_to(self, other: Easing) -> Bool {
  (@reach, Int(@ending)) < (other.reach, Int(other.ending))
}
