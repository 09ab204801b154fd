// Makes the library's two calls for a test. Each helper also checks what any call has to leave in
// the caller's arrays.

import /cam { BadInput, BadSketchInput, EasedMisfit, Misfit, SketchProblem, Toy, cut, cut_sketch }
import /point { Point }
import /sketch { Mark }
import ./toys { bird }

// What the arrays hold before a call.
pub const old_point = Point { x: 123.0, y: -456.0 }
const old_lift = 789.0

pub fn old_outline(size: Size) -> List<Point> { List.filled(size, old_point) }

pub data Cam { radius: Int, outline: List<Point> }

fn cut_with_room(lifts: [F64], toy: Toy, outline_size: Size) -> Cam {
  var outline = old_outline(outline_size)
  radius = cut(lifts, toy, edit outline) catch problem {
    expect outline == old_outline(outline_size)
    fail problem
  }

  Cam { radius, outline }
}

pub fn cam_for(lifts: [F64], toy: Toy) -> Cam { cut_with_room(lifts, toy, lifts.size + 1) }

pub fn radius_for(lifts: [F64], toy: Toy) -> Int { cam_for(lifts, toy).radius }

pub fn misfit_of(lifts: [F64], toy: Toy) -> Misfit {
  radius = radius_for(lifts, toy) catch :no_fit(misfit) { return misfit }
  panic("a radius of {radius} fits")
}

pub fn mistake_in(lifts: [F64], toy: Toy, outline_size: Size = 4) -> BadInput? {
  _ = cut_with_room(lifts, toy, outline_size) catch problem {
    return if problem is :bad_input(mistake) { mistake } else { none }
  }

  none
}

// What `cut_sketch` gives. Its outline is checked against `cut`'s, and isn't kept.
pub data Drawing { radius: Int, reach: Int, lifts: List<F64> }

pub fn Drawing.choice(self) -> (Int, Int) { (@radius, @reach) }

pub fn Drawing.has_lift(self, degree: Size, lift: F64) -> Bool {
  (@lifts[degree] - lift).abs() <= 5e-5
}

pub fn draw(
  marks: [Mark],
  toy: Toy = bird,
  outline_size: Size = 363,
  lifts_size: Size = 363,
) -> Drawing {
  var outline = old_outline(outline_size), lifts = List.filled(lifts_size, old_lift)
  made = cut_sketch(marks, toy, edit outline, edit lifts) catch problem {
    expect outline.all(point => point == old_point) and lifts.all(lift => lift == old_lift)
    fail problem
  }

  expect cut_with_room(lifts[..360], toy, outline_size) == Cam { radius: made.radius, outline }
  expect lifts[360..].all(lift => lift == old_lift)
  Drawing { radius: made.radius, reach: made.reach, lifts: lifts[..360] }
}

pub fn sketch_misfit_of(marks: [Mark], toy: Toy = bird) -> EasedMisfit {
  drawing = draw(marks, toy) catch SketchProblem.no_fit(widest) { return widest }
  panic("a radius of {drawing.radius} fits")
}

pub fn sketch_mistake_in(
  marks: [Mark],
  toy: Toy = bird,
  outline_size: Size = 361,
  lifts_size: Size = 360,
) -> BadSketchInput? {
  _ = draw(marks, toy, outline_size, lifts_size) catch SketchProblem.bad_input(mistake) {
    return mistake
  }

  none
}
