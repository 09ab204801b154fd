// The eased motion keeps within the leeway, and a tie passes. If no reach keeps within it, the
// marks that are missed are listed.

import /cam { EasedMisfit, Misfit, SketchProblem }
import ./helpers/calls { draw }
import ./helpers/motions { marked, ruled, step_between_degrees }
import ./helpers/plain_sketch { compare_with_plain_version }
import ./helpers/toys { bird }

test "a tight leeway at the tips keeps two quick pecks sharp" {
  poses = [(0.0, 0.0), (40.0, 8.0), (80.0, 0.0), (180.0, 0.0), (220.0, 8.0), (260.0, 0.0)]
  var marks = ruled(poses, 1.0)
  loose = draw(marks)
  expect loose.choice() == (13, 12) and loose.has_lift(40, 7.1385)

  for tip in [1, 4] { marks[tip].leeway = 0.2 }
  tight = draw(marks)
  expect tight.choice() == (37, 2) and tight.has_lift(40, 7.8222)
}

// A reach of 1 takes just 0.1 mm off each corner.
test "a tie passes at a leeway that a float can't hold" {
  poses = [(0.0, 0.0), (30.0, 12.0), (90.0, 12.0), (120.0, 0.0)]
  drawing = draw(ruled(poses, 0.1))
  expect drawing.choice() == (42, 1) and drawing.has_lift(0, 0.1) and drawing.has_lift(30, 11.9)
  expect draw(ruled(poses, 0.099999)) fails SketchProblem.no_fit(EasedMisfit {
    reach: 0,
    misfit: Misfit { radius: 63, .. },
  })
}

test "a tie with the leeway passes at any height, and saves wood" {
  low = each(0.0, -0.3, 1234.5, 999_982.0, -1e6)
  poses = [(0.0, low), (80.0, low + 18.0), (140.0, low + 18.0), (220.0, low)]
  expect draw(ruled(poses, 0.1)).choice() == (17, 2)
}

test "if no reach is allowed, the marks that are missed are listed" {
  expect draw(step_between_degrees()) fails SketchProblem.no_reach([1, 2])
}

// A reach of 0 passes under mark 2, and the hill beyond it draws a wider one up.
test "a wider reach may meet a mark that a reach of 0 misses" {
  bump = marked([(0.0, 0.0, 5.0), (100.0, 0.0, 5.0), (100.5, 0.3, 0.05), (101.0, 0.0, 5.0)])
  expect draw(bump) fails SketchProblem.no_reach([2])
  expect compare_with_plain_version(bump + marked([(200.0, 10.0, 5.0)]), bird) == :eased
}
