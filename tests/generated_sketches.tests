// Compares cut_sketch's whole answer with a plain version's, which checks all of its rules at once.

import random
import ./helpers/generators { any_marks, any_marks_from_0, any_ordinary_toy }
import ./helpers/motions { closed, traced_nods }
import ./helpers/plain_sketch {
  Outcome, best_of, compare_with_plain_version, compare_with_trials, try_each_easing,
}
import ./helpers/toys { bird }

test "cut_sketch agrees with a plain version on any sketch" (seed: u64) {
  var rng = random.new(seed)
  _ = compare_with_plain_version(any_marks(edit rng), any_ordinary_toy(edit rng))
}

test "cut_sketch agrees with a plain version on each kind of answer" {
  var rng = random.new(1)
  outcomes = List.filled_by(
    80,
    _ => compare_with_plain_version(any_marks(edit rng), any_ordinary_toy(edit rng)),
  )
  for kind in Outcome.all { expect outcomes.count(outcome => outcome == kind) >= 5 }
}

test "cut_sketch agrees with a plain version on a mark at 360 with none at 0" (seed: u64) {
  var rng = random.new(seed)
  var marks = any_marks(edit rng).filter(mark => mark.angle > 0.0)
  edit last = marks.last() else return
  last.angle = 360.0
  _ = compare_with_plain_version(marks, any_ordinary_toy(edit rng))
}

test "cut_sketch agrees with a plain version on a tracing with a mark at each degree" {
  expect compare_with_plain_version(traced_nods(pixel: 1.0, leeway: 0.45), bird) == :eased
}

test "cut_sketch agrees with a plain version if the marks at 0 and 360 degrees differ" {
  set_time_limit(120s)
  var rng = random.new(1), kept = 0, left_out = 0, outcomes = List<Outcome>()
  for _ in 0..120 {
    var marks = closed(any_marks_from_0(edit rng))
    edit last = marks[marks.size - 1]
    last.lift += last.leeway * (2.0 * rng.float() - 1.0)
    last.leeway = 0.001 + 2.0 * last.leeway * rng.float()
    toy = any_ordinary_toy(edit rng)
    trials = try_each_easing(marks, toy)
    outcomes.push(compare_with_trials(marks, toy, trials))
    if best_of(trials) is some(best) {
      if best.has_last_mark { kept += 1 } else { left_out += 1 }
    }
  }

  expect kept >= 10 and left_out >= 10
  for kind in Outcome.all { expect outcomes.count(outcome => outcome == kind) >= 5 }
}
