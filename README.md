# cam

A library for C that turns a wooden toy's motion into the outline of a cam. You give it the roller's lift at evenly spaced angles. It finds the smallest cam that won't jam, that the roller can follow and that turns in your box, and fills your array with the outline. If there isn't one, it lists the offending angles and leaves the array alone. A second call starts from a sketch, which it fills in and smooths as far as you permit.

Lengths are in millimeters, and angles are in degrees.

## Try it

    stet build --lib c cam.stet -o dist/c
    cc -Idist/c hosts/c/bird.c dist/c/libcam.a -pthread -lm -o dist/bird
    dist/bird 100 > dist/cam.svg    # A bird's cam for a 100 mm box. Print it at 100%.
    dist/bird 55                    # This box is too small, so it lists the angles that jam.

## Call it
Compile this as bird.c is compiled above. cam.h describes each field.

```c
#include <math.h>
#include <stdio.h>
#include "cam.h"

int main(void) {
  double lifts[360];  // Two nods of 20 mm, at 0, 1, ... 359 degrees.
  for (int i = 0; i < 360; i++) lifts[i] = 10 * (1 - cos(4 * M_PI * i / 360));

  cam_Toy toy = {
    .roller_radius = 5,
    .slope_limit = 30,  // Above 0 and below 90.
    .tolerance = 0.2,   // How far above its lift the roller may rest. From 1e-9, and below its radius.
    .min_radius = 8,    // Where the search starts. Leave wood around the axle.
    .box_width = 100,   // The axle is in the middle.
  };

  cam_Point outline[361];  // One more than the lifts, since the last point repeats the first.
  cam_IntOrProblem result = cam_cut((cam_F64Slice){lifts, 360}, &toy, (cam_MutablePointSlice){outline, 361});
  if (result.kind == cam_IntOrProblem_ok) {
    printf("Radius %lld mm\n", (long long)result.ok);  // Radius 22 mm
    return 0;
  }

  if (result.failed.kind == cam_Problem_no_fit) {
    cam_OffenseList offenses = result.failed.no_fit.offenses;
    for (size_t i = 0; i < offenses.size; i++) printf("Trouble at %g degrees\n", offenses.data[i].angle);
  } else {
    printf("Bad argument: cam_BadInput %d\n", result.failed.bad_input.kind);
  }
  cam_drop_Problem(&result.failed);
  return 1;
}
```

The axle is at (0, 0), and y runs up. The outline runs clockwise from the top, so the cam turns counterclockwise under a roller that slides straight up and down above the axle. The radius is the cam's at the lowest lift. Only the differences between lifts matter, so they may be negative.

Wherever the box is checked or promised, the cam may pass the wall by a billionth of a millimeter, for rounding. So one that just reaches the wall fits, whatever height its lifts start from, **as long as they're all within a million millimeters of zero.** `cam_cut` accepts lifts beyond that, but their rounding can then cost you a cam that has no room to spare.

The tolerance is a height. Straight lines between the outline's points cut across a hollow, and hold the roller up. So at each sample, the roller is lowered onto those lines from straight above the axle. On an accepted cam it rests at your lift: never lower, and never higher by more than the tolerance, a float's rounding apart.

The cam is only checked at the samples, so use plenty. 360 is a good number. Pass `cam_cut` the lifts unrounded, and don't repeat the first one at 360 degrees. Either makes small bumps, and the cam grows until the roller can follow those too.

**If the motion has corners, use `cam_cut_sketch`.** More samples make a corner sharper, and so make `cam_cut`'s cam larger. The peck below gets a radius of 9 mm with 72 samples, 33 with 360 and 52 with 720.

A call usually takes about 2 ms for 360 samples, 0.1 s for 3,600 and 11 s for 36,000, since each roller position is compared with the whole outline. Each radius is tried in turn, and one that only fails for wood in the roller's way can cost that much again, so a tolerance of 0.001 has taken 17 s for 3,600 samples. Give the box's real width, which ends a hopeless search.

## Cut from a sketch
`cam_cut` takes every corner and pixel as exact. `cam_cut_sketch` takes a few poses, or a tracing, and rounds them off if that gives a smaller cam. This peck would need a radius of 33 mm as it's drawn.

```c
#include <stdio.h>
#include "cam.h"

int main(void) {
  // Each is an angle, a lift and a leeway. The angles rise, from 0 to 360.
  cam_Mark marks[] = {{0, 0, 0.1}, {90, 12, 0.1}, {150, 12, 0.1}, {240, 0, 0.1}};
  cam_Toy toy = {.roller_radius = 5, .slope_limit = 30, .tolerance = 0.2, .min_radius = 8, .box_width = 151};

  cam_Point outline[361];
  double lifts[360];  // The eased lift at each whole degree, to draw over the sketch.
  cam_EasedCamOrSketchProblem result = cam_cut_sketch(
      (cam_MarkSlice){marks, 4}, &toy, (cam_MutablePointSlice){outline, 361}, (cam_MutableF64Slice){lifts, 360});
  if (result.kind == cam_EasedCamOrSketchProblem_ok) {
    // Radius 9 mm, reach 3, lift 11.9167 at 90 degrees
    printf("Radius %lld mm, reach %lld, lift %.4f at 90 degrees\n",
           (long long)result.ok.radius, (long long)result.ok.reach, lifts[90]);
    return 0;
  }

  if (result.failed.kind == cam_SketchProblem_no_fit) {
    cam_OffenseList offenses = result.failed.no_fit.misfit.offenses;
    for (size_t i = 0; i < offenses.size; i++) printf("Trouble at %g degrees\n", offenses.data[i].angle);
  } else if (result.failed.kind == cam_SketchProblem_no_reach) {
    cam_IntList missed = result.failed.no_reach;
    for (size_t i = 0; i < missed.size; i++) printf("Can't meet mark %lld\n", (long long)missed.data[i]);
  } else {
    printf("Bad argument: cam_BadSketchInput %d\n", result.failed.bad_input.kind);
  }
  cam_drop_SketchProblem(&result.failed);
  return 1;
}
```

The lift and the leeway run straight from each mark to the next, and from the last round to the first. The sketch is read at each whole degree. Easing with a *reach* of k, from 0 to 45, replaces each of those lifts by the mean of those within k degrees, where one that's j away weighs k + 1 − j. A reach is *allowed* if its lifts, joined straight, are within the leeway at every whole degree and every mark.

You get the smallest radius that passes with any allowed reach, and the least reach that gives it. The outline is just what `cam_cut` gives for the eased lifts, so the radius is at the lowest of them. A refusal leaves both arrays alone:

| Refusal | What you're told |
|-|-|
| `bad_input` | The first bad argument, with the mark's position, counted from 0, or the toy's field. |
| `no_reach` | No reach is allowed. It lists the marks that a reach of 0 misses. They're corners between whole degrees, which you can move to whole degrees or give more leeway, or a mark at 360 that's too far from the one at 0. |
| `no_fit` | No size fits. It gives the widest allowed reach, with the radius and offenses that `cam_cut` gives for its lifts. |

An ordinary sketch takes 1 to 20 ms, and one with a million marks 0.1 s. Each allowed reach is tried at each radius in turn, so a tolerance of 0.001 has taken 0.2 s, and lifts that span two million millimeters took 21 s in a box that could hold them.

### Ending at 360 degrees
A sketch may end at 360 degrees, which is the same place on the cam as 0. You still get 361 points and 360 lifts, and any position that you're told counts the marks as you passed them.

- **With no mark at 0,** the one at 360 serves as that. It may be the only mark.
- **With the same lift and leeway as a mark at 0,** it repeats that mark, and you get the answer that you'd get without it.
- **If those two differ,** the cam is held to both. Your sketch is all that you drew, with its last line running to the mark at 360. Each reach is tried on two motions, one that's read without that mark and one that's read with it, and either is allowed only if it's within the leeway of the whole sketch. So (0, 0), (360, 12) with a leeway of 1 isn't taken for a still bird, and gets `no_reach`.

Of those easings, you get the smallest radius, then the least reach, then the motion without the mark. `no_fit` gives the widest allowed reach, without the mark if both are allowed at that reach. `no_reach` lists what a reach of 0 misses when it's read with the mark, which counts like any other. A sketch whose ends differ in lift can take twice as long.

### Choosing a leeway
The leeway is how far the motion may stray from your sketch, up or down, from 0.001 mm to a million. Wherever it's checked or promised, a billionth of a millimeter more is allowed for rounding, so a tie passes even at a leeway such as 0.1. The tolerance comes on top, so at a whole degree the bird may sit too low by the leeway, or too high by both together.

- **Give as much as you wouldn't notice.** More never makes the cam larger, and a wider reach is only used if it saves wood. The peck above gets a radius of 33 mm with a leeway of 0.01, 9 with 0.1, and 8 with 0.5.
- **For a tracing, start with the height of one pixel.** The two nods above, traced in steps of 0.1 mm, get their 22 mm back with a leeway of 0.1.
- **If a tracing's ends are a pixel apart, give it two pixels.** The lift at 0 has to be within the leeway of both ends, so one pixel can leave no room to ease. A wave that's traced in steps of 0.25 mm, and ends one step high, gets `no_fit` with a leeway of 0.25, and 8 mm with 0.5.
- **Be tight only at the poses that matter.** One reach serves the whole turn, so a tight leeway at one sharp corner keeps all the others sharp too. Two quick pecks of 8 mm, each 80 degrees wide, get 13 mm with a leeway of 1, but 37 if it's 0.2 at their tips.

## When a size passes
A size passes if every sample is free of these. An offense says which of them it has.

| Offense | Meaning |
|-|-|
| `jams` | The slope, or pressure angle, is over the limit. It's the steepest of the slope at the outline's point, the climbs to the two neighboring samples, and the slope of the wood that the roller rests on when the points are joined by straight lines. |
| `is_undercut` | The roller's path goes over a peak at least as sharp as the roller, or the outline doubles back as seen from the axle, or the outline, joined by straight lines, stops the lowered roller above its lift by more than the tolerance. That includes any wood that pokes that far into the roller, or passes over its center. |
| `hits_box` | The outline's point, or the bottom of the roller, is farther from the axle than half the box's width and a billionth of a millimeter. |

## Where the promises stop
- **Nothing is promised between samples.** There the roller rides on straight lines, and can stray from the motion and climb more steeply than the limit. With the 360 samples above, it stays within 0.003 mm and reaches 29.7 degrees. With 24 samples of the same motion, it strays by 0.62 mm and reaches 34 degrees, though the limit is 30. With three, a still bird gets a triangle, which reaches 52 degrees at a radius of 30 mm.
- **`cam_cut` takes the lifts as exact.** The two nods above need a radius of 22 mm, but 38 if their lifts are rounded to 0.1 mm, and 118 if to whole millimeters.
- **The radius isn't a promise of wood around the axle.** With the three lifts 0, 15 and 0, a line of an 8 mm cam passes 2.5 mm from it.
- **The box only has to hold the outline.** No room is left for play, and a point at the wall may be over it by the billionth, as nearly as a float can measure. The outline can also bulge past the highest lift, which counts however small it is beyond that. It bulges by 0.00004 mm at each end of a 15 mm rest at the top. So that cam, whose radius is 15 mm, needs a box of 61 and not 60.
- **Rounding can decide the answer** for a cam that's many meters across, if the tolerance is near its finest.

## What's proved
These hold for every input, but they take the library's floating-point formulas on trust: those for slopes, bends, heights and distances, and those that read a sketch, ease it and join its lifts. A wrong formula could leave them all true, so the formulas are tested, as the next section says.

Of `cam_cut`:
- An accepted outline is closed, and each point is clockwise of the one before. The rest of the array is untouched.
- An accepted cam is within the slope limit at every sample, passes the other checks above, and its highest lift doesn't pass the wall by more than the billionth. That the outline's points don't either is only tested.
- At each sample of an accepted cam, no line of the outline and no other sample's point stops the lowered roller more than the tolerance above its lift. That the sample's own point stops it at its lift, so that it's never lower, is only tested.
- Its radius is the smallest whole number of millimeters, from `min_radius` up, that passes.
- "No fit" is only reported if no such radius passes. It names the largest one that has room for the highest lift, with that billionth, or `min_radius` if none has.
- It lists exactly the angles that fail at that radius, in order, and there's at least one. Each gives its slope, at least one reason, and just those reasons that apply.
- Arguments are refused exactly when they're out of range, and the first bad one is named, in the order that NOTES.md gives. No failure touches the array.
- A call ends, and doesn't panic. It can still stop the program if memory runs out, or if `outline` overlaps another argument.

Of `cam_cut_sketch`:
- The lifts that you get are within the leeway, and its billionth, at every whole degree and at every mark that you passed, however the sketch ends.
- They're the lifts of the reach that's named, read without a second mark at 360 if that's allowed and passes at the same radius. The outline is that of the smallest cam that passes for them, just as for `cam_cut`.
- No allowed easing, of either motion, gives a smaller radius, and no lesser reach gives the same.
- "No reach" is only reported if no easing is allowed. It lists exactly the marks that a reach of 0 misses, in order. That there's at least one is only tested.
- "No fit" is only reported if no radius passes with any allowed easing. It names the widest allowed reach, with the radius and offenses that `cam_cut` gives for it, and without the mark at 360 if that's allowed.
- A smaller starting radius never loses a cam or makes it larger. Nor does a leeway that's at least as wide at every mark and whole degree.
- A last mark that repeats the one at 0 exactly changes no motion, no easing that's allowed and no list of missed marks.
- Arguments are refused exactly when they're out of range, and the first bad one is named. No failure touches either array, and no call touches their spare room.
- A call ends, and doesn't panic. It can still stop the program if memory runs out, or if either array overlaps another argument.

## What's only tested
- That the formulas describe real wood. profile.tests compares them with textbook cams. tests/workshop.tests cuts cams for generated toys, with 3 to 60 samples and with 360, rollers of 0.5 to 15 mm and boxes of up to 240 mm, and uses none of the library's geometry to check that:
  - a roller that's lowered onto the outline rests at each sample's lift, never lower, and never higher by more than the tolerance;
  - the outline keeps the slope limit at the samples, both at its points and where that roller rests, stays in the box and never crosses itself;
  - a plain version finds the same radius and outline, or the same offenses, slopes and reasons.
- That a sketch is read, eased and joined as described above. sketch.tests has examples that were worked by hand. tests/sketches.tests compares every kind of answer with a plain version's, on generated sketches of up to eight marks, with and without one at 360, and on a tracing.
- That more leeway at the marks is more leeway at each whole degree between them, a float's rounding apart. tests/sketches.tests widens it on generated sketches whose ends differ.
- That a mark at 360 shapes the motion as one at 0 would, if there's none there, and that a closed sketch's answer matches the open one's in every number.
- That a billionth is enough for a tie to pass, at the leeway or at the wall, at heights from minus to plus a million millimeters. tests/wall.tests also tries cams that pass the wall by just under and just over it.
- That rounding doesn't spoil a still bird's disc, for rollers, tolerances and slope limits of any size that's accepted, and radii of up to 100 mm.
- The figures in "Where the promises stop", which are measured on those examples alone.
- The C interface, the demo and the examples above, which test/hosts.sh builds and runs.
