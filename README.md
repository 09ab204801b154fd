# cam

This is a C library that works out the cam for a wooden toy. You tell it how high the toy's roller should be at each angle, which is its *lift*. It finds the smallest cam that won't jam, that the roller can follow and that turns in your box, and fills your array with the outline to saw. If no cam will do, it tells you why and leaves your arrays alone. Lengths are in millimeters, and angles are in degrees.

There are two calls:
- **Use `cam_cut_sketch` if you drew or traced the motion,** or if it has corners. It joins your poses, and rounds them off as far as you permit if that gives a smaller cam.
- **Use `cam_cut` if a smooth formula gives the motion.** It takes every lift as exact, so a corner or a rounded lift makes the cam larger.

## Build it

    stet release --lib c cam.stet -o dist/c
    cc -Idist/c hosts/c/bird.c dist/c/libcam.a -pthread -lm -o dist/bird
    dist/bird 100 > dist/cam.svg    # A bird's cam for a 100 mm box. Print it at 100%.
    dist/bird 55                    # This box is too small, so it lists the angles that jam.

Compile your own program, or either example below, as bird.c is compiled here. dist/c/cam.h describes each field. **Compile your program again with each new cam.h,** since one that was compiled with an old header won't link to a new library.

Use `stet release` for your program. It proves the library's claims and runs its tests, which takes a minute or two the first time, and so its cam.h calls the claims proved. `stet build` compiles the same code in seconds, for someone who's editing it. It skips the proofs, and that's the only reason why its cam.h says "not proved".

## Cut from a formula

```c
#include <math.h>
#include <stdio.h>
#include "cam.h"

int main(void) {
  double lifts[360];  // Two nods of 20 mm, at 0, 1, ... 359 degrees.
  for (int i = 0; i < 360; i++) lifts[i] = 10 * (1 - cos(4 * M_PI * i / 360));

  cam_Toy toy = {
    .roller_radius = 5,
    .slope_limit = 30,  // Above 0 and below 90.
    .tolerance = 0.2,   // How far above its lift the roller may rest. From 1e-9, and below its radius.
    .min_radius = 8,    // Where the search starts. Leave wood around the axle.
    .box_width = 100,   // The axle is in the middle.
  };

  cam_Point outline[361];  // One more than the lifts, since the last point repeats the first.
  cam_IntOrProblem result = cam_cut((cam_F64Slice){lifts, 360}, &toy, (cam_MutablePointSlice){outline, 361});
  if (result.kind == cam_IntOrProblem_ok) {
    printf("Radius %lld mm\n", (long long)result.ok);  // Radius 22 mm
    return 0;
  }

  if (result.failed.kind == cam_Problem_no_fit) {
    cam_OffenseList offenses = result.failed.no_fit.offenses;
    for (size_t i = 0; i < offenses.size; i++) printf("Trouble at %g degrees\n", offenses.data[i].angle);
  } else {
    printf("Bad argument: cam_BadInput %d\n", result.failed.bad_input.kind);
  }
  cam_drop_Problem(&result.failed);
  return 1;
}
```

The lifts are evenly spaced around one turn. Only their differences matter, so they may be negative. The radius that you get is the cam's at the lowest lift.

The axle is at (0, 0), and y runs up. The outline runs clockwise from the top, so the cam turns counterclockwise under a roller that slides straight up and down above the axle.

- **Use plenty of samples,** since the cam is only checked at those. 360 is a good number, and a few thousand are plenty, though more are accepted.
- **Don't round the lifts, or repeat the first at 360 degrees.** Either makes small bumps that the roller has to follow. The two nods above need a radius of 22 mm, but 38 if their lifts are rounded to 0.1 mm, and 118 if to whole millimeters.
- **Leave corners to the other call,** since more samples only make them sharper. `cam_cut` gives the peck below a radius of 9 mm with 72 samples, 33 with 360 and 52 with 720.

## Cut from a sketch
Each *mark* is a pose with a *leeway*, which is how far the motion may stray from it, up or down.

```c
#include <stdio.h>
#include "cam.h"

int main(void) {
  // Each is an angle, a lift and a leeway. The angles rise, from 0 to 360.
  cam_Mark marks[] = {{0, 0, 0.1}, {90, 12, 0.1}, {150, 12, 0.1}, {240, 0, 0.1}};
  cam_Toy toy = {.roller_radius = 5, .slope_limit = 30, .tolerance = 0.2, .min_radius = 8, .box_width = 151};

  cam_Point outline[361];
  double lifts[360];  // The eased lift at each whole degree, to draw over the sketch.
  cam_EasedCamOrSketchProblem result = cam_cut_sketch(
      (cam_MarkSlice){marks, 4}, &toy, (cam_MutablePointSlice){outline, 361}, (cam_MutableF64Slice){lifts, 360});
  if (result.kind == cam_EasedCamOrSketchProblem_ok) {
    // Radius 9 mm, reach 3, lift 11.9167 at 90 degrees
    printf("Radius %lld mm, reach %lld, lift %.4f at 90 degrees\n",
           (long long)result.ok.radius, (long long)result.ok.reach, lifts[90]);
    return 0;
  }

  if (result.failed.kind == cam_SketchProblem_no_fit) {
    cam_OffenseList offenses = result.failed.no_fit.misfit.offenses;
    for (size_t i = 0; i < offenses.size; i++) printf("Trouble at %g degrees\n", offenses.data[i].angle);
  } else if (result.failed.kind == cam_SketchProblem_no_reach) {
    cam_IntList missed = result.failed.no_reach;
    for (size_t i = 0; i < missed.size; i++) printf("Can't meet mark %lld\n", (long long)missed.data[i]);
  } else {
    printf("Bad argument: cam_BadSketchInput %d\n", result.failed.bad_input.kind);
  }
  cam_drop_SketchProblem(&result.failed);
  return 1;
}
```

You get the smoothed, or *eased*, lifts, and just the outline that `cam_cut` gives for them. The *reach* is how many degrees to each side were blended into each lift.

A leeway may be from 0.001 mm to a million. The tolerance comes on top, so at a whole degree the bird may sit too low by the leeway, or too high by both together.

- **Give as much leeway as you wouldn't notice.** More never makes the cam larger, and it's only used if it saves wood. The peck above gets a radius of 33 mm with a leeway of 0.01, 9 with 0.1, and 8 with 0.5.
- **For a tracing, start with the height of one pixel.** The two nods, traced in steps of 0.1 mm, get their 22 mm back with a leeway of 0.1.
- **If a tracing's ends are a pixel apart, give it two pixels,** since the lift at 0 has to be within the leeway of both. A wave that's traced in steps of 0.25 mm, and ends one step high, is refused with a leeway of 0.25, and gets 8 mm with 0.5.
- **Be tight only at the poses that matter.** One reach serves the whole turn, so a tight leeway at one sharp corner keeps all the others sharp too. Two quick pecks of 8 mm, each 80 degrees wide, get 13 mm with a leeway of 1, but 37 if it's 0.2 at their tips.

## If you're refused
Positions count the lifts or marks as you passed them, from 0.

| Refusal | What you're told |
|-|-|
| `bad_input` | An argument is out of range. The first is named, by its position or as one of the toy's fields. |
| `no_fit` | No size fits. It names the largest radius that has room in the box for the highest lift, or `min_radius` if none has, and lists each angle that offends at that size. For a sketch, that's with the widest allowed reach, which it names too. |
| `no_reach` | No easing keeps within a sketch's leeway. It lists the marks that a reach of 0 misses. They're corners between whole degrees, which you can move to whole degrees or give more leeway, or a mark at 360 that's too far from the one at 0. |

A size passes if no sample has any of these offenses.

| Offense | Meaning |
|-|-|
| `jams` | The slope, or pressure angle, is over the limit. It's the steepest of the slope at the outline's point, the climbs to the two neighboring samples, and the slope of the wood that the roller rests on. |
| `is_undercut` | The roller's path goes over a peak at least as sharp as the roller, or the outline doubles back as seen from the axle, or wood holds the roller above its lift by more than the tolerance. That includes wood that pokes that far into the roller, or passes over its center. |
| `hits_box` | The outline's point, or the bottom of the roller, is farther from the axle than half the box's width. |

## Where the promises stop
- **Nothing is promised between samples.** There the roller rides on straight lines, and can stray from the motion and climb more steeply than the limit. With 360 samples of the two nods, it stays within 0.003 mm and reaches 29.7 degrees. With 24, it strays by 0.62 mm and reaches 34 degrees, though the limit is 30. With three, a still bird gets a triangle, which reaches 52 degrees at a radius of 30 mm.
- **The radius isn't a promise of wood around the axle.** With the three lifts 0, 15 and 0, a line of an 8 mm cam passes 2.5 mm from it.
- **The box only has to hold the outline,** so allow for play yourself. The outline can also bulge past the highest lift. It bulges by 0.00004 mm at each end of a 15 mm rest at the top, so that cam, whose radius is 15 mm, needs a box of 61 and not 60.
- **Rounding can decide the answer** for a cam that's many meters across, if the tolerance is near its finest.
- **Some calls are slow.** The two nods take about 1 ms with 360 samples, 0.1 s with 3,600 and 10 s with 36,000. The sketched peck takes about 2 ms, and under 0.1 s with a million marks. But each radius is tried in turn, so a very fine tolerance or an enormous motion can take many seconds. Give the box's real width, which ends a hopeless search.

## Fine points
**The tolerance is a height.** The outline's points are joined by straight lines, which cut across a hollow and hold the roller up. So at each sample, the roller is lowered onto those lines from straight above the axle. It has to rest at your lift, or above it by at most the tolerance, a float's rounding apart.

**A sketch is eased by a weighted mean.** The lift and the leeway run straight from each mark to the next, and from the last round to the first, and are read at each whole degree. A reach of k, from 0 to 45, replaces each lift by the mean of those within k degrees, where one that's j away weighs k + 1 − j. An easing is *allowed* if its lifts, joined straight, are within the leeway at every whole degree and every mark. You get the smallest radius of any allowed easing, and the least reach that gives it.

**A sketch may end at 360 degrees,** which is the same place as 0. If there's no mark at 0, the one at 360 serves as that. If there are both, the last is the *end mark*, which changes nothing if it matches the first. If it differs, the cam is held to both, so (0, 0), (360, 12) with a leeway of 1 gets `no_reach`. Each reach is then tried on two motions, read without the end mark and with it, which can take twice as long.

**A billionth of a millimeter is allowed for rounding,** wherever the box's wall or a leeway is checked or promised. So a tie passes at a leeway such as 0.1, and a cam that just reaches the wall fits, whatever height its lifts start from. That holds for lifts within a million millimeters of zero. `cam_cut` accepts larger ones, but their rounding can cost you a cam that has no room to spare.

## What's proved
These hold for every input, but they take the library's floating-point formulas on trust: those for slopes, bends, heights and distances, and those that read a sketch, ease it and join its lifts. A wrong formula could leave them all true, so the formulas are tested.

Of both calls:
- An accepted outline is closed, and each point is clockwise of the one before.
- An accepted cam passes the checks for all three offenses at every sample. Its highest lift is inside the box, and no line of the outline, or other sample's point, holds the roller too high by more than the tolerance. That the outline's points are inside too, and that the roller never rests too low, is only tested.
- Its radius is the smallest whole number of millimeters, from `min_radius` up, that passes.
- `no_fit` is only reported if no such radius passes. It names the radius that's described above, and lists exactly the angles that fail there, in order. There's at least one, and each gives its slope, at least one reason, and just those reasons that apply.
- Arguments are refused exactly when they're out of range, and the first bad one is named, in the order that NOTES.md gives.
- No refusal touches your arrays, and no call touches their spare room.
- A call ends, and doesn't panic. It can still stop the program if memory runs out, or if an array that it fills overlaps another argument.

Of `cam_cut_sketch`:
- The lifts that you get are those of the reach that's named, and are within the leeway at every whole degree and every mark. The outline is the one that `cam_cut` gives for them.
- No allowed easing gives a smaller radius, and no lesser reach gives the same. A tie, here or for the widest reach, goes to the motion without the end mark.
- `no_fit` is only reported if no allowed easing fits, and it names the widest allowed reach.
- `no_reach` is only reported if no easing is allowed. It lists exactly the marks that a reach of 0 misses, in order.
- A smaller starting radius never loses a cam or makes it larger. Nor does a leeway that's at least as wide at every mark and whole degree.
- An end mark that matches the first mark changes no motion, no easing that's allowed and no list of missed marks.

## What's only tested
- **The formulas describe real wood.** They're compared with textbook cams. Cams are also cut for generated toys, with 3 to 60 samples and with 360, rollers of 0.5 to 15 mm and boxes of up to 240 mm, and are measured with none of the library's geometry. The roller keeps its lift and the slope limit at each sample, and the outline stays in the box and never crosses itself. A plain version finds the same cam, or the same offenses.
- **A sketch is read, eased and joined as described.** Examples were worked by hand, and a plain version gives the same answers on a tracing and on generated sketches of up to eight marks, with and without one at 360. `no_reach` lists at least one mark.
- **More leeway at the marks is more leeway between them,** a float's rounding apart.
- **A mark at 360 serves as one at 0** if there's none there, and an end mark that matches the first changes no number in the answer.
- **The billionth is enough** for a tie to pass, at heights from minus to plus a million millimeters.
- **Rounding doesn't spoil a still bird's disc,** for any roller, tolerance and slope limit that's accepted, and radii of up to 100 mm.
- **The C interface, the demo and the two examples above work.** This page's figures are measured on their own examples alone.

## Working on the library
AGENTS.md says where things are, and NOTES.md has the rules that must always hold.
