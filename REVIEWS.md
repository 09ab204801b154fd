# Reviews

## 2027-01-07, of commit 388934a
A mark is written (angle, lift). The toy is the ticket's: a roller of 5, a slope limit of 30, a tolerance of 0.2, a starting radius of 8 and a box of 151, unless another is given.

### Bug: more leeway can lose the cam, or make it larger, if the marks at 0 and 360 differ
README.md says of the leeway that "more never makes the cam larger", and rule 8 in NOTES.md says that "I'm told that none fits only when none does".

| Marks | With less leeway | With more leeway |
|-|-|-|
| (0, 0), (40, 8), (230, 0), (340, 6), (360, −0.1) | 0.1 gets a radius of 67 and a reach of 0. | 0.2 gets **`no_fit`**, with a radius of 67, a reach of 0 and an offense at 340 degrees. |
| (0, 0), (70, 6), (80, 0), (130, 0), (360, −0.2) | 0.2 gets 64 and a reach of 1. | 0.3 gets **65** and a reach of 1. |
| (0, 0), (310, 0), (340, 10), (360, 0.5) | 0.4 gets 54 and a reach of 2. | 0.5 gets **55** and a reach of 2. |

The right answer with more leeway is a cam that's no larger, since the first cam still fits the box and is still within the leeway at every whole degree and mark. The first row is the worst: she's told that no size fits, though the library has just cut one. It's rare. It showed in 3 of about 26,000 sketches in round numbers, each tried with five or seven leeways, and never where the two ends agree.

### For the owner to decide
The first two belong with the open question in NOTES.md. README.md names the others, under "Where the promises stop".

- **If the ends differ, a refusal can send you the wrong way.** (0, 0), (350, 12), (360, 12) with a leeway of 1 gets `no_fit`, as if the box were too small. In a box of 301 it gets `no_reach` for mark 2, which was the trouble all along. And (0, 0), (100.25, 0), (100.75, 10), (200, 10), (360, 12) with 0.5 lists marks 1 and 2, but not mark 4, which is missed by 12 mm. Both are the answers without the last mark, as you asked. Should they name that mark?
- **If the ends differ, the answer isn't always the one without the last mark,** though the ticket asks for that. (0, 0), (360, 1.5) with a leeway of 1 gets a reach of 13, where its first mark alone gets 0. NOTES.md says why.
- **A cam with few samples can jam between them, with no warning.** README.md's two nods at 24 samples are accepted at 24 mm, and the roller meets a slope of 34 degrees. Three equal lifts, starting from 30 mm, meet 52. With the 360 samples of the ticket's cases 1, 7 and 8, the worst was 30.04. Should so few samples be refused, or the lines between them be checked?
- **A cam with few samples can cut into the wood that you left for the axle.** The lifts 0, 15 and 0 are accepted at 8 mm, and a line passes 2.5 mm from the axle's center.
- **`cam_cut` wastes wood on rounded lifts, with no warning.** The two nods need 22 mm, but 38 if they're rounded to 0.1 mm. `cam_cut_sketch` avoids that.

### What else was tried, and found right
All of it went through the built C library.

- The ticket's eight cases, and README.md's radii for the peck and the nods.
- 1,575 sketches in round numbers, which make many ties, against a separate model of reading, easing and choosing. Closing a sketch changed no number, and raising, turning or mirroring it changed no radius.
- 16,337 calls of `cam_cut`, with 3 to 720 samples. By separate geometry, each accepted outline was closed, went round once, stayed in the box, kept the slope limit and cleared the roller. No refusal touched an array.
- Angles of −0, the least above 0 and the nearest to 360, and NaN or infinity as a mark's field, a lift or one of the toy's floats.
- A million marks, with ends that agree and that differ, and 3,600 samples. Each took under 0.1 s. Eight threads at once got the same answer as one.

## 2027-01-08, of commit ae90f68
The code is as it was for the review above, whose bug is still open. Marks and the toy are as given there.

### Bug 1: if the marks at 0 and 360 differ, starting from a smaller radius can lose the cam, or make it larger
Take (0, 0), (60, 6), (340, 10), (360, −1.5), with a leeway of 2.

| Box | Starting from 43 mm | Starting from 8 mm |
|-|-|-|
| 111 | A radius of 43 and a reach of 4. | **`no_fit`**, with a radius of 45, a reach of 9 and five jams from 348 degrees on. |
| 151 | A radius of 43 and a reach of 4. | A radius of **49** and a reach of 8. |

The right answer from 8 mm is a cam of at most 43 mm, since that one fits both boxes and is within the leeway of all four marks. NOTES.md says that `min_radius` "is only where the search starts", and its rules 5 and 8 promise the smallest radius, and that "I'm told that none fits only when none does". README.md warns that this isn't proved for such a sketch. It's akin to the bug above, but the sketch and its leeway don't change, so a cure has to be tried on both. A later start gave a smaller cam for 54 of 8,000 sketches with differing ends, by up to 8 mm. It was never seen where the ends agree.

### Bug 2: a cam that just reaches the wall is refused if its lifts start from a height such as 44.4
| Lifts for `cam_cut`, at each whole degree | Box | From a base of 0 | From another base |
|-|-|-|-|
| README.md's two nods: base + 10 × (1 − cos(2 × angle)) | 84 | A radius of 22. | 44.4 gets **`no_fit`**, with a radius of 21 and 24 offenses, which begin with jams at 34 degrees. |
| One nod: base + 3.5 × (1 − cos(angle)) | 30 | A radius of 8. | 9.1 gets **`no_fit`**, with `hits_box` at 180 degrees. 9 and 9.2 get 8. |

The right answers are 22 and 8. README.md says that "only the differences between lifts matter", and NOTES.md that "an outline that just reaches the wall" passes. The nods from 44.4 to 64.4 are over it by 7e-15 mm, a float's rounding, and nothing in their refusal says so. `cam_cut_sketch` refuses them too, as 360 marks with a leeway of 0.001. It only matters in a box with no room to spare, but there it showed in 1,060 of 28,500 motions whose base is in tenths of a millimeter. The last ticket asked for such a tie to pass at the leeway.

### For the owner to decide
- **A tracing that ends one pixel off can lose its cam.** This belongs with the open question in NOTES.md. Trace 10 × sin(angle + 20) at each whole degree, in pixels of 0.25 mm, with the leeway of one pixel that README.md advises. It begins at 3.5, and without a mark at 360 it gets 8 mm. Add (360, 3.75), and it gets `no_fit`, with 40 offenses that begin at 187 degrees, and no word of that mark. The ticket asks for the 8 mm cam, which misses the mark by 0.08 mm more than the leeway. Of 1,678 tracings whose ends were no more than the leeway apart, the last mark changed the answer of 313. It got 11 refused, and made others as much as 61 mm in place of 8. Should the mark always be left out if it's that close?
- **More samples make the cam larger, if `cam_cut`'s motion has corners.** README.md says to "use plenty", and NOTES.md speaks of a few thousand. The ruled peck gets 9 mm at 72 samples, 33 at 360, 52 at 720 and `no_fit` at 1,440. A roller can't follow a true corner, so that's fair, but should README.md warn of it?
- **A rest at the top can need a box that's 1 mm wider,** as README.md says. The ticket's case 1 is refused in a box of 42, because its outline bulges by 0.0003 mm. Should a bulge that no saw could cut count?

### What else was tried, and found right
All of it went through the built C library.

- 6,000 sketches, with rollers of 0.25 mm to a million, slope limits of 5 to 89.9 and tolerances of 1e-9 to 4.9. Each accepted outline stayed in the box, and was just what `cam_cut` gives for its lifts. On a third of them, a roller that was lowered by separate geometry kept its lift and the slope limit. The slowest call took 1.3 s.
- The same sketches, which have no mark at 360, against the library as it was before the ticket. Five answers changed, and the billionth decided each. The earlier C programs still compile and pass.
- 6,000 sketches that end at 360, in smaller boxes and with stricter slope limits and tolerances. None of those gave a smaller cam.
- Boxes and starting radii up to the largest 64-bit number, a snail cam in such a box, and lifts in single precision.
- The header as C99, C11 and C++, null arrays of size 0, a caller built with -ffast-math, each rounding mode, a stack of 128 KB, and odd widths for the demo. Valgrind found no leak or bad access, and 10,000 refusals didn't grow the memory in use.
