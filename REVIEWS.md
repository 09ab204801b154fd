# Reviews

## 2027-01-07, of commit 388934a
A mark is written (angle, lift). The toy is the ticket's: a roller of 5, a slope limit of 30, a tolerance of 0.2, a starting radius of 8 and a box of 151, unless another is given.

### Bug: more leeway can lose the cam, or make it larger, if the marks at 0 and 360 differ
README.md says of the leeway that "more never makes the cam larger", and rule 8 in NOTES.md says that "I'm told that none fits only when none does".

| Marks | With less leeway | With more leeway |
|-|-|-|
| (0, 0), (40, 8), (230, 0), (340, 6), (360, −0.1) | 0.1 gets a radius of 67 and a reach of 0. | 0.2 gets **`no_fit`**, with a radius of 67, a reach of 0 and an offense at 340 degrees. |
| (0, 0), (70, 6), (80, 0), (130, 0), (360, −0.2) | 0.2 gets 64 and a reach of 1. | 0.3 gets **65** and a reach of 1. |
| (0, 0), (310, 0), (340, 10), (360, 0.5) | 0.4 gets 54 and a reach of 2. | 0.5 gets **55** and a reach of 2. |

The right answer with more leeway is a cam that's no larger, since the first cam still fits the box and is still within the leeway at every whole degree and mark. The first row is the worst: she's told that no size fits, though the library has just cut one. It's rare. It showed in 3 of about 26,000 sketches in round numbers, each tried with five or seven leeways, and never where the two ends agree.

### For the owner to decide
The first two belong with the open question in NOTES.md. README.md names the others, under "Where the promises stop".

- **If the ends differ, a refusal can send you the wrong way.** (0, 0), (350, 12), (360, 12) with a leeway of 1 gets `no_fit`, as if the box were too small. In a box of 301 it gets `no_reach` for mark 2, which was the trouble all along. And (0, 0), (100.25, 0), (100.75, 10), (200, 10), (360, 12) with 0.5 lists marks 1 and 2, but not mark 4, which is missed by 12 mm. Both are the answers without the last mark, as you asked. Should they name that mark?
- **If the ends differ, the answer isn't always the one without the last mark,** though the ticket asks for that. (0, 0), (360, 1.5) with a leeway of 1 gets a reach of 13, where its first mark alone gets 0. NOTES.md says why.
- **A cam with few samples can jam between them, with no warning.** README.md's two nods at 24 samples are accepted at 24 mm, and the roller meets a slope of 34 degrees. Three equal lifts, starting from 30 mm, meet 52. With the 360 samples of the ticket's cases 1, 7 and 8, the worst was 30.04. Should so few samples be refused, or the lines between them be checked?
- **A cam with few samples can cut into the wood that you left for the axle.** The lifts 0, 15 and 0 are accepted at 8 mm, and a line passes 2.5 mm from the axle's center.
- **`cam_cut` wastes wood on rounded lifts, with no warning.** The two nods need 22 mm, but 38 if they're rounded to 0.1 mm. `cam_cut_sketch` avoids that.

### What else was tried, and found right
All of it went through the built C library.

- The ticket's eight cases, and README.md's radii for the peck and the nods.
- 1,575 sketches in round numbers, which make many ties, against a separate model of reading, easing and choosing. Closing a sketch changed no number, and raising, turning or mirroring it changed no radius.
- 16,337 calls of `cam_cut`, with 3 to 720 samples. By separate geometry, each accepted outline was closed, went round once, stayed in the box, kept the slope limit and cleared the roller. No refusal touched an array.
- Angles of −0, the least above 0 and the nearest to 360, and NaN or infinity as a mark's field, a lift or one of the toy's floats.
- A million marks, with ends that agree and that differ, and 3,600 samples. Each took under 0.1 s. Eight threads at once got the same answer as one.
