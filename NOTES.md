# Notes

## Rules that must always hold
1. **No jams.** An accepted cam is within the slope limit at every sample, rising or falling, on whatever wood the roller rests.
2. **The bird moves as I drew it.** On an accepted cam, no bend is too sharp for the roller, and at every sample the roller rests at my wanted lift: never lower, and never higher by more than my tolerance, a float's rounding apart.
3. **I can saw along the line.** An accepted outline ends where it began, and never crosses itself.
4. **It turns in my box.** No point of an accepted outline passes the box's wall by more than a billionth of a millimeter. A cam that just reaches the wall fits, whatever height its lifts start from, if they're within 1e6 mm of zero.
5. **No wasted wood.** The radius is the smallest whole number of millimeters that passes, and I'm told that none fits only when none does.
6. **A refusal doesn't spoil my drawing.** The outline array stays untouched, and if no size fits, I'm told every offending angle.
7. **Easing keeps to my sketch.** The eased motion of an accepted cam is never farther from my sketch than my leeway, and a billionth of a millimeter for rounding, at any whole degree or mark. My sketch is all that I drew, with its last line running to any mark at 360.
8. **A sketch's cam is like any other.** Its outline is just what `cut` gives for the eased lifts that I get back, so rules 1 to 5 hold for those lifts. No allowed easing gives a smaller radius, and I'm only refused if no allowed easing fits.
9. **A refused sketch leaves both of my arrays untouched.**
10. **Closing a sketch changes nothing.** One that ends at 360 just as it began at 0 gets the very same answer with its last mark as without.
11. **Asking less never costs me.** More leeway, or a smaller starting radius, never loses my cam or makes it larger, however my sketch ends.

## Other rules
- The angles are evenly spaced around one turn, and the roller slides straight up and down above the axle.
- The slope limit applies to a fall as it does to a rise, so a snail cam, with its sudden drop, is refused.
- The limits hold at the samples, and nothing is promised between them.
- `cut` takes its lifts as exact, and never smooths them. Only `cut_sketch` eases a motion.
- `min_radius` is only where the search starts, and is no promise of wood around the axle.
- The box is one inside width, with the axle in the middle, and the caller allows for play. The cam has to turn all the way round in it, but the roller may stand above it.
- A few thousand samples are plenty. More are accepted, and the time that they take is fine.
- If no size fits, the offenses are those of the largest cam whose highest lift is inside the box, with the same billionth allowed. If even `min_radius` is too large for that, they're those of `min_radius`.
- A slope equal to the limit passes. So do a roller that rests too high by exactly the tolerance, and an outline that just reaches the wall.
- `cut` takes at least three lifts, all finite. `min_radius` and `box_width` are whole millimeters, from 1 up.
- The tolerance is at least 1e-9 mm and the roller's radius at most 1e6 mm. Beyond those, rounding would decide the answer.
- If several arguments are bad, only the first that's found is named. For `cut`, that's the lifts, then the toy's fields in order, then the outline's size. For `cut_sketch`, it's no marks, then each mark's angle, lift and leeway in turn, then the toy's fields, then room for 361 points, then for 360 lifts.

## Other rules for a sketch
- It has one or more marks, with no upper limit. Their angles rise, from 0 to 360. A lift is within 1e6 mm of zero, and a leeway is from 0.001 to 1e6 mm. Of two marks that are out of order, the later is named.
- 360 is the same place as 0. A mark there serves as the mark at 0 if there's none, and may be the only mark. If there is one, the two may differ in lift or leeway, and each reach is tried on two motions: the one that's read without the mark at 360, and the one that's read with it. Its lift and leeway have to be in range either way.
- A position counts the marks as they were passed, from 0.
- The lift and the leeway run straight from mark to mark, and from the last round to the first.
- A reach of k, from 0 to 45, replaces the lift at each whole degree by the mean of those within k degrees, where one that's j away weighs k + 1 − j.
- An easing is allowed if its lifts, joined straight, are within the leeway of the whole sketch, at every whole degree and every mark. A reach may be allowed though a lesser one isn't, even 0.
- A motion is within the leeway if it strays by at most 1e-9 mm more, so that a tie passes at a leeway such as 0.1. The range of leeways that's accepted has no such margin.
- The answer is the smallest radius of any allowed easing, then the least reach, then the motion without the mark at 360. The eased lifts are in the sketch's own heights, and the tolerance comes on top of the leeway.
- If none is allowed, the marks that a reach of 0 misses are listed, in order, for the motion that's read with every mark. The one at 360 counts like any other.
- If no size fits, the radius and offenses are those of the widest allowed reach, without the mark at 360 if both motions are allowed at that reach.
