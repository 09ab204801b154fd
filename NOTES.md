# Notes

## Rules that must always hold
1. **No jams.** An accepted cam is within the slope limit at every sample, rising or falling, on whatever wood the roller rests.
2. **The bird moves as I drew it.** On an accepted cam, no bend is too sharp for the roller, and at every sample the roller rests at my wanted lift: never lower, and never higher by more than my tolerance, a float's rounding apart.
3. **I can saw along the line.** An accepted outline ends where it began, and never crosses itself.
4. **It turns in my box.** No point of an accepted outline is farther from the axle than the box's wall.
5. **No wasted wood.** The radius is the smallest whole number of millimeters that passes, and I'm told that none fits only when none does.
6. **A refusal doesn't spoil my drawing.** The outline array stays untouched, and if no size fits, I'm told every offending angle.

## Other rules
- The angles are evenly spaced around one turn, and the roller slides straight up and down above the axle.
- The slope limit applies to a fall as it does to a rise, so a snail cam, with its sudden drop, is refused.
- The limits hold at the samples, and nothing is promised between them.
- The lifts are taken as exact, and are never smoothed.
- `min_radius` is only where the search starts, and is no promise of wood around the axle.
- The box is one inside width, with the axle in the middle, and the caller allows for play. The cam has to turn all the way round in it, but the roller may stand above it.
- A few thousand samples are plenty. More are accepted, and the time that they take is fine.
- If no size fits, the offenses are those of the largest cam whose highest lift is inside the box. If even `min_radius` is too large for that, they're those of `min_radius`.
- A slope equal to the limit passes. So do a roller that rests too high by exactly the tolerance, and an outline that just reaches the wall.
- It takes at least three lifts, all finite. `min_radius` and `box_width` are whole millimeters, from 1 up.
- The tolerance is at least 1e-9 mm and the roller's radius at most 1e6 mm. Beyond those, rounding would decide the answer.
- If several arguments are bad, only the first that's found is named: the lifts, then the toy's fields in order, then the outline's size.
