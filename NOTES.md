# Notes

## Open questions
SPEC.md is a brief, so these were decided without the owner.

- **How are the angles given?** They're taken to be evenly spaced around one turn, so only the lifts are passed.
- **Where is the roller?** It slides straight up and down above the axle. A roller that's off to one side, or on a swinging arm, needs a different outline.
- **Does the slope limit apply to a fall?** It does, since the brief says "at every sample", and a child may turn the crank backward. So a snail cam, with its sudden drop, is refused.
- **What is the box?** It's one inside width, with the axle in the middle, and the cam has to turn all the way round in it. The roller may stand above it.
- **What does the cam grow from?** The caller gives the smallest radius that leaves wood around the axle, or 1 for the smallest that works.
- **Do the limits hold between samples?** They don't, since the brief says "at every sample". A coarse motion can be accepted and still jam in between. Checking the whole turn would make coarse cams grow, and refuse some at any size.
- **Are the lifts exact?** They're taken to be, so rounded ones give a much larger cam. If the drawing program rounds them, the library would have to smooth them within the tolerance.
- **Must there be `min_radius` of wood all around the axle?** It's only where the search starts. With very few samples, a straight line can pass near enough to cut the axle's hole. Such a cam could grow instead.
- **Should a cam have play in its box?** It gets none, so give the width less the play that's wanted.

## Rules that must always hold
1. **No jams.** An accepted cam is within the slope limit at every sample, rising or falling, on whatever wood the roller rests.
2. **The bird moves as I drew it.** On an accepted cam, no bend is too sharp for the roller, and at every sample the roller rests at my wanted lift: never lower, and never higher by more than my tolerance, a float's rounding apart.
3. **I can saw along the line.** An accepted outline ends where it began, and never crosses itself.
4. **It turns in my box.** No point of an accepted outline is farther from the axle than the box's wall.
5. **No wasted wood.** The radius is the smallest whole number of millimeters that passes, and I'm told that none fits only when none does.
6. **A refusal doesn't spoil my drawing.** The outline array stays untouched, and if no size fits, I'm told every offending angle.

## Other rules
- If no size fits, the offenses are those of the largest cam whose highest lift is inside the box. If even `min_radius` is too large for that, they're those of `min_radius`.
- A slope equal to the limit passes. So do a roller that rests too high by exactly the tolerance, and an outline that just reaches the wall.
- It takes at least three lifts, all finite. `min_radius` and `box_width` are whole millimeters, from 1 up.
- The tolerance is at least 1e-9 mm and the roller's radius at most 1e6 mm. Beyond those, rounding would decide the answer.
- If several arguments are bad, only the first that's found is named: the lifts, then the toy's fields in order, then the outline's size.
