# Notes

## Rules that must always hold
1. **No jams.** An accepted cam is within the slope limit at every sample, rising or falling, on whatever wood the roller rests. So a snail cam, with its sudden drop, is refused.
2. **The bird moves as I drew it.** On an accepted cam, no bend is too sharp for the roller, and at every sample the roller rests at my wanted lift: never lower, and never higher by more than my tolerance, a float's rounding apart.
3. **I can saw along the line.** An accepted outline ends where it began, and never crosses itself.
4. **It turns in my box.** No point of an accepted outline passes the box's wall by more than a billionth of a millimeter. A cam that just reaches the wall fits, whatever height its lifts start from, if they're within 1e6 mm of zero.
5. **No wasted wood.** The radius is the smallest whole number of millimeters that passes, and I'm told that none fits only when none does. For a sketch, that counts every allowed easing.
6. **A refusal doesn't spoil my drawing.** Either call leaves my arrays untouched, and if no size fits, I'm told every offending angle.
7. **Easing keeps to my sketch.** The eased motion of an accepted cam is never farther from my sketch than my leeway, and a billionth of a millimeter for rounding, at any whole degree or mark. My sketch is all that I drew, with its last line running to any mark at 360.
8. **A sketch's cam is like any other.** Its outline is just what `cut` gives for the eased lifts that I get back, so rules 1 to 5 hold for those lifts.
9. **Closing a sketch changes nothing.** One that ends at 360 just as it began at 0 gets the very same answer with its last mark as without.
10. **Asking less never costs me.** More leeway, or a smaller starting radius, never loses my cam or makes it larger, however my sketch ends.

## Other rules
- The cam has to turn all the way round in the box, but the roller may stand above it.
- A slope that equals the limit passes, and so does a roller that rests too high by exactly the tolerance.
- `cut` takes three or more lifts, all finite. `min_radius` and `box_width` are whole millimeters, from 1 up, and the roller's radius is at most 1e6 mm.
- A sketch has one or more marks, with no upper limit, and each lift is within 1e6 mm of zero.
- If several arguments are bad, only the first is named. For `cut`, the order is the lifts, then the toy's fields in order, then the outline's size. For `cut_sketch`, it's no marks, then each mark's angle, lift and leeway in turn, then the toy's fields, then room for 361 points, then for 360 lifts.
- Of two marks that are out of order, the later is named.
- A mark at 360 may be a sketch's only mark.
- If there are marks at both 0 and 360, `no_reach` lists what a reach of 0 misses when the motion is read with every mark. The one at 360 counts like any other.
- A mark at 360 has to have its lift and leeway in range, even if the motion is then read without it.
- The billionth for rounding doesn't widen the range of leeways that's accepted.
- A reach may be allowed though a lesser one isn't, even 0.
- The eased lifts are in the sketch's own heights.
