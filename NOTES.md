# Notes

## Open questions
None.

## Rules that must always hold
1. A suggested maneuver keeps my margin from every vessel, and my edge margin from every edge, at every instant of the look-ahead period. That goes for every part of a sidestep too.
2. If any trial is clear I get a suggestion, and no clear trial is a smaller change, whether it's lasting or a sidestep.
3. An edge that I pass outside my edge margin, allowing for the tolerance, is never what blocks a trial. With no edge margin, every answer is that of one that equals the margin.
4. A stale position is always flagged, and a `?` means that only stale vessels block that trial.
5. Each pair of vessels is listed once, with the most urgent first. A pair that lies still never comes before one that doesn't.
6. Distances match a plain version's within the tolerance, and never promise more room than there is.
7. The time of a first touch, or of losing the margin with its millimeter, may be up to 0.1 s early, and is never late.
8. A course change never alters when or how fast a planned turn is made, and speeding up never changes a planned swing's angle or rate.
9. No trial has my ship turn faster than the greater of `turn_rate` and her plan's rate at that moment. Where she's followed in steps, that's the step's mean rate.
10. Slowing down alone never takes my ship more than 1 m off her planned line.
11. Every sidestep in a chart has me back on my planned course within the look-ahead period.
12. The order in which turns are listed never changes an answer.

## Other rules
**Vessels and their plans**
- A hull is everything within half a beam of a keel as long as the vessel. She points along her course and turns about her middle, at a steady rate, even if she's stopped.
- A turn that starts during another adds to what's left of it, and sets the rate for both. A swing is a stretch of the combined plan in which she turns at one rate.
- Turns that start together are one turn, by their sum, at the greatest of their rates. A turn of 0° has no effect, even on a rate, and nor do turns that cancel but for rounding, as 0.1°, 0.2° and -0.3° do.
- A vessel lies still if her speed is 0, and she doesn't turn in the look-ahead period. Under 1e-11 degrees in all counts as no turn, since rounding can leave that much of one that ends just now.

**Steering a trial**
- Her course is the plan's, plus as much of the course change as she has made. The change is made at the fan's `turn_rate`. While the plan turns her to the same side, the change gets only what that leaves of `turn_rate`, and waits if that's nothing. While the plan turns her to the other side, the change gets all of it.
- If she speeds up, she makes the plan's swings in order. Each starts after the same distance run as in the plan, or when the one before it ends, if that's later. One that has begun goes on as planned.
- If she slows down, the plan's course is the one that it has when she has gone that far. So a planned turn's rate falls with her speed, even in a turn that has begun, and if she stops, the rest is never made. A course change goes on top of the rate as slowed, and is still made if she has stopped.
- While she's losing speed in a planned turn, she follows it in steps, each at the plan's mean rate for that step. The turn is first cut where its rate falls to `turn_rate`. Each part then has the fewest equal steps in which her course lags by at most 0.2 m / (2/3 D + half her length + half her beam) radians, where D is all that she runs in the look-ahead period while losing speed in planned turns. A step that has a sidestep's turn-back time in it is cut in two there, and the offset is measured from a path with the same steps.
- A sidestep is steered like a lasting trial until its turn-back time. Then she makes the same course change to the other side, by the same rules, so it may have to wait for a planned turn. Its offset is taken once she's back on course, at right angles to that course, from where the speed change alone would have her.
- A sidestep fits if its course change isn't 0, is fully made by the turn-back time, and is fully taken off by the end of the look-ahead period, each to the nearest microsecond. A change that has under half a microsecond to go when a planned turn makes it wait counts as made. The drawing's key lists `- not tried` only if the fan has a turn-back time.
- A chart lists its lasting trials by speed change and then course change, and then its sidesteps by turn-back time and those two, all in ascending order.

**Judging a pass**
- A trial is blocked by its nearest thing if that's inside its own margin. Otherwise it's blocked by the nearest thing of the kind that has the wider margin, if that's inside it. If that would be a stale vessel, the same rule is tried without the stale vessels, and she's named only if it finds nothing.
- Either margin has to be kept by a millimeter. So in a turn or a change of speed, a pass up to about 5 cm outside it may count as losing it.
- For hulls that don't touch, the time of closest approach is one at which the gap is within the tolerance of its least. For steady vessels, it's the earliest at which it's least.
- Hulls that miss by under 0.01 mm may count as touching, since rounding could hide an overlap there.
- If a trial comes as near to two things, within the tolerance, or hits them within 0.1 s of each other, it may name either.
- A change's size is rounded to the nearest millionth of a degree, and one that's exactly halfway may go to either. Only no change has the size 0. Turning back adds nothing to it.

**Limits on the input**
- A report from after `now` is refused, as are a repeated id, an edge with no points, a look-ahead or a turn-back time of 0 or less or of over a week, and a number outside its range in inputs.stet.
- Asking for the encounters of more than 262,144 vessels panics. Their list would take two terabytes.
