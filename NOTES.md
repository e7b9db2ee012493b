# Notes

## Open questions
None.

## Rules that must always hold
1. A suggested maneuver keeps my margin from every vessel, and my edge margin from every edge, at every instant of the look-ahead period. A sidestep does so while I turn out, while I turn back, and afterward.
2. If any trial is clear I get a suggestion, and no clear trial is a smaller change, whether it's lasting or a sidestep.
3. Each pair of vessels is listed once, with the most urgent first. A pair that lies still never comes before one that doesn't.
4. A stale position is always flagged.
5. Distances match a plain version's within the tolerance, and never promise more room than there is.
6. The time of a first touch, or of losing the margin, may be up to 0.1 s early, and is never late.
7. A course change never alters when or how fast a planned turn is made.
8. No trial has my ship turn faster than the greater of `turn_rate` and her plan's rate at that moment. Where she's followed in steps, that's the step's mean rate.
9. Slowing down alone never takes my ship more than 1 m off her planned line.
10. Every sidestep in a chart has me back on my planned course within the look-ahead period.
11. With no edge margin, or one equal to the margin, every answer is that of one margin for both.
12. An edge that I pass outside my edge margin, allowing for the tolerance, is never what blocks a trial.
13. The order in which turns are listed never changes an answer.
14. A `?` means that only stale vessels block that trial.
15. Speeding up never changes the angle or the rate of a planned swing.

## Other rules
- A hull is everything within half a beam of a keel as long as the vessel. So its round ends reach half a beam past the bow and the stern, and two ships of 42 m beam that lie 40 m apart, end to end, touch.
- A position is stale when it's more than 30 seconds old, which the caller can change. The vessel is carried forward along her plan and flagged. She gets no wider margin.
- Pairs that lose the margin come first, by how soon they lose it, and then by distance. The others follow, nearest first. But pairs in which both vessels lie still come after all of those, nearest first, even if they're inside the margin.
- A vessel lies still if her speed is exactly 0, and she doesn't turn at any time in the look-ahead period. Under 1e-11 degrees in all counts as no turn, since rounding can leave that much of one that ends just now.
- The smallest change is the least of degrees plus 5 for each knot, among the trials of the fan. The caller can change the 5. Turning back adds nothing. Sizes are compared to the nearest millionth of a degree, and one that's exactly halfway between two may go to either. A tie goes to the change furthest to starboard, then to the slower one, and then to the earliest turn-back time, with the lasting trial last.
- A maneuver keeps the ship's planned turns, so "no change" means the passage as planned.
- A vessel points along her course and turns about her middle, at a steady rate, even if she's stopped.
- Turns that start together cancel if their sum is 0 but for rounding, as with 0.1°, 0.2° and -0.3°. They then don't set the rate of a turn that's under way.
- A trial's course is the plan's, plus as much of the course change as she has made. The change starts now, at the fan's `turn_rate`. While the plan turns her to the same side, the change gets only what that leaves of `turn_rate`, and waits if that's nothing. While the plan turns her to the other side, the change gets all of it.
- If a trial slows her, the plan's course is the one that it has when she has gone that far. So a planned turn's rate falls with her speed, even in a turn that has begun, and if she stops, the rest is never made. A course change goes on top of the rate as slowed, and is still made if she has stopped.
- While she's losing speed in a planned turn, the package follows that turn in steps, and its distances and margins are for this path. In each step the plan turns her at its mean rate for that step. So her course is exact at the step's ends. The turn is first cut where its rate falls to `turn_rate`. Each part then has the fewest equal steps in which her course lags by at most 0.2 m / (2/3 D + half her length + half her beam) radians, where D is all that she runs in the look-ahead period while losing speed in planned turns. That keeps her whole hull within 25 cm of the exact path.
- A swing is a stretch of the plan in which she turns at one rate, once overlapping turns are combined as planned. If a trial speeds her up, she makes the plan's swings in order. Each starts after the same distance run as in the plan, or when the one before it ends, if that's later. One that has begun goes on as planned, and a ship whose speed is 0 keeps her turns' times.
- A sidestep is steered like a lasting trial until its turn-back time. Then she makes the same course change to the other side, by the same rules, so it may have to wait for a planned turn. The speed change stays.
- A sidestep is left out unless its course change isn't 0, is fully made by the turn-back time, and is fully taken off by the end of the look-ahead period, each to the nearest microsecond. A change that has under half a microsecond to go when a planned turn makes it wait counts as made.
- For a sidestep, the step that has the turn-back time in it is cut in two there, and each half has its own mean rate. That keeps a sidestep within 25 cm of the exact path too. Its offset is measured from a path with the same steps.
- The drawing's key has `- not tried` only if the fan has a turn-back time.
- A trial is blocked by its nearest thing if that's inside its own margin. Otherwise it's blocked by the nearest thing of the kind that has the wider margin, if that's inside it. If that would be a stale vessel, the same rule is tried without the stale vessels, and she's named only if it finds nothing. The drawing's mark is for what blocks it.
- A margin or an edge margin has to be kept by a millimeter. So in a turn or a change of speed, a pass up to about 5 cm outside the margin may count as losing it.
- A ship that's already inside either margin has no clear trial, even if she's drawing away.
- An edge has no inside or outside. It's kept clear of from either side.
- For hulls that don't touch, the time of closest approach is one at which the gap is within the tolerance of its least. For steady vessels, it's the earliest at which it's least.
- Hulls that miss by under 0.01 mm may count as touching, since rounding could hide an overlap there.
- If a trial comes as near to two things, within the tolerance, or hits them within 0.1 s of each other, it may name either.
- A report from after `now` is refused, as are a repeated id, an edge with no points, a look-ahead or a turn-back time of 0 or less or of over a week, and a number outside its range in inputs.stet.
- Asking for the encounters of more than 262,144 vessels panics. Their list would take two terabytes.
