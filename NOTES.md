# Notes

## Open questions
SPEC.md leaves these open. Each has the answer that the package gives today.
- **Should a ship that slows down hold the line of a bend?** She does only if she has finished slowing when it starts. Otherwise she cuts inside it: from 12 knots to 6, at 1.5 knots a minute, by about 380 m in a 90° bend of radius 1,400 m. The chart measures that path. The alternative is a rate of turn that falls with her speed.
- **What shape is a hull?** Everything within half a beam of a keel as long as the vessel. That covers a square bow's corners, but reaches half a beam past the bow and the stern. So two ships of 42 m beam that lie 40 m apart, end to end, are reported as touching. The alternative is a rectangle, or a shorter keel that leaves the corners out.
- **What makes an encounter urgent?** Pairs that lose the margin come first, by how soon they lose it, and then by distance. The other pairs follow, nearest first. So ships that are berthed within the margin of each other come before a collision that's seconds away, unless its margin is lost already.
- **Which change is the smallest?** The least of degrees plus 5 for each knot, among the trials of the fan. The caller can change the 5. A tie goes to the change furthest to starboard, and then to the slower one.
- **Does a maneuver cancel the ship's planned turns?** No, so "no change" means the passage as planned, and a ship that slows down still turns at a bend.
- **When is a position stale, and what then?** When it's more than 30 seconds old, which the caller can change. The vessel is carried forward along its plan and flagged. It gets no wider margin.

## Rules that must always hold
1. A suggested maneuver keeps my margin from every vessel and channel edge, at every instant of the look-ahead period.
2. If any trial is clear I get a suggestion, and no clear trial is a smaller change.
3. Each pair of vessels is listed once, with the most urgent first.
4. A stale position is always flagged.
5. Distances match a plain version's within the tolerance, and never promise more room than there is.
6. The time of a first touch, or of losing the margin, may be up to 0.1 s early, and is never late.
7. A course change never alters when or how fast a planned turn is made.
8. No trial has my ship turn faster than the greater of `turn_rate` and her plan's rate at that moment.

## Other rules
- A vessel points along her course and turns about her middle, at a steady rate, even if she's stopped.
- A planned turn that starts during another adds to what's left of it, and sets the rate for both.
- A trial's course is the plan's, plus as much of the course change as she has made. The change starts now, at the fan's `turn_rate`. While the plan turns her to the same side, the change gets only what that leaves of `turn_rate`, and waits if that's nothing. While the plan turns her to the other side, the change gets all of it.
- If a trial changes her speed, a planned turn starts after the same distance run, or never if she stops short. If she's slower as it starts, its rate is lower in proportion. A turn that has begun keeps its rate, and a ship whose speed is 0 keeps her turns' times.
- A margin has to be kept by a millimeter. So in a turn or a change of speed, a pass up to about 5 cm outside the margin may count as losing it.
- A ship that's already inside the margin has no clear trial, even if she's drawing away.
- An edge has no inside or outside. It's kept clear of from either side.
- For hulls that don't touch, the time of closest approach is one at which the gap is within the tolerance of its least. For steady vessels, it's the earliest at which it's least.
- Hulls that miss by under 0.01 mm may count as touching, since rounding could hide an overlap there.
- If a trial comes as near to two things, within the tolerance, or hits them within 0.1 s of each other, it may name either.
- A report from after `now` is refused, as are a repeated id, an edge with no points, a look-ahead of 0 or of over a week, and a number outside its range in inputs.stet.
- Asking for the encounters of more than 262,144 vessels panics. Their list would take two terabytes.
