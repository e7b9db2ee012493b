# Notes

## Open questions
SPEC.md leaves these open. Each has the answer that the package gives today.
- **What makes an encounter urgent?** Pairs that lose the margin come first, by how soon they lose it, and then by distance. The other pairs follow, nearest first.
- **Which change is the smallest?** The least of degrees plus 5 for each knot, among the trials of the fan. The caller can change the 5. A tie goes to the change furthest to starboard, and then to the slower one.
- **Does a maneuver cancel the ship's planned turns?** No, so "no change" means the passage as planned, and a ship that slows down still follows a bend.
- **When is a position stale, and what then?** When it's more than 30 seconds old, which the caller can change. The vessel is carried forward along its plan and flagged. It gets no wider margin.

## Rules that must always hold
1. A suggested maneuver keeps my margin from every vessel and channel edge, at every instant of the look-ahead period.
2. If any trial is clear I get a suggestion, and no clear trial is a smaller change.
3. Each pair of vessels is listed once, with the most urgent first.
4. A stale position is always flagged.
5. Distances match a plain version's within the tolerance, and never promise more room than there is.
