# Reviews

## 2027-01-08, after the edge margin (a17f9b3)
**No bug found.**

### What I tried
All of it went through the built package, from a caller that isn't committed.
- **6,000 harbors against a model of my own,** which follows the exact path: 127,000 encounters and 130,000 trials. They had parallel hulls, ties, overlapping turns, stale reports, sidesteps, both margins, UTM coordinates and stray reports at (0, 0). Every distance, time and verdict agreed, within README.md's tolerances and 2 cm for my model. One offset didn't (see 7).
- **3,000 of those with one argument changed:** margins set to within a millimeter of a trial's passes, vessels and edges judged apart and together, an edge margin equal to the margin, and the vessels in reverse order.
- **600 parallel passes** with a known earliest time, the ticket's cases 1, 6 and 7, NaN and infinity as inputs, README.md's example and the demo.
- **20,000 scenes from the ends of the ranges.** None panicked, or took as long as 3 s.
- **Size:** 2,500 vessels in a lattice, 2,000 on one spot, 400,000 buoys, banks of 100,000 points, 10,800 turns and 595,000 trials. The slowest took 4 s.

### For the owner to decide
These look deliberate, but could mislead a trainee. Unless one says otherwise, vessels are 200 m by 32 m, and my ship is at (0, 0), on course 0 at 12 knots. The look-ahead is 10 minutes and the margin 50 m. The fan is the default, at 25° and 1.5 knots a minute.

1. **Anything that's inside a margin now blocks the whole chart.** With a ship head-on at (0, 3000), 624 of 671 trials are clear. Add a tug, 30 m by 10 m, keeping station at (60, 0), and none is. Nor is any with only a buoy that she has passed, at (0, -140), and an edge margin of 30 m. Should an escort, or something she's drawing away from, count?
2. **A berthed ship that reports 0.1 knots outranks a collision.** With one at (3000, 0), beside a stopped one at (3040, 0), that pair is listed first. My collision in 62 s, with a ship head-on at (0, 1000), comes second. Should lying still allow a little speed?
3. **A `?` can hide a collision with a fresh vessel.** With a stale ship stopped at (0, 1000), and a fresh one head-on at (0, 3000), no change is drawn as `?`, and the trial names only the stale one. It looks as if confirming her position might clear it. Should a fresh vessel or an edge take the mark?
4. **Turns that start at the same moment depend on their order,** though inputs.stet says "In any order". Plan two of +20° at 60 s, with rates of 5° and then 30° a minute, and she hits a ship that's stopped at (1200, 2050). Swap them in the list, and she passes at 686 m, with no change suggested. Should such a plan be refused?
5. **Round ends report touches that wouldn't happen.** Two stopped ships of 240 m by 42 m, at (0, 0) and (0, 280), have 40 m between them, and are listed at 0 m.
6. **Nothing after the look-ahead counts.** With a quay across her course at north 3871, no change is suggested. It ends 51 m from the quay, at 12 knots, 8 s before she hits it.
7. **Slowing in a bend can cost a little of a margin.** Plan +90° now, at 15° a minute, with a buoy at (1600, 1400), a bank from (2800, 0) to (2800, 3000), an edge margin of 70.6 m, and a fan of just -6 knots. That's suggested, at 70.62 m from the buoy, and on the exact path it's 70.46 m. README.md allows 25 cm, which matters more now that an edge margin can be near 0. An `offset` can be out by more than that: one, for a sidestep of 180° while stopping in a bend, was 0.66 m from my model's, in 2,802 m.
8. **A slow approach loses the margin more than rule 6's 0.1 s early,** since the time is for the margin plus its millimeter. For a ship at (-82.3, 0), on course 0.01° at 12 knots, it's 261.31 s, and the gap is 50 m at 262.24 s. That's on the safe side.
