# Reviews

## 2027-01-08, after the edge margin (a17f9b3)
**No bug found.**

### What I tried
All of it went through the built package, from a caller that isn't committed.
- **6,000 harbors against a model of my own,** which follows the exact path: 127,000 encounters and 130,000 trials. They had parallel hulls, ties, overlapping turns, stale reports, sidesteps, both margins, UTM coordinates and stray reports at (0, 0). Every distance, time and verdict agreed, within README.md's tolerances and 2 cm for my model. One offset didn't (see 7).
- **3,000 of those with one argument changed:** margins set to within a millimeter of a trial's passes, vessels and edges judged apart and together, an edge margin equal to the margin, and the vessels in reverse order.
- **600 parallel passes** with a known earliest time, the ticket's cases 1, 6 and 7, NaN and infinity as inputs, README.md's example and the demo.
- **20,000 scenes from the ends of the ranges.** None panicked, or took as long as 3 s.
- **Size:** 2,500 vessels in a lattice, 2,000 on one spot, 400,000 buoys, banks of 100,000 points, 10,800 turns and 595,000 trials. The slowest took 4 s.

### For the owner to decide
These look deliberate, but could mislead a trainee. Unless one says otherwise, vessels are 200 m by 32 m, and my ship is at (0, 0), on course 0 at 12 knots. The look-ahead is 10 minutes and the margin 50 m. The fan is the default, at 25° and 1.5 knots a minute.

1. **Anything that's inside a margin now blocks the whole chart.** With a ship head-on at (0, 3000), 624 of 671 trials are clear. Add a tug, 30 m by 10 m, keeping station at (60, 0), and none is. Nor is any with only a buoy that she has passed, at (0, -140), and an edge margin of 30 m. Should an escort, or something she's drawing away from, count?
2. **A berthed ship that reports 0.1 knots outranks a collision.** With one at (3000, 0), beside a stopped one at (3040, 0), that pair is listed first. My collision in 62 s, with a ship head-on at (0, 1000), comes second. Should lying still allow a little speed?
3. **A `?` can hide a collision with a fresh vessel.** With a stale ship stopped at (0, 1000), and a fresh one head-on at (0, 3000), no change is drawn as `?`, and the trial names only the stale one. It looks as if confirming her position might clear it. Should a fresh vessel or an edge take the mark?
4. **Turns that start at the same moment depend on their order,** though inputs.stet says "In any order". Plan two of +20° at 60 s, with rates of 5° and then 30° a minute, and she hits a ship that's stopped at (1200, 2050). Swap them in the list, and she passes at 686 m, with no change suggested. Should such a plan be refused?
5. **Round ends report touches that wouldn't happen.** Two stopped ships of 240 m by 42 m, at (0, 0) and (0, 280), have 40 m between them, and are listed at 0 m.
6. **Nothing after the look-ahead counts.** With a quay across her course at north 3871, no change is suggested. It ends 51 m from the quay, at 12 knots, 8 s before she hits it.
7. **Slowing in a bend can cost a little of a margin.** Plan +90° now, at 15° a minute, with a buoy at (1600, 1400), a bank from (2800, 0) to (2800, 3000), an edge margin of 70.6 m, and a fan of just -6 knots. That's suggested, at 70.62 m from the buoy, and on the exact path it's 70.46 m. README.md allows 25 cm, which matters more now that an edge margin can be near 0. An `offset` can be out by more than that: one, for a sidestep of 180° while stopping in a bend, was 0.66 m from my model's, in 2,802 m.
8. **A slow approach loses the margin more than rule 6's 0.1 s early,** since the time is for the margin plus its millimeter. For a ship at (-82.3, 0), on course 0.01° at 12 knots, it's 261.31 s, and the gap is 50 m at 262.24 s. That's on the safe side.

## 2027-01-08, a second look at the same code (76f659c)
**Two small bugs.** Neither gives a wrong distance or an unsafe suggestion.

Unless a case says otherwise, vessels are 200 m by 32 m and are reported now. My ship has the id 1, and is at (0, 0), on course 0 at 12 knots. The look-ahead is 10 minutes and the margin 50 m. The fan is the default, at 25° and 1.5 knots a minute.

### Bugs
1. **A report dated 1970 can make a chart take minutes, depending on its place in the list.**
   - **Input:** vessel 2 is at (100, 3000), on course 180 at 12 knots, and was reported at `Moment.from_seconds(0)`, as a missing time might be. Now is `Moment.from_seconds(1_800_000_000)`. Two banks run along east -400 and east 400, from north -2000 to 18000, with a point every meter. The turn-back times are 30, 60, 90, 120, 150 and 180 s. Vessel 2 is listed before my ship.
   - **Right answer:** the chart in under a second. With my ship listed first, the same drawing takes 0.16 s, and the order shouldn't matter.
   - **What it did:** took 110 s on four cores. With a point every 10 m it took 9 s, against 0.02 s. It took 9 s with my ship first too, if she had a planned turn, or if there were two such reports. One such report among three vessels was fast, as was one that was a day old.
2. **Rounding can decide a tie, against the rule that it goes to starboard.**
   - **Input:** vessel 2 is at (1000, 1700), on course 270 at 10 knots, and the margin is 300 m. The fan has the course change 6, the speed changes -1 and -6, and a `degrees_per_knot` of 1.2.
   - **Right answer:** +6° with -1 knot. That and -6 knots alone are the smallest clear changes, at 6 + 1.2 = 6 × 1.2 = 7.2, and NOTES.md and README.md give a tie to starboard.
   - **What it did:** suggested -6 knots, whose `change_size` it gave as 7.199999999999999. A weight of 2.4 does the same with +12°. I never saw it with the default weight, or with the default fan.

### What I tried
All of it went through the built package, from a caller that isn't committed. Apart from the two bugs, everything agreed within README.md's tolerances.
- **4,000 harbors, each described in five other ways:** mirrored, rotated onto UTM coordinates, with its edges split, reversed and given twice, with old reports carried forward by my own arithmetic, and among reports dated 1970. That compared 965,000 encounters and 455,000 trials. They had fast launches, hulls wider than they're long, full circles, closed basins and the largest and smallest ids.
- **27,500 trials flown as the ship's plan,** whose encounters had to give the trial's distance and first touch.
- **Those harbors' drawings,** read back mark by mark, and their suggestions and 28,800 more, worked out in exact fractions.
- **3,000 steady passes** along quays and rows of buoys, with a known earliest time.
- **Eight calls at once on one scene, and calls from a canceled task,** for 800 harbors. And 1,000 harbors in a development build, and without AVX-512. All were identical.
- **Two costs together:** banks of up to 100,000 points with sidesteps, and with a week's look-ahead, 90 bends, a wide edge margin or a stray report. Apart from bug 1, the slowest took 20 s, for the week.

### For the owner to decide
These follow NOTES.md, but could mislead a trainee.

1. **Speeding up can spoil a bend, by making two turns overlap that didn't in the plan.** Plan +90° at 60 s, at 30° a minute, and then +2° as that ends, at 240 s, at 1° a minute. A bank runs from (0, 1700) to (9000, 1700). At +3 knots the second turn starts early and sets the rate for the rest of the first, and she hits the bank. Without the +2°, she passes it at 449 m. NOTES.md also says that a turn "keeps its rate" when she speeds up. Should the second turn wait?
2. **A ship that's ashore is clear,** since an edge has no inside. Put her at (300, 0), inside a closed quay with corners at (200, -2000) and (2000, 9000). No change is suggested, and every turn to port, toward the water, is blocked. Should a closed edge have an inside?
3. **A tenth of a knot changes how she leaves a berth.** Plan +90° at 300 s, at 30° a minute, with a quay from (400, -500) to (400, 300). From a speed of 0, +5 knots is clear by 384 m. From 0.1 knots, the turn comes after 15 m of run, and she hits the quay at 243 s. Should a ship that's nearly stopped keep her turns' times?
4. **A stale vessel blocks nothing where she was last seen.** One that was reported 120 s ago at (0, 1500), dead ahead, on course 90 at 12 knots, is listed as passing at 1,411 m. She's flagged, but if she has stopped there, I hit her. Should her margin grow with the report's age?
