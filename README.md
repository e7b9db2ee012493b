# harbor
A Stet package for pilot training. From vessels' positions, sizes, speeds and planned turns, it finds when each pair will be closest, and tests hundreds of course and speed changes for one ship against the traffic and the channel's edges.

## Using it
Add it with `stet add PATH/TO/THIS/FOLDER pilots/harbor`. Positions are in meters on a flat grid, speeds in knots, and courses in degrees from north. A positive turn is to starboard. Your first `stet prove` or `stet release` repeats the proofs of the package's guards, which takes a minute or two.

```stet
import pilots/harbor { Edge, Fan, Point, Scene, Settings, Trial, Turn, Vessel }

fn main() {
  now = Moment.from_seconds(1_800_000_000)
  tanker = Vessel {
    id: 1,
    position: Point { east: 0.0, north: 0.0 },
    reported_at: now,
    course: 0.0,
    speed: 12.0,
    length: 240.0,
    beam: 42.0,
    turns: [Turn { starts_at: now + 6m, degrees: 20.0, rate: 15.0 }],
  }

  oncoming = Vessel { ..tanker, id: 2, position: Point { east: 0.0, north: 3000.0 }, course: 180.0 }
  bank = Edge { points: [Point { east: -300.0, north: 0.0 }, Point { east: -300.0, north: 5e3 }] }

  // She keeps 100 m from vessels and 30 m from edges. With no edge margin, it's 100 m from both.
  settings = Settings { now, look_ahead: 10m, margin: 100.0, edge_margin: 30.0 }
  scene = Scene.new([tanker, oncoming], [bank], settings)
  for pair in scene.encounters() {
    stale = if pair.first.is_stale or pair.second.is_stale { " (stale)" } else { "" }
    closest = "{pair.distance.round()} m in {pair.closest_in.seconds()} s"
    Console.print("{pair.first.id} and {pair.second.id}: {closest}{stale}")
  }

  // She can turn by 25 degrees a minute, and change speed by 1.5 knots a minute. The turn-back
  // times ask for sidesteps too, and can be left out.
  fan = Fan { turn_rate: 25.0, acceleration: 1.5, turn_back_times: [60s, 120s, 180s] }
  chart = scene.chart(tanker.id, fan)
  Console.print("{chart}")
  Console.print(match chart.suggestion() {
    :clear(trial) => advice(trial)
    :clear_but_stale(_, ids) => "There's a way through, but first confirm where {ids} are."
    :none_clear(_) => "No maneuver in the fan keeps the margin."
  })
}

fn advice(trial: Trial) -> Text {
  change = "Change by {trial.course_change} degrees and {trial.speed_change} knots"
  step = trial.sidestep else return "{change}, and hold that."
  "{change}, and turn back in {step.turn_back_in}. "
    + "She's on course in {step.back_on_course_in}, with an offset of {step.offset.round()} m."
}
```

| Call | What it gives | Its types are in |
|-|-|-|
| `Scene.new(vessels, edges, settings)` | The harbor at one moment, or a `Problem` that names the bad value | inputs.stet |
| `scene.encounters()` | Every pair once: those that lose the margin, soonest first, and then the rest, nearest first. Pairs that lie still, such as berthed ships, come last, even if they're inside the margin | encounters.stet |
| `scene.stale_ids()` | The vessels whose reports are older than `stale_after`, which is 30 s unless you set it | |
| `scene.chart(id, fan)` | For each trial, whether it's clear, what it comes nearest to, and what blocks it. The default fan has 61 courses at up to 11 speeds | maneuvers.stet |
| `chart.sidesteps()` | The trials in which she turns back, if you asked for any | sidesteps.stet |
| `chart.suggestion()` | The smallest clear change in the fan, whether it's lasting or a sidestep | suggestion.stet |

Distances are open water, from hull to hull. A hull has round ends, which reach half a beam past the bow and the stern. For that shape, distances hold for every instant of the look-ahead period, and err on the safe side, by at most 5 cm.

A vessel's turns can be listed in any order. Turns that start at the same moment add up, and the greatest of their rates holds, as if they were one turn. A turn of 0° has no effect, and nor do turns that start together and cancel. A turn that starts during another adds to what's left of it, and sets the rate for both.

A maneuver starts now and is added to the ship's planned turns, while the others keep to their plans. A course change never alters a planned turn: while that's to the same side, the change gets only what it leaves of the fan's `turn_rate`. A ship that speeds up reaches her turns sooner, but makes each through its planned angle at its planned rate, so one may have to wait for another. A ship that slows down holds the line of a bend. **While she's losing speed in one, the package follows it in steps, which take her bow and stern up to 25 cm from the exact path,** then or later. Distances and margins are for the stepped path, so on the exact one she may pass that much nearer.

There's no wind, current or sideways slip, so this is for reviewing simulated passages, and not for navigating. NOTES.md has the rest of the model.

### The edge margin
Set `edge_margin` in the settings, as the example does, to pass banks, quays and buoys nearer than vessels, or further off. Like `margin`, it's from 0 to 100,000,000 m, and it equals `margin` if you leave it out. A trial is clear if it keeps `margin` from every vessel and `edge_margin` from every edge. The encounters only use `margin`.

**To say why a trial isn't clear, read its `blocked_by`, and not its `nearest`.** With the example's margins, a trial that passes a bank at 40 m and a ship at 60 m is nearest to the bank, but is blocked by the ship, and is drawn as `x`. Each has a `hazard`, a `distance` and a `closest_in`, and `blocked_by` is none for a clear trial.

### Stale vessels in a chart
**A `?` means that only stale vessels block that trial.** If a fresh vessel or an edge is too near as well, `blocked_by` is chosen as if the stale vessels weren't there, and the trial is drawn as `x` or `#`. Its `nearest` may still be a stale vessel.

### Sidesteps
A course change lasts, so in a channel it runs into the bank. In a sidestep, she takes it off again at a turn-back time, and regains the plan's course. Turning back shares `turn_rate` with planned turns as any course change does, so it may have to wait. The speed change stays, and she doesn't steer back to her old line.

To ask for sidesteps, list `turn_back_times` in the fan, counted from now, as the example does. `chart.trials` then has the lasting trials, followed by `chart.sidesteps()`: one for each turn-back time, speed change and course change that fits, in ascending order of those three. One fits if its course change isn't 0, is fully made by the turn-back time, and is fully taken off by the end of the look-ahead period. The drawing has a `-` for each that doesn't.

A sidestep is a `Trial`, and is judged over the whole look-ahead period. **Check a suggestion's `sidestep`, since the same change may not be clear if it lasts.** That's none for a lasting trial, and otherwise has:

| Field | What it is |
|-|-|
| `turn_back_in` | When she starts to turn back |
| `back_on_course_in` | When she's back on the plan's course |
| `offset` | How many meters her middle is then to starboard of where the speed change alone would have it, at right angles to her course. To port is negative |

Where she loses speed in a bend, all that a sidestep reports is for a stepped path, and **that too stays within 25 cm of the exact one.**

## The demo
demo/main.stet reviews a tanker's passage across a basin, and a meeting in a channel. Build it with `stet build demo/main.stet -o tmp/demo`, and `tmp/demo` prints:

```text
tanker and ferry                     0 m in 3:09, margin lost in 2:54
container ship and ferry             0 m in 4:49, margin lost in 4:37
container ship and dredger         234 m in 2:55
tanker and container ship          363 m in 4:00
ferry and yacht (stale)            428 m in 0:56

  0 kn ##############...xxxxxxxxxxxxxxxxxxxx@.......################
 -1 kn #############....xxxxxxxxxxxxxxxxxx...........??#############
 -2 kn ############.....xxxxxxxxxxxxxxxxx............????###########
 -3 kn ##########...xxxxxxxxxxxxxxxxxxxx.............???????########
 -4 kn ######xxxxxxxxxxxxxxxxxxxxxxxxxx...............???????...####
 -5 kn ##.xxxxxxxxxxxxxxxxxxxxxxxxxxxx................???????......#
 -6 kn ...xxxxxxxxxxxxxxxxxxxxxxxxxxxx................????????......
 -7 kn ...xxxxxxxxxxxxxxxxxxxxxxxxxxxx................????????......
 -8 kn ...xxxxxxxxxxxxxxxxxxxxxxxxxxxx................?????????.....
 -9 kn ....xxxxxxxxxxxxxxxxxxxxxxxxxxx................?????????.....
-10 kn ....xxxxxxxxxxxxxxxxxxxxxxxxxxx................?????????.....
       ^-60      ^-40      ^-20      ^0        ^+20      ^+40      ^+60 deg
@ suggested   . clear   x vessel   ? stale vessel   # edge
Stale positions: 4

Change course by 14 degrees and speed by 0 knots, but check on: yacht.

Later, she meets the container ship in a channel.

 0 kn ############################xxxx#############################
-2 kn ############################xxxx#############################
      ^-60      ^-40      ^-20      ^0        ^+20      ^+40      ^+60 deg
Turn back at 60 s
 0 kn ------------------###xxxxxxxxx-xxxxx....###------------------
-2 kn ------------------##xxxxxxxxxx-xxxxx.....##------------------
      ^-60      ^-40      ^-20      ^0        ^+20      ^+40      ^+60 deg
Turn back at 120 s
 0 kn -----#####################xxxx-xx@.#####################-----
-2 kn -----####################xxxxx-xx...####################-----
      ^-60      ^-40      ^-20      ^0        ^+20      ^+40      ^+60 deg
@ suggested   . clear   x vessel   ? stale vessel   # edge   - not tried

Change course by 6 degrees and speed by 0 knots, and turn back in 2:00.
She's back on course in 2:14, 77 m to starboard.
```

## Speed
bench/replay replays a passage through a busy port, with 300 vessels, 1,000 edge segments and a look-ahead of 15 minutes. Each second it makes a scene, reads its 44,850 encounters, and charts 671 trials. That takes **about 1.8 ms on four cores, or 3.7 ms on one,** and the program peaks at 9 MB, or 6 MB on one core. Build it with `stet build bench/replay/main.stet -o tmp/replay`.

**With six turn-back times,** from 30 to 180 s, each chart also has about 2,300 sidesteps. Run that as `tmp/replay 1800 300 1 6`. It was timed on a slower machine, a shared Intel Xeon, where each second takes **about 6.6 ms on four cores, or 16 ms on one,** against 3.7 ms and 9.2 ms there with no turn-back times. An edge margin, as in `tmp/replay 1800 300 1 6 15`, adds up to a fifth to the chart's time there, for one of 15 m or 150 m against a margin of 50 m. A trial that passes its nearest thing between the two margins may need another search, and so does one that comes too near a stale vessel.

All other times are for an AMD EPYC with AVX-512. With only AVX2 they're about half as long again. These are from bench/main.stet, an open harbor, on four cores and then on one:

| Vessels | All encounters | 671 trials, against them and 500 edge segments |
|-:|-:|-:|
| 50 | 0.07 ms, 0.06 ms | 0.2 ms, 0.5 ms |
| 300 | 0.6 ms, 1.7 ms | 0.2 ms, 0.7 ms |
| 1,000 | 7 ms, 22 ms | 0.1 ms, 0.3 ms |

The list of encounters grows with the square of the traffic. 5,000 vessels in the port take 0.8 s and 0.9 GB. A long look-ahead is slower too: with a week's, the port's chart takes 17 ms on four cores.

A vessel whose report is dated 1970 is carried forward by millions of kilometers. Other vessels like that don't slow a chart, however many there are and however they're listed, so long as the scene has an edge or a vessel that's nearer. If it has none, all that are about as far off as the nearest have to be measured: 300 on one course and speed make it about 70 times as slow. **A chart for such a ship herself is slow,** for the same reason: 3,333 trials take about a second for every 400 edge segments.

`encounters` and `chart` use the cores that are idle, unless you set `STET_CORES=1`. The answers are the same on any number.

The search is in geometry/, and has two stages. The first works on 16 lanes of 32-bit floats, and only rules out the hazards and times that can't hold a closest approach (sketch, swaths and sieve). The second measures what's left in eight lanes of 64-bit floats, so that large grid coordinates keep their precision (spans and solver). pairs.stet and trials.stet run them, recheck.stet confirms the suggestion without the first, and ranking/ sorts the encounters.

## What's proved
These hold for every call that returns an answer, and for lasting trials and sidesteps alike. **They're about the distances and times that the package reports. It's only tested that those are the true ones, that they belong to the vessel or edge that's named, and that nothing nearer was missed.**

**Encounters**
- Each pair of vessels is listed exactly once.
- Pairs that lose the margin come first, soonest first and then nearest first. The rest follow, nearest first. But pairs in which both vessels lie still come last, nearest first.
- A vessel counts as lying still only if her speed is 0. Which stopped vessels count is only tested.
- A pair keeps the margin only if its distance is above the margin, and always if it's at least 1.1 mm above.

**Stale positions**
- Wherever an encounter or a trial names a vessel, she's flagged if her report is older than `stale_after`, and not otherwise.
- The stale ids of a scene, a chart and its suggestion list every stale vessel and no other. A suggested trial comes as `:clear_but_stale` if any vessel is stale, and as `:clear` if none is.

**Which trials a chart has**
- It has one lasting trial for each of the fan's course changes at each of its speed changes. No change is always included, and taking off more speed than she has is tried as a stop.
- After those, it has each sidestep that the package finds to fit, once and in order, and nothing else. Each changes her course, and reports her back on course within the look-ahead period. That it finds the right ones to fit is only tested.

**Whether a trial is clear.** Here a vessel's margin is `margin`, and an edge's is `edge_margin`.
- A clear trial's nearest thing is outside its margin. If the margins differ, something further off could still be inside the wider one. That this blocks the trial is only tested, except for the suggestion (see below).
- A trial has a `blocked_by` if it isn't clear, and not otherwise. What blocks it is inside its margin, or less than 1.1 mm outside.
- What blocks a trial is its nearest thing, unless she keeps that thing's margin and something further off has a wider one, or else the nearest is a stale vessel that's too near, and what blocks her is no nearer and isn't stale. So with equal margins, a trial is always clear if its nearest thing is at least 1.1 mm outside them. That a stale vessel is named only if nothing else blocks the trial is only tested.
- A ship that's alone, with no edges, has nothing nearest, and all her trials are clear. Every other trial has a nearest thing.

**The suggestion**
- If any trial is marked clear, the clear one with the least `change_size` is suggested. That's its degrees plus `degrees_per_knot` for each knot, rounded to the nearest millionth. Only no change has the size 0, so any other is at least 0.000001. A tie goes to starboard, then to the slower, and then to the earliest turn-back time, with the lasting trial last.

**Crashes**
- No index is out of range, no integer overflows, and every loop ends. A call could still run out of memory, or stop at one of the panics below.

## What's checked on every call
**The suggested maneuver is searched twice.** The second search has no 32-bit stage. If it finds that either margin is lost, that trial is marked blocked and the next is tried. The chart's other clear trials don't get this check.

It's proved that a trial is suggested only if the second search reported the vessels outside the margin, and the edges outside the edge margin. But both searches use the same tracks, the same edge segments and the same 64-bit solver, and none of those is proved right. So **that a suggested maneuver really keeps its margins is only tested.**

Thirteen calls of `panic` remain, and aren't proved unreachable. Two are for a list of encounters that would take hundreds of gigabytes. Two end a loop that has stopped making progress, along a track or in the solver. The others would also take a bug, such as a time that's far outside the look-ahead period.

## What's only tested
The geometry is only tested: each vessel's track, how a trial is steered, every distance, time and offset, which pair or trial they're reported for, which hazard is named, and that a first touch or a lost margin is never late.
- **Against a plain version** (compare/plain.stet), which steps the vessels through time. Its gaps are good to 5 mm, but it can overlook a dip of under a quarter of a second. test/compare.sh builds the package, with its threads and vector instructions, and compares every encounter and trial of about 160 harbors, and which sidesteps fit. They have up to 600 vessels, 100 edges or 1,000 segments, and look ahead by ten seconds to several days. test/compare_margins.sh does the same for about 100 with a narrow or a wide edge margin, and holds each vessel and edge to its own. To try others, build compare/main.stet and give it new seeds. tests/agreement.tests adds small harbors of round numbers, which have ties and parallel hulls. The plain version follows the same rules for hulls, turns and a slowing ship's steps, so it doesn't test whether those are the right ones.
- **A trial's track** (harbor.tests), for random plans and fans. It stays within 25 cm of the exact path, and of her planned line if she only slows down. She never turns faster than the greater of `turn_rate` and the plan's rate, which in a step is its mean. If she speeds up, she makes each stretch of the plan's turning in order, through the same angle at the same rate. A sidestep has her on the plan's course at the time that it reports, and at the end of the look-ahead period.
- **Plans that are listed another way** (tests/turns.tests). Shuffling the turns changes no answer, and turns that start together are made as one.
- **What a `?` means** (tests/stale.tests), against the same harbor without its stale vessels, and in every comparison with the plain version.
- **A chart's speed among stray reports** (test/strays.sh), in a channel whose banks have 40,000 points.
- **Each stage's error bounds,** with hazards that are barely near enough to matter, in geometry/.
- **Passes worked out by hand,** including overlaps down to a nanometer and plans of 100,000 turns.
- **Inputs at the ends of their ranges,** though for most of them only that the answers are finite.

Also only tested are the drawing, that an edge margin equal to the margin gives the same chart as none, which inputs are accepted and refused, and that neither the number of cores nor the use of AVX-512 changes an answer. Only the vector instructions of the machine that runs the tests are tried.
