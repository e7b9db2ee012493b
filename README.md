# harbor
This is a Stet package for pilots who review simulated passages with their trainees. From vessels' positions, sizes, speeds and planned turns, it finds when each pair will be closest. For one ship, it also tries hundreds of changes of course and speed against the traffic and the channel's edges, and suggests the smallest that keeps a chosen margin. It knows nothing of wind, current or sideways slip, so it isn't for navigating.

## An example
Add the package with `stet add PATH/TO/THIS/FOLDER pilots/harbor`. Positions are in meters on a flat grid, speeds are in knots, and courses are in degrees from north. A positive turn is to starboard. In this program, two ships meet head-on in a channel.

```stet
import pilots/harbor { Edge, Fan, Point, Scene, Settings, Trial, Vessel }

fn main() {
  now = Moment.from_seconds(1_800_000_000)
  tanker = Vessel {
    id: 1,
    position: Point { east: 0.0, north: 0.0 },
    reported_at: now,
    course: 0.0,
    speed: 12.0,
    length: 240.0,
    beam: 42.0,
  }

  oncoming = Vessel { ..tanker, id: 2, position: Point { east: 0.0, north: 3000.0 }, course: 180.0 }
  banks = [-300.0, 300.0].map(east => Edge {
    points: [Point { east, north: 0.0 }, Point { east, north: 5000.0 }],
  })

  // She keeps 100 m from vessels and 30 m from edges. With no edge margin, it's 100 m from both.
  settings = Settings { now, look_ahead: 10m, margin: 100.0, edge_margin: 30.0 }
  scene = Scene.new([tanker, oncoming], banks, settings)
  for pair in scene.encounters() {
    stale = if pair.first.is_stale or pair.second.is_stale { " (stale)" } else { "" }
    closest = "{pair.distance.round()} m in {pair.closest_in.seconds()} s"
    Console.print("{pair.first.id} and {pair.second.id}: {closest}{stale}")
  }

  // She can turn by 25 degrees a minute, and change speed by 1.5 knots a minute.
  fan = Fan { turn_rate: 25.0, acceleration: 1.5, speed_changes: [-2.0], turn_back_times: [120s] }
  chart = scene.chart(tanker.id, fan)
  Console.print("{chart}")
  Console.print(match chart.suggestion() {
    :clear(trial) => advice(trial)
    :clear_but_stale(trial, ids) => "{advice(trial)} But first confirm where {ids} are."
    :none_clear(_) => "No maneuver in the fan keeps the margin."
  })
}

fn advice(trial: Trial) -> Text {
  change = "Change by {trial.course_change} degrees and {trial.speed_change} knots"
  step = trial.sidestep else return "{change}, and hold that."
  "{change}, and turn back in {step.turn_back_in.seconds()} s."
}
```

It prints:

```text
1 and 2: 0 m in 220 s
 0 kn #############################xxx#############################
-2 kn ############################xxxxx############################
      ^-60      ^-40      ^-20      ^0        ^+20      ^+40      ^+60 deg
Turn back at 120 s
 0 kn -----################....xxxxx-xxxxx@...################-----
-2 kn -----###############....xxxxxx-xxxxxx....###############-----
      ^-60      ^-40      ^-20      ^0        ^+20      ^+40      ^+60 deg
@ suggested   . clear   x vessel   ? stale vessel   # edge   - not tried
Change by 12 degrees and 0 knots, and turn back in 120 s.
```

demo/main.stet is a longer example, with planned turns and a stale report. inputs.stet describes every input, and NOTES.md has the finer rules.

## Reading the answers
**A scene** is the harbor at one moment. `Scene.new` fails with a `Problem` if a value is bad. A vessel is *stale* if her report is older than `stale_after`, which is 30 s unless you set it. Distances are open water, from hull to hull, and are up to 5 cm less than the true ones.

**The encounters** list every pair of vessels. Those that lose `margin` come first, soonest first and then nearest first. The rest follow, nearest first. Pairs that lie still, such as berthed ships, come last, nearest first, even if they're inside the margin.

**A chart** has a *trial* for each course change and speed change in the *fan*. By default those are 61 courses at up to 11 speeds. A maneuver starts now and is added to the ship's planned turns, while the other vessels keep to their plans. A trial is clear if it keeps `margin` from every vessel and `edge_margin` from every edge. To say why one isn't, read its `blocked_by`, which may not be its `nearest`. The drawing marks each trial by what blocks it, and a `?` means that only stale vessels do.

**A sidestep** is a trial in which she takes the course change off again, at one of the fan's `turn_back_times`. She regains her planned course but not her old line, and its `offset` says how far to starboard that leaves her. The speed change stays. `chart.sidesteps()` lists those in which she has time for both turns.

**The suggestion** is the clear trial with the smallest change, counting a knot as 5 degrees unless you set `degrees_per_knot`. Check its `sidestep`, since the same change may not be clear if it lasts.

## Limits that could mislead a trainee
- **Anything that's already inside a margin blocks every trial,** even an escorting tug or a buoy that she's leaving astern.
- **Nothing after the look-ahead period counts.** A clear trial may end seconds short of a quay.
- **An edge has no inside,** so a ship that's ashore can be clear.
- **A stale vessel is carried forward along her plan,** with no wider margin. She blocks nothing where she was last seen, though she may have stopped there.
- **Only a speed of exactly 0 counts as stopped.** A berthed ship that reports 0.1 knots doesn't lie still, so her pair can be listed before a collision. And as a ship gathers way from 0 she keeps her turns' times, but from 0.1 knots she keeps their places, so they come much sooner.
- **A hull has round ends,** which reach half a beam past the bow and the stern. So two ships that lie end to end can be reported as touching when they wouldn't.
- **A ship that's slowing in a bend is followed in steps,** which take her up to 25 cm from the exact path, so she may pass that much nearer than reported. That figure is for her path, and a sidestep's `offset` can be out by more.
- **The time of losing the margin is for the margin plus a millimeter.** On a very slow approach, that can be a second or more before the margin itself is reached.
- **Reports dated 1970 still slow some charts,** since they carry a vessel millions of kilometers away. A chart is slow if it's for such a ship, or if the scene has many of them and nothing nearer.

## Speed
These times are for bench/replay, on an AMD EPYC with AVX-512. Each second of its passage has 300 vessels, 1,000 edge segments and a look-ahead of 15 minutes.

| For each second | Four cores | One core |
|-|-:|-:|
| A scene, its 44,850 encounters and 671 trials | 2 ms | 4 ms |
| The same, with about 2,300 sidesteps too | 3 ms | 8 ms |

The encounters grow with the square of the traffic, so those of 5,000 vessels take half a second and 0.9 GB. The package uses any idle cores, unless you set `STET_CORES=1`.

## What's proved
These hold for every call that returns an answer. **They're about the distances and times that the package reports, and it's only tested that those are the true ones.**
- Each pair of vessels is listed exactly once, in the order given above. A vessel counts as lying still only if her speed is 0.
- A pair keeps the margin only if its distance is above it, and always if it's at least 1.1 mm above.
- Wherever an encounter or a trial names a vessel, she's flagged just if she's stale. The stale ids of a scene and a chart are just the stale vessels'. A suggested trial comes as `:clear_but_stale` if any vessel is stale, and as `:clear` if none is.
- A chart has one lasting trial for each course change at each speed change, including no change. Taking off more speed than she has is tried as a stop. After those it has each sidestep that the package finds to fit, once. Each of them reports her back on course within the look-ahead period.
- A trial has a `blocked_by` just if it isn't clear. That thing is inside its own margin, or less than 1.1 mm outside. It's the nearest thing, unless that keeps a narrower margin, or is a stale vessel while the blocker isn't.
- A clear trial's nearest thing is outside its own margin. Only a ship that's alone, with no edges, has nothing nearest, and all her trials are clear.
- If any trial is marked clear, the clear one with the least `change_size` is suggested. A tie goes to starboard, then to the slower, and then to the earliest turn-back time, with the lasting trial last.
- No index is out of range, no integer overflows, and every loop ends. A call could still run out of memory, or stop at one of thirteen panics. Those aren't proved unreachable, but should take a bug or a list of encounters too large for any memory.

**The suggestion is also checked on every call.** The first search uses 32-bit floats to rule hazards out, so a second one measures the suggested trial without them. It's proved that a trial is suggested only if that search reported both margins kept. But the two share their tracks and their 64-bit solver, which aren't proved right, so **that a suggestion really keeps its margins is only tested.**

## What's only tested
All of the geometry is only tested. That covers each track, how a trial is steered, which sidesteps fit, which stopped vessels lie still, and every distance, time and offset. It also covers that they belong to the pair, trial or hazard that's named, that nothing nearer was missed, and that a first touch or a lost margin is never reported late.

It's only tested, too, that something further off blocks a trial if it's inside a wider margin, and that a stale vessel is blamed only if nothing else can be. So are the drawing, which inputs are refused, and that the order of the turns, the number of cores and AVX-512 change no answer.

The main test compares the built package with a plain version in compare/, which steps the vessels through time, on about 260 harbors. That version follows the same rules for hulls, turns and a slowing ship's steps, so it can't show that those are the right rules. Other tests have passes worked out by hand, random plans and inputs at the ends of their ranges. To run everything, use `stet prove --thorough` and then `stet test --thorough --scripts`.

## Finding your way in the code
Start at harbor.stet. encounters.stet lists the pairs, with ranking/ to sort them. maneuvers.stet makes a chart, and blocking.stet has the rule for what blocks a trial. The vector code that measures passes is in geometry/.
