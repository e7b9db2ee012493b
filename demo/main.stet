// Two moments of a training passage. A tanker is inbound across a basin, toward a bend to
// starboard. Later she meets a container ship in a channel.

import harbor { Chart, Edge, Fan, Point, Scene, Settings, Target, Trial, Turn, Vessel }

const now = Moment.from_seconds(1_800_000_000)

// A vessel's id is her place in this list.
const names = ["tanker", "container ship", "ferry", "dredger", "yacht"]
const tanker = 0
const handling = Fan { turn_rate: 25.0, acceleration: 1.5 }

fn at(east: F64, north: F64) -> Point { Point { east, north } }

fn traffic() -> List<Vessel> {
  [
    Vessel {
      id: tanker,
      position: at(150.0, 0.0),
      reported_at: now,
      course: 0.0,
      speed: 12.0,
      length: 240.0,
      beam: 42.0,
      turns: [Turn { starts_at: now + 5m, degrees: 25.0, rate: 20.0 }],
    },
    Vessel {
      id: 1,
      position: at(200.0, 3300.0),
      reported_at: now - 4s,
      course: 205.0,
      speed: 13.0,
      length: 300.0,
      beam: 48.0,
      turns: [Turn { starts_at: now + 2m, degrees: -25.0, rate: 20.0 }],
    },
    Vessel {
      id: 2,
      position: at(1100.0, 1250.0),
      reported_at: now - 2s,
      course: 270.0,
      speed: 9.0,
      length: 70.0,
      beam: 16.0,
    },
    Vessel {
      id: 3,
      position: at(-550.0, 2000.0),
      reported_at: now - 9s,
      course: 20.0,
      speed: 0.0,
      length: 90.0,
      beam: 18.0,
    },
    Vessel {
      id: 4,
      position: at(1050.0, 1900.0),
      reported_at: now - 95s,
      course: 190.0,
      speed: 3.0,
      length: 12.0,
      beam: 4.0,
    },
  ]
}

fn channel() -> List<Edge> {
  [
    Edge {
      points: [at(-700.0, -500.0), at(-1300.0, 900.0), at(-1000.0, 2600.0), at(100.0, 4200.0)],
    },
    Edge { points: [at(700.0, -500.0), at(1500.0, 700.0), at(1700.0, 2300.0), at(1500.0, 4000.0)] },
  ]
}

fn name(target: Target) -> Text {
  "{names[target.id]}{if target.is_stale { " (stale)" } else { "" }}"
}

fn minutes(time: Duration) -> Text { "{time.seconds() / 60}:{(time.seconds() % 60).zero_pad(2)}" }

fn advice(trial: Trial) -> Text {
  if trial.change_size == 0.0 { return "Carry on as planned" }
  change = "Change course by {trial.course_change} degrees and speed by {trial.speed_change} knots"
  step = trial.sidestep else return change
  side = if step.offset < 0.0 { "port" } else { "starboard" }
  "{change}, and turn back in {minutes(step.turn_back_in)}.\n"
    + "She's back on course in {minutes(step.back_on_course_in)}, "
    + "{step.offset.abs().to_fixed(0)} m to {side}"
}

fn show(chart: Chart) {
  Console.print("\n{chart}\n")
  Console.print(match chart.suggestion() {
    :clear(trial) => "{advice(trial)}."
    :clear_but_stale(trial, ids) =>
      "{advice(trial)}, but check on: {ids.map(id => names[id]).join(", ")}."
    :none_clear(_) => "No maneuver in the fan keeps the margin."
  })
}

fn cross_the_basin() {
  scene = Scene.new(traffic(), channel(), Settings { now, look_ahead: 7m, margin: 80.0 })
  for pair in scene.encounters().first_items(5) {
    vessels = "{name(pair.first)} and {name(pair.second)}".pad_end(34)
    warning = pair.margin_lost_in.map(time => ", margin lost in {minutes(time)}") else ""
    Console.print(
      "{vessels}{pair.distance.to_fixed(0).pad_start(4)} m in {minutes(pair.closest_in)}{warning}"
    )
  }

  show(scene.chart(tanker, handling))
}

// The channel is 400 m wide, so at full speed any lasting change would take her to a bank.
fn meet_in_the_channel() {
  own = Vessel { ..traffic()[tanker], position: at(0.0, 0.0), turns: [] }
  oncoming = Vessel { ..traffic()[1], position: at(-30.0, 2400.0), course: 180.0, turns: [] }
  banks = [-200.0, 200.0].map(east => Edge { points: [at(east, -2000.0), at(east, 9000.0)] })
  scene = Scene.new([own, oncoming], banks, Settings { now, look_ahead: 10m, margin: 50.0 })
  Console.print("\nLater, she meets the container ship in a channel.")
  show(scene.chart(tanker, Fan { ..handling, speed_changes: [-2.0], turn_back_times: [60s, 120s] }))
}

fn main() {
  cross_the_basin()
  meet_in_the_channel()
}
