// Vessels, fans and scenes for the other tests to start from.

import harbor { Chart, Edge, Fan, Point, Scene, Settings, Trial, Turn, Vessel }
import random { Rng }

pub const now = Moment.from_seconds(1_800_000_000)
pub const settings = Settings { now, look_ahead: 10m, margin: 100.0 }
pub const narrow_settings = Settings { ..settings, margin: 50.0 }

// The default changes, for a big ship and for one that answers sooner.
pub const full_fan = Fan { turn_rate: 25.0, acceleration: 1.5 }
pub const nimble_fan = Fan { turn_rate: 30.0, acceleration: 4.0 }

pub const no_change = Fan { ..full_fan, course_changes: [], speed_changes: [] }

// Five meters a second, in knots.
pub const cruising = 5.0 * 3600.0 / 1852.0

// A ship of 100 m by 20 m, which has just reported.
pub fn ship(id: Int, east: F64, north: F64, course: F64 = 0.0, speed: F64 = 0.0) -> Vessel {
  Vessel {
    id,
    position: Point { east, north },
    reported_at: now,
    course,
    speed,
    length: 100.0,
    beam: 20.0,
  }
}

// The same, but 200 m by 32 m.
pub fn panamax(id: Int, east: F64, north: F64, course: F64 = 0.0, speed: F64 = 0.0) -> Vessel {
  Vessel { ..ship(id, east, north, course, speed), length: 200.0, beam: 32.0 }
}

// The ship that a chart is for, in each size.
pub const northbound = ship(1, 0.0, 0.0, 0.0, cruising)
pub const own_panamax = panamax(1, 0.0, 0.0, 0.0, 12.0)

pub fn oncoming(id: Int, east: F64, north: F64) -> Vessel { panamax(id, east, north, 180.0, 12.0) }

// The same report, but a minute old.
pub fn stale(vessel: Vessel) -> Vessel { Vessel { ..vessel, reported_at: now - 60s } }

// A straight channel, 400 m wide.
pub const banks = [-200.0, 200.0].map(east => edge([(east, -2000.0), (east, 9000.0)]))

// `own_panamax` with these turns, among the others.
pub fn passage(
  turns: [Turn] = [],
  others: [Vessel] = [],
  edges: [Edge] = [],
  chosen: Settings = narrow_settings,
) -> Scene {
  Scene.new([Vessel { ..own_panamax, turns }] + others, edges, chosen)
}

pub fn edge(points: [(F64, F64)]) -> Edge {
  Edge { points: points.map(((east, north)) => Point { east, north }) }
}

pub fn trial(chart: Chart, degrees: F64, knots: F64) -> Trial {
  found =
    chart.trials.first_where(trial => (trial.course_change, trial.speed_change) == (degrees, knots))
  found else panic("the chart has no such trial")
}

// A row of the drawing, counted from the top.
pub fn drawn_row(chart: Chart, row: Int = 0) -> Text { "{chart}".lines()[row] }

pub fn between(edit rng: Rng, low: F64, high: F64) -> F64 { low + (high - low) * rng.float() }

pub fn pick<T: Copy>(edit rng: Rng, choices: [T]) -> T { choices[rng.below(choices.size)] }

// Anything from a launch to a tanker, within `spread` of the origin. Her report may be stale, and
// her turns may overlap or have begun already.
pub fn random_vessel(edit rng: Rng, id: Int, spread: F64) -> Vessel {
  var turns = List<Turn>()
  for _ in 0..rng.below(4) {
    turns.push(Turn {
      starts_at: now + 10s * rng.between(-8, 16),
      degrees: between(edit rng, -200.0, 200.0),
      rate: between(edit rng, 5.0, 180.0),
    })
  }

  Vessel {
    id,
    position: Point {
      east: between(edit rng, -spread, spread),
      north: between(edit rng, -spread, spread),
    },
    reported_at: now - 1ms * rng.below(40_000),
    course: between(edit rng, -360.0, 720.0),
    speed: if rng.chance(0.2) { 0.0 } else { between(edit rng, 0.0, 25.0) },
    length: between(edit rng, 5.0, 350.0),
    beam: between(edit rng, 2.0, 50.0),
    turns,
  }
}

// A line of up to four points, which starts within `spread` of the origin.
pub fn random_edge(edit rng: Rng, spread: F64) -> Edge {
  var points: List<(F64, F64)> = [
    (between(edit rng, -spread, spread), between(edit rng, -spread, spread)),
  ]
  for i in 0..rng.below(4) {
    (east, north) = points[i]
    points.push((east + between(edit rng, -900.0, 900.0), north + between(edit rng, -900.0, 900.0)))
  }

  edge(points)
}

// A ship at a point of a 50 m grid, whose course, speed and turns are all round numbers.
pub fn round_vessel(edit rng: Rng, id: Int) -> Vessel {
  turns = List.filled_by(rng.below(3), _ => Turn {
    starts_at: now + 10s * rng.between(-1, 15),
    degrees: 90.0 * F64(rng.between(-2, 2)),
    rate: 90.0 * F64(rng.between(1, 2)),
  })

  (east, north) = round_point(edit rng)
  (course, speed) = (45.0 * F64(rng.below(8)), cruising * F64(rng.below(3)))
  Vessel { ..ship(id, east, north, course, speed), turns }
}

pub fn round_edge(edit rng: Rng) -> Edge {
  edge(List.filled_by(rng.between(1, 3), _ => round_point(edit rng)))
}

fn round_point(edit rng: Rng) -> (F64, F64) {
  (50.0 * F64(rng.between(-8, 8)), 50.0 * F64(rng.between(-8, 8)))
}
