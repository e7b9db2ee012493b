// Random harbors, of the kinds in which the package's shortcuts do the most.

import harbor { Edge, Fan, Point, Settings, Turn, Vessel }
import random { Rng }
import /bench/replay/traffic { Port }

const now = Moment.from_seconds(1_800_000_000)

// Each vessel's id is her index, and the fan is for the first.
pub data Harbor { vessels: List<Vessel>, edges: List<Edge>, settings: Settings, fan: Fan }

// A harbor has from half of each figure up to all of it. Its vessels and edges start within
// `spread` of two anchorages that are `apart`. If that's far, 32-bit floats are coarse in one of
// them.
pub table Kind | vessels: Int | edges: Int | courses: Int | look_ahead: Duration | spread: F64
    | apart: F64 {
  brief    | 70  | 40  | 12  | 20s  | 6000.0    | 0.0
  crowded  | 150 | 100 | 12  | 5m   | 9000.0    | 0.0
  jammed   | 70  | 10  | 12  | 2h   | 2500.0    | 0.0
  wide_fan | 40  | 20  | 140 | 15m  | 15_000.0  | 0.0
  split    | 70  | 60  | 12  | 15m  | 12_000.0  | 9e7
  long     | 40  | 40  | 12  | 3h   | 200_000.0 | 0.0
  week     | 6   | 20  | 2   | 168h | 2e6       | 0.0
}

pub fn Harbor.random(kind: Kind, seed: Int) -> Harbor {
  var rng = random.new(seed)
  settings = Settings {
    now,
    look_ahead: 1ms * up_to(edit rng, kind.look_ahead.ms()),
    margin: between(edit rng, 0.0, 200.0),
    stale_after: 1s * rng.below(60),
  }

  scale = between(edit rng, 0.5, 1.0)
  area = Area { spread: kind.spread * scale, apart: kind.apart * scale }
  vessels = List.filled_by(up_to(edit rng, kind.vessels), id => area.vessel(edit rng, id, settings))
  edges = List.filled_by(up_to(edit rng, kind.edges), _ => area.edge(edit rng))
  courses = up_to(edit rng, kind.courses)
  fan = Fan {
    course_changes: List.filled_by(courses, _ => between(edit rng, -180.0, 180.0)),
    speed_changes: [between(edit rng, -20.0, 0.0), between(edit rng, 0.0, 10.0)],
    turn_rate: between(edit rng, 10.0, 180.0),
    acceleration: between(edit rng, 0.5, 30.0),
    turn_back_times: [1ms * rng.between(1, settings.look_ahead.ms())],
  }

  Harbor { vessels, edges, settings, fan }
}

// The replay's port, with other traffic and at another second for each seed.
pub fn Harbor.port(seed: Int, vessel_count: Size) -> Harbor {
  var rng = random.new(seed)
  (busy, second) = (Port.new(vessel_count, seed), rng.below(1800))
  Harbor {
    vessels: busy.vessels(second),
    edges: busy.edges(),
    settings: traffic.settings(second),
    fan: Fan { turn_rate: 25.0, acceleration: 1.5, turn_back_times: [1s * rng.between(20, 120)] },
  }
}

data Area { spread: F64, apart: F64 }

fn Area.point(self, edit rng: Rng) -> Point {
  anchorage = if rng.chance(0.5) { 0.0 } else { @apart }
  near(edit rng, Point { east: anchorage, north: -anchorage }, @spread)
}

// Anything from a launch to a tanker. Her turns may overlap, or have begun already.
fn Area.vessel(self, edit rng: Rng, id: Int, settings: Settings) -> Vessel {
  turns = List.filled_by(if rng.chance(0.4) { 0 } else { rng.between(1, 6) }, _ => Turn {
    starts_at: now + 1ms * rng.between(-60_000, settings.look_ahead.ms()),
    degrees: between(edit rng, -200.0, 200.0),
    rate: 1.0 + 179.0 * rng.float().powi(2),
  })

  Vessel {
    id,
    position: @point(edit rng),
    reported_at: now - 1ms * rng.below(60_000),
    course: between(edit rng, -360.0, 720.0),
    speed: if rng.chance(0.2) { 0.0 } else { between(edit rng, 0.0, 25.0) },
    length: between(edit rng, 5.0, 350.0),
    beam: between(edit rng, 2.0, 50.0),
    turns,
  }
}

// A buoy, or a line of up to five segments.
fn Area.edge(self, edit rng: Rng) -> Edge {
  var points: List<Point> = [@point(edit rng)]
  for i in 0..rng.below(6) { points.push(near(edit rng, points[i], @spread / 20.0)) }
  Edge { points }
}

fn near(edit rng: Rng, point: Point, spread: F64) -> Point {
  Point {
    east: point.east + between(edit rng, -spread, spread),
    north: point.north + between(edit rng, -spread, spread),
  }
}

fn up_to(edit rng: Rng, most: Int) -> Int { rng.between(most / 2, most) }

fn between(edit rng: Rng, low: F64, high: F64) -> F64 { low + (high - low) * rng.float() }
