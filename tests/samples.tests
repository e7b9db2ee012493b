// Vessels and scenes for the other tests to start from.

import harbor { Edge, Point, Settings, Vessel }

pub const now = Moment.from_seconds(1_800_000_000)
pub const settings = Settings { now, look_ahead: 10m, margin: 100.0 }

// Five meters a second, in knots.
pub const cruising = 5.0 * 3600.0 / 1852.0

// A ship of 100 m by 20 m, which has just reported.
pub fn ship(id: Int, east: F64, north: F64, course: F64 = 0.0, speed: F64 = 0.0) -> Vessel {
  Vessel {
    id,
    position: Point { east, north },
    reported_at: now,
    course,
    speed,
    length: 100.0,
    beam: 20.0,
  }
}

pub fn edge(points: [(F64, F64)]) -> Edge {
  Edge { points: points.map(((east, north)) => Point { east, north }) }
}
