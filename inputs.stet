// What a caller says about the harbor, and the checks on it.

part of harbor

// Meters east and north of any origin, on a flat grid such as UTM.
pub data Point { east: F64, north: F64 }

pub data Vessel {
  id: Int,
  // The middle of the hull, at `reported_at`. The course is for that moment too.
  position: Point,
  reported_at: Moment,
  course: F64,
  speed: F64,
  length: F64,
  beam: F64,
  // In any order. Those that start together add up, at the greatest of their rates. Whatever part
  // of a turn is before `reported_at` is already in `course`.
  turns: List<Turn> = [],
}

// A planned turn by `degrees` to starboard, or to port if that's negative, at `rate` degrees a
// minute.
pub data Turn { starts_at: Moment, degrees: F64, rate: F64 }

// A line to keep clear of, through one or more points: a side of the channel, a quay or a buoy.
pub data Edge { points: List<Point> }

pub data Settings {
  now: Moment,
  look_ahead: Duration,
  // The open water to keep between a hull and anything else, unless `edge_margin` applies.
  margin: F64,
  stale_after: Duration = 30s,
  // The open water that a trial has to keep from every edge. If it's none, that's the margin.
  edge_margin: F64? = none,
}

// The maneuvers to try, which are each course change with each speed change, and how the ship
// handles. A change of 0 is always tried too.
pub data Fan {
  // Degrees to starboard. The default is from 60 to port to 60 to starboard, by twos.
  course_changes: List<F64> = List.filled_by(61, i => F64(2 * i - 60)),
  // Knots. Taking off more than the ship's speed stops her. The default takes off up to 10, and
  // adds none, since she may have none to spare.
  speed_changes: List<F64> = List.filled_by(11, i => F64(-i)),
  // Degrees a minute. A course change gets what a planned turn to the same side leaves of this.
  turn_rate: F64,
  // Knots a minute, whether she's gaining speed or losing it.
  acceleration: F64,
  // When changes are compared, one knot counts as this many degrees.
  degrees_per_knot: F64 = 5.0,
  // Counted from now. For each of these, every maneuver is also tried as a sidestep, in which she
  // starts then to take the course change off again.
  turn_back_times: List<Duration> = [],
}

// A Text here says which value is wrong, and what it has to be.
pub type Problem =
  | bad_settings(Text)
  | bad_vessel(Int, Text)
  | bad_edge(Int, Text)
  | bad_fan(Text)
  | duplicate_id(Int)
  | unknown_id(Int)

pub Problem is Shown {
  fn text(self) -> Text {
    match self {
      :bad_settings(reason) => "settings: {reason}"
      :bad_vessel(id, reason) => "vessel {id}: {reason}"
      :bad_edge(index, reason) => "edge {index}: {reason}"
      :bad_fan(reason) => "fan: {reason}"
      :duplicate_id(id) => "more than one vessel has the id {id}"
      :unknown_id(id) => "no vessel has the id {id}"
    }
  }
}

// These ranges are far wider than any harbor needs. Without them, rounding could exceed the
// tolerance, or a NaN could make a blocked maneuver look clear.
table Quantity | low: F64 | high: F64 | unit: Str {
  coordinate   | -1e8     | 1e8       | "m"
  hull_size    | 0.01     | 1e5       | "m"
  margin       | 0.0      | 1e8       | "m"
  speed        | 0.0      | 1000.0    | "knots"
  speed_change | -1000.0  | 1000.0    | "knots"
  acceleration | 0.001    | 1000.0    | "knots a minute"
  weight       | 0.001    | 1e6       | "degrees"
  turn_angle   | -360.0   | 360.0     | "degrees"
  turn_rate    | 0.001    | 3600.0    | "degrees a minute"
}

const max_look_ahead = 168h

data Invalid { reason: Text }

fn Quantity.validate(self, name: Str, value: F64) {
  if not (@low <= value <= @high) {
    fail Invalid { reason: "{name} must be from {@low} to {@high} {@unit}" }
  }
}

fn Point.validate(self) {
  Quantity.coordinate.validate("east", @east)
  Quantity.coordinate.validate("north", @north)
}

fn Settings.validate(self) {
  {
    Quantity.margin.validate("margin", @margin)
    Quantity.margin.validate("edge_margin", @margin_for(:edges))
    if @stale_after < 0s { fail Invalid { reason: "stale_after can't be negative" } }
    if not (0s < @look_ahead <= max_look_ahead) {
      fail Invalid { reason: "look_ahead must be more than 0, and at most a week" }
    }
  } catch e {
    fail Problem.bad_settings(e.reason)
  }
}

fn Edge.validate(self, index: Int) {
  claim if succeeds { @points.size > 0 }

  {
    if @points.is_empty() { fail Invalid { reason: "points can't be empty" } }
    for point in @points { point.validate() }
  } catch e {
    fail Problem.bad_edge(index, e.reason)
  }
}

fn Vessel.validate(self, now: Moment) {
  {
    // A report from the future means that two clocks disagree, which would hide stale positions.
    if @reported_at > now {
      fail Invalid { reason: "reported_at can't be later than now" }
    }

    if not @course.is_finite() { fail Invalid { reason: "course must be finite" } }
    @position.validate()
    Quantity.speed.validate("speed", @speed)
    Quantity.hull_size.validate("length", @length)
    Quantity.hull_size.validate("beam", @beam)

    // With two loops, the reason doesn't depend on the order of the turns.
    for turn in @turns { Quantity.turn_angle.validate("a turn", turn.degrees) }
    for turn in @turns { Quantity.turn_rate.validate("a turn's rate", turn.rate) }
  } catch e {
    fail Problem.bad_vessel(@id, e.reason)
  }
}

fn Fan.validate(self) {
  {
    for change in @course_changes { Quantity.turn_angle.validate("a course change", change) }
    for change in @speed_changes { Quantity.speed_change.validate("a speed change", change) }
    Quantity.turn_rate.validate("turn_rate", @turn_rate)
    Quantity.acceleration.validate("acceleration", @acceleration)
    Quantity.weight.validate("degrees_per_knot", @degrees_per_knot)
    if not @turn_back_times.all(time => 0s < time <= max_look_ahead) {
      fail Invalid { reason: "a turn-back time must be more than 0, and at most a week" }
    }
  } catch e {
    fail Problem.bad_fan(e.reason)
  }
}
