// A rough copy of a track in 32-bit floats, with bounds on how rough it is. Sketches only rule out
// times at which a pass can't be the closest, so their rounding never reaches an answer.
//
// The look-ahead period is cut into 15 windows, and each of those into 15 steps.

import vectors { Vec2, vec2 }
import ./floats { greater, lesser, within }
import ./track { Hull, Leg, Rates, Track, Vector }

// A strip has a mark at each end of each of its intervals, and those fill one vector.
pub const intervals = 15
pub const marks = intervals + 1

pub type Mark = Int where 0 <= it < marks
pub type Interval = Int where 0 <= it < intervals
pub type Row = [F32; marks]

pub const zeros: Row = [F32(0); marks]

pub const counting: Row = [
  0.0, 1.0, 2.0, 3.0, 4.0, 5.0, 6.0, 7.0, 8.0, 9.0, 10.0, 11.0, 12.0, 13.0, 14.0, 15.0,
]

// Rounding adds less than this to a gap, as a share of the lengths that go into it.
const rounding = 1e-6

// Rounding takes less than this many steps off the length of a leg.
const time_rounding = F32(3e-5)

// Sketches can be compared if they're on the same grid. Their positions are relative to `origin`.
pub data Grid { origin: Vector, horizon: F64 }

// A keel's poses at evenly spaced times. At a fraction s of the way through interval k, each of its
// points is within `bend[k] * s * (1 - s)` of where it would be if it followed its chord.
pub data Strip {
  x: Row = zeros,
  y: Row = zeros,
  heading_x: Row = zeros,
  heading_y: Row = zeros,
  bend: Row = zeros,
}

// `error` bounds what rounding adds to a gap. In one step, turning moves an end of the keel by at
// most `swing`.
pub data Shape { half_length: F32, radius: F32, error: F32, swing: F32 }

// A leg whose unit of time is a step. At its start, the velocity of an end of the keel changes at
// once by `kink`. After that, no point of the keel accelerates by more than `curve`.
pub data RoughLeg {
  start: F32,
  end: F32,
  position: Vec2<F32>,
  rates: Rates<F32>,
  kink: F32,
  curve: F32,
}

// Window n starts in the leg at `first_legs[n]`.
pub type Sketch {
  pub readonly shape: Shape,
  is_steady: Bool,
  legs: List<RoughLeg>,
  pub readonly first_legs: [Size; marks],
}
  claim every n in 0..intervals { @first_legs[n] <= @first_legs[n + 1] < @legs.size }

// Sixteen sketches side by side, with one in each lane. `poses[n]` is for the start of window n.
pub data Block {
  poses: [Strip; marks] = [Strip {}; marks],
  half_length: Row = zeros,
  radius: Row = zeros,
  error: Row = zeros,
  swing: Row = zeros,
}

// The time after this many steps.
pub inline fn Grid.time(self, steps: Int) -> F64 {
  if steps == intervals * intervals { @horizon } else { @step() * F64(steps) }
}

inline fn Grid.step(self) -> F64 { @horizon * (1.0 / F64(intervals * intervals)) }

// For a hull that starts at `position`, and never exceeds this speed or rate of turn.
pub inline fn Shape.new(
  hull: Hull,
  position: Vector,
  speed: F64,
  turn_rate: F64,
  grid: Grid,
) -> Shape {
  (offset, swing) = (position - grid.origin, hull.half_length * turn_rate)
  size = offset.x.abs() + offset.y.abs() + hull.half_length + hull.radius
  Shape {
    half_length: F32(hull.half_length),
    radius: F32(hull.radius),
    error: F32((size + (speed + swing) * grid.horizon) * rounding),
    swing: F32(swing * grid.step()),
  }
}

pub inline fn Shape.grown(self, padding: F64) -> Shape {
  Shape { ..self, radius: @radius + F32(padding), error: @error + F32(padding * rounding) }
}

// `last_rate` is the rate of turn on the leg before.
pub inline fn RoughLeg.new(hull: Hull, leg: Leg, last_rate: F64, grid: Grid) -> RoughLeg {
  (step, steps_per_second) = (grid.step(), 1.0 / grid.step())
  RoughLeg {
    start: F32(leg.start * steps_per_second),
    end: F32(leg.end * steps_per_second),
    position: (leg.pose.position - grid.origin).to_f32(),
    rates: Rates {
      heading: leg.pose.heading.to_f32(),
      speed: F32(leg.speed * step),
      acceleration: F32(leg.acceleration * (step * step)),
      turn_rate: F32(leg.turn_rate * step),
    },
    kink: F32((leg.turn_rate - last_rate).abs() * hull.half_length * step),
    curve: F32(leg.most_acceleration(hull.half_length, leg.start, leg.end) * (step * step)),
  }
}

pub inline fn Sketch.new(track: Track, grid: Grid) -> Sketch {
  claim result.is_of(track)

  var speed = 0.0, turn_rate = 0.0, last_rate = track.legs[0].turn_rate
  legs = track.legs.map(leg => {
    speed = greater(speed, greater(leg.speed, leg.speed_at(leg.end)))
    turn_rate = greater(turn_rate, leg.turn_rate.abs())
    RoughLeg.new(track.hull, leg, replace(edit last_rate, leg.turn_rate), grid)
  })

  var first_legs = [Size(0); marks], at: Size = 0
  for n in 1..marks {
    invariant at < track.legs.size and first_legs[n - 1] == at
    invariant every k in 1..n { first_legs[k - 1] <= first_legs[k] <= at }

    start = grid.time(n * intervals)
    while at + 1 < track.legs.size and track.legs[at + 1].start <= start { at += 1 }
    first_legs[n] = at
  }

  shape = Shape.new(track.hull, track.legs[0].pose.position, speed, turn_rate, grid)
  Sketch { shape, is_steady: track.is_steady(), legs, first_legs }
}

// Each window starts in one of the track's legs.
pub spec fn Sketch.is_of(self, track: Track) -> Bool {
  every first in @first_legs { first < track.legs.size }
}

// The strip that has a mark for each window.
pub inline fn Sketch.whole(self) -> Strip { Strip.new(@legs, 0, intervals) }

pub inline fn Sketch.window(self, window: Interval) -> Strip {
  if not @is_steady {
    return Strip.of_window(@legs[@first_legs[window]..@first_legs[window + 1] + 1], window)
  }

  RoughLeg { position, rates, .. } = @legs[0]
  var strip = Strip { heading_x: [rates.heading.x; marks], heading_y: [rates.heading.y; marks] }
  for k in 0..marks {
    run = (counting[k] + F32(window * intervals)) * rates.speed
    strip.x[k] = run.mul_add(rates.heading.x, position.x)
    strip.y[k] = run.mul_add(rates.heading.y, position.y)
  }

  strip
}

// The legs are those that cover the window.
pub inline fn Strip.of_window(legs: [RoughLeg], window: Interval) -> Strip {
  Strip.new(legs, window * intervals, 1)
}

// The strip starts after `first` steps, and each of its intervals is `steps` long. Each lane picks
// the last leg that has begun by its mark.
//
// In an interval of length t, a point strays from its chord by at most s * (1 - s) * t times the
// total change in its velocity, and half of that if the change is spread evenly.
inline fn Strip.new(legs: [RoughLeg], first: Int, steps: Int) -> Strip {
  var strip = Strip {}, times = zeros
  var start = zeros, speed = zeros, acceleration = zeros, turn_rate = zeros
  length = F32(steps)
  for k in 0..marks { times[k] = counting[k].mul_add(length, F32(first)) }
  for leg in legs {
    (kink, curve) = (leg.kink * length, leg.curve * length)
    for k in 0..marks {
      (has_begun, begins_by_next) = (leg.start <= times[k], leg.start < times[k] + length)
      strip.x[k] = if has_begun { leg.position.x } else { strip.x[k] }
      strip.y[k] = if has_begun { leg.position.y } else { strip.y[k] }
      strip.heading_x[k] = if has_begun { leg.rates.heading.x } else { strip.heading_x[k] }
      strip.heading_y[k] = if has_begun { leg.rates.heading.y } else { strip.heading_y[k] }
      start[k] = if has_begun { leg.start } else { start[k] }
      speed[k] = if has_begun { leg.rates.speed } else { speed[k] }
      acceleration[k] = if has_begun { leg.rates.acceleration } else { acceleration[k] }
      turn_rate[k] = if has_begun { leg.rates.turn_rate } else { turn_rate[k] }
      overlap = lesser(leg.end, times[k] + length) - greater(leg.start, times[k]) + time_rounding
      strip.bend[k] = curve.mul_add(within(overlap, 0.0, length / 2.0), strip.bend[k])
      strip.bend[k] += if begins_by_next & (leg.start >= times[k]) { kink } else { 0.0 }
    }
  }

  for k in 0..marks {
    rates = Rates {
      heading: strip.heading(k),
      speed: speed[k],
      acceleration: acceleration[k],
      turn_rate: turn_rate[k],
    }

    (run, heading) = track.rough_progress(rates, times[k] - start[k])
    (strip.x[k], strip.y[k]) = (strip.x[k] + run.x, strip.y[k] + run.y)
    (strip.heading_x[k], strip.heading_y[k]) = (heading.x, heading.y)
  }

  strip
}

pub inline fn Block.put(edit self, k: Mark, sketch: Sketch) {
  (whole, shape) = (sketch.whole(), sketch.shape)
  for n, edit pose in @poses {
    (pose.x[k], pose.y[k], pose.bend[k]) = (whole.x[n], whole.y[n], whole.bend[n])
    (pose.heading_x[k], pose.heading_y[k]) = (whole.heading_x[n], whole.heading_y[n])
  }

  (@half_length[k], @radius[k]) = (shape.half_length, shape.radius)
  (@error[k], @swing[k]) = (shape.error, shape.swing)
}

pub inline fn Block.shape(self, k: Mark) -> Shape {
  Shape { half_length: @half_length[k], radius: @radius[k], error: @error[k], swing: @swing[k] }
}

pub inline fn Strip.position(self, k: Mark) -> Vec2<F32> { vec2(@x[k], @y[k]) }

pub inline fn Strip.heading(self, k: Mark) -> Vec2<F32> { vec2(@heading_x[k], @heading_y[k]) }

// A row that has this one's least item in every lane.
pub inline fn least(row: Row) -> Row { folded(folded(folded(folded(row, 8), 4), 2), 1) }

inline fn folded(row: Row, apart: Mark) -> Row {
  var result = zeros
  for k in 0..marks { result[k] = lesser(row[k], row[k ^ apart]) }
  result
}
