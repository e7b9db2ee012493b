// A rough copy of a track in 32-bit floats, with bounds on how rough it is. Sketches only rule out
// times at which a pass can't be the closest, so their rounding never reaches an answer.
//
// The look-ahead period is cut into 15 windows, and each of those into 15 steps.

import arrays
import vectors { Vec2, vec2 }
import cpu/simd512
import ./floats { greater, lesser }
import ./track { Hull, Leg, Track, Vector }

// A strip has a mark at each end of each of its intervals, and those fill one vector.
pub const intervals = 15
pub const marks = intervals + 1

pub type Mark = Int where 0 <= it < marks
pub type Interval = Int where 0 <= it < intervals
pub type Row = [F32; marks]

pub const zeros: Row = [F32(0); marks]
pub const counting: Row = arrays.filled_by(k => F32(k))

// Rounding adds less than this to a gap, as a share of the lengths that go into it.
const rounding = 1e-6

// Sketches can be compared if they're on the same grid. Their positions are relative to `origin`.
pub data Grid { origin: Vector, horizon: F64 }

// A keel's poses at evenly spaced times. At a fraction s of the way through interval k, each of its
// points is within `bend[k] * s * (1 - s)` of where it would be if it followed its chord.
pub data Strip {
  x: Row = zeros,
  y: Row = zeros,
  heading_x: Row = zeros,
  heading_y: Row = zeros,
  bend: Row = zeros,
}

// `error` bounds what rounding adds to a gap. In one step, turning moves an end of the keel by at
// most `swing`.
pub data Shape { half_length: F32, radius: F32, error: F32, swing: F32 }

// `whole` has a mark for each window. A steady track doesn't store its windows.
pub type Sketch { pub readonly whole: Strip, pub readonly shape: Shape, windows: List<Strip> }

// The time after this many steps.
pub inline fn Grid.time(self, steps: Int) -> F64 {
  if steps == intervals * intervals { @horizon } else { @step() * F64(steps) }
}

inline fn Grid.step(self) -> F64 { @horizon * (1.0 / F64(intervals * intervals)) }

// For a hull that starts at `position`, and never exceeds this speed or rate of turn.
pub inline fn Shape.new(
  hull: Hull,
  position: Vector,
  speed: F64,
  turn_rate: F64,
  grid: Grid,
) -> Shape {
  (offset, swing) = (position - grid.origin, hull.half_length * turn_rate)
  size = offset.x.abs() + offset.y.abs() + hull.half_length + hull.radius
  Shape {
    half_length: F32(hull.half_length),
    radius: F32(hull.radius),
    error: F32((size + (speed + swing) * grid.horizon) * rounding),
    swing: F32(swing * grid.step()),
  }
}

pub inline fn Shape.grown(self, padding: F64) -> Shape {
  Shape { ..self, radius: @radius + F32(padding), error: @error + F32(padding * rounding) }
}

pub simd fn Sketch.new(path: Track, grid: Grid) -> Sketch {
  simd512.enable()
  var speed = 0.0, turn_rate = 0.0
  for leg in path.legs {
    speed = greater(speed, greater(leg.speed, leg.speed_at(leg.end)))
    turn_rate = greater(turn_rate, leg.turn_rate.abs())
  }

  var windows = List<Strip>(), first = 0
  if not path.is_steady() {
    windows.reserve_exact(intervals)
    for window in 0..intervals {
      while path.legs[first].end <= grid.time(window * intervals) { first += 1 }
      windows.push(Strip.of_window(path.hull, path.legs[first..], grid, window))
    }
  }

  Sketch {
    whole: Strip.new(path.hull, path.legs, grid.origin, 0.0, grid.time(intervals)),
    shape: Shape.new(path.hull, path.legs[0].pose.position, speed, turn_rate, grid),
    windows,
  }
}

// Calls `use` with the strip for one window.
pub inline fn Sketch.with_window(self, window: Interval, use: fn(Strip)) {
  if @windows.get(window) is some(strip) { return use(strip) }
  var strip = copy @whole
  step = (@whole.position(window + 1) - @whole.position(window)) * (1.0 / F32(intervals))
  for k in 0..marks {
    strip.x[k] = counting[k].mul_add(step.x, @whole.x[window])
    strip.y[k] = counting[k].mul_add(step.y, @whole.y[window])
  }

  use(strip)
}

// The window starts in the first of the legs.
pub inline fn Strip.of_window(hull: Hull, legs: [Leg], grid: Grid, window: Interval) -> Strip {
  Strip.new(hull, legs, grid.origin, grid.time(window * intervals), grid.step())
}

// Each leg writes all the marks from its start on, over those of the legs before.
//
// A point strays from its chord by at most s * (1 - s) * t times the total change in its velocity,
// and half of that if the change is spread evenly. Where the rate of turn changes, an end of the
// keel changes its velocity at once.
inline fn Strip.new(hull: Hull, legs: [Leg], origin: Vector, start: F64, seconds: F64) -> Strip {
  var strip = Strip {}, last_rate = legs[0].turn_rate
  per_second = 1.0 / seconds
  for leg in legs {
    (from, to) = (F32((leg.start - start) * per_second), F32((leg.end - start) * per_second))
    if from > F32(intervals) { break }
    acceleration = leg.most_acceleration(hull.half_length, leg.start, leg.end)
    curve = F32(acceleration * lesser(leg.end - leg.start, seconds / 2.0) * seconds)
    kink = F32((leg.turn_rate - last_rate).abs() * hull.half_length * seconds)
    last_rate = leg.turn_rate
    (position, rates) = ((leg.pose.position - origin).to_f32(), leg.rough_rates())
    for k in 0..marks {
      (run, heading) = track.rough_progress(rates, (counting[k] - from) * F32(seconds))
      (has_begun, begins_by_next) = (from <= counting[k], from < counting[k] + 1.0)
      strip.x[k] = if has_begun { position.x + run.x } else { strip.x[k] }
      strip.y[k] = if has_begun { position.y + run.y } else { strip.y[k] }
      strip.heading_x[k] = if has_begun { heading.x } else { strip.heading_x[k] }
      strip.heading_y[k] = if has_begun { heading.y } else { strip.heading_y[k] }
      strip.bend[k] += if begins_by_next & (to >= counting[k]) { curve } else { 0.0 }
      strip.bend[k] += if begins_by_next & (from >= counting[k]) { kink } else { 0.0 }
    }
  }

  strip
}

pub inline fn Strip.position(self, k: Mark) -> Vec2<F32> { vec2(@x[k], @y[k]) }

pub inline fn Strip.heading(self, k: Mark) -> Vec2<F32> { vec2(@heading_x[k], @heading_y[k]) }

// A row that has this one's least item in every lane.
pub inline fn least(row: Row) -> Row { folded(folded(folded(folded(row, 8), 4), 2), 1) }

inline fn folded(row: Row, apart: Mark) -> Row {
  var result = zeros
  for k in 0..marks { result[k] = lesser(row[k], row[k ^ apart]) }
  result
}
