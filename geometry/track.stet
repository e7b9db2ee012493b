// Where a hull is at each instant, as a chain of legs that have closed forms.
//
// Everything in this folder is in meters, seconds and radians. x is east, y is north, and a
// positive angle is counterclockwise. Time 0 is the start of the look-ahead period.

import math { pi }
import vectors { Vec2, vec2 }
import ./floats { cross, greater, lesser, rotated, stepped }

pub type Vector = Vec2<F64>

// A hull is all the points within `radius` of its keel, a segment that reaches `half_length` ahead
// of its position and as far astern. A channel edge is a hull at rest with no radius.
pub data Hull { half_length: F64, radius: F64 }

// `heading` is a unit vector.
pub data Pose { position: Vector, heading: Vector }

// A stretch of time with one rate of turn and one acceleration. `pose` and `speed` are those at
// `start`.
pub data Leg {
  start: F64,
  end: F64,
  pose: Pose,
  speed: F64,
  acceleration: F64 = 0.0,
  turn_rate: F64 = 0.0,
}

// The legs run from time 0 to the end of the look-ahead period, each starting as the last one ends.
// One that `is_stale` was carried forward from too old a report.
pub data Track { hull: Hull, legs: List<Leg>, is_stale: Bool = false } where legs.size > 0

// A hull, and some of its legs in order.
pub data Path { hull: Hull, legs: [Leg] }

// A part of an edge, which may be a single point.
pub data Segment { from: Vector, to: Vector }

// How a leg starts, in either size of float.
pub data Rates<T: Float> { heading: Vec2<T>, speed: T, acceleration: T, turn_rate: T }

// A stretch of time in which the heading or the speed changes by `rate` each second.
pub data Ramp { start: F64 = 0.0, end: F64 = 0.0, rate: F64 = 0.0 }

// A known pose and speed at `time`, which is 0 or earlier, and the changes that follow. The swings
// are in order and don't overlap.
pub data Motion {
  time: F64 = 0.0,
  pose: Pose,
  speed: F64 = 0.0,
  swings: List<Ramp> = [],
  speed_change: Ramp = Ramp {},
}

// No leg turns further than this, so that the series in `pose_at` is good to 1e-14.
const max_leg_angle = pi / 2.0

// 1/2!, 1/3! and so on.
const series: [F64; 18] = inverse_factorials()

fn inverse_factorials() -> [F64; 18] {
  var terms = [0.5; 18]
  for n in 1..18 { terms[n] = terms[n - 1] / F64(n + 2) }
  terms
}

pub inline fn Leg.pose_at(self, time: F64) -> Pose {
  (run, heading) = @progress(time)
  Pose { position: @pose.position + run, heading }
}

// How far she has moved since the leg began, and her heading.
pub inline fn Leg.progress(self, time: F64) -> (Vector, Vector) {
  rates = Rates {
    heading: @pose.heading,
    speed: @speed,
    acceleration: @acceleration,
    turn_rate: @turn_rate,
  }

  rates.progress(time - @start, (from, x) => alternate_terms(from, x))
}

// Like `Leg.progress`, with as much of the series as 32-bit floats can use.
pub inline fn rough_progress(rates: Rates<F32>, elapsed: F32) -> (Vec2<F32>, Vec2<F32>) {
  rates.progress(elapsed, (from, x) => {
    x2 = x * x
    high = two_rough_terms(from + 8, x).mul_add(x2, two_rough_terms(from + 4, x))
    high.mul_add(x2, two_rough_terms(from, x))
  })
}

// Treats vectors as complex numbers, with z = i * angle. One series, for (e^z - 1 - z) / z^2, then
// gives the rotation and both integrals of the motion. It has no branch or division, so it
// vectorizes, and a straight leg needs no special case.
inline fn Rates.progress(self, elapsed: T, terms: fn(Int, T) -> T) -> (Vec2<T>, Vec2<T>) {
  angle = @turn_rate * elapsed
  z_squared = -angle * angle
  second = vec2(terms(0, z_squared), angle * terms(1, z_squared))
  first = vec2((-angle).mul_add(second.y, 1.0), angle * second.x)
  rotation = vec2((-angle).mul_add(first.y, 1.0), angle * first.x)
  run = stepped(first * @speed, first - second, @acceleration * elapsed) * elapsed
  (rotated(run, @heading), rotated(rotation, @heading))
}

// The polynomial in x whose coefficients are every other term of the series.
inline fn alternate_terms(from: Int, x: F64) -> F64 {
  require 0 <= from <= 1

  x2 = x * x
  x4 = x2 * x2
  low = two_terms(from + 4, x).mul_add(x2, two_terms(from, x))
  high = two_terms(from + 12, x).mul_add(x2, two_terms(from + 8, x))
  series[from + 16].mul_add(x4, high).mul_add(x4, low)
}

inline fn two_terms(from: Int, x: F64) -> F64 { series[from + 2].mul_add(x, series[from]) }

inline fn two_rough_terms(from: Int, x: F32) -> F32 {
  F32(series[from + 2]).mul_add(x, F32(series[from]))
}

pub inline fn Leg.speed_at(self, time: F64) -> F64 { @acceleration.mul_add(time - @start, @speed) }

pub inline fn Leg.is_steady(self) -> Bool { (@turn_rate == 0.0) & (@acceleration == 0.0) }

// The most acceleration that any point of a keel has between two times.
pub inline fn Leg.most_acceleration(self, half_length: F64, from: F64, to: F64) -> F64 {
  rate = @turn_rate.abs()
  speed = greater(@speed_at(from), @speed_at(to)).abs()
  half_length.mul_add(rate, speed).mul_add(rate, @acceleration.abs())
}

// The index of the leg that `time` is in, or the number of legs if they've all ended. Where two
// meet, it's the later.
pub inline fn leg_at(legs: [Leg], time: F64) -> Size {
  // It's nearly always one of the first two, and this step has no branch to mispredict.
  var index = Int(not legs.is_empty() and legs[0].end <= time)
  while index < legs.size and legs[index].end <= time { index += 1 }
  index
}

// Follows a motion, and keeps the part from time 0 to `horizon`, which is after 0.
pub simd fn Track.of_motion(hull: Hull, motion: Motion, horizon: F64) -> Track {
  var legs = List<Leg>(), leg = motion.first_leg(horizon)
  legs.reserve_exact(
    2 * motion.swings.count(swing => swing.end > 0.0 and swing.start < horizon) + 1
  )
  legs.push(leg)
  motion.follow(edit leg, horizon, horizon, next => legs.push(next))
  Track { hull, legs }
}

// How far she is to starboard of where another motion has her, at a time after 0.
pub simd fn Motion.to_starboard_of(self, other: Motion, time: F64) -> F64 {
  pose = @pose_at(time)
  cross(pose.position - other.pose_at(time).position, pose.heading)
}

inline fn Motion.pose_at(self, time: F64) -> Pose {
  var leg = @first_leg(time)
  @follow(edit leg, time, time, _ => {})
  leg.pose_at(time)
}

// The leg that starts at time 0.
pub inline fn Motion.first_leg(self, horizon: F64) -> Leg {
  var leg = Leg { start: @time, end: @time, pose: @pose, speed: @speed }
  @follow(edit leg, 0.0, horizon, _ => {})
  @leg_after(leg, horizon)
}

// Moves on to each next leg and visits it, until one lasts to `time`.
pub inline fn Motion.follow(self, edit leg: Leg, time: F64, horizon: F64, visit: fn(Leg)) {
  var to_go = floats_above(leg.end)
  while leg.end < time {
    decreases to_go

    leg = @leg_after(leg, horizon)
    left = floats_above(leg.end)
    if left >= to_go { panic("a leg ends after it starts") }
    to_go = left
    visit(leg)
  }
}

// How many bit patterns stand for greater floats. It's a whole number that falls as time goes on.
inline fn floats_above(time: F64) -> u64 {
  bits = time.bits()
  if bits >= 1 << 63 { bits } else { (1 << 63) - 1 - bits }
}

// The leg that follows one which ends before `horizon`.
inline fn Motion.leg_after(self, last: Leg, horizon: F64) -> Leg {
  claim if last.end < horizon { result.end > last.end }

  start = last.end
  swing = @swings.get(@swings.partition_point(swing => swing.end <= start)) else Ramp {}
  limit = if start < 0.0 { 0.0 } else { horizon }
  Leg {
    start,
    end: lesser(limit, lesser(@speed_change.change_after(start), swing.cut_after(start, horizon))),
    pose: last.pose_at(start),
    speed: last.speed_at(start),
    acceleration: @speed_change.rate_at(start),
    turn_rate: swing.rate_at(start),
  }
}

pub inline fn Motion.top_speed(self) -> F64 {
  @speed + greater(@speed_change.rate * (@speed_change.end - @speed_change.start), 0.0)
}

pub inline fn Motion.top_turn_rate(self) -> F64 {
  var top = 0.0
  for swing in @swings { top = greater(top, swing.rate.abs()) }
  top
}

// One that's too short to have a direction lies east and west.
pub inline fn Segment.at_rest(self) -> (Hull, Pose) {
  length = (@to - @from).length_squared().sqrt()
  heading = if length > 1e-100 { (@to - @from) / length } else { vec2(1.0, 0.0) }
  (Hull { half_length: length / 2.0, radius: 0.0 }, Pose { position: (@from + @to) / 2.0, heading })
}

pub inline fn Segment.with_path(self, horizon: F64, use: fn(Path)) {
  (hull, pose) = @at_rest()
  use(Path { hull, legs: [Leg { start: 0.0, end: horizon, pose, speed: 0.0 }] })
}

pub inline fn Track.path(self) -> Path { Path { hull: @hull, legs: @legs } }

pub inline fn Path.grown(self, padding: F64) -> Path {
  Path { hull: Hull { ..@hull, radius: @hull.radius + padding }, legs: @legs }
}

pub fn Track.is_steady(self) -> Bool { @legs.size == 1 and @legs[0].is_steady() }

// All that she turns by, to either side.
pub fn Track.angle_turned(self) -> F64 {
  @legs.sum(leg => leg.turn_rate.abs() * (leg.end - leg.start))
}

fn Ramp.rate_at(self, time: F64) -> F64 {
  if @start <= time < @end { @rate } else { 0.0 }
}

// When the ramp next starts or ends.
inline fn Ramp.change_after(self, time: F64) -> F64 {
  if time < @start { @start } else if time < @end { @end } else { F64.infinity() }
}

// When a swing next needs a new leg. A wide one is cut into equal parts.
inline fn Ramp.cut_after(self, time: F64, horizon: F64) -> F64 {
  seconds = lesser(@end, horizon) - @start
  angle = @rate.abs() * seconds
  if angle > max_leg_angle and time >= @start {
    count = (angle / max_leg_angle).ceil().to_int() else panic("a swing's angle is finite")

    // This is the last cut that she has reached, or the next if it's rounded up.
    reached = ((time - @start) / seconds * F64(count)).to_int_clamped(low: 1)
    for i in reached..count {
      cut = @start + seconds * F64(i) / F64(count)
      if cut > time { return cut }
    }
  }

  @change_after(time)
}
