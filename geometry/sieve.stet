// Compares two strips, to find the intervals that may hold their closest approach.

import vectors { Vec2, vec2 }
import ./floats { dot, greater, lesser }
import ./keels { Keel }
import ./sketch { Block, Grid, Interval, Mark, Row, Shape, Strip, intervals, marks, zeros }

// Bit k stands for interval k.
pub type Intervals = u32 where it < 1 << intervals

// How many steps make one interval of a strip.
pub type Steps = Int where 1 <= it <= intervals

const all_intervals: Intervals = (1 << intervals) - 1

// Whether a strip's first and last marks are measured exactly somewhere else.
pub data Known { start: Bool, end: Bool }

// How two keels lie at each mark, and how they move in the interval after it. A vector between
// their points changes by at most the root of `squared_step`.
pub data Gaps { squared_distance: Row = zeros, squared_step: Row = zeros, bend: Row = zeros }

// What two hulls add up to. They touch if their keels are `radius` apart.
data Pairing { radius: F32, error: F32 }

// Bit k of these is set if interval k stays above the level, if it ends at or below it, and if it
// starts with the hulls surely overlapping.
data IntervalFlags { safe: u32, ends_near: u32, overlaps: u32 }

// Each of the strips' intervals is `steps` long.
pub inline fn Gaps.measure(
  edit self,
  a: Strip,
  a_shape: Shape,
  b: Strip,
  b_shape: Shape,
  steps: Steps,
) {
  var x = zeros, y = zeros
  for k in 0..marks {
    (x[k], y[k]) = (a.x[k] - b.x[k], a.y[k] - b.y[k])
    @squared_distance[k] =
      squared_distance(vec2(x[k], y[k]), a.heading(k), a_shape, b.heading(k), b_shape)
    @bend[k] = a.bend[k] + b.bend[k]
  }

  for k in 0..marks {
    step = vec2(x[(k + 1) % marks] - x[k], y[(k + 1) % marks] - y[k])
    @squared_step[k] = squared_step(step, a_shape, b_shape, steps)
  }
}

// At one of the marks, the gap is at most this. It's negative if the hulls surely overlap.
pub inline fn Gaps.ceiling(self, a: Shape, b: Shape) -> F32 {
  Pairing.new(a, b).ceiling(sketch.least(@squared_distance)[0].sqrt())
}

// The intervals that have to be solved, given the least ceiling of the marks that were measured.
// In the others, the gap stays above that of the nearest mark, or the hulls have already touched.
//
// A mark that may be the nearest is solved with an interval beside it, unless it's known. If the
// hulls may touch there, it's always solved with the one before it, which may hold the first touch.
pub inline fn Gaps.suspects(self, a: Shape, b: Shape, ceiling: F32, known: Known) -> Intervals {
  pairing = Pairing.new(a, b)
  level = pairing.level(ceiling)
  var spare = zeros, safe: u32 = 0, ends_near: u32 = 0, overlaps: u32 = 0
  for k in 0..marks {
    distance = @squared_distance[k].sqrt()
    spare[k] = pairing.spare(distance, level)
    overlaps |= bit(k, pairing.overlaps(distance))
  }

  for k in 0..marks {
    next_spare = spare[(k + 1) % marks]
    safe |= bit(k, stays_above(level, spare[k], next_spare, @squared_step[k], @bend[k]))
    ends_near |= bit(k, next_spare == 0.0)
  }

  starts_near = (spare[0] == 0.0) & (not known.start)
  pairing.suspects(IntervalFlags { safe, ends_near, overlaps }, ceiling, known.end)
    | bit(0, starts_near)
}

// Gives the ceiling and the suspect windows of a whole strip with each sketch in a block, as `Gaps`
// would if both ends were known. With a pair in each lane, nothing has to cross between lanes.
pub inline fn suspect_windows(
  whole: Strip,
  shape: Shape,
  block: Block,
) -> (Row, [Intervals; marks]) {
  var squared = [zeros; marks], least = [F32.infinity(); marks]
  for n, poses in block.poses {
    for k in 0..marks {
      offset = whole.position(n) - poses.position(k)
      squared[n][k] =
        squared_distance(offset, whole.heading(n), shape, poses.heading(k), block.shape(k))
      least[k] = lesser(least[k], squared[n][k])
    }
  }

  var ceilings = zeros, levels = zeros
  for k in 0..marks {
    pairing = Pairing.new(shape, block.shape(k))
    ceilings[k] = pairing.ceiling(least[k].sqrt())
    levels[k] = pairing.level(ceilings[k])
  }

  var spare = [zeros; marks], overlaps = [u32(0); marks]
  for n in 0..marks {
    for k in 0..marks {
      (pairing, distance) = (Pairing.new(shape, block.shape(k)), squared[n][k].sqrt())
      spare[n][k] = pairing.spare(distance, levels[k])
      overlaps[k] |= bit(n, pairing.overlaps(distance))
    }
  }

  var safe = [u32(0); marks], ends_near = [u32(0); marks]
  for n in 0..intervals {
    (from, to, run) =
      (block.poses[n], block.poses[n + 1], whole.position(n + 1) - whole.position(n))
    for k in 0..marks {
      step = squared_step(to.position(k) - from.position(k) - run, shape, block.shape(k), intervals)
      bend = whole.bend[n] + from.bend[k]
      safe[k] |= bit(n, stays_above(levels[k], spare[n][k], spare[n + 1][k], step, bend))
      ends_near[k] |= bit(n, spare[n + 1][k] == 0.0)
    }
  }

  var windows = [Intervals(0); marks]
  for k in 0..marks {
    flags = IntervalFlags { safe: safe[k], ends_near: ends_near[k], overlaps: overlaps[k] }
    windows[k] = Pairing.new(shape, block.shape(k)).suspects(flags, ceilings[k], true)
  }

  (ceilings, windows)
}

inline fn squared_distance(
  offset: Vec2<F32>,
  a_heading: Vec2<F32>,
  a: Shape,
  b_heading: Vec2<F32>,
  b: Shape,
) -> F32 {
  a_keel = Keel { heading: a_heading, half_length: a.half_length }
  b_keel = Keel { heading: b_heading, half_length: b.half_length }
  apart = keels.between(offset, a_keel, b_keel)
  dot(apart, apart)
}

// (step + swing)^2 is at most 9/8 step^2 + 9 swing^2, which needs no root.
inline fn squared_step(step: Vec2<F32>, a: Shape, b: Shape, steps: Steps) -> F32 {
  swing = (a.swing + b.swing) * F32(3 * steps)
  dot(step, step).mul_add(1.125, swing * swing)
}

// The squared distance sags below the line between two marks by at most `sag * s * (1 - s)`. So it
// stays above the level's if the sag is less than (sqrt(spare) + sqrt(next_spare))^2.
inline fn stays_above(
  level: F32,
  spare: F32,
  next_spare: F32,
  squared_run: F32,
  bend: F32,
) -> Bool {
  sag = bend.mul_add(bend.mul_add(0.25, 2.0 * level), squared_run)
  excess = sag - spare - next_spare
  excess * excess.abs() < 4.0 * spare * next_spare
}

inline fn Pairing.new(a: Shape, b: Shape) -> Pairing {
  Pairing { radius: a.radius + b.radius, error: a.error + b.error }
}

inline fn Pairing.ceiling(self, distance: F32) -> F32 { distance + @error - @radius }

// The distance between the keels below which the gap matters.
inline fn Pairing.level(self, ceiling: F32) -> F32 { greater(ceiling, 0.0) + @radius }

// The true squared distance at a mark exceeds the level's by this much, or else this is 0.
inline fn Pairing.spare(self, distance: F32, level: F32) -> F32 {
  above = greater(distance - (level + @error), 0.0)
  above * (above + 2.0 * level)
}

inline fn Pairing.overlaps(self, distance: F32) -> Bool { distance < @radius - @error }

inline fn Pairing.suspects(
  self,
  flags: IntervalFlags,
  ceiling: F32,
  is_end_known: Bool,
) -> Intervals {
  unsafe = ~flags.safe & all_intervals
  covered = (unsafe >> 1) | bit(intervals - 1, is_end_known)
  near = flags.ends_near & if ceiling > 2.0 * @error { ~covered } else { all_intervals }

  // With no overlap, this wraps around to every bit.
  before_overlap = (flags.overlaps -% 1) & ~flags.overlaps
  (unsafe | near) & before_overlap & all_intervals
}

inline fn bit(k: Mark, is_set: Bool) -> u32 {
  if is_set { u32(1) << k } else { 0 }
}

// The time from the first of some steps in a window to the last.
pub inline fn extent(steps: Intervals, window: Interval, grid: Grid) -> (F64, F64) {
  first = window * intervals
  (grid.time(first + steps.trailing_zeros()), grid.time(first + steps.bit_width()))
}
