// Compares two strips, to find the intervals that may hold their closest approach.

import vectors { vec2 }
import ./floats { dot, greater }
import ./keels { Keel }
import ./sketch { Grid, Interval, Row, Shape, Strip, intervals, marks, zeros }

// Bit k stands for interval k.
pub type Intervals = u32

const all_intervals: Intervals = (1 << intervals) - 1

// Whether a strip's first and last marks are measured exactly somewhere else.
pub data Known { start: Bool, end: Bool }

// How two keels lie at each mark, and how they move in the interval after it. A vector between
// their points changes by at most the root of `squared_step`.
pub data Gaps { squared_distance: Row = zeros, squared_step: Row = zeros, bend: Row = zeros }

// Each of the strips' intervals is `steps` long.
pub inline fn Gaps.measure(
  edit self,
  a: Strip,
  a_shape: Shape,
  b: Strip,
  b_shape: Shape,
  steps: Int,
) {
  var x = zeros, y = zeros
  for k in 0..marks {
    (x[k], y[k]) = (a.x[k] - b.x[k], a.y[k] - b.y[k])
    a_keel = Keel { heading: a.heading(k), half_length: a_shape.half_length }
    b_keel = Keel { heading: b.heading(k), half_length: b_shape.half_length }
    apart = keels.between(vec2(x[k], y[k]), a_keel, b_keel)
    @squared_distance[k] = dot(apart, apart)
    @bend[k] = a.bend[k] + b.bend[k]
  }

  // (step + swing)^2 is at most 9/8 step^2 + 9 swing^2, which needs no root.
  swing = (a_shape.swing + b_shape.swing) * F32(3 * steps)
  for k in 0..marks {
    step = vec2(x[(k + 1) % marks] - x[k], y[(k + 1) % marks] - y[k])
    @squared_step[k] = dot(step, step).mul_add(1.125, swing * swing)
  }
}

// At one of the marks, the gap is at most this. It's negative if the hulls surely overlap.
pub inline fn Gaps.ceiling(self, a: Shape, b: Shape) -> F32 {
  sketch.least(@squared_distance)[0].sqrt() + (a.error + b.error) - (a.radius + b.radius)
}

// The intervals that have to be solved, given the least ceiling of the marks that were measured.
// In the others, the gap stays above that of the nearest mark, or the hulls have already touched.
//
// A mark that may be the nearest is solved with an interval beside it, unless it's known. Even so,
// there may be a first touch to find before the last one.
pub inline fn Gaps.suspects(self, a: Shape, b: Shape, ceiling: F32, known: Known) -> Intervals {
  (radius, error) = (a.radius + b.radius, a.error + b.error)
  level = greater(ceiling, 0.0) + radius
  var spare = zeros, overlaps: u32 = 0
  for k in 0..marks {
    distance = @squared_distance[k].sqrt()
    above = greater(distance - (level + error), 0.0)
    spare[k] = above * (above + 2.0 * level)
    overlaps |= if distance < radius - error { u32(1) << k } else { 0 }
  }

  // The squared distance sags below the line between two marks by at most `sag * s * (1 - s)`. So
  // it stays above the level's if the sag is less than (sqrt(spare) + sqrt(next_spare))^2.
  var safe: u32 = 0, ends_near: u32 = 0
  for k in 0..marks {
    next_spare = spare[(k + 1) % marks]
    sag = @bend[k].mul_add(@bend[k].mul_add(0.25, 2.0 * level), @squared_step[k])
    excess = sag - spare[k] - next_spare
    safe |= if excess * excess.abs() < 4.0 * spare[k] * next_spare { u32(1) << k } else { 0 }
    ends_near |= if next_spare == 0.0 { u32(1) << k } else { 0 }
  }

  skips_end = known.end & (ceiling > 2.0 * error)
  before_overlap = (overlaps -% 1) & ~overlaps
  near = ends_near & (all_intervals >> Int(skips_end))
  (((~safe & all_intervals) | near) & before_overlap)
    | u32(Int((spare[0] == 0.0) & (not known.start)))
}

// The time from the first of some steps in a window to the last.
pub inline fn extent(steps: Intervals, window: Interval, grid: Grid) -> (F64, F64) {
  first = window * intervals
  (grid.time(first + steps.trailing_zeros()), grid.time(first + steps.bit_width()))
}
