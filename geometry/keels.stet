// How near two keels come, without branches, so that a loop over lanes can use it.

import vectors { Vec2, vec2 }
import ./floats { cross, dot, greater, lesser, stepped, within }
import ./track { Vector }

// Distances that differ by less than this are equal, and the earlier one is chosen. Otherwise
// rounding would decide when two parallel hulls are nearest.
pub const tie = 1e-6

// `heading` is a unit vector.
pub data Keel<T: Float> { heading: Vec2<T>, half_length: T }

// The shortest vector from keel `b` to keel `a`, whose middle is at `offset` from b's. It starts at
// a's nearest point to where their lines meet, and goes to the nearest on b, and back. If they're
// parallel, any start will do.
pub inline fn between<T: Float + Ordered>(offset: Vec2<T>, a: Keel<T>, b: Keel<T>) -> Vec2<T> {
  cosine = dot(a.heading, b.heading)
  meeting = a.limited(cross(b.heading, offset) / cross(a.heading, b.heading))
  along_b = b.limited(meeting.mul_add(cosine, dot(offset, b.heading)))
  along_a = a.limited(along_b.mul_add(cosine, -dot(offset, a.heading)))
  stepped(stepped(offset, b.heading, -along_b), a.heading, along_a)
}

inline fn Keel.limited<T: Float + Ordered>(self, along: T) -> T {
  within(along, -@half_length, @half_length)
}

// When two keels that don't turn are first nearest, as the offset changes steadily by `step`. It's
// a fraction of the step, from 0 to 1. If they cross, it's any time at which they're crossed.
//
// The vectors between their points fill a parallelogram, whose nearest corner passes abeam of the
// origin. The distance is convex in time, so a time outside the step is moved to its nearer end.
pub inline fn nearest_fraction(offset: Vector, step: Vector, a: Keel<F64>, b: Keel<F64>) -> F64 {
  side = within(cross(offset, step) / (width(a, step).abs() + width(b, step).abs()), -1.0, 1.0)
  ahead = dot(offset, step) + lead(a, step, side) + lead(b, step, side)
  squared_step = dot(step, step)
  if squared_step > tie * tie { within(-ahead / squared_step, 0.0, 1.0) } else { 0.0 }
}

inline fn width(keel: Keel<F64>, step: Vector) -> F64 {
  cross(step, keel.heading) * keel.half_length
}

// How far along `step` the keel's end on that side is. If both are as near, it's the leading one.
inline fn lead(keel: Keel<F64>, step: Vector, side: F64) -> F64 {
  (across, along) = (width(keel, step), dot(step, keel.heading) * keel.half_length)
  is_parallel = across * across <= dot(step, step) * (tie * tie / 16.0)
  if is_parallel {
    along.abs()
  } else {
    along * if across < 0.0 { -side } else { side }
  }
}
