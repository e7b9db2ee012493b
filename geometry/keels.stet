// How near two moving keels come, without branches, so that a loop over lanes can use it.
//
// Two segments that don't cross are nearest at an end of one of them, and they can't begin to cross
// until an end touches. So it's enough to watch each of the four ends from the other hull's frame,
// where that hull's keel lies still on the x axis. Each end is taken to move along a chord there,
// which is exact unless a hull is turning or changing speed.

import vectors { Vec2, vec2 }
import ./floats { cross, dot, greater, lesser, stepped, within }
import ./track { Pose, Vector }

// Distances that differ by less than this are equal, and the earlier one is chosen. Otherwise
// rounding would decide when two parallel hulls are nearest.
pub const tie = 1e-6

// A keel at the start and at the end of a span of time.
pub data Sweep { half_length: F64, from: Pose, to: Pose }

// `fraction` is how far through the span the distance is first reached, from 0 to 1.
pub data Nearest { distance: F64, fraction: F64 }

data Candidate { squared_distance: F64, fraction: F64 }

pub inline fn nearest(a: Sweep, b: Sweep) -> Nearest {
  (a_bow, a_stern, a_straddles) = watch_ends(a, b)
  (b_bow, b_stern, b_straddles) = watch_ends(b, a)
  least = lesser(
    lesser(a_bow.squared_distance, a_stern.squared_distance),
    lesser(b_bow.squared_distance, b_stern.squared_distance),
  )

  distance = least.sqrt()
  limit = greater(least, (distance + tie) * (distance + tie))
  fraction = lesser(
    lesser(a_bow.fraction_within(limit), a_stern.fraction_within(limit)),
    lesser(b_bow.fraction_within(limit), b_stern.fraction_within(limit)),
  )

  start_crossed = a_straddles & b_straddles
  Nearest {
    distance: if start_crossed { 0.0 } else { distance },
    fraction: if start_crossed { 0.0 } else { fraction },
  }
}

inline fn Candidate.fraction_within(self, squared_limit: F64) -> F64 {
  if @squared_distance <= squared_limit { @fraction } else { 1.0 }
}

// How near the bow and the stern of `moving` come to the observer's keel, and whether they start on
// opposite sides of its line. Keels on one line mustn't seem to cross because of rounding.
inline fn watch_ends(moving: Sweep, observer: Sweep) -> (Candidate, Candidate, Bool) {
  (bow_from, stern_from) = ends_seen_from(observer.from, moving.from, moving.half_length)
  (bow_to, stern_to) = ends_seen_from(observer.to, moving.to, moving.half_length)
  straddles = (lesser(bow_from.y, stern_from.y) < -tie) & (greater(bow_from.y, stern_from.y) > tie)
  bow = chord_to_keel(bow_from, bow_to, observer.half_length)
  stern = chord_to_keel(stern_from, stern_to, observer.half_length)
  (bow, stern, straddles)
}

inline fn ends_seen_from(observer: Pose, pose: Pose, half_length: F64) -> (Vector, Vector) {
  offset = pose.position - observer.position
  center = vec2(observer.heading.dot(offset), observer.heading.cross(offset))
  heading = vec2(observer.heading.dot(pose.heading), observer.heading.cross(pose.heading))
  (center + heading * half_length, center - heading * half_length)
}

// A line is nearest to the keel at the keel's closest point to where the line meets the x axis. The
// distance along the line is convex, so the chord's best point is the line's, clamped to the chord.
inline fn chord_to_keel(from: Vector, to: Vector, half_length: F64) -> Candidate {
  step = to - from
  meets_axis = if step.y.abs() > tie { from.x - from.y * step.x / step.y } else { from.x }
  on_keel = vec2(lesser(greater(meets_axis, -half_length), half_length), 0.0)
  squared_step = step.length_squared()
  along = if squared_step > tie * tie { (on_keel - from).dot(step) / squared_step } else { 0.0 }
  fraction = lesser(greater(along, 0.0), 1.0)
  point = from + step * fraction
  overhang = greater(point.x.abs() - half_length, 0.0)
  Candidate { squared_distance: overhang * overhang + point.y * point.y, fraction }
}

// `heading` is a unit vector.
pub data Keel<T: Float> { heading: Vec2<T>, half_length: T }

// The shortest vector from keel `b` to keel `a`, whose middle is at `offset` from b's. It starts at
// a's nearest point to where their lines meet, and goes to the nearest on b, and back. If they're
// parallel, any start will do.
pub inline fn between<T: Float + Ordered>(offset: Vec2<T>, a: Keel<T>, b: Keel<T>) -> Vec2<T> {
  cosine = dot(a.heading, b.heading)
  meeting = a.limited(cross(b.heading, offset) / cross(a.heading, b.heading))
  along_b = b.limited(meeting.mul_add(cosine, dot(offset, b.heading)))
  along_a = a.limited(along_b.mul_add(cosine, -dot(offset, a.heading)))
  stepped(stepped(offset, b.heading, -along_b), a.heading, along_a)
}

inline fn Keel.limited<T: Float + Ordered>(self, along: T) -> T {
  within(along, -@half_length, @half_length)
}

// When two keels that don't turn are first nearest, as the offset changes steadily by `step`. It's
// a fraction of the step, from 0 to 1. If they cross, it's any time at which they're crossed.
//
// The vectors between their points fill a parallelogram, whose nearest corner passes abeam of the
// origin. The distance is convex in time, so a time outside the step is moved to its nearer end.
pub inline fn nearest_fraction(offset: Vector, step: Vector, a: Keel<F64>, b: Keel<F64>) -> F64 {
  side = within(cross(offset, step) / (width(a, step).abs() + width(b, step).abs()), -1.0, 1.0)
  ahead = dot(offset, step) + lead(a, step, side) + lead(b, step, side)
  squared_step = dot(step, step)
  if squared_step > tie * tie { within(-ahead / squared_step, 0.0, 1.0) } else { 0.0 }
}

inline fn width(keel: Keel<F64>, step: Vector) -> F64 {
  cross(step, keel.heading) * keel.half_length
}

// How far along `step` the keel's end on that side is. If both are as near, it's the leading one.
inline fn lead(keel: Keel<F64>, step: Vector, side: F64) -> F64 {
  (across, along) = (width(keel, step), dot(step, keel.heading) * keel.half_length)
  is_parallel = across * across <= dot(step, step) * (tie * tie / 16.0)
  if is_parallel {
    along.abs()
  } else {
    along * if across < 0.0 { -side } else { side }
  }
}
