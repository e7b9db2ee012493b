// Measures one motion against every hazard in a scope, for the whole look-ahead period. Unlike
// trials.stet, it uses no 32-bit floats, so its answer doesn't rest on their error bounds.

import ./floats { lesser }
import ./scope { Scope }
import ./solver { Approach, Approaches, Label, Solver }
import ./track { Hull, Leg, Motion, Path, Segment, Track, Vector }

data Disk { center: Vector, radius: F64 }

// What the hull at `own` comes nearest to, if she follows `motion`. Hazards are numbered as in
// trials.stet. If none is within `limit`, only the distance means anything, and is about that.
pub simd fn nearest(
  tracks: [Track],
  segments: [Segment],
  scope: Scope,
  own: Size,
  motion: Motion,
  horizon: F64,
  limit: F64,
) -> Approach {
  proved require own < tracks.size

  hull = tracks[own].hull
  followed = Track.of_motion(hull, motion, horizon)
  var known = Approaches.unknown(1)
  known.put(0, Approach { distance: limit, ceiling: limit })
  var search = Solver.new(known)
  for number, other in tracks {
    if number == own or not scope.has(other) { continue }
    search.add(Label { question: 0, other: number }, followed.path(), other.path(), 0.0, horizon)
  }

  if not scope.has_edges { return search.finish().get(0) }
  for n, leg in followed.legs {
    (swept, rest) = (Disk.swept(hull, leg), Path { hull, legs: followed.legs[n..] })
    for i, segment in segments {
      if swept.is_beyond(limit, segment) { continue }
      label = Label { question: 0, other: tracks.size + i }
      segment.with_path(horizon, other => search.add(label, rest, other, leg.start, leg.end))
    }
  }

  search.finish().get(0)
}

// She's never further than half her run from the point midway between the leg's ends.
inline fn Disk.swept(hull: Hull, leg: Leg) -> Disk {
  run = max(leg.speed, leg.speed_at(leg.end)) * (leg.end - leg.start)
  center = (leg.pose.position + leg.pose_at(leg.end).position) / 2.0
  Disk { center, radius: run / 2.0 + hull.half_length + hull.radius }
}

// Whether the segment is surely more than `gap` outside. If its nearest point isn't an end, then
// that point, the center and an end that's at most half its length away make a right angle. A third
// of the squared length, where a quarter would do, leaves room for rounding.
inline fn Disk.is_beyond(self, gap: F64, segment: Segment) -> Bool {
  to_an_end =
    lesser((segment.from - @center).length_squared(), (segment.to - @center).length_squared())
  to_an_end - (segment.to - segment.from).length_squared() / 3.0 > (@radius + gap).powi(2)
}
