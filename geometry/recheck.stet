// Measures one motion against every hazard, for the whole look-ahead period. Unlike trials.stet, it
// uses no 32-bit floats, so its answer doesn't rest on their error bounds.

import ./solver { Approach, Label, Solver }
import ./track { Motion, Segment, Track }

// What the hull at `own` comes nearest to, if she follows `motion`. Hazards are numbered as in
// trials.stet. If none is within `limit`, only the distance means anything, and is about that.
pub simd fn nearest(
  tracks: [Track],
  segments: [Segment],
  own: Size,
  motion: Motion,
  horizon: F64,
  limit: F64,
) -> Approach {
  require own < tracks.size

  followed = Track.of_motion(tracks[own].hull, motion, horizon)
  var search = Solver.new(1)
  search.approaches.put(0, Approach { distance: limit, ceiling: limit })
  for number, other in tracks {
    if number == own { continue }
    search.add(Label.new(0, number), followed.path(), other.path(), 0.0, horizon)
  }

  for i, segment in segments {
    segment.with_path(horizon, other => {
      search.add(Label.new(0, tracks.size + i), followed.path(), other, 0.0, horizon)
    })
  }

  search.finish()
  search.approaches.get(0)
}
