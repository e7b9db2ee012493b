// Measures one motion against every hazard, for the whole look-ahead period. Unlike trials.stet, it
// uses no 32-bit floats, so its answer doesn't rest on their error bounds.

import ./solver { Approach, Approaches, Label, Solver }
import ./track { Motion, Segment, Track }

// What the hull at `own` comes nearest to, if she follows `motion`. Hazards are numbered as in
// trials.stet. If none is within `limit`, only the distance means anything, and is about that.
pub simd fn nearest(
  tracks: [Track],
  segments: [Segment],
  own: Size,
  motion: Motion,
  horizon: F64,
  limit: F64,
) -> Approach {
  proved require own < tracks.size

  followed = Track.of_motion(tracks[own].hull, motion, horizon)
  var known = Approaches.unknown(1)
  known.put(0, Approach { distance: limit, ceiling: limit })
  var search = Solver.new(known)
  for number, other in tracks {
    if number == own { continue }
    search.add(Label { question: 0, other: number }, followed.path(), other.path(), 0.0, horizon)
  }

  for i, segment in segments {
    segment.with_path(horizon, other => {
      search.add(
        Label { question: 0, other: tracks.size + i },
        followed.path(),
        other,
        0.0,
        horizon,
      )
    })
  }

  search.finish().get(0)
}
