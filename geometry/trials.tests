import random
import ./recheck
import ./samples { expect_alike, horizons, random_motion, random_track, spreads, unsifted }
import ./track { Track }

test "ruling hazards out loses no trial's closest approach" (seed: u32) {
  set_time_limit(120s)
  var rng = random.new(seed)
  (horizon, spread) = (horizons[rng.below(horizons.size)], 3.0 * spreads[rng.below(spreads.size)])
  tracks = List.filled_by(rng.between(2, 20), _ => random_track(edit rng, spread, horizon))
  segments = List.filled_by(rng.below(80), _ => samples.random_segment(edit rng, spread))
  (hull, pose) = (tracks[0].hull, tracks[0].legs[0].pose)
  motions = List.filled_by(5, _ => Motion { ..random_motion(edit rng, spread, horizon), pose })
  numbered = tracks + segments.map(segment => samples.fixed(segment.from, segment.to, horizon))
  fleet = Fleet.new(tracks, horizon)
  approaches = Hazards.new(fleet, 0, segments, :everything).approaches(motions)
  for i, motion in motions {
    (found, own) = (approaches.get(i), Track.of_motion(hull, motion, horizon))
    expect found.other != 0
    expect_alike(found, unsifted(own, numbered[1..], horizon))
    expect_alike(found, unsifted(own, [numbered[found.other]], horizon))
  }
}

test "both searches can leave out the vessels, the stale ones or the edges" (seed: u32) {
  set_time_limit(120s)
  var rng = random.new(seed)
  (horizon, spread) = (horizons[rng.below(horizons.size)], 3.0 * spreads[rng.below(spreads.size)])
  tracks = List.filled_by(rng.between(2, 8), i => {
    Track { ..random_track(edit rng, spread, horizon), is_stale: i != 1 and rng.chance(0.5) }
  })

  segments = List.filled_by(rng.between(1, 20), _ => samples.random_segment(edit rng, spread))
  motion = Motion { ..random_motion(edit rng, spread, horizon), pose: tracks[0].legs[0].pose }
  numbered = tracks + segments.map(segment => samples.fixed(segment.from, segment.to, horizon))
  (fleet, own) = (Fleet.new(tracks, horizon), Track.of_motion(tracks[0].hull, motion, horizon))
  for (scope, first, end, skips_stale) in [
    (Scope.vessels, 1, tracks.size, false),
    (Scope.edges, tracks.size, numbered.size, false),
    (Scope.fresh_vessels_and_edges, 1, numbered.size, true),
    (Scope.fresh_vessels, 1, tracks.size, true),
  ] {
    others = numbered[first..end].filter(other => not (skips_stale and other.is_stale))
    expected = unsifted(own, others, horizon)
    sifted = Hazards.new(fleet, 0, segments, scope).approaches([motion]).get(0)
    limit = expected.ceiling + 0.1
    limited = Hazards.new(fleet, 0, segments, scope, limit).approaches([motion]).get(0)
    rechecked = recheck.nearest(tracks, segments, scope, 0, motion, horizon, limit)
    for found in [sifted, limited, rechecked] {
      expect first <= found.other < end and not (skips_stale and numbered[found.other].is_stale)
      expect_alike(found, expected)
      expect_alike(found, unsifted(own, [numbered[found.other]], horizon))
    }
  }
}
