import random
import ./samples { expect_alike, horizons, random_track, spreads, unsifted }

test "a hazard that's just within the limit is found, and one just outside isn't" (seed: u32) {
  var rng = random.new(seed)
  (horizon, spread) = (horizons[rng.below(horizons.size)], spreads[rng.below(spreads.size)])
  tracks = List.filled_by(rng.between(1, 3), _ => random_track(edit rng, spread, horizon))
  segments = List.filled_by(rng.between(1, 5), _ => samples.random_segment(edit rng, spread))
  motion = samples.random_motion(edit rng, spread, horizon)
  own = Track.of_motion(tracks[0].hull, motion, horizon)
  numbered = tracks + segments.map(segment => samples.fixed(segment.from, segment.to, horizon))
  expected = unsifted(own, numbered[1..], horizon)
  found = nearest(tracks, segments, :everything, 0, motion, horizon, expected.ceiling + 0.1)
  expect_alike(found, expected)
  expect_alike(found, unsifted(own, [numbered[found.other]], horizon))
  limit = expected.distance - 0.1
  if limit > 0.0 {
    expect nearest(tracks, segments, :everything, 0, motion, horizon, limit).ceiling == limit
  }
}
