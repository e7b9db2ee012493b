import random
import ./samples { expect_alike, horizons, random_motion, random_track, spreads, unsifted }
import ./track { Track }

test "ruling hazards out loses no trial's closest approach" (seed: u32) {
  set_time_limit(120s)
  var rng = random.new(seed)
  (horizon, spread) = (horizons[rng.below(horizons.size)], 3.0 * spreads[rng.below(spreads.size)])
  tracks = List.filled_by(rng.between(2, 20), _ => random_track(edit rng, spread, horizon))
  segments = List.filled_by(rng.below(80), _ => samples.random_segment(edit rng, spread))
  (hull, pose) = (tracks[0].hull, tracks[0].legs[0].pose)
  motions = List.filled_by(5, _ => Motion { ..random_motion(edit rng, spread, horizon), pose })
  numbered = tracks + segments.map(segment => samples.fixed(segment.from, segment.to, horizon))
  fleet = Fleet.new(tracks, horizon)
  approaches = Hazards.new(fleet, 0, segments).approaches(motions)
  for i, motion in motions {
    (found, own) = (approaches.get(i), Track.of_motion(hull, motion, horizon))
    expect found.other != 0
    expect_alike(found, unsifted(own, numbered[1..], horizon))
    expect_alike(found, unsifted(own, [numbered[found.other]], horizon))
  }
}
