import random
import ./samples { expect_alike, horizons, random_track, spreads, unsifted }

test "sifting loses no pair's closest approach, or its first time within a margin" (seed: u32) {
  var rng = random.new(seed)
  (horizon, spread) = (horizons[rng.below(horizons.size)], spreads[rng.below(spreads.size)])
  tracks = List
    .filled_by(12, _ => random_track(edit rng, spread, horizon))
    .sorted_by(track => track.legs.size)
  fleet = Fleet.new(tracks, horizon)
  pairs = Pairs.new(fleet)
  for later, own in tracks {
    approaches = pairs.approaches(later, later + 1)
    for earlier in 0..later {
      (found, other) = (approaches.get(earlier), tracks[earlier..earlier + 1])
      expect_alike(found, unsifted(own, other, horizon))
      if found.ceiling >= 100.0 { continue }
      time = pairs.times_within(100.0, [Closest { later, earlier, time: found.time }])[0]
      expect (time - unsifted(own, other, horizon, 100.0).time).abs() <= 0.1
    }
  }
}
