import random
import ./samples { horizons, random_track, spreads }

// The strip starts after `first` steps, and each of its intervals is `steps` long.
fn expect_holds_keel(strip: Strip, shape: Shape, track: Track, grid: Grid, first: Int, steps: Int) {
  for along in [-track.hull.half_length, track.hull.half_length] {
    ends = List.filled_by(
      marks,
      k => grid.origin + strip.position(k).to_f64() + strip.heading(k).to_f64() * along,
    )
    for k in 0..intervals {
      swing = (strip.heading(k + 1) - strip.heading(k)).length() * shape.half_length
      expect swing <= shape.swing * F32(steps) + shape.error
      for s in [0.0, 0.1, 0.5, 0.8, 1.0] {
        time = grid.step() * (F64(first) + F64(steps) * (F64(k) + s))
        pose = track.legs[track.legs.count(leg => leg.start <= time) - 1].pose_at(time)
        stray = (pose.position + pose.heading * along - ends[k].mix(ends[k + 1], s)).length()

        // The other half of the error is for the sieve's own rounding.
        expect stray <= F64(strip.bend[k]) * s * (1.0 - s) + F64(shape.error) / 2.0
      }
    }
  }
}

test "a keel's ends stay as near to their chords as a sketch says" (seed: u32) {
  var rng = random.new(seed)
  grid = Grid { origin: vec2(100.0, -200.0), horizon: horizons[rng.below(horizons.size)] }
  spread = spreads[rng.below(spreads.size)]
  track = random_track(edit rng, spread, grid.horizon)
  sketch = Sketch.new(track, grid)
  expect_holds_keel(sketch.whole(), sketch.shape, track, grid, 0, intervals)
  for window in 0..intervals {
    expect_holds_keel(sketch.window(window), sketch.shape, track, grid, window * intervals, 1)
  }
}

test "a sketch holds a keel's ends after a turn that's too brief for a 32-bit time" {
  grid = Grid { origin: vec2(0.0, 0.0), horizon: 604_800.0 }
  start = 570_000.0 + 1234.5 * F64(each(0..20))
  motion = track.Motion {
    pose: track.Pose { position: grid.origin, heading: vec2(1.0, 0.0) },
    speed: 10.0,
    swings: [track.Ramp { start, end: start + 0.01, rate: 1.0 }],
  }

  track = Track.of_motion(Hull { half_length: 0.01, radius: 1.0 }, motion, grid.horizon)
  (sketch, last) = (Sketch.new(track, grid), intervals - 1)
  expect_holds_keel(sketch.window(last), sketch.shape, track, grid, last * intervals, 1)
}
