// Random tracks, and the answer that the solver gives when nothing is ruled out first.

import random { Rng }
import vectors { vec2 }
import ./fleet { Fleet }
import ./helm { Order }
import ./keels { Keel }
import ./solver { Approach, Approaches, Label, Solver }
import ./track { Hull, Leg, Motion, Pose, Ramp, Segment, Track, Vector }

pub const horizons = [1.0, 150.0, 900.0, 7200.0, 604_800.0]
pub const spreads = [300.0, 1500.0, 10_000.0, 1e7]

pub fn between(edit rng: Rng, low: F64, high: F64) -> F64 { low + (high - low) * rng.float() }

pub fn random_hull(edit rng: Rng) -> Hull {
  Hull { half_length: between(edit rng, 2.0, 175.0), radius: between(edit rng, 1.0, 25.0) }
}

// A motion from within `spread` of the origin. One in four is steady.
pub fn random_motion(edit rng: Rng, spread: F64, horizon: F64) -> Motion {
  angle = between(edit rng, 0.0, 7.0)
  position = vec2(between(edit rng, -spread, spread), between(edit rng, -spread, spread))
  pose = Pose { position, heading: vec2(angle.cos(), angle.sin()) }
  speed = if rng.chance(0.2) { 0.0 } else { between(edit rng, 0.0, 13.0) }
  if rng.chance(0.25) { return Motion { pose, speed } }
  orders = List.filled_by(rng.below(6), _ => Order {
    time: between(edit rng, -0.1, 1.0) * horizon,
    angle: between(edit rng, -3.0, 3.0),
    rate: between(edit rng, 0.001, 0.05),
  })

  end = between(edit rng, 10.0, 600.0)
  rate = if rng.chance(0.5) { 0.0 } else { between(edit rng, -speed, 5.0) / end }
  Motion { pose, speed, swings: helm.swings(orders), speed_change: Ramp { end, rate } }
}

pub fn random_track(edit rng: Rng, spread: F64, horizon: F64) -> Track {
  hull = random_hull(edit rng)
  Track.of_motion(hull, random_motion(edit rng, spread, horizon), horizon)
}

pub fn random_segment(edit rng: Rng, spread: F64) -> Segment {
  from = vec2(between(edit rng, -spread, spread), between(edit rng, -spread, spread))
  size = [0.0, 30.0, 2000.0][rng.below(3)]
  Segment { from, to: from + vec2(between(edit rng, -size, size), between(edit rng, -size, size)) }
}

pub fn fixed(from: Vector, to: Vector, horizon: F64) -> Track {
  (hull, pose) = Segment { from, to }.at_rest()
  Track { hull, legs: [Leg { start: 0.0, end: horizon, pose, speed: 0.0 }] }
}

// The closest approach to any of the others, with the hull grown by `padding`.
pub fn unsifted(own: Track, others: [Track], horizon: F64, padding: F64 = 0.0) -> Approach {
  var search = Solver.new(Approaches.unknown(1))
  grown = own.path().grown(padding)
  for other, passed in others {
    search.add(Label { question: 0, other }, grown, passed.path(), 0.0, horizon)
  }

  search.finish().get(0)
}

// The true gap is between each one's distance and its ceiling.
pub fn expect_alike(found: Approach, expected: Approach) {
  expect found.distance <= expected.ceiling + 1e-5 and expected.distance <= found.ceiling + 1e-5
  expect found.ceiling - solver.tolerance <= found.distance <= found.ceiling + 1e-5
  if found.ceiling == 0.0 and expected.ceiling == 0.0 {
    expect (found.time - expected.time).abs() <= 0.1
  }
}

// The first `count` tracks are near each other. In half of the fleets, others that are far away
// draw the grid's origin to them, which makes 32-bit floats coarse.
pub fn random_fleet(edit rng: Rng, count: Size) -> Fleet {
  (horizon, spread) = (horizons[rng.below(horizons.size)], spreads[rng.below(spreads.size)])
  tracks = List.filled_by(count, _ => random_track(edit rng, spread, horizon))
  far = vec2(between(edit rng, -1e8, 1e8), between(edit rng, -1e8, 1e8))
  others = List.filled(if rng.chance(0.5) { 0 } else { 2 * count }, fixed(far, far, horizon))
  Fleet.new(tracks + others, horizon)
}

// Two tracks' closest approach in some steps, from the one at `first` on.
pub fn least_gap(fleet: Fleet, a: Int, b: Int, first: Int, steps: Int) -> Approach {
  var search = Solver.new(Approaches.unknown(1))
  (start, end) = (fleet.grid.time(first), fleet.grid.time(first + steps))
  search.add(
    Label { question: 0, other: b },
    fleet.tracks[a].path(),
    fleet.tracks[b].path(),
    start,
    end,
  )
  search.finish().get(0)
}

pub fn gap_at(fleet: Fleet, a: Int, b: Int, time: F64) -> F64 {
  (own, other) = (fleet.tracks[a], fleet.tracks[b])
  ((position, keel), (other_position, other_keel)) = (keel_at(own, time), keel_at(other, time))
  keels.between(position - other_position, keel, other_keel).length()
    - own.hull.radius
    - other.hull.radius
}

fn keel_at(track: Track, time: F64) -> (Vector, Keel<F64>) {
  pose = track.legs[track.legs.count(leg => leg.start <= time) - 1].pose_at(time)
  (pose.position, Keel { heading: pose.heading, half_length: track.hull.half_length })
}

pub fn just_above(gap: F64) -> F32 { F32(gap * (1.0 + 2e-7) + 1e-5) }
