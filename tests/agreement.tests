// Compares the package with the plain version, on random harbors.

import harbor { Scene, Settings }
import random
import ./plain
import ./samples { between, now, random_vessel }

// These are README.md's figures, and aren't taken from the package.
const tolerance = 0.05
const contact_resolution = 0.1

// The plain version's own error.
const slack = 0.005

const horizon = 150.0

fn expect_distance(reported: F64, gap: F64) {
  expect gap - tolerance - slack <= reported <= max(gap, 0.0) + slack
}

// Expects that the gap is down to `level` at `time`, or just after it.
fn expect_reached(level: F64, time: Duration, gap: fn(F64) -> F64) {
  from = time.float_seconds()
  expect plain.least(contact_resolution, after => gap(from + after)) <= level + tolerance + slack
}

// Expects that the gap isn't below `level` until `time`.
fn expect_kept(level: F64, time: Duration, gap: fn(F64) -> F64) {
  expect time == 0s or plain.least(time.float_seconds(), gap) >= level - tolerance - slack
}

test "encounters agree with the plain version" (seed: u32) {
  set_time_limit(120s)
  var rng = random.new(seed)
  settings = Settings { now, look_ahead: 150s, margin: between(edit rng, 0.0, 200.0) }
  spread = [400.0, 1500.0, 20_000.0][rng.below(3)]
  vessels = List.filled_by(rng.between(2, 11), id => random_vessel(edit rng, id, spread))
  voyages = vessels.map(vessel => plain.voyage(vessel, settings))
  encounters = Scene.new(vessels, [], settings).encounters()
  expect encounters.size == vessels.size * (vessels.size - 1) / 2
  expect encounters.map(pair => (pair.margin_lost_in else 1h, pair.distance)).is_sorted()

  for pair in encounters {
    (a, b) = (voyages[pair.first.id], voyages[pair.second.id])
    expect (pair.first.is_stale, pair.second.is_stale) == (a.start < -30.0, b.start < -30.0)
    gap = plain.least(horizon, time => a.gap(b, time))
    expect_distance(pair.distance, gap)
    expect_reached(pair.distance, pair.closest_in, time => a.gap(b, time))
    if gap < 0.0 { expect_kept(0.0, pair.closest_in, time => a.gap(b, time)) }
    if pair.margin_lost_in is some(lost) {
      expect_reached(settings.margin, lost, time => a.gap(b, time))
      expect_kept(settings.margin, lost, time => a.gap(b, time))
    } else {
      expect gap >= settings.margin - slack
    }
  }
}
