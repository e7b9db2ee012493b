// Compares the package with the plain version, on random harbors.

import harbor { Edge, Fan, Hazard, Scene, Settings, Target }
import random
import ./plain { Voyage }
import ./samples { between, now, random_edge, random_vessel }

// These are README.md's figures, and aren't taken from the package.
const tolerance = 0.05
const contact_resolution = 0.1

// The plain version's own error.
const slack = 0.005

const horizon = 150.0

fn expect_distance(reported: F64, gap: F64) {
  expect gap - tolerance - slack <= reported <= max(gap, 0.0) + slack
}

// Expects that the gap is down to `level` at `time`, or just after it.
fn expect_reached(level: F64, time: Duration, gap: fn(F64) -> F64) {
  from = time.float_seconds()
  expect plain.least(contact_resolution, after => gap(from + after)) <= level + tolerance + slack
}

// Expects that the gap isn't below `level` until `time`.
fn expect_kept(level: F64, time: Duration, gap: fn(F64) -> F64) {
  expect time == 0s or plain.least(time.float_seconds(), gap) >= level - tolerance - slack
}

test "encounters agree with the plain version" (seed: u32) {
  set_time_limit(120s)
  var rng = random.new(seed)
  settings = Settings { now, look_ahead: 150s, margin: between(edit rng, 0.0, 200.0) }
  spread = [400.0, 1500.0, 20_000.0][rng.below(3)]
  vessels = List.filled_by(rng.between(2, 11), id => random_vessel(edit rng, id, spread))
  voyages = vessels.map(vessel => plain.voyage(vessel, settings))
  encounters = Scene.new(vessels, [], settings).encounters()
  expect encounters.size == vessels.size * (vessels.size - 1) / 2
  expect encounters.map(pair => (pair.margin_lost_in else 1h, pair.distance)).is_sorted()

  for pair in encounters {
    (a, b) = (voyages[pair.first.id], voyages[pair.second.id])
    expect (pair.first.is_stale, pair.second.is_stale) == (a.start < -30.0, b.start < -30.0)
    gap = plain.least(horizon, time => a.gap(b, time))
    expect_distance(pair.distance, gap)
    expect_reached(pair.distance, pair.closest_in, time => a.gap(b, time))
    if gap < 0.0 { expect_kept(0.0, pair.closest_in, time => a.gap(b, time)) }
    if pair.margin_lost_in is some(lost) {
      expect_reached(settings.margin, lost, time => a.gap(b, time))
      expect_kept(settings.margin, lost, time => a.gap(b, time))
    } else {
      expect gap >= settings.margin - slack
    }
  }
}

fn gap_to(hazard: Hazard, own: Voyage, voyages: [Voyage], edges: [Edge], time: F64) -> F64 {
  match hazard {
    :vessel(target) => own.gap(voyages[target.id], time)
    :edge(index) => own.gap_to_edge(edges[index], time)
  }
}

test "a clear trial keeps its margin in the plain version, and a blocked one doesn't" (seed: u32) {
  set_time_limit(120s)
  var rng = random.new(seed)
  settings = Settings { now, look_ahead: 150s, margin: between(edit rng, 0.0, 200.0) }
  spread = [700.0, 1500.0][rng.below(2)]
  vessels = List.filled_by(rng.between(2, 6), id => random_vessel(edit rng, id, spread))
  edges = List.filled_by(rng.below(4), _ => random_edge(edit rng, spread))
  fan = Fan {
    course_changes: List.filled_by(3, _ => between(edit rng, -120.0, 120.0)),
    speed_changes: List.filled_by(2, _ => between(edit rng, -20.0, 10.0)),
    turn_rate: between(edit rng, 10.0, 180.0),
    acceleration: between(edit rng, 1.0, 30.0),
  }

  voyages = vessels.map(vessel => plain.voyage(vessel, settings))
  hazards = List.filled_by(edges.size, index => Hazard.edge(index))
    + voyages[1..].map(other => Hazard.vessel(Target {
      id: other.vessel.id,
      is_stale: other.start < -30.0,
    }))

  for trial in Scene.new(vessels, edges, settings).chart(0, fan).trials {
    own = voyages[0].altered(trial.course_change, trial.speed_change, fan, settings)
    gaps =
      hazards.map(hazard => plain.least(horizon, time => gap_to(hazard, own, voyages, edges, time)))
    gap = gaps.min() else panic("there's another vessel")
    nearest = trial.nearest else panic("there's another vessel")
    expect_distance(nearest.distance, gap)
    expect hazards.has(nearest.hazard)
    expect_reached(
      nearest.distance,
      nearest.closest_in,
      time => gap_to(nearest.hazard, own, voyages, edges, time),
    )
    if trial.is_clear {
      expect gap >= settings.margin - slack
    } else {
      expect gap < settings.margin + tolerance + slack
    }
  }
}
