// Compares the package with the plain version, on random harbors and on a busy port.

import harbor { Edge, Encounter, Fan, Hazard, Scene, Settings, Target, Trial }
import random
import /bench/replay/traffic { Port }
import ./plain { Voyage }
import ./samples { between, now, random_edge, random_vessel }

// These are README.md's figures, and aren't taken from the package.
const tolerance = 0.05
const contact_resolution = 0.1

// The plain version's own error.
const slack = 0.005

fn expect_distance(reported: F64, gap: F64) {
  expect gap - tolerance - slack <= reported <= max(gap, 0.0) + slack
}

// Expects that the gap is down to `level` at `time`, or just after it.
fn expect_reached(level: F64, time: Duration, gap: fn(F64) -> F64) {
  from = time.float_seconds()
  expect plain.least(contact_resolution, after => gap(from + after)) <= level + tolerance + slack
}

// Expects that the gap isn't below `level` until `time`.
fn expect_kept(level: F64, time: Duration, gap: fn(F64) -> F64) {
  expect time == 0s or plain.least(time.float_seconds(), gap) >= level - tolerance - slack
}

fn expect_plain_encounter(pair: Encounter, voyages: [Voyage], settings: Settings) {
  (a, b) = (voyages[pair.first.id], voyages[pair.second.id])
  expect (pair.first.is_stale, pair.second.is_stale) == (a.start < -30.0, b.start < -30.0)
  gap = plain.least(settings.look_ahead.float_seconds(), time => a.gap(b, time))
  expect_distance(pair.distance, gap)
  expect_reached(pair.distance, pair.closest_in, time => a.gap(b, time))
  if gap < 0.0 { expect_kept(0.0, pair.closest_in, time => a.gap(b, time)) }
  if pair.margin_lost_in is some(lost) {
    expect_reached(settings.margin, lost, time => a.gap(b, time))
    expect_kept(settings.margin, lost, time => a.gap(b, time))
  } else {
    expect gap >= settings.margin - slack
  }
}

fn expect_every_pair_by_urgency(encounters: [Encounter], vessel_count: Size) {
  expect encounters.size == vessel_count * (vessel_count - 1) / 2
  expect Set.of(encounters.map(pair => (pair.first.id, pair.second.id))).size == encounters.size
  expect encounters.map(pair => (pair.margin_lost_in else 1h, pair.distance)).is_sorted()
}

test "encounters agree with the plain version" (seed: u32) {
  set_time_limit(120s)
  var rng = random.new(seed)
  settings = Settings { now, look_ahead: 150s, margin: between(edit rng, 0.0, 200.0) }
  spread = [400.0, 1500.0, 20_000.0][rng.below(3)]
  vessels = List.filled_by(rng.between(2, 11), id => random_vessel(edit rng, id, spread))
  voyages = vessels.map(vessel => plain.voyage(vessel, settings))
  encounters = Scene.new(vessels, [], settings).encounters()
  expect_every_pair_by_urgency(encounters, vessels.size)
  for pair in encounters { expect_plain_encounter(pair, voyages, settings) }
}

// The plain version is too slow for all 44,850 pairs, so it gets a sample that favors urgent ones.
test "a busy port's encounters agree with the plain version" {
  set_time_limit(120s)
  (vessels, settings) = (Port.new(300, 1).vessels(200), traffic.settings(200))
  voyages = vessels.map(vessel => plain.voyage(vessel, settings))
  encounters = Scene.new(vessels, [], settings).encounters()
  expect_every_pair_by_urgency(encounters, vessels.size)
  for i in 0..=encounters.size.isqrt() {
    expect_plain_encounter(encounters[i * i], voyages, settings)
  }
}

fn gap_to(hazard: Hazard, own: Voyage, voyages: [Voyage], edges: [Edge], time: F64) -> F64 {
  match hazard {
    :vessel(target) => own.gap(voyages[target.id], time)
    :edge(index) => own.gap_to_edge(edges[index], time)
  }
}

// The trial is for the first of the voyages.
fn expect_plain_trial(
  trial: Trial,
  fan: Fan,
  voyages: [Voyage],
  edges: [Edge],
  settings: Settings,
) {
  hazards = List.filled_by(edges.size, index => Hazard.edge(index))
    + voyages[1..].map(other => Hazard.vessel(Target {
      id: other.vessel.id,
      is_stale: other.start < -30.0,
    }))

  horizon = settings.look_ahead.float_seconds()
  own = voyages[0].altered(trial.course_change, trial.speed_change, fan, settings)
  gaps =
    hazards.map(hazard => plain.least(horizon, time => gap_to(hazard, own, voyages, edges, time)))
  gap = gaps.min() else panic("there's another vessel")
  nearest = trial.nearest else panic("there's another vessel")
  expect_distance(nearest.distance, gap)
  expect hazards.has(nearest.hazard)
  expect_reached(
    nearest.distance,
    nearest.closest_in,
    time => gap_to(nearest.hazard, own, voyages, edges, time),
  )
  if trial.is_clear {
    expect gap >= settings.margin - slack
  } else {
    expect gap < settings.margin + tolerance + slack
  }
}

test "a clear trial keeps its margin in the plain version, and a blocked one doesn't" (seed: u32) {
  set_time_limit(120s)
  var rng = random.new(seed)
  settings = Settings { now, look_ahead: 150s, margin: between(edit rng, 0.0, 200.0) }
  spread = [700.0, 1500.0][rng.below(2)]
  vessels = List.filled_by(rng.between(2, 6), id => random_vessel(edit rng, id, spread))
  edges = List.filled_by(rng.below(4), _ => random_edge(edit rng, spread))
  fan = Fan {
    course_changes: List.filled_by(3, _ => between(edit rng, -120.0, 120.0)),
    speed_changes: List.filled_by(2, _ => between(edit rng, -20.0, 10.0)),
    turn_rate: between(edit rng, 10.0, 180.0),
    acceleration: between(edit rng, 1.0, 30.0),
  }

  voyages = vessels.map(vessel => plain.voyage(vessel, settings))
  for trial in Scene.new(vessels, edges, settings).chart(0, fan).trials {
    expect_plain_trial(trial, fan, voyages, edges, settings)
  }
}

test "a winding channel's chart agrees with the plain version" {
  set_time_limit(120s)
  busy = Port.new(24, 1)
  (vessels, edges, settings) = (busy.vessels(200), busy.edges(50), traffic.settings(200))
  voyages = vessels.map(vessel => plain.voyage(vessel, settings))
  fan = Fan { turn_rate: 25.0, acceleration: 1.5 }
  trials = Scene.new(vessels, edges, settings).chart(traffic.own_id, fan).trials
  expect trials.any(trial => trial.is_clear) and trials.any(trial => not trial.is_clear)
  for i in 0..trials.size by 30 { expect_plain_trial(trials[i], fan, voyages, edges, settings) }
}
