// Inputs at the ends of the ranges that are accepted.

import harbor { Fan, Point, Scene, Settings, Turn, Vessel, tolerance }
import random { Rng }
import /compare/agreement { Model }
import ./samples { between, edge, now, pick, random_vessel, settings }

fn extreme_coordinate(edit rng: Rng) -> F64 { pick(edit rng, [-1e8, 0.0, 1e-300, 500.0, 1e8]) }

fn extreme_vessel(edit rng: Rng, id: Int, oldest: Duration) -> Vessel {
  turns = List.filled_by(rng.below(3), _ => Turn {
    starts_at: now + pick(edit rng, [-100_000_000h, -1us, 0s, 1us, 1h, 100_000_000h]),
    degrees: pick(edit rng, [-360.0, 0.0, 1e-300, 360.0]),
    rate: pick(edit rng, [0.001, 3600.0]),
  })

  Vessel {
    id,
    position: Point { east: extreme_coordinate(edit rng), north: extreme_coordinate(edit rng) },
    reported_at: now - pick(edit rng, [0s, 0s, 1us, oldest]),
    course: pick(edit rng, [0.0, 90.0, 45.0, -1e300]),
    speed: pick(edit rng, [0.0, 1e-320, 1e-9, 1000.0]),
    length: pick(edit rng, [0.01, 1e5]),
    beam: pick(edit rng, [0.01, 1e5]),
    turns,
  }
}

fn expect_finite_answers(seed: Int, oldest: Duration, has_edge_margin: Bool = false) {
  var rng = random.new(seed)
  look_ahead = pick(edit rng, [1us, 10m, 168h])
  vessels = List.filled_by(3, id => extreme_vessel(edit rng, id, oldest))
  points = List.filled_by(2, _ => (extreme_coordinate(edit rng), extreme_coordinate(edit rng)))
  margin = pick(edit rng, [0.0, 1e8])
  edge_margin = if has_edge_margin { some(1e8 - margin) } else { none }
  scene = Scene.new(vessels, [edge(points)], Settings { now, look_ahead, margin, edge_margin })
  for pair in scene.encounters() {
    expect 0.0 <= pair.distance < 1e16 and 0s <= pair.closest_in <= look_ahead
  }

  fan = Fan {
    course_changes: [pick(edit rng, [-360.0, 1e-300])],
    speed_changes: [pick(edit rng, [-1000.0, 1e-300, 1000.0])],
    turn_rate: pick(edit rng, [0.001, 3600.0]),
    acceleration: pick(edit rng, [0.001, 1000.0]),
    turn_back_times: [pick(edit rng, [1us, 5m, 84h, 168h])],
  }

  for trial in scene.chart(0, fan).trials {
    expect trial.nearest is some(nearest)
      and 0.0 <= nearest.distance < 1e16
      and 0s <= nearest.closest_in <= look_ahead
    if trial.sidestep is some(step) {
      expect step.turn_back_in <= step.back_on_course_in <= look_ahead and step.offset.abs() < 1e16
    }
  }
}

test "extreme inputs get finite answers, within the look-ahead period" (seed: u8) {
  set_time_limit(120s)
  expect_finite_answers(seed, 24h)
}

test "reports that are thousands of years old get finite answers" (seed: u8) {
  set_time_limit(120s)
  expect_finite_answers(seed, 100_000_000h)
}

test "margins at opposite ends of their range get finite answers" (seed: u8) {
  set_time_limit(120s)
  expect_finite_answers(seed, 24h, has_edge_margin: true)
}

// A fan that stops her, takes off a third of her speed, doubles it, or gets her under way.
fn Fan.at_speed(self, knots: F64) -> Fan {
  Fan { ..self, speed_changes: [-knots, -knots / 3.0, knots] + @speed_changes }
}

// The plain version checks the chart at a speed that it can still work with.
test "a ship that has all but stopped has the same chart, however little way she has" (seed: u32) {
  set_time_limit(120s)
  var rng = random.new(seed)
  brief = Settings { ..settings, look_ahead: 90s }
  turns = List.filled_by(rng.between(1, 3), _ => Turn {
    starts_at: now + 1us * rng.between(1, pick(edit rng, [10, 1_000_000, 30_000_000])),
    degrees: between(edit rng, -120.0, 120.0),
    rate: between(edit rng, 20.0, 180.0),
  })

  slow = Vessel { ..random_vessel(edit rng, 0, 100.0), speed: 3e-30, turns }
  edges = List.filled_by(2, _ => samples.random_edge(edit rng, 800.0))
  fan = Fan {
    course_changes: [between(edit rng, -120.0, 120.0)],
    speed_changes: [between(edit rng, 1.0, 20.0)],
    turn_rate: between(edit rng, 10.0, 180.0),
    acceleration: between(edit rng, 1.0, 30.0),
  }

  model = Model.new([slow], edges, brief)
  expected = Scene.new([slow], edges, brief).chart(0, fan.at_speed(slow.speed)).trials
  for trial in expected { expect model.check_trial(trial, fan) succeeds }

  // These bits are those of the smallest floats, of one with no square, and of any size between.
  for bits in [1, 1 + rng.below(1000), Int((1e-170).bits()), rng.between(1, Int((1e-30).bits()))] {
    speed = 3.0 * F64.from_bits(u64(bits))
    found = Scene.new([Vessel { ..slow, speed }], edges, brief).chart(0, fan.at_speed(speed)).trials
    expect found.size == expected.size
    for i, trial in found {
      expect trial.nearest is some(nearest)
        and expected[i].nearest is some(wanted)
        and nearest.distance.is_near(wanted.distance, tolerance)
    }
  }
}

fn distances_by_pair(vessels: [Vessel]) -> List<F64> {
  encounters = Scene.new(vessels, [], settings).encounters()
  encounters.sorted_by(pair => (pair.first.id, pair.second.id)).map(pair => pair.distance)
}

test "distances don't depend on the grid's origin or the order of the vessels" (seed: u32) {
  var rng = random.new(seed)
  vessels = List.filled_by(12, id => random_vessel(edit rng, id, 2000.0))
  moved = vessels.reversed().map(vessel => {
    Vessel {
      ..vessel,
      position: Point { east: vessel.position.east + 9.9e7, north: vessel.position.north - 9.9e7 },
    }
  })

  expected = distances_by_pair(vessels)
  for i, distance in distances_by_pair(moved) { expect distance.is_near(expected[i], tolerance) }
}
