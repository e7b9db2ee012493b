// Maneuvers in a planned turn. The distances are the owner's, to the nearest centimeter.

import harbor { Chart, Edge, Fan, Scene, Turn, Vessel, tolerance }
import random
import ./passes { expect_verdict, most_stray }
import ./samples {
  between, edge, full_fan, no_change, now, panamax, passage, random_edge, random_vessel, settings,
  trial,
}

const slow_bend = Turn { starts_at: now, degrees: 60.0, rate: 5.0 }
const right_angle = Turn { starts_at: now, degrees: 90.0, rate: 15.0 }
const anchored = panamax(2, 400.0, 1800.0, 30.0)

fn chart(turn: Turn, others: [Vessel], edges: [Edge], fan: Fan = full_fan) -> Chart {
  passage([turn], others, edges).chart(1, fan)
}

test "a course change doesn't hasten a bend that has begun" {
  found = chart(slow_bend, [anchored], [])
  for (degrees, meters) in [(-4.0, 75.92), (-2.0, 17.14), (0.0, 0.0), (2.0, 25.09), (4.0, 88.54)] {
    expect_verdict(trial(found, degrees, 0.0), meters)
  }

  expect found.suggestion() == :clear(trial(found, 4.0, 0.0))
}

test "a bend that's about to start doesn't slow a course change" {
  found = chart(Turn { ..slow_bend, starts_at: now + 1s }, [anchored], [])
  for (degrees, meters) in [(-4.0, 78.43), (-2.0, 19.64), (0.0, 0.0), (2.0, 22.41), (4.0, 85.93)] {
    expect_verdict(trial(found, degrees, 0.0), meters)
  }

  expect found.suggestion() == :clear(trial(found, 4.0, 0.0))
}

test "a change into a bend gets the rate that's left, and one against it gets all" {
  found = chart(slow_bend, [], [edge([(300.0, 1000.0)])])
  expect_verdict(trial(found, 10.0, 0.0), 0.0)
  expect_verdict(trial(found, -10.0, 0.0), 326.85)
}

test "a change waits for a bend that leaves it nothing" {
  found = chart(Turn { ..slow_bend, rate: 30.0 }, [], [edge([(1000.0, 800.0)])])
  expect_verdict(trial(found, 10.0, 0.0), 41.88)
}

test "a ship that slows down in a bend holds its line, with any course change on top" {
  fan = Fan { ..full_fan, speed_changes: [-6.0, -12.0] }
  found = chart(right_angle, [], [edge([(700.0, 950.0)])], fan)
  expect_verdict(trial(found, 0.0, 0.0), 209.93)
  for knots in [-6.0, -12.0] { expect_verdict(trial(found, 0.0, knots), 209.93, most_stray) }
  expect_verdict(trial(found, 10.0, -6.0), 35.73, most_stray)
  expect_verdict(trial(found, -10.0, -6.0), 402.32, most_stray)
}

test "a ship that speeds up starts a bend at its place, and makes it at its rate" {
  fan = Fan { ..full_fan, speed_changes: [3.0] }
  found = chart(Turn { ..right_angle, starts_at: now + 60s }, [], [edge([(700.0, 950.0)])], fan)
  expect_verdict(trial(found, 0.0, 3.0), 526.56)
}

test "a bend is wider if she speeds up in it, but not if she slows, or has turns that cancel" {
  (bend, bank) = (Turn { ..right_angle, rate: 30.0 }, edge([(0.0, 1000.0), (9000.0, 1000.0)]))
  fan = Fan { ..no_change, speed_changes: [-3.0, 3.0] }
  found = chart(bend, [], [bank], fan)
  expect_verdict(trial(found, 0.0, 0.0), 269.56)
  expect_verdict(trial(found, 0.0, 3.0), 178.54)
  expect_verdict(trial(found, 0.0, -3.0), 269.56, most_stray)

  out = Turn { starts_at: now + 60s, degrees: 20.0, rate: 90.0 }
  back = Turn { ..out, degrees: -20.0, rate: 5.0 }
  expect passage([bend, out, back], edges: [bank]).chart(1, fan).trials == found.trials
}

// If her course is never further from the plan's than the change, then no part of her is further
// from its planned place than that angle times her run and half her length.
test "a small course change makes a small difference, whatever is planned" (seed: u32) {
  var rng = random.new(seed)
  own = random_vessel(edit rng, 1, 100.0)
  fan = Fan {
    course_changes: [between(edit rng, -1.0, 0.0), between(edit rng, 0.0, 1.0)],
    speed_changes: [between(edit rng, -20.0, 0.0), between(edit rng, 0.0, 10.0)],
    turn_rate: between(edit rng, 1.0, 180.0),
    acceleration: between(edit rng, 1.0, 30.0),
  }

  found = Scene.new([own], [random_edge(edit rng, 3000.0)], settings).chart(1, fan)
  for tried in found.trials {
    run = (own.speed + max(tried.speed_change, 0.0)) * 1852.0 / 6.0
    most = tried.course_change.abs().to_radians() * (run + own.length / 2.0)
    expect tried.nearest is some(nearest)
      and trial(found, 0.0, tried.speed_change).nearest is some(planned)
      and (nearest.distance - planned.distance).abs() <= most + tolerance
  }
}
