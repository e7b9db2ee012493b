import harbor { Chart, Edge, Fan, Scene, Turn, Vessel, tolerance }
import ./passes { fresh_vessel }
import ./samples { cruising, edge, nimble_fan, northbound, now, settings, ship, trial }

fn chart(vessels: [Vessel], edges: [Edge] = [], fan: Fan = nimble_fan) -> Chart {
  Scene.new(vessels, edges, settings).chart(1, fan)
}

test "a ship that's alone is clear whatever she does" {
  trials = chart([Vessel { ..northbound, speed: 14.0 }]).trials
  expect trials.size == 671
  expect trials.all(trial => trial.is_clear and trial.nearest is none)
}

test "the changes are sorted, include no change, and go no slower than a stop" {
  fan = Fan { ..nimble_fan, course_changes: [10.0, -5.0, 10.0], speed_changes: [2.0, -20.0, -30.0] }
  found = chart([northbound], [], fan)
  expect found.course_changes == [-5.0, 0.0, 10.0] and found.speed_changes == [-cruising, 0.0, 2.0]
  expect (found.trials[5].course_change, found.trials[5].speed_change) == (10.0, 0.0)
  expect chart([northbound], [], Fan { ..fan, course_changes: [], speed_changes: [] }).trials.size
    == 1
}

test "each trial of a wide fan is the same as it is in a fan of its own" {
  (vessels, edges) = ([northbound, ship(2, 0.0, 5000.0)], [edge([(4500.0, 0.0)])])
  wide = Fan {
    ..nimble_fan,
    course_changes: List.filled_by(130, i => F64(i - 40)),
    speed_changes: [-2.0],
  }

  found = chart(vessels, edges, wide)
  for degrees in [-40.0, 23.0, 24.0, 87.0, 88.0, 89.0] {
    alone = chart(vessels, edges, Fan { ..wide, course_changes: [degrees] })
    for knots in [-2.0, 0.0] {
      expect trial(found, degrees, knots).nearest is some(nearest)
        and trial(alone, degrees, knots).nearest is some(expected)
        and nearest.hazard == expected.hazard
        and nearest.distance.is_near(expected.distance, tolerance)
    }
  }
}

test "a trial names what's in its way" {
  bank = edge([(-400.0, -5000.0), (-400.0, 0.0), (-400.0, 5000.0)])
  found = chart([northbound, ship(2, 0.0, 2000.0)], [edge([(9000.0, 0.0)]), bank])
  expect trial(found, 0.0, 0.0).nearest?.hazard == fresh_vessel(2)
  expect trial(found, -20.0, 0.0).nearest?.hazard == :edge(1)
  expect [-20.0, 0.0, 20.0].map(degrees => trial(found, degrees, 0.0).is_clear)
    == [false, false, true]
  for tried in found.trials {
    expect tried.blocked_by == if tried.is_clear { none } else { tried.nearest }
  }
}

test "a ship takes room to stop" {
  stop = trial(chart([northbound], [edge([(0.0, 500.0)])]), 0.0, -cruising)
  run = 5.0 / 2.0 * (cruising / 4.0 * 60.0)
  expect stop.nearest is some(nearest) and nearest.distance.is_near(500.0 - 60.0 - run, tolerance)
  expect not stop.is_clear
}

test "a launch that crosses in an instant isn't missed" {
  launch = Vessel { ..ship(2, -20_011.0, 0.0, 90.0, 900.0), length: 1.0, beam: 0.5 }
  expect not trial(chart([ship(1, 0.0, -160.0), launch]), 0.0, 0.0).is_clear
  expect trial(chart([ship(1, 0.0, -160.5), launch]), 0.0, 0.0).is_clear
}

test "a ship that slows down still follows a bend" {
  inbound = Vessel {
    ..northbound,
    turns: [Turn { starts_at: now + 200s, degrees: 90.0, rate: 30.0 }],
  }

  inner = edge([(200.0, -500.0), (200.0, 1100.0), (500.0, 1380.0), (4000.0, 1380.0)])
  outer = edge([(-200.0, -500.0), (-200.0, 1780.0), (4000.0, 1780.0)])
  found = chart([inbound], [inner, outer])
  expect found.speed_changes.all(knots => trial(found, 0.0, knots).is_clear)
  expect not trial(found, 10.0, 0.0).is_clear
}

test "a ship that has all but stopped still makes her planned turn as she gathers way" {
  // A simulator that takes a tenth off her speed at each tick never gets it to 0.
  var speed = 12.0
  for _ in 0..10_000 { speed *= 0.9 }
  turn = Turn { starts_at: now + 1s, degrees: 90.0, rate: 30.0 }
  drifting = Vessel { ..northbound, speed, turns: [turn] }
  quay = edge([(500.0, -5000.0), (500.0, 5000.0)])
  fan = Fan { ..nimble_fan, speed_changes: [8.0] }
  under_way = trial(chart([drifting], [quay], fan), 0.0, 8.0)
  expect not under_way.is_clear and under_way.nearest?.distance == 0.0
}

test "a bad fan or id is refused" {
  expect chart([ship(2, 0.0, 0.0)]) fails :unknown_id(1)
  fans = [
    Fan { ..nimble_fan, course_changes: [F64.nan()] },
    Fan { ..nimble_fan, speed_changes: [F64.infinity()] },
    Fan { ..nimble_fan, turn_rate: 0.0 },
    Fan { ..nimble_fan, acceleration: -1.0 },
  ]

  for fan in fans { expect chart([northbound], [], fan) fails :bad_fan(_) }
}
