// Each test hands the second search trials that the first has wrongly marked clear.

import /tests/passes { stale_vessel }
import /tests/samples { edge, no_change, northbound, settings, ship, stale }

fn passed(trial: Trial) -> Trial { Trial { ..trial, is_clear: true, blocked_by: none } }

// The trials once the second search is done, for the ship at the index `own`.
fn Scene.confirmed(self, own: Size, fan: Fan, take trials: List<Trial>) -> List<Trial> {
  Steering { scene: self, own, fan }.confirm_suggestion(@shore(), edit trials)
  trials
}

test "a suggestion keeps its margin even if the first search missed every hazard" {
  // Each is the first or the last of its kind, and blocks one course.
  vessels = [ship(2, 0.0, 2000.0), northbound, ship(3, 340.0, 2000.0)]
  edges = [edge([(-340.0, 2000.0)]), edge([(2000.0, 0.0), (2000.0, 2000.0), (700.0, 2000.0)])]
  fan = Fan {
    course_changes: [-10.0, 10.0, 20.0, -25.0],
    speed_changes: [],
    turn_rate: 60.0,
    acceleration: 1.0,
  }

  scene = Scene.new(vessels, edges, settings)
  honest = scene.chart(1, fan).trials
  far_off = Clearance { hazard: :edge(0), distance: 1000.0, closest_in: 0s }
  trials = scene.confirmed(1, fan, honest.map(trial => Trial { ..passed(trial), nearest: far_off }))
  expect smallest_clear(trials)?.course_change == -25.0
  expect trials.map(trial => trial.is_clear) == [true, false, false, false, false]
  expect trials[1..].map(trial => trial.nearest?.hazard)
    == honest[1..].map(trial => trial.nearest?.hazard)
}

test "the second search holds a vessel and an edge each to its own margin" {
  // She passes the buoy at 40 m or 80 m, and the ship at 60 m.
  (east, margin, edge_margin) = (each(50.0, 90.0), each(30.0, 50.0, 100.0), each(30.0, 50.0, 100.0))
  vessels = [northbound, ship(2, -80.0, 2000.0)]
  scene = Scene.new(vessels, [edge([(east, 1000.0)])], Settings { ..settings, margin, edge_margin })
  trials = scene.confirmed(0, no_change, scene.chart(1, no_change).trials.map(passed))
  (keeps_from_ship, keeps_from_buoy) = (60.0 > margin, east - 10.0 > edge_margin)
  expect trials[0].is_clear == (keeps_from_ship and keeps_from_buoy)
  if trials[0].blocked_by is some(blocker) {
    expect not if blocker.hazard is :edge(_) { keeps_from_buoy } else { keeps_from_ship }
  }
}

test "the second search blames a stale ship only if nothing else is too near" {
  // She hits the stale ship, and then passes the buoy at 40 m and the fresh ship at 60 m.
  (margin, edge_margin, mark) = each(
    (50.0, 30.0, "?"),
    (30.0, 30.0, "?"),
    (100.0, 30.0, "x"),
    (30.0, 50.0, "#"),
    (100.0, 50.0, "#"),
  )

  silent = stale(ship(2, 0.0, 500.0))
  vessels = [northbound, silent, ship(3, -80.0, 2000.0)]
  scene = Scene.new(vessels, [edge([(50.0, 1000.0)])], Settings { ..settings, margin, edge_margin })
  trials = scene.confirmed(0, no_change, scene.chart(1, no_change).trials.map(passed))
  expect trials[0].mark(none) == mark
  expect trials[0].nearest?.hazard == stale_vessel(2)
}

test "the second search follows a sidestep as she turns out, turns back and carries on" {
  // Each buoy blocks the plan too. Only the last leaves room for the lasting change.
  (buoy, suggested) =
    each(((-80.0, 150.0), none), ((100.0, 600.0), none), ((100.0, 2900.0), some(20.0)))
  fan = Fan {
    course_changes: [20.0],
    speed_changes: [],
    turn_rate: 30.0,
    acceleration: 1.0,
    turn_back_times: [100s],
  }

  scene = Scene.new([northbound], [edge([buoy])], settings)
  honest = scene.chart(1, fan).trials
  trials = scene.confirmed(0, fan, honest.map(passed))
  expect smallest_clear(trials)?.course_change == suggested
  expect trials is [_, _, last] and not last.is_clear and last.sidestep == honest[2].sidestep
}
