import /tests/samples { cruising, edge, settings, ship }

test "a suggestion keeps its margin even if the first search missed every hazard" {
  // Each is the first or the last of its kind, and blocks one course.
  vessels = [ship(2, 0.0, 2000.0), ship(1, 0.0, 0.0, 0.0, cruising), ship(3, 340.0, 2000.0)]
  edges = [edge([(-340.0, 2000.0)]), edge([(2000.0, 0.0), (2000.0, 2000.0), (700.0, 2000.0)])]
  fan = Fan {
    course_changes: [-10.0, 10.0, 20.0, -25.0],
    speed_changes: [],
    turn_rate: 60.0,
    acceleration: 1.0,
  }

  scene = Scene.new(vessels, edges, settings)
  honest = scene.chart(1, fan).trials
  far_off = Clearance { hazard: :edge(0), distance: 1000.0, closest_in: 0s }
  var trials = honest.map(trial => Trial { ..trial, nearest: far_off, is_clear: true })
  scene.confirm_suggestion(1, fan, scene.shore(), edit trials)
  expect smallest_clear(trials)?.course_change == -25.0
  expect trials.map(trial => trial.is_clear) == [true, false, false, false, false]
  expect trials[1..].map(trial => trial.nearest?.hazard)
    == honest[1..].map(trial => trial.nearest?.hazard)
}
