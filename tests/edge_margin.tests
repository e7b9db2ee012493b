// A separate margin for edges. The distances are the owner's, to the nearest centimeter.

import harbor { Chart, Edge, Fan, Hazard, Scene, Settings, Target, Trial, Vessel, tolerance }
import ./passes { expect_pass, fresh_vessel }
import ./samples {
  banks, drawn_row, edge, no_change, now, oncoming, passage, settings, stale, trial,
}

const quay = edge([(56.0, -2000.0), (56.0, 9000.0)])

const two_degrees = Fan { ..no_change, course_changes: [-2.0, 2.0] }

fn scene(others: [Vessel], edges: [Edge], margin: F64, edge_margin: F64?) -> Scene {
  passage([], others, edges, Settings { ..settings, margin, edge_margin })
}

fn chart_beside(only: Edge, edge_margin: F64?) -> Chart {
  scene([], [only], 50.0, edge_margin).chart(1, two_degrees)
}

fn channel_meeting(other: Vessel, edge_margin: F64?) -> Chart {
  fan = Fan { ..no_change, course_changes: [4.0, 6.0, 10.0, 12.0], turn_back_times: [120s] }
  scene([other], banks, 100.0, edge_margin).chart(1, fan)
}

fn verdicts(trials: [Trial]) -> List<Bool> { trials.map(tried => tried.is_clear) }

test "a quay is judged against the edge margin, which has to be kept by a millimeter" {
  for edge_margin in [none, some(50.0), some(40.0), some(39.9995)] {
    expect verdicts(chart_beside(quay, edge_margin).trials) == [false, false, false]
  }

  for (edge_margin, is_port_clear) in [(39.99, false), (20.0, true)] {
    found = chart_beside(quay, edge_margin)
    expect verdicts(found.trials) == [is_port_clear, true, false]
    expect found.suggestion() == :clear(trial(found, 0.0, 0.0))
    for i, meters in [37.03, 40.0, 0.0] { expect_pass(found.trials[i].nearest, :edge(0), meters) }
  }
}

test "a narrower edge margin makes room for a sidestep in a channel" {
  expect channel_meeting(oncoming(2, -30.0, 2400.0), each(none, some(60.0))).suggestion()
    == :none_clear([])
  found = channel_meeting(oncoming(2, -30.0, 2400.0), 30.0)
  [_, six, ten, twelve] = found.sidesteps() else panic("all four fit")
  expect found.suggestion() == :clear(ten)
  expect verdicts([six, twelve]) == [false, false]
  expect_pass(ten.nearest, :edge(1), 49.43)
  expect_pass(twelve.nearest, :edge(1), 23.97)
  expect_pass(six.nearest, fresh_vessel(2), 75.44)
}

test "a wider edge margin takes her further from a buoy" {
  (edge_margin, degrees, meters) = each((none, 0.0, 70.0), (some(100.0), -2.0, 121.78))
  found = chart_beside(edge([(86.0, 1500.0)]), edge_margin)
  expect found.suggestion() == :clear(trial(found, degrees, 0.0))
  expect_pass(trial(found, degrees, 0.0).nearest, :edge(0), meters)
}

test "an edge margin of 0 lets her shave a buoy, but not touch it" {
  shaved = chart_beside(edge([(16.5, 1500.0)]), 0.0)
  expect shaved.suggestion() == :clear(trial(shaved, 0.0, 0.0))
  expect_pass(trial(shaved, 0.0, 0.0).nearest, :edge(0), 0.5)

  touched = chart_beside(edge([(10.0, 1500.0)]), 0.0)
  expect verdicts(touched.trials) == [true, false, true]
  expect touched.suggestion() == :clear(trial(touched, 2.0, 0.0))
  for i, meters in [45.83, 0.0, 25.84] { expect_pass(touched.trials[i].nearest, :edge(0), meters) }
}

test "the edge margin has no effect on the encounters" {
  expect scene([oncoming(2, -92.0, 2400.0)], [], 50.0, 500.0).encounters() is [kept]
    and kept.distance.is_near(60.0, tolerance)
    and kept.margin_lost_in is none
  expect scene([oncoming(2, -92.0, 2400.0)], [], 100.0, 0.0).encounters() is [lost]
    and lost.margin_lost_in is some(time)
    and 170.415s <= time <= 170.525s
}

test "an edge margin has the margin's range, even if there are no edges" {
  expect scene(
    [],
    [],
    50.0,
    each(-1.0, 100_000_001.0, F64.infinity(), F64.nan()),
  ) fails :bad_settings("edge_margin must be from 0 to 100000000 m")
  expect verdicts(scene([], [], 50.0, 1e8).chart(1, two_degrees).trials) == [true, true, true]
}

test "the drawing and a stale suggestion follow the edge margin" {
  found = channel_meeting(stale(oncoming(2, -30.0, 2770.4)), 30.0)
  expect found.suggestion() == :clear_but_stale(found.sidesteps()[2], [2])
  expect_pass(found.sidesteps()[2].nearest, :edge(1), 49.43)
  expect "{found}".lines() == [
    "0 kn ?####",
    "     ^0 deg",
    "Turn back at 120 s",
    "0 kn -??@#",
    "     ^0 deg",
    "@ suggested   . clear   x vessel   ? stale vessel   # edge   - not tried",
    "Stale positions: 2",
  ]
}

// The owner gave no case in which the nearest thing keeps its margin and another doesn't.

test "a quay that's outside its margin doesn't hide a ship that's inside hers" {
  (age, mark) = each((0s, "x"), (60s, "?"))
  other = Vessel { ..oncoming(2, -92.0, 2400.0), reported_at: now - age }
  found = scene([other], [quay], 100.0, 30.0).chart(1, no_change)
  expect found.suggestion() is :none_clear(_) and drawn_row(found) == "0 kn {mark}"
  expect_pass(found.trials[0].nearest, :edge(0), 40.0)
  expect_pass(found.trials[0].blocked_by, :vessel(Target { id: 2, is_stale: age > 30s }), 60.0)
}

test "a ship that's outside her margin doesn't hide a buoy that's inside its own" {
  buoys = [edge([(900.0, 1500.0)]), edge([(86.0, 1500.0)])]
  found = scene([oncoming(2, -92.0, 2400.0)], buoys, 50.0, 100.0).chart(1, no_change)
  expect found.suggestion() == :none_clear([]) and drawn_row(found) == "0 kn #"
  expect_pass(found.trials[0].nearest, fresh_vessel(2), 60.0)
  expect_pass(found.trials[0].blocked_by, :edge(1), 70.0)
}

test "if a ship and a quay are just as near, the one with the wider margin blocks her" {
  (margin, edge_margin, blocker) = each((50.0, 30.0, fresh_vessel(2)), (30.0, 50.0, Hazard.edge(0)))
  found = scene([oncoming(2, -72.0, 2400.0)], [quay], margin, edge_margin).chart(1, no_change)
  expect_pass(found.trials[0].blocked_by, blocker, 40.0)
}

test "the wider margin blocks nothing if there's nothing of its kind" {
  expect scene([], [quay], 1e8, 30.0).chart(1, no_change).suggestion() is :clear(_)
  expect scene([oncoming(2, -92.0, 2400.0)], [], 50.0, 1e8).chart(1, no_change).suggestion()
    is :clear(_)
}
