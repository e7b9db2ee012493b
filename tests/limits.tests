// Answers that follow the rules, but could mislead a trainee. README.md warns of each.

import harbor { Fan, Scene, Settings, Turn, Vessel }
import ./passes { expect_pass, expect_verdict, fresh_vessel }
import ./samples {
  drawn_row, edge, full_fan, narrow_settings, no_change, now, own_panamax, panamax, passage, ship,
  trial,
}

test "only a ship whose speed is exactly 0 keeps her turns' times as she gathers way" {
  turns: List<Turn> = [Turn { starts_at: now + 300s, degrees: 90.0, rate: 30.0 }]
  (quay, fan) = (edge([(400.0, -500.0), (400.0, 300.0)]), Fan { ..no_change, speed_changes: [5.0] })
  [stopped, creeping] = [0.0, 0.1].map(speed => {
    Scene.new([Vessel { ..own_panamax, speed, turns }], [quay], narrow_settings).chart(1, fan)
  }) else panic("each speed has a chart")

  expect_verdict(trial(stopped, 0.0, 5.0), 384.0)
  expect_verdict(trial(creeping, 0.0, 5.0), 0.0)
  expect_verdict(trial(creeping, 0.0, 0.0), 271.93)
}

test "an edge has no inside, so a ship that's ashore can be clear" {
  corners = [(200.0, -2000.0), (2000.0, -2000.0), (2000.0, 9000.0), (200.0, 9000.0)]
  (ashore, land) = (panamax(1, 300.0, 0.0, 0.0, 12.0), edge(corners[..] + [corners[0]]))
  fan = Fan { ..no_change, course_changes: [-2.0, 2.0] }
  found = Scene.new([ashore], [land], narrow_settings).chart(1, fan)
  expect drawn_row(found) == "0 kn #@."
  expect found.suggestion() == :clear(trial(found, 0.0, 0.0))
  expect_verdict(trial(found, 0.0, 0.0), 84.0)
  expect_verdict(trial(found, 2.0, 0.0), 81.03)
}

test "a tug that's already inside the margin blocks every trial" {
  tug = Vessel { ..ship(2, 60.0, 0.0, 0.0, 12.0), length: 30.0, beam: 10.0 }
  found = passage(others: [tug]).chart(1, full_fan)
  expect found.trials.size == 671 and found.trials.all(tried => not tried.is_clear)
  expect_pass(trial(found, 0.0, 0.0).blocked_by, fresh_vessel(2), 39.0)
}

test "a buoy that's inside the edge margin blocks every trial, though she's drawing away" {
  chosen = Settings { ..narrow_settings, edge_margin: 30.0 }
  found = passage([], [], [edge([(0.0, -140.0)])], chosen).chart(1, full_fan)
  expect found.trials.size == 671 and found.trials.all(tried => not tried.is_clear)
  expect_pass(trial(found, 0.0, 0.0).blocked_by, :edge(0), 24.0)
  expect trial(found, 0.0, 0.0).blocked_by?.closest_in == 0s
}

test "nothing after the look-ahead period counts" {
  quay = edge([(-2000.0, 3871.0), (2000.0, 3871.0)])
  found = passage(edges: [quay]).chart(1, no_change)
  expect found.suggestion() == :clear(found.trials[0])
  expect_pass(found.trials[0].nearest, :edge(0), 51.0)
  expect found.trials[0].nearest?.closest_in == 600s

  longer = passage([], [], [quay], Settings { ..narrow_settings, look_ahead: 601s })
  expect_pass(longer.chart(1, no_change).trials[0].blocked_by, :edge(0), 44.83)
}
