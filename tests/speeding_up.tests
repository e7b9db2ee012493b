// Planned turns that come sooner as she speeds up. The distances are the owner's, to the nearest
// centimeter.

import harbor { Chart, Edge, Fan, Scene, Settings, Turn, Vessel, tolerance }
import ./samples { edge, now, panamax, settings, trial }

const bend = Turn { starts_at: now + 60s, degrees: 90.0, rate: 30.0 }

fn chart(next: Turn, only: Edge) -> Chart {
  own = Vessel { ..panamax(1, 0.0, 0.0, 0.0, 12.0), turns: [bend, next] }
  fan = Fan { course_changes: [], speed_changes: [3.0], turn_rate: 25.0, acceleration: 1.5 }
  Scene.new([own], [only], Settings { ..settings, margin: 50.0 }).chart(1, fan)
}

fn expect_pass(found: Chart, knots: F64, meters: F64) {
  tried = trial(found, 0.0, knots)
  expect tried.nearest is some(nearest)
    and meters - tolerance - 0.005 <= nearest.distance <= meters + 0.005
  expect tried.is_clear == (meters > 50.0)
}

test "a gentle turn that follows a bend doesn't slow it" {
  gentle = Turn { starts_at: now + each(240s, 239s), degrees: 2.0, rate: 1.0 }
  found = chart(gentle, edge([(0.0, 1700.0), (9000.0, 1700.0)]))
  expect_pass(found, 3.0, 448.85)
  if gentle.starts_at == now + 240s { expect_pass(found, 0.0, 599.15) }
}

test "a turn to the other side doesn't cut a bend short" {
  found = chart(Turn { ..bend, starts_at: now + 240s, degrees: -90.0 }, edge([(1500.0, 1500.0)]))
  expect_pass(found, 0.0, 111.90)
  expect_pass(found, 3.0, 0.0)
}
