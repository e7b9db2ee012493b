// Planned turns that come sooner as she speeds up. The distances are the owner's, to the nearest
// centimeter.

import harbor { Chart, Edge, Fan, Turn }
import ./passes { expect_verdict }
import ./samples { edge, no_change, now, passage, trial }

const bend = Turn { starts_at: now + 60s, degrees: 90.0, rate: 30.0 }

fn chart(next: Turn, only: Edge) -> Chart {
  passage([bend, next], edges: [only]).chart(1, Fan { ..no_change, speed_changes: [3.0] })
}

test "a gentle turn that follows a bend doesn't slow it" {
  gentle = Turn { starts_at: now + each(240s, 239s), degrees: 2.0, rate: 1.0 }
  found = chart(gentle, edge([(0.0, 1700.0), (9000.0, 1700.0)]))
  expect_verdict(trial(found, 0.0, 3.0), 448.85)
  if gentle.starts_at == now + 240s { expect_verdict(trial(found, 0.0, 0.0), 599.15) }
}

test "a turn to the other side doesn't cut a bend short" {
  found = chart(Turn { ..bend, starts_at: now + 240s, degrees: -90.0 }, edge([(1500.0, 1500.0)]))
  expect_verdict(trial(found, 0.0, 0.0), 111.90)
  expect_verdict(trial(found, 0.0, 3.0), 0.0)
}
