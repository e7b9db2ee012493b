fn swings_of(orders: [(F64, F64, F64)]) -> List<(F64, F64, F64)> {
  found = swings(orders.map(((time, angle, rate)) => Order { time, angle, rate }))
  found.map(swing => (swing.start, swing.end, swing.rate))
}

test "orders are carried out by their times, however they're listed" {
  expect swings_of([]) == []
  expect swings_of([(10.0, -1.0, 0.5), (0.0, 1.0, 0.25)]) == [(0.0, 4.0, 0.25), (10.0, 12.0, -0.5)]
}

test "an order in the middle of a turn takes over what's left of it" {
  expect swings_of([(0.0, 1.0, 0.25), (2.0, 1.0, 0.5)]) == [(0.0, 2.0, 0.25), (2.0, 5.0, 0.5)]
  expect swings_of([(0.0, 1.0, 0.25), (2.0, -1.0, 0.5)]) == [(0.0, 2.0, 0.25), (2.0, 3.0, -0.5)]
  expect swings_of([(0.0, 1.0, 0.25), (2.0, -0.5, 0.5)]) == [(0.0, 2.0, 0.25)]
}

test "an order to turn by nothing doesn't change a turn's rate" {
  expect swings_of([(0.0, 1.0, 0.25), (2.0, 0.0, 0.5)]) == [(0.0, 4.0, 0.25)]
}

// The swings for a plan, with a course change at 25 degrees a minute. These are in degrees and
// minutes, as any units will do.
fn changed(plan: [(F64, F64, F64)], degrees: F64) -> List<(F64, F64, F64)> {
  found = with_change(plan.map(((start, end, rate)) => Ramp { start, end, rate }), degrees, 25.0)
  found.map(swing => (swing.start, swing.end, swing.rate))
}

test "a course change shares her rate with a planned turn, or waits for it" {
  expect changed([(0.0, 12.0, 5.0)], 10.0) == [(0.0, 0.5, 25.0), (0.5, 12.0, 5.0)]
  expect changed([(0.0, 12.0, 5.0)], -10.0) == [(0.0, 0.4, -20.0), (0.4, 12.0, 5.0)]
  expect changed([(0.0, 2.0, 30.0)], 10.0) == [(0.0, 2.0, 30.0), (2.0, 2.4, 25.0)]
  expect changed([(0.0, 2.0, 30.0)], -10.0) == [(0.0, 0.4, 5.0), (0.4, 2.0, 30.0)]
}

test "a course change starts now, and carries on between planned turns" {
  plan = [(-3.0, -2.0, 5.0), (-1.0, 1.0, -15.0), (2.0, 3.0, -25.0), (5.0, 6.0, 5.0)]
  expect changed(plan, 0.0) == [(0.0, 1.0, -15.0), plan[2], plan[3]]
  expect changed(plan, -60.0)
    == [(0.0, 1.0, -25.0), (1.0, 2.0, -25.0), plan[2], (3.0, 4.0, -25.0), plan[3]]
}

// The time and rate of an order that was planned at 5 m/s, if she gains 1 m/s each second.
fn moved(time: F64, new_speed: F64) -> (F64, F64) {
  change = Ramp { end: new_speed - 5.0, rate: 1.0 }
  order = Order { time, angle: 1.0, rate: 1.0 }.at_same_place(5.0, new_speed, change)
  (order.time, order.rate)
}

test "a planned turn keeps its place and its rate when she speeds up" {
  expect moved(7.5, 20.0) == (5.0, 1.0)
  expect moved(9.5, 10.0) == (6.0, 1.0)
  expect moved(-4.0, 10.0) == (-4.0, 1.0)
}
