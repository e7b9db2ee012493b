fn swings_of(orders: [(F64, F64, F64)]) -> List<(F64, F64, F64)> {
  found = swings(orders.map(((time, angle, rate)) => Order { time, angle, rate }))
  found.map(swing => (swing.start, swing.end, swing.rate))
}

test "orders are carried out by their times, however they're listed" {
  expect swings_of([]) == []
  expect swings_of([(10.0, -1.0, 0.5), (0.0, 1.0, 0.25)]) == [(0.0, 4.0, 0.25), (10.0, 12.0, -0.5)]
}

test "an order in the middle of a turn takes over what's left of it" {
  expect swings_of([(0.0, 1.0, 0.25), (2.0, 1.0, 0.5)]) == [(0.0, 2.0, 0.25), (2.0, 5.0, 0.5)]
  expect swings_of([(0.0, 1.0, 0.25), (2.0, -1.0, 0.5)]) == [(0.0, 2.0, 0.25), (2.0, 3.0, -0.5)]
  expect swings_of([(0.0, 1.0, 0.25), (2.0, -0.5, 0.5)]) == [(0.0, 2.0, 0.25)]
}

test "an order to turn by nothing doesn't change a turn's rate" {
  expect swings_of([(0.0, 1.0, 0.25), (2.0, 0.0, 0.5)]) == [(0.0, 4.0, 0.25)]
}

// The time and rate of an order that was planned at 5 m/s, if the speed changes by 1 m/s each
// second.
fn moved(time: F64, new_speed: F64) -> (F64, F64)? {
  change = Ramp { end: (new_speed - 5.0).abs(), rate: (new_speed - 5.0).sign() }
  order = try Order { time, angle: 1.0, rate: 1.0 }.at_same_place(5.0, new_speed, change)
  (order.time, order.rate)
}

test "a planned turn stays at its place when the speed changes" {
  expect moved(1.6, 1.0) == (2.0, 0.6)
  expect moved(4.0, 1.0) == (12.0, 0.2)
  expect moved(9.5, 10.0) == (6.0, 1.0)
  expect moved(4.0, 0.0) is none
  expect moved(-4.0, 0.0) == (-4.0, 1.0)
}
