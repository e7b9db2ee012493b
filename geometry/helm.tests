fn swings_of(orders: [(F64, F64, F64)]) -> List<(F64, F64, F64)> {
  found = swings(orders.map(((time, angle, rate)) => Order { time, angle, rate }))
  found.map(swing => (swing.start, swing.end, swing.rate))
}

test "orders are carried out by their times, however they're listed" {
  expect swings_of([]) == []
  expect swings_of([(10.0, -1.0, 0.5), (0.0, 1.0, 0.25)]) == [(0.0, 4.0, 0.25), (10.0, 12.0, -0.5)]
}

test "an order in the middle of a turn takes over what's left of it" {
  expect swings_of([(0.0, 1.0, 0.25), (2.0, 1.0, 0.5)]) == [(0.0, 2.0, 0.25), (2.0, 5.0, 0.5)]
  expect swings_of([(0.0, 1.0, 0.25), (2.0, -1.0, 0.5)]) == [(0.0, 2.0, 0.25), (2.0, 3.0, -0.5)]
  expect swings_of([(0.0, 1.0, 0.25), (2.0, -0.5, 0.5)]) == [(0.0, 2.0, 0.25)]
}

test "an order to turn by nothing doesn't change a turn's rate" {
  expect swings_of([(0.0, 1.0, 0.25), (2.0, 0.0, 0.5)]) == [(0.0, 4.0, 0.25)]
}

// The swings for a plan, with a course change at 25 degrees a minute. These are in degrees and
// minutes, as any units will do.
fn changed(plan: [(F64, F64, F64)], degrees: F64) -> List<(F64, F64, F64)> {
  found = with_change(plan.map(((start, end, rate)) => Ramp { start, end, rate }), degrees, 25.0)
  found.map(swing => (swing.start, swing.end, swing.rate))
}

test "a course change shares her rate with a planned turn, or waits for it" {
  expect changed([(0.0, 12.0, 5.0)], 10.0) == [(0.0, 0.5, 25.0), (0.5, 12.0, 5.0)]
  expect changed([(0.0, 12.0, 5.0)], -10.0) == [(0.0, 0.4, -20.0), (0.4, 12.0, 5.0)]
  expect changed([(0.0, 2.0, 30.0)], 10.0) == [(0.0, 2.0, 30.0), (2.0, 2.4, 25.0)]
  expect changed([(0.0, 2.0, 30.0)], -10.0) == [(0.0, 0.4, 5.0), (0.4, 2.0, 30.0)]
}

test "a course change starts now, and carries on between planned turns" {
  plan = [(-3.0, -2.0, 5.0), (-1.0, 1.0, -15.0), (2.0, 3.0, -25.0), (5.0, 6.0, 5.0)]
  expect changed(plan, 0.0) == [(0.0, 1.0, -15.0), plan[2], plan[3]]
  expect changed(plan, -60.0)
    == [(0.0, 1.0, -25.0), (1.0, 2.0, -25.0), plan[2], (3.0, 4.0, -25.0), plan[3]]
}

// The same for a sidestep, with the time that she's back on course.
fn sidestepped(
  plan: [(F64, F64, F64)],
  degrees: F64,
  turn_back: F64,
  horizon: F64 = 20.0,
) -> (List<(F64, F64, F64)>, F64?) {
  ramps = plan.map(((start, end, rate)) => Ramp { start, end, rate })
  (found, back_at) = with_sidestep(ramps, degrees, 25.0, turn_back, horizon)
  (found.map(swing => (swing.start, swing.end, swing.rate)), back_at)
}

test "turning back is a course change to the other side" {
  expect sidestepped([], 50.0, 3.0) == ([(0.0, 2.0, 25.0), (3.0, 5.0, -25.0)], 5.0)
  expect sidestepped([(0.0, 12.0, 5.0)], -10.0, 1.0)
    == ([(0.0, 0.4, -20.0), (0.4, 1.0, 5.0), (1.0, 1.5, 25.0), (1.5, 12.0, 5.0)], 1.5)
  expect sidestepped([(1.5, 4.0, -30.0)], 25.0, 2.0)
    == ([(0.0, 1.0, 25.0), (1.5, 2.0, -30.0), (2.0, 4.0, -30.0), (4.0, 5.0, -25.0)], 5.0)
}

test "each half of a sidestep has to be made in time, give or take rounding" {
  expect sidestepped([], 50.0, 2.0, 4.0).1 == 4.0
  expect sidestepped([], 50.0, 2.0 - 4e-7).1 is not none
  expect sidestepped([], 50.0, 2.0 - 6e-7).1 is none
  expect sidestepped([], 50.0, 2.0, 4.0 - 4e-7).1 == 4.0
  expect sidestepped([], 50.0, 2.0, 4.0 - 6e-7).1 is none
  expect sidestepped([], 1e-300, 4.0, 4.0).1 == 4.0
  expect sidestepped([], 1e-300, 4.000001, 4.0).1 is none
}

test "a sliver of a change doesn't wait out a planned turn, but a whole one does, however small" {
  expect sidestepped([(1.0 - 1e-12, 9.0, 30.0)], 25.0, 2.0).1 is some(time)
    and time.is_near(3.0, 1e-9)
  expect sidestepped([(3.0 - 1e-12, 9.0, -30.0)], 25.0, 2.0).1 == 3.0
  expect sidestepped([(0.0, 5.0, 30.0), (5.0, 9.0, 30.0)], 1e-9, 6.0).1 is none
  expect sidestepped([(0.0, 5.0, 30.0), (5.0, 9.0, 30.0)], -1e-9, 2.0, 9.0).1 is none
}
