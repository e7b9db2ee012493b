// The swings that were planned at 5 m/s, if she gains 1 m/s each second.
fn moved(plan: [(F64, F64, F64)], new_speed: F64) -> List<(F64, F64, F64)> {
  ramps = plan.map(((start, end, rate)) => Ramp { start, end, rate })
  found = SpeedChange { speed: 5.0, ratio: new_speed / 5.0, end: new_speed - 5.0 }.sped_up(ramps)
  found.map(swing => (swing.start, swing.end, swing.rate))
}

test "a planned turn keeps its place and its rate when she speeds up" {
  expect moved([(7.5, 8.5, 1.0)], 20.0) == [(5.0, 6.0, 1.0)]
  expect moved([(9.5, 10.5, 1.0)], 10.0) == [(6.0, 7.0, 1.0)]
  expect moved([(-4.0, -3.0, 1.0)], 10.0) == [(-4.0, -3.0, 1.0)]
}

test "a turn that comes sooner waits for the one before, which goes on as planned if it has begun" {
  expect moved([(-4.0, 9.0, 1.0), (9.5, 10.5, -2.0), (11.0, 12.0, 3.0), (27.5, 28.5, 1.0)], 10.0)
    == [(-4.0, 9.0, 1.0), (9.0, 10.0, -2.0), (10.0, 11.0, 3.0), (15.0, 16.0, 1.0)]
}
