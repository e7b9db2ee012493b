// The changes and turn-back times that a fan gives a chart, and how big each change counts as.

part of harbor

// The course changes and the speed changes to try, for a ship that's making `knots`.
fn Fan.axes(self, knots: F64) -> (List<F64>, List<F64>) {
  proved require knots >= 0.0
  claim if succeeds { @has_axes(result.0, result.1, knots) }

  @validate()
  (axis(@course_changes), axis(@speed_changes.map(change => max(change, -knots))))
}

fn axis(changes: [F64]) -> List<F64> {
  proved require every change in changes { not change.is_nan() }
  claim is_axis(result, changes)

  var axis = changes.filter(change => change != 0.0)
  axis.push(0.0)
  axis.sort()
  prove axis.has(0.0) and every change in changes { axis.has(change) }
  prove every change in axis { change == 0.0 or changes.has(change) }
  axis.dedup()
  axis
}

fn Fan.sorted_times(self) -> List<Duration> {
  claim @has_times(result)

  var times = @turn_back_times.sorted()
  times.dedup()
  times
}

// It's rounded so that changes which are equal on paper tie, however their floats add up.
fn Fan.size_of(self, degrees: F64, knots: F64) -> F64 {
  // Nothing ties with no change, or it could be suggested in place of a plan that's clear.
  claim (result < 0.000001) == (degrees == 0.0 and knots == 0.0)

  if degrees == 0.0 and knots == 0.0 { return 0.0 }
  millionths = ((degrees.abs() + knots.abs() * @degrees_per_knot) * 1e6).round()
  if millionths < 1.0 { 0.000001 } else { millionths / 1e6 }
}

// The claims above are written in these terms.

spec fn Fan.has_axes(self, courses: [F64], speeds: [F64], knots: F64) -> Bool {
  is_axis(courses, @course_changes)
    and is_axis(speeds, @speed_changes.map(change => max(change, -knots)))
}

// These changes and 0, each once, in ascending order.
spec fn is_axis(listed: [F64], changes: [F64]) -> Bool {
  listed.has(0.0)
    and (every change in changes { listed.has(change) })
    and (every change in listed { change == 0.0 or changes.has(change) })
    and every i in 1..listed.size { listed[i - 1] < listed[i] }
}

spec fn Fan.has_times(self, times: [Duration]) -> Bool {
  ascends(times)
    and (every time in times { @turn_back_times.has(time) })
    and every time in @turn_back_times { times.has(time) }
}

// No item is repeated, or is NaN.
spec fn ascends<T: Ordered>(items: [T]) -> Bool {
  every i, item in items {
    item <= item and every j in 0..i { items[j] < item }
  }
}
