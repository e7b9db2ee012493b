// Trials in which the ship turns out, and later turns back to the plan's course.

part of harbor

// What a sidestep reports, besides all that a lasting trial does. Its times are counted from now.
pub data Sidestep {
  // When she starts to take the course change off again.
  turn_back_in: Duration,
  back_on_course_in: Duration,
  // How many meters her middle is then to starboard of where the speed change alone would have it,
  // at right angles to her course. To port is negative.
  offset: F64,
}

// The trials that come after the lasting ones. There's one for each turn-back time, speed change
// and course change that fits, in ascending order of those three.
pub fn Chart.sidesteps(self) -> [Trial] { @trials[@speed_changes.size * @course_changes.size..] }

// Tries every sidestep that fits. There's a block for each time, and in that a row for each speed.
fn Steering.sidesteps(
  self,
  lookout: Lookout,
  times: [Duration],
  speeds: [F64],
  courses: [F64],
) -> List<Trial> {
  proved require ascends(times) and ascends(speeds) and ascends(courses)
  claim every trial in result { @scene.is_judged(trial, @fan) }
  claim @are_sidesteps(result, times, speeds, courses) and are_in_order(result)

  blocks = parallel.filled_by(times.size, i => @sidestep_block(lookout, times[i], speeds, courses))
  prove every i, time in times {
    every knots in speeds { @has_row(blocks[i], time, knots, courses) }
  }

  prove every block in blocks {
    every trial in block { trial.is_among(times, speeds, courses) and @fits(trial) }
  }

  proof joined(blocks)
  blocks.flatten()
}

fn Steering.sidestep_block(
  self,
  lookout: Lookout,
  time: Duration,
  speeds: [F64],
  courses: [F64],
) -> List<Trial> {
  proved require ascends(speeds) and ascends(courses)
  claim every trial in result { @scene.is_judged(trial, @fan) }
  claim @are_sidesteps(result, [time], speeds, courses) and are_in_order(result)

  rows = parallel.filled_by(speeds.size, i => @sidestep_row(lookout, time, speeds[i], courses))
  proof joined(rows)
  rows.flatten()
}

// Each sidestep is steered twice: to see whether it fits, and again with its group, to be judged. A
// motion is as long as the plan, so keeping those of a whole row could fill the memory.
fn Steering.sidestep_row(
  self,
  lookout: Lookout,
  time: Duration,
  knots: F64,
  courses: [F64],
) -> List<Trial> {
  proved require not knots.is_nan() and ascends(courses)
  claim every trial in result { @scene.is_judged(trial, @fan) }
  claim @are_sidesteps(result, [time], [knots], courses) and are_in_order(result)

  var row = @fitting_row(time, knots, courses)
  @judge_row(lookout, edit row)
  row
}

fn Steering.fitting_row(self, time: Duration, knots: F64, courses: [F64]) -> List<Trial> {
  proved require not knots.is_nan() and ascends(courses)
  claim @are_sidesteps(result, [time], [knots], courses) and are_in_order(result)

  planned = @at_speed(knots, time)
  var row = with_room<Trial>(courses.size)
  for at, degrees in courses {
    invariant @are_sidesteps(row, [time], [knots], courses[..at]) and are_in_order(row)

    sidestep = @sidestep(planned, degrees, time) else continue
    row.push(Trial.unjudged(degrees, knots, sidestep))
  }

  row
}

// The claims above are written in these terms.

// The trials are all sidesteps that fit, and there's one for each that does.
spec fn Steering.are_sidesteps(
  self,
  trials: [Trial],
  times: [Duration],
  speeds: [F64],
  courses: [F64],
) -> Bool {
  (every trial in trials { trial.is_among(times, speeds, courses) and @fits(trial) })
    and every time in times {
      every knots in speeds { @has_row(trials, time, knots, courses) }
    }
}

spec fn Steering.has_row(
  self,
  trials: [Trial],
  time: Duration,
  knots: F64,
  courses: [F64],
) -> Bool {
  every degrees in courses {
    @sidestep_for(time, knots, degrees) is none
      or any trial in trials { trial.is_among([time], [knots], [degrees]) }
  }
}

// This isn't a spec function, since it runs code that may panic. To a proof, it's then none.
fn Steering.sidestep_for(self, turn_back: Duration, knots: F64, degrees: F64) -> Sidestep? {
  @sidestep(@at_speed(knots, turn_back), degrees, turn_back)
}

spec fn Steering.fits(self, trial: Trial) -> Bool {
  step = trial.sidestep else return false
  identical(
    @sidestep_for(step.turn_back_in, trial.speed_change, trial.course_change),
    trial.sidestep,
  )
}

spec fn Trial.is_among(self, times: [Duration], speeds: [F64], courses: [F64]) -> Bool {
  step = @sidestep else return false
  times.has(step.turn_back_in) and speeds.has(@speed_change) and courses.has(@course_change)
}

// By turn-back time, speed change and course change, with no two alike.
spec fn are_in_order(sidesteps: [Trial]) -> Bool {
  every i in 1..sidesteps.size { is_listed_before(sidesteps[i - 1], sidesteps[i]) }
}

spec fn is_listed_before(a: Trial, b: Trial) -> Bool {
  (some(one), some(other)) = (a.sidestep, b.sidestep) else return false
  if one.turn_back_in != other.turn_back_in { return one.turn_back_in < other.turn_back_in }
  if a.speed_change != b.speed_change { return a.speed_change < b.speed_change }
  a.course_change < b.course_change
}

// Joining lists that follow one another keeps their order, and neither adds nor loses a trial.
proof fn joined(parts: [List<Trial>]) {
  require every part in parts { are_in_order(part) }
  require every i, part in parts {
    every j in 0..i {
      every a in parts[j] {
        every b in part { is_listed_before(a, b) }
      }
    }
  }

  spec whole = parts.flat_map(part => part)
  claim are_in_order(whole)
  claim every part in parts {
    every trial in part {
      any kept in whole { identical(kept, trial) }
    }
  }

  claim every kept in whole {
    any part in parts {
      any trial in part { identical(kept, trial) }
    }
  }

  if parts.size > 0 { joined(parts[..parts.size - 1]) }
}

// A search changes a trial's verdict, but not which trial it is.
proof fn same_sidesteps(
  steering: Steering,
  before: [Trial],
  after: [Trial],
  times: [Duration],
  speeds: [F64],
  courses: [F64],
) {
  require steering.are_sidesteps(before, times, speeds, courses) and after.size == before.size
  require every i, was in before { after[i].is_same_as(was) }

  claim steering.are_sidesteps(after, times, speeds, courses)
}
