// Trials in which the ship turns out, and later turns back to the plan's course.

part of harbor

// What a sidestep reports, besides all that a lasting trial does. Its times are counted from now.
pub data Sidestep {
  // When she starts to take the course change off again.
  turn_back_in: Duration,
  back_on_course_in: Duration,
  // How many meters her middle is then to starboard of where the speed change alone would have it,
  // at right angles to her course. To port is negative.
  offset: F64,
}

// The trials that come after the lasting ones. There's one for each turn-back time, speed change
// and course change that fits, in ascending order of those three.
pub fn Chart.sidesteps(self) -> [Trial] { @trials[@speed_changes.size * @course_changes.size..] }

// Tries every sidestep that fits. There's a block for each time, and in that a row for each speed.
fn Steering.sidesteps(
  self,
  shore: Shore,
  lookout: Lookout,
  times: [Duration],
  speeds: [F64],
  courses: [F64],
) -> List<Trial> {
  proved require ascends(times) and ascends(speeds) and ascends(courses)
  claim every trial in result { @scene.is_judged(trial, @fan) }
  claim @are_sidesteps(result, times, speeds, courses) and are_in_order(result)

  blocks = parallel.map(times, time => @sidestep_block(shore, lookout, time, speeds, courses))
  prove every i, time in times {
    every knots in speeds { @has_row(blocks[i], time, knots, courses) }
  }

  prove every block in blocks {
    every trial in block { trial.is_among(times, speeds, courses) and @fits(trial) }
  }

  proof joined(blocks)
  blocks.flatten()
}

fn Steering.sidestep_block(
  self,
  shore: Shore,
  lookout: Lookout,
  turn_back: Duration,
  speeds: [F64],
  courses: [F64],
) -> List<Trial> {
  proved require ascends(speeds) and ascends(courses)
  claim every trial in result { @scene.is_judged(trial, @fan) }
  claim @are_sidesteps(result, [turn_back], speeds, courses) and are_in_order(result)

  rows = parallel.map(speeds, knots => @sidestep_row(shore, lookout, turn_back, knots, courses))
  proof joined(rows)
  rows.flatten()
}

// Tries each course change that fits, with one turn-back time and one change of speed.
fn Steering.sidestep_row(
  self,
  shore: Shore,
  lookout: Lookout,
  turn_back: Duration,
  knots: F64,
  courses: [F64],
) -> List<Trial> {
  proved require not knots.is_nan() and ascends(courses)
  claim every trial in result { @scene.is_judged(trial, @fan) }
  claim @are_sidesteps(result, [turn_back], [knots], courses) and are_in_order(result)

  planned = @at_speed(knots, turn_back)
  var fitting = with_room<F64>(courses.size), sidesteps = with_room<Sidestep>(courses.size)
  for at, degrees in courses {
    invariant sidesteps.size == fitting.size and ascends(fitting)
    invariant every change in fitting { courses[..at].has(change) }
    invariant every i, change in fitting {
      identical(@sidestep_for(turn_back, knots, change), some(sidesteps[i]))
    }

    invariant every k in 0..at {
      @sidestep_for(turn_back, knots, courses[k]) is none or fitting.has(courses[k])
    }

    sidesteps.push(@sidestep(planned, degrees, turn_back) else continue)
    fitting.push(degrees)
  }

  groups = parallel.filled_by(fitting.size.ceil_div(group_size), i => {
    motions = @motions(fitting.chunk_up_to(i, group_size), knots, turn_back)
    @scene.search_group(lookout, shore, motions)
  })

  List.filled_by(fitting.size, i => {
    found = groups[i / group_size][i % group_size]
    @scene.trial(fitting[i], knots, sidesteps[i], @fan, found, shore)
  })
}

// The claims above are written in these terms.

// The trials are all sidesteps that fit, and there's one for each that does.
spec fn Steering.are_sidesteps(
  self,
  trials: [Trial],
  times: [Duration],
  speeds: [F64],
  courses: [F64],
) -> Bool {
  (every trial in trials { trial.is_among(times, speeds, courses) and @fits(trial) })
    and every time in times {
      every knots in speeds { @has_row(trials, time, knots, courses) }
    }
}

spec fn Steering.has_row(
  self,
  trials: [Trial],
  time: Duration,
  knots: F64,
  courses: [F64],
) -> Bool {
  every degrees in courses {
    @sidestep_for(time, knots, degrees) is none
      or any trial in trials { trial.is_among([time], [knots], [degrees]) }
  }
}

// This isn't a spec function, since it runs code that may panic. To a proof, it's then none.
fn Steering.sidestep_for(self, turn_back: Duration, knots: F64, degrees: F64) -> Sidestep? {
  @sidestep(@at_speed(knots, turn_back), degrees, turn_back)
}

spec fn Steering.fits(self, trial: Trial) -> Bool {
  step = trial.sidestep else return false
  identical(
    @sidestep_for(step.turn_back_in, trial.speed_change, trial.course_change),
    trial.sidestep,
  )
}

spec fn Trial.is_among(self, times: [Duration], speeds: [F64], courses: [F64]) -> Bool {
  step = @sidestep else return false
  times.has(step.turn_back_in) and speeds.has(@speed_change) and courses.has(@course_change)
}

// By turn-back time, speed change and course change, with no two alike.
spec fn are_in_order(sidesteps: [Trial]) -> Bool {
  every i in 1..sidesteps.size { is_listed_before(sidesteps[i - 1], sidesteps[i]) }
}

spec fn is_listed_before(a: Trial, b: Trial) -> Bool {
  (some(one), some(other)) = (a.sidestep, b.sidestep) else return false
  if one.turn_back_in != other.turn_back_in { return one.turn_back_in < other.turn_back_in }
  if a.speed_change != b.speed_change { return a.speed_change < b.speed_change }
  a.course_change < b.course_change
}

// Joining lists that follow one another keeps their order, and neither adds nor loses a trial.
proof fn joined(parts: [List<Trial>]) {
  require every part in parts { are_in_order(part) }
  require every i, part in parts {
    every j in 0..i {
      every a in parts[j] {
        every b in part { is_listed_before(a, b) }
      }
    }
  }

  spec whole = parts.flat_map(part => part)
  claim are_in_order(whole)
  claim every part in parts {
    every trial in part {
      any kept in whole { identical(kept, trial) }
    }
  }

  claim every kept in whole {
    any part in parts {
      any trial in part { identical(kept, trial) }
    }
  }

  if parts.size > 0 { joined(parts[..parts.size - 1]) }
}

// A second search changes a trial's verdict, but not which trial it is.
proof fn same_sidesteps(
  steering: Steering,
  before: [Trial],
  after: [Trial],
  times: [Duration],
  speeds: [F64],
  courses: [F64],
) {
  require steering.are_sidesteps(before, times, speeds, courses) and after.size == before.size
  require every i, was in before {
    after[i].is_for(was.course_change, was.speed_change, was.sidestep)
  }

  claim steering.are_sidesteps(after, times, speeds, courses)
}
