// Trials in which the ship turns out, and later turns back to the plan's course.

part of harbor

// What a sidestep reports, besides all that a lasting trial does. Its times are counted from now.
pub data Sidestep {
  // When she starts to take the course change off again.
  turn_back_in: Duration,
  back_on_course_in: Duration,
  // How many meters her middle is then to starboard of where the speed change alone would have it,
  // at right angles to her course. To port is negative.
  offset: F64,
}

// The trials that come after the lasting ones. There's one for each turn-back time, speed change
// and course change that fits, in ascending order of those three.
pub fn Chart.sidesteps(self) -> [Trial] { @trials[@speed_changes.size * @course_changes.size..] }

fn Scene.sidesteps(
  self,
  own: Size,
  fan: Fan,
  shore: Shore,
  hazards: Hazards,
  times: [Duration],
  speeds: [F64],
  courses: [F64],
) -> List<Trial> {
  proved require own < @plots.size
  claim every trial in result { @is_judged(trial, fan) }

  blocks = parallel.map(times, time => {
    parallel
      .map(speeds, knots => @sidestep_row(own, fan, shore, hazards, courses, knots, time))
      .flatten()
  })

  blocks.flatten()
}

// Tries each course change that fits, with one change of speed and one turn-back time.
fn Scene.sidestep_row(
  self,
  own: Size,
  fan: Fan,
  shore: Shore,
  hazards: Hazards,
  course_changes: [F64],
  knots: F64,
  turn_back: Duration,
) -> List<Trial> {
  proved require own < @plots.size
  claim every trial in result { @is_judged(trial, fan) }

  planned = @at_speed(own, knots, fan, turn_back)
  var courses = with_room<F64>(course_changes.size)
  var sidesteps = with_room<Sidestep>(course_changes.size)
  for degrees in course_changes {
    sidesteps.push(@sidestep(planned, degrees, fan, turn_back) else continue)
    courses.push(degrees)
  }

  groups = parallel.filled_by(courses.size.ceil_div(group_size), i => {
    search_group(hazards, @motions(own, courses.chunk_up_to(i, group_size), knots, fan, turn_back))
  })

  List.filled_by(courses.size, i => {
    approach = groups[i / group_size][i % group_size]
    @trial(courses[i], knots, sidesteps[i], fan, @clearance(approach, shore))
  })
}

// A sidestep from the `planned` motion, or none if it doesn't fit.
fn Scene.sidestep(self, planned: Motion, degrees: F64, fan: Fan, turn_back: Duration) -> Sidestep? {
  if degrees == 0.0 { return none }
  (motion, back_at) = @steer_sidestep(planned, degrees, fan, turn_back)
  time = try back_at
  back_on_course_in = duration(time)

  // A time that's just half a microsecond late can be rounded up.
  if back_on_course_in > @settings.look_ahead { return none }
  offset = motion.to_starboard_of(planned, time)
  Sidestep { turn_back_in: turn_back, back_on_course_in, offset }
}

// Her motion, and when she's back on course if both of her turns are made in time.
fn Scene.steer_sidestep(
  self,
  planned: Motion,
  degrees: F64,
  fan: Fan,
  turn_back: Duration,
) -> (Motion, F64?) {
  (angle, rate) = (helm_angle(degrees), helm_rate(fan.turn_rate))
  (swings, back_at) =
    helm.with_sidestep(planned.swings, angle, rate, turn_back.float_seconds(), @fleet.grid.horizon)
  (Motion { ..planned, swings }, back_at)
}

fn Fan.sorted_times(self) -> List<Duration> {
  var times = @turn_back_times.sorted()
  times.dedup()
  times
}
