// The motion that a trial gives the ship. This is where knots and degrees become geometry/'s units.

part of harbor

// The motion of the ship at `own` after each course change, with one change of speed.
fn Scene.motions(
  self,
  own: Size,
  course_changes: [F64],
  knots: F64,
  fan: Fan,
  turn_back: Duration? = none,
) -> List<Motion> {
  proved require own < @plots.size
  claim result.size == course_changes.size

  planned = @at_speed(own, knots, fan, turn_back)
  if turn_back is some(time) {
    return course_changes.map(degrees => @steer_sidestep(planned, degrees, fan, time).0)
  }

  turn_rate = helm_rate(fan.turn_rate)
  course_changes.map(degrees => {
    Motion { ..planned, swings: helm.with_change(planned.swings, helm_angle(degrees), turn_rate) }
  })
}

// Her motion with a change of speed alone. If that has steps, none spans `turn_back`.
fn Scene.at_speed(self, own: Size, knots: F64, fan: Fan, turn_back: Duration?) -> Motion {
  proved require own < @plots.size

  (plot, hull, present) = (@plots[own], @fleet.tracks[own].hull, @fleet.tracks[own].legs[0])
  (new_knots, turn_rate) = (plot.knots + knots, helm_rate(fan.turn_rate))
  in_knots = Ramp {
    end: knots.abs() / fan.acceleration * 60.0,
    rate: fan.acceleration.copysign(knots) / 60.0,
  }

  swings = if knots < 0.0 {
    slowed = Slowing { speed: present.speed, ratio: new_knots / plot.knots, end: in_knots.end }
    cut = turn_back.map(time => time.float_seconds())
    slowed.swings(plot.swings, hull, turn_rate, cut, @fleet.grid.horizon)
  } else {
    helm.sped_up(plot.swings, plot.knots, new_knots, in_knots)
  }

  speed_change = Ramp { ..in_knots, rate: in_knots.rate * meters_per_second_per_knot }
  Motion { pose: present.pose, speed: present.speed, swings, speed_change }
}

// A sidestep from the `planned` motion, or none if it doesn't fit.
fn Scene.sidestep(self, planned: Motion, degrees: F64, fan: Fan, turn_back: Duration) -> Sidestep? {
  if degrees == 0.0 { return none }
  (motion, back_at) = @steer_sidestep(planned, degrees, fan, turn_back)
  time = try back_at
  back_on_course_in = duration(time)

  // A time that's just half a microsecond late can be rounded up.
  if back_on_course_in > @settings.look_ahead { return none }
  offset = motion.to_starboard_of(planned, time)
  Sidestep { turn_back_in: turn_back, back_on_course_in, offset }
}

// Her motion, and when she's back on course if both of her turns are made in time.
fn Scene.steer_sidestep(
  self,
  planned: Motion,
  degrees: F64,
  fan: Fan,
  turn_back: Duration,
) -> (Motion, F64?) {
  (angle, rate) = (helm_angle(degrees), helm_rate(fan.turn_rate))
  (swings, back_at) =
    helm.with_sidestep(planned.swings, angle, rate, turn_back.float_seconds(), @fleet.grid.horizon)
  (Motion { ..planned, swings }, back_at)
}
