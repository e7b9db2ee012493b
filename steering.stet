// The motion that a trial gives the ship.

part of harbor

// The ship that a chart is for, by her index in the scene, and the fan that says how she handles.
data Steering { scene: read Scene, own: Size, fan: read Fan } where own < scene.plots.size

// Her motion in each of some trials that differ only in their course changes.
fn Steering.motions(self, trials: [Trial]) -> List<Motion> {
  proved require trials.size > 0
  claim result.size == trials.size

  turn_back = trials[0].sidestep?.turn_back_in
  planned = @at_speed(trials[0].speed_change, turn_back)
  trials.map(trial => @with_course_change(planned, trial.course_change, turn_back))
}

// Her motion with a change of speed alone. If that has steps, none spans `turn_back`.
fn Steering.at_speed(self, knots: F64, turn_back: Duration?) -> Motion {
  (plot, track) = (@scene.plots[@own], @scene.fleet.tracks[@own])
  Leg { pose, speed, .. } = track.legs[0]
  end = knots.abs() / @fan.acceleration * 60.0
  change = SpeedChange { speed, ratio: (plot.knots + knots) / plot.knots, end }
  swings = if knots < 0.0 {
    cut = turn_back.map(time => time.float_seconds())
    change.slowed(plot.swings, track.hull, helm_rate(@fan.turn_rate), cut, @horizon())
  } else {
    change.sped_up(plot.swings)
  }

  rate = @fan.acceleration.copysign(knots) / 60.0 * meters_per_second_per_knot
  Motion { pose, speed, swings, speed_change: Ramp { end, rate } }
}

fn Steering.with_course_change(
  self,
  planned: Motion,
  degrees: F64,
  turn_back: Duration?,
) -> Motion {
  if turn_back is some(time) { return @turned_back(planned, degrees, time).0 }
  swings = helm.with_change(planned.swings, helm_angle(degrees), helm_rate(@fan.turn_rate))
  Motion { ..planned, swings }
}

// What a sidestep from the `planned` motion reports, or none if it doesn't fit.
fn Steering.sidestep(self, planned: Motion, degrees: F64, turn_back: Duration) -> Sidestep? {
  if degrees == 0.0 { return none }
  (motion, back_at) = @turned_back(planned, degrees, turn_back)
  time = try back_at
  back_on_course_in = duration(time)

  // A time that's just half a microsecond late can be rounded up.
  if back_on_course_in > @scene.settings.look_ahead { return none }
  offset = motion.to_starboard_of(planned, time)
  Sidestep { turn_back_in: turn_back, back_on_course_in, offset }
}

// Her motion in a sidestep, and when she's back on course if both of her turns are made in time.
fn Steering.turned_back(
  self,
  planned: Motion,
  degrees: F64,
  turn_back: Duration,
) -> (Motion, F64?) {
  (angle, rate) = (helm_angle(degrees), helm_rate(@fan.turn_rate))
  (swings, back_at) =
    helm.with_sidestep(planned.swings, angle, rate, turn_back.float_seconds(), @horizon())
  (Motion { ..planned, swings }, back_at)
}

fn Steering.horizon(self) -> F64 { @scene.fleet.grid.horizon }
