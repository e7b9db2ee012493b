// The track that a trial has the ship follow.

import random
import /compare/plain
import /tests/passes { most_stray }
import /tests/samples { between, full_fan, now, passage, pick, random_vessel, settings, ship }

// The motion that a trial gives the only vessel.
fn Scene.motion(self, degrees: F64, knots: F64, fan: Fan, turn_back: Duration? = none) -> Motion {
  steering = Steering { scene: self, own: 0, fan }
  steering.with_course_change(steering.at_speed(knots, turn_back), degrees, turn_back)
}

fn Scene.steered(self, degrees: F64, knots: F64, fan: Fan, turn_back: Duration? = none) -> Track {
  motion = @motion(degrees, knots, fan, turn_back)
  Track.of_motion(@fleet.tracks[0].hull, motion, @fleet.grid.horizon)
}

fn leg_at(track: Track, time: F64) -> Leg {
  track.legs[track.legs.partition_point(leg => leg.start <= time) - 1]
}

fn bow_and_stern(track: Track, time: F64) -> (Vector, Vector) {
  Pose { position, heading } = leg_at(track, time).pose_at(time)
  (position + heading * track.hull.half_length, position - heading * track.hull.half_length)
}

// When the plan has her as far along as she is at `time`, if she changes speed by some knots.
fn planned_time(own: Vessel, knots: F64, fan: Fan, time: F64) -> F64 {
  changing = min(time, 60.0 * knots.abs() / fan.acceleration)
  time + fan.acceleration.copysign(knots) / 60.0 * changing * (time - changing / 2.0) / own.speed
}

test "a ship that stops in a bend never makes the rest of it, but still changes course" {
  turns: List<Turn> = [Turn { starts_at: now, degrees: 90.0, rate: 15.0 }]
  scene = passage(turns)
  for time in [480.0, 600.0] {
    pose = leg_at(scene.steered(0.0, -12.0, full_fan), time).pose_at(time)
    expect (pose.position - vec2(707.41, 1225.27)).length() <= most_stray
    expect pose.heading.x.atan2(pose.heading.y).to_degrees().is_near(60.0, 1e-9)
  }

  // This change takes until a minute after she has stopped.
  heading = leg_at(scene.steered(-225.0, -12.0, full_fan), 600.0).pose_at(600.0).heading
  expect heading.x.atan2(heading.y).to_degrees().is_near(-165.0, 1e-9)
}

fn expect_near_exact_path(own: Vessel, degrees: F64, knots: F64, fan: Fan, turn_back: Duration?) {
  followed = Scene.new([own], [], settings).steered(degrees, knots, fan, turn_back)
  exact = plain.voyage(own, settings)
    .altered(degrees, knots, fan, settings, turn_back: turn_back)
    .sailed(settings)
  limit = if knots < 0.0 { most_stray } else { 0.005 }
  for second in 0..=600 {
    ((bow, stern), keel) = (bow_and_stern(followed, F64(second)), exact.keel(F64(second)))
    expect (bow - keel.0.vector()).length() <= limit
    expect (stern - keel.1.vector()).length() <= limit
  }
}

test "a trial keeps near the exact path, and on it unless she slows" (seed: u32) {
  set_time_limit(120s)
  var rng = random.new(seed)
  own = random_vessel(edit rng, 1, 100.0)
  fan = Fan {
    turn_rate: between(edit rng, 1.0, pick(edit rng, [10.0, 120.0])),
    acceleration: between(edit rng, 0.5, pick(edit rng, [5.0, 30.0])),
  }

  (degrees, knots) =
    (between(edit rng, -180.0, 180.0), max(between(edit rng, -20.0, 5.0), -own.speed))
  for turn_back in [none, some(1ms * rng.between(1, 300_000))] {
    expect_near_exact_path(own, degrees, knots, fan, turn_back)
  }
}

test "a sidestep keeps near the exact path if she turns back in mid-step and waits for a bend" {
  turns: List<Turn> = [
    Turn { starts_at: now + 50s, degrees: -2.0, rate: 15.0 },
    Turn { starts_at: now + 60s, degrees: -200.0, rate: 60.0 },
  ]

  own = Vessel { ..ship(1, 0.0, 0.0, 0.0, 24.0), length: 20.0, beam: 5.0, turns }
  expect_near_exact_path(own, 10.0, -12.0, Fan { turn_rate: 25.0, acceleration: 8.0 }, 66s)
}

fn expect_on_planned_line(seed: Int) {
  var rng = random.new(seed)
  look_ahead = pick(edit rng, [10s, 15m, 6h, 168h])
  turns = List.filled_by(rng.between(1, 6), _ => Turn {
    starts_at: now + 1ms * rng.between(-60_000, look_ahead.ms() / pick(edit rng, [2, 100])),
    degrees: between(edit rng, -360.0, 360.0),
    rate: pick(edit rng, [0.001, 0.1, 15.0, 200.0, 3600.0]),
  })

  (speed, length) = (pick(edit rng, [0.01, 12.0, 1000.0]), pick(edit rng, [0.01, 200.0, 1e5]))
  own = Vessel { ..ship(1, 0.0, 0.0, 0.0, speed), length, turns }
  fan = Fan { turn_rate: 25.0, acceleration: pick(edit rng, [0.001, 0.1, 1.5, 1000.0]) }
  knots = -speed * pick(edit rng, [1e-9, 0.2, 0.999, 1.0])
  scene = Scene.new([own], [], Settings { ..settings, look_ahead })
  slowed = scene.steered(0.0, knots, fan)
  for leg in slowed.legs {
    for time in [(leg.start + leg.end) / 2.0, leg.end] {
      (bow, stern) = bow_and_stern(slowed, time)
      planned = bow_and_stern(scene.fleet.tracks[0], planned_time(own, knots, fan, time))
      expect (bow - planned.0).length() <= most_stray and (stern - planned.1).length() <= most_stray
    }
  }
}

test "slowing down alone keeps her on her planned line, at any scale" (seed: u32) {
  expect_on_planned_line(seed)
}

test "slowing down keeps her on her line where a week at 1,000 knots adds rounding" {
  expect_on_planned_line(4_072_598_057)
}

test "no trial turns her faster than the greater of the fan's rate and the plan's" (seed: u32) {
  var rng = random.new(seed)
  own = Vessel { ..random_vessel(edit rng, 1, 100.0), speed: 12.0 }
  fan = Fan { turn_rate: between(edit rng, 1.0, 120.0), acceleration: between(edit rng, 0.5, 9.0) }
  scene = Scene.new([own], [], settings)
  turn_back = each(none, some(1ms * rng.between(1, 300_000)))
  for knots in [-12.0, between(edit rng, -12.0, 0.0), 0.0, between(edit rng, 0.0, 9.0)] {
    planned = scene.steered(0.0, knots, fan, turn_back)
    for leg in scene.steered(between(edit rng, -360.0, 360.0), knots, fan, turn_back).legs {
      rate = leg_at(planned, (leg.start + leg.end) / 2.0).turn_rate
      expect leg.turn_rate.abs() <= max(fan.turn_rate.to_radians() / 60.0, rate.abs())
    }

    // Each step has the slowed plan's mean rate, which is the one at its middle.
    if knots >= 0.0 { continue }
    for step in scene.motion(0.0, knots, fan, turn_back).swings {
      (time, unslowed) = ((step.start + step.end) / 2.0, scene.fleet.tracks[0])
      pace = leg_at(planned, time).speed_at(time) / unslowed.legs[0].speed
      rate = leg_at(unslowed, planned_time(own, knots, fan, time)).turn_rate
      expect step.rate.is_near(rate * pace, 1e-12)
    }
  }
}

test "a chart's sidesteps have her on the plan's course from the time that they give" (seed: u32) {
  var rng = random.new(seed)
  own = random_vessel(edit rng, 1, 100.0)
  fan = Fan {
    course_changes: List.filled_by(3, _ => between(edit rng, -90.0, 90.0)),
    speed_changes: [between(edit rng, -20.0, 0.0), between(edit rng, 0.0, 9.0)],
    turn_rate: between(edit rng, 10.0, 120.0),
    acceleration: between(edit rng, 0.5, 9.0),
    turn_back_times: List.filled_by(2, _ => 1ms * rng.between(1, 600_000)),
  }

  scene = Scene.new([own], [], settings)
  for Trial { course_change, speed_change, sidestep, .. } in scene.chart(1, fan).sidesteps() {
    Sidestep { turn_back_in, back_on_course_in, .. } = sidestep else panic("it's a sidestep")
    expect turn_back_in <= back_on_course_in <= settings.look_ahead
    followed = scene.steered(course_change, speed_change, fan, turn_back_in)
    planned = scene.steered(0.0, speed_change, fan, turn_back_in)
    for time in [back_on_course_in + 1us, settings.look_ahead].map(time => time.float_seconds()) {
      heading = leg_at(followed, time).pose_at(time).heading
      expect (heading - leg_at(planned, time).pose_at(time).heading).length() < 1e-12
    }
  }
}

test "a sidestep ends on the course that the plan then has, in a bend or after one" {
  slow = Turn { starts_at: now, degrees: 60.0, rate: 5.0 }
  sharp = Turn { starts_at: now + 50s, degrees: -60.0, rate: 30.0 }
  for (turn, degrees, time, course) in [
    (slow, 10.0, 84.0, 7.0),
    (slow, -10.0, 90.0, 7.5),
    (sharp, 10.0, 194.0, 300.0),
    (sharp, -10.0, 84.0, 343.0),
  ] {
    scene = passage([turn])
    followed = scene.steered(degrees, 0.0, full_fan, 60s)
    heading = leg_at(followed, time).pose_at(time).heading
    expect heading.x.atan2(heading.y).to_degrees().floor_mod(360.0).is_near(course, 1e-9)
  }
}

test "speeding up makes each planned swing whole, at its place or else as soon as she can" (
  seed: u32,
) {
  var rng = random.new(seed)
  turns = List.filled_by(rng.between(1, 8), _ => Turn {
    starts_at: now + 10s * rng.between(-8, 60),
    degrees: between(edit rng, -90.0, 90.0),
    rate: pick(edit rng, [5.0, 30.0, between(edit rng, 1.0, 180.0)]),
  })

  own = Vessel { ..random_vessel(edit rng, 1, 100.0), turns }
  fan = Fan { turn_rate: 25.0, acceleration: between(edit rng, 0.5, 30.0) }
  (scene, knots) = (Scene.new([own], [], settings), between(edit rng, 0.0, 30.0))
  planned = scene.motion(0.0, 0.0, fan).swings
  made = scene.motion(0.0, knots, fan).swings
  expect made.size == planned.size
  var free_at = 0.0
  for i, swing in made {
    Ramp { start, end, rate } = planned[i]
    expect swing.rate == rate and (swing.end - swing.start).is_near(end - start, 1e-9)
    place = if own.speed == 0.0 { swing.start } else { planned_time(own, knots, fan, swing.start) }
    expect swing.start >= free_at
    expect place.is_near(start, 1e-6) or (place > start and swing.start == free_at)
    free_at = swing.end
  }
}

test "speeding up through two turns, she finishes the first before she starts the second" {
  bend = Turn { starts_at: now + 60s, degrees: 90.0, rate: 30.0 }
  for (starts_in, degrees, rate, courses) in [
    (240s, 2.0, 1.0, [(56.66, 0.0), (236.66, 90.0), (356.66, 92.0)]),
    (239s, 2.0, 1.0, [(56.66, 0.0), (235.66, 89.5), (385.66, 92.0)]),
    (240s, -90.0, 30.0, [(56.66, 0.0), (236.66, 90.0), (416.66, 0.0)]),
  ] {
    turns: List<Turn> = [bend, Turn { starts_at: now + starts_in, degrees, rate }]
    scene = passage(turns)
    followed = scene.steered(0.0, 3.0, full_fan)
    for (time, course) in courses {
      heading = leg_at(followed, time).pose_at(time).heading
      expect heading.x.atan2(heading.y).to_degrees().is_near(course, 0.0025)
    }
  }
}
