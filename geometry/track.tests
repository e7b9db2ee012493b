const hull = Hull { half_length: 50.0, radius: 10.0 }
const eastward = Pose { position: vec2(0.0, 0.0), heading: vec2(1.0, 0.0) }

fn is_at(point: Vector, x: F64, y: F64) -> Bool { (point - vec2(x, y)).length() < 1e-9 }

fn Track.last_pose(self) -> Pose {
  leg = @legs[@legs.size - 1]
  leg.pose_at(leg.end)
}

test "a steady vessel has one leg, which starts where she has got to by now" {
  track = Track.of_motion(hull, Motion { time: -20.0, pose: eastward, speed: 5.0 }, 100.0)
  expect track.legs.map(leg => (leg.start, leg.end)) == [(0.0, 100.0)]
  expect is_at(track.legs[0].pose.position, 100.0, 0.0)
  expect is_at(track.last_pose().position, 600.0, 0.0)
}

test "a turn follows its circle" {
  seconds = each(1.0, 157.0, 158.0, 400.0, 628.0)
  side = each(1.0, -1.0)
  swing = Ramp { end: 1000.0, rate: 0.01 * side }
  motion = Motion { pose: eastward, speed: 5.0, swings: [swing] }
  pose = Track.of_motion(hull, motion, seconds).last_pose()
  angle = 0.01 * seconds
  expect is_at(pose.position, 500.0 * angle.sin(), side * 500.0 * (1.0 - angle.cos()))
  expect is_at(pose.heading, angle.cos(), side * angle.sin())
}

test "gathering way in a turn follows a spiral" {
  // The integral of t * (cos t, sin t) from 0 to pi is (-2, pi).
  ramp = Ramp { end: pi, rate: 1.0 }
  motion = Motion { pose: eastward, swings: [ramp], speed_change: ramp }
  expect is_at(Track.of_motion(hull, motion, pi).last_pose().position, -2.0, pi)
}

test "a ship that has stopped stays where she is" {
  motion = Motion { pose: eastward, speed: 5.0, speed_change: Ramp { end: 50.0, rate: -0.1 } }
  expect is_at(Track.of_motion(hull, motion, 600.0).last_pose().position, 125.0, 0.0)
}

test "only the part of a swing after the known pose counts" {
  swing = Ramp { start: -100.0, end: 10.0, rate: 0.01 }
  track = Track.of_motion(hull, Motion { time: -20.0, pose: eastward, swings: [swing] }, 60.0)
  expect track.legs.map(leg => (leg.start, leg.end)) == [(0.0, 10.0), (10.0, 60.0)]
  expect is_at(track.last_pose().heading, 0.3.cos(), 0.3.sin())
}

test "a segment lies still between its ends, even if they're the same" {
  (body, pose) = Segment { from: vec2(0.0, 0.0), to: vec2(0.0, 80.0) }.at_rest()
  expect body == Hull { half_length: 40.0, radius: 0.0 }
  expect pose == Pose { position: vec2(0.0, 40.0), heading: vec2(0.0, 1.0) }
  expect Segment { from: vec2(0.0, 0.0), to: vec2(0.0, 0.0) }.at_rest().1 == eastward
}
