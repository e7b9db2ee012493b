import math { pi }
import vectors { vec2 }
import ./samples { fixed }
import ./track { Hull, Pose, Track }

const hull = Hull { half_length: 50.0, radius: 10.0 }
const horizon = 300.0

// A ship that starts from (x, y), heading east.
fn ship(x: F64, y: F64, speed: F64, turn_rate: F64 = 0.0) -> Track {
  pose = Pose { position: vec2(x, y), heading: vec2(1.0, 0.0) }
  swing = track.Ramp { end: horizon, rate: turn_rate }
  Track.of_motion(hull, track.Motion { pose, speed, swings: [swing] }, horizon)
}

fn post(x: F64, y: F64) -> Track { fixed(vec2(x, y), vec2(x, y), horizon) }

// Each ship's closest approach to any of the others, with their hulls grown by `padding`.
fn approaches(ships: [Track], others: [Track], padding: F64 = 0.0) -> List<Approach> {
  var solver = Solver.new(Approaches.unknown(ships.size))
  for question, own in ships {
    for other, passed in others {
      solver.add(Label { question, other }, own.path(), passed.path().grown(padding), 0.0, horizon)
    }
  }

  found = solver.finish()
  List.filled_by(ships.size, i => found.get(i))
}

fn approach(own: Track, others: [Track], padding: F64 = 0.0) -> Approach {
  approaches([own], others, padding)[0]
}

test "each lane finds its own nearest track" {
  ships = List.filled_by(lanes, k => ship(0.0, 100.0 * F64(k), 5.0))
  found = approaches(ships, [post(800.0, -50.0), post(425.0, 750.0)])
  expect found.map(lane => lane.distance) == [40.0, 140.0, 240.0, 340.0, 340.0, 240.0, 140.0, 40.0]
  expect found.map(lane => lane.other) == [0, 0, 0, 0, 1, 1, 1, 1]
  expect found[0].time == 150.0 and found[7].time == 75.0
}

test "a ship that swings on the spot sweeps her bow past a post" {
  found = approach(ship(0.0, 0.0, 0.0, 0.01), [post(60.0, 80.0)])
  expect 40.0 - tolerance <= found.distance <= 40.0
  expect (found.time - 80.0.atan2(60.0) / 0.01).abs() < 3.0
}

test "a ship keeps one distance from the center of her turn" {
  found = approach(ship(0.0, 0.0, 5.0, 0.01), [post(0.0, 500.0)])
  expect 490.0 - tolerance <= found.distance <= 490.0
}

test "a bow swings wide of the turning circle, toward a wall" {
  wall = fixed(vec2(600.0, -2000.0), vec2(600.0, 2000.0), horizon)
  gap = 600.0 - 500.0.hypot(50.0) - 10.0
  expect gap - tolerance <= approach(ship(0.0, 0.0, 5.0, 0.01), [wall]).distance <= gap
}

test "a collision is timed at the first touch of the first thing that's hit" {
  found = approach(ship(0.0, 0.0, 5.0), [post(1000.0, 0.0), post(556.0, 8.0)])
  expect found.distance == 0.0 and found.other == 1
  expect 100.0 - contact_resolution <= found.time <= 100.0
}

test "a first touch is found in the middle of a turn" {
  wall = fixed(vec2(-2000.0, 35.0), vec2(2000.0, 35.0), horizon)
  found = approach(ship(0.0, 0.0, 0.0, 0.01), [wall])
  touch = pi / 6.0 / 0.01
  expect found.distance == 0.0 and touch - contact_resolution <= found.time <= touch
}

test "padding finds when a margin is lost" {
  expect 167.9 <= approach(ship(0.0, 0.0, 5.0), [post(1000.0, 0.0)], 100.0).time <= 168.0
  expect approach(ship(0.0, 0.0, 5.0), [post(150.0, 0.0)], 100.0).time == 0.0
}

test "open water is infinitely clear" {
  expect approach(ship(0.0, 0.0, 5.0), []).distance == F64.infinity()
}

test "a near miss is measured even where a contact couldn't be ruled out at first" {
  (angle, gap) = (each(0.0, 0.01, 0.05, 0.2, 0.5, 1.0), each(0.5, 5.0, 30.0))
  range = 490.0 - gap
  found =
    approach(ship(0.0, 0.0, 5.0, 0.01), [post(range * angle.sin(), 500.0 - range * angle.cos())])
  expect gap - tolerance <= found.distance <= gap + tie
}

test "the search ends for a ship that all but touches a post throughout her turn" {
  gap = each(0.0, 1e-6, 3e-6, 5e-6, 1e-5)
  found = approach(ship(0.0, 0.0, (10.0 + gap) * 0.01, 0.01), [post(0.0, 10.0 + gap)])
  expect 0.0 <= found.distance <= gap and (found.distance > 0.0 or gap < touching)
}
