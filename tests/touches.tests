// The time of a first touch, or of losing the margin, against times that are worked out by hand.
// These overlaps are too slight for the plain version to see.

import harbor { Scene, Settings, Turn, Vessel }
import ./samples { cruising, edge, no_change, now, settings, ship }

const depths = [1e-9, 1e-7, 1e-6, 1e-5, 5e-5, 1e-3]

// She swings on the spot, by 6 degrees a second.
const swinging = Vessel {
  ..ship(1, 0.0, 0.0),
  turns: [Turn { starts_at: now, degrees: 360.0, rate: 360.0 }],
}

fn expect_just_before(reported: Duration?, seconds: F64) {
  expect reported is some(time) and seconds - 0.1 <= time.float_seconds() <= seconds
}

fn at(bearing: F64, range: F64) -> (F64, F64) {
  (range * bearing.to_radians().sin(), range * bearing.to_radians().cos())
}

// A ship that points away from the origin, with the near end of her keel at this range.
fn moored(bearing: F64, range: F64) -> Vessel {
  (east, north) = at(bearing, range + 50.0)
  ship(2, east, north, bearing)
}

// When the end of the swinging ship's keel first comes within `reach` of a point.
fn time_to_reach(bearing: F64, range: F64, reach: F64) -> F64 {
  sine = ((reach * reach - (range - 50.0).powi(2)) / (200.0 * range)).sqrt()
  (bearing - 2.0 * sine.asin().to_degrees()) / 6.0
}

test "a graze is a trial's first touch, though she hits something else later" {
  (bearing, range) = (10.0 + 7.3 * F64(each(0..10)), 60.0 - each(depths))
  buoys = [edge([at(150.0, 40.0)]), edge([at(bearing, range)])]
  nearest = Scene.new([swinging], buoys, settings).chart(1, no_change).trials[0].nearest
  expect nearest?.hazard == :edge(1) and nearest?.distance == 0.0
  expect_just_before(nearest?.closest_in, time_to_reach(bearing, range, 10.0))
}

test "a graze by the bow is a pair's first touch, though the stern grazes too" {
  (bearing, range) = (10.0 + 7.3 * F64(each(0..10)), 70.0 - each(depths))
  pair = Scene.new([swinging, moored(bearing, range)], [], settings).encounters()[0]
  expect pair.distance == 0.0
  expect_just_before(pair.closest_in, time_to_reach(bearing, range, 20.0))
}

test "a margin is lost at the first graze of its last millimeter" {
  (bearing, range) = (10.0 + 7.3 * F64(each(0..10)), 170.001 - each(depths))
  pair = Scene.new([swinging, moored(bearing, range)], [], settings).encounters()[0]
  expect_just_before(pair.margin_lost_in, time_to_reach(bearing, range, 120.001))
}

test "a miss by a hundredth of a millimeter isn't a touch" {
  bearing = 10.0 + 7.3 * F64(each(0..10))
  buoys = [edge([at(150.0, 55.0)]), edge([at(bearing, 60.0 + 1e-5)])]
  nearest = Scene.new([swinging], buoys, settings).chart(1, no_change).trials[0].nearest
  expect nearest?.hazard == :edge(0)
  expect_just_before(nearest?.closest_in, time_to_reach(150.0, 55.0, 10.0))
}

test "steady ships that scrape along each other touch as their bows meet" {
  (depth, course) = (each(depths), each(0.0, 37.0, 90.0))
  (ahead, abeam) = (at(course, 1100.0), at(course + 90.0, 20.0 - depth))
  other = ship(2, ahead.0 + abeam.0, ahead.1 + abeam.1, course + 180.0)
  pair = Scene.new([ship(1, 0.0, 0.0, course, cruising), other], [], settings).encounters()[0]
  expect pair.distance == 0.0
  expect_just_before(pair.closest_in, (1000.0 - (depth * (40.0 - depth)).sqrt()) / 5.0)
}

test "rounding to a microsecond doesn't make a touch late" {
  (gap, speed) = (1000.0 + 1.7e-5 * F64(each(0..30)), each(1.0, 10.0, 100.0))
  vessels = [ship(1, 0.0, 0.0, 0.0, speed * cruising), ship(2, 0.0, 120.0 + gap)]
  pair = Scene.new(vessels, [], Settings { ..settings, margin: 0.0 }).encounters()[0]
  expect_just_before(pair.closest_in, gap / (5.0 * speed))
  expect_just_before(pair.margin_lost_in, (gap - 0.001) / (5.0 * speed))
}
