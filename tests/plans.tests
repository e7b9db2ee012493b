// Plans with very many turns. Time that grew with the square of their number would overrun stet's
// limit on a test.

import harbor { Fan, Scene, Settings, Turn, Vessel, tolerance }
import ./passes { most_stray }
import ./samples { cruising, no_change, northbound, now, settings, ship }

const count = 100_000

test "turns that are all ordered at once don't stall a scene" {
  turns = List.filled(count, Turn { starts_at: now, degrees: 360.0, rate: 3600.0 })
  vessels = [ship(1, 0.0, 0.0), Vessel { ..ship(2, 1000.0, 0.0), turns }]
  expect Scene.new(vessels, [], Settings { ..settings, look_ahead: 168h }) succeeds
}

test "a long plan is followed, however its turns overlap and wherever it has got to" {
  // Each turn takes 6 s, so all of these plans have her circle without a break. They're listed
  // last first.
  (apart, age) = (each(0s, 1s, 6s), each(0s, 6s * (count - 10)))
  turns = List.filled_by(count, i => Turn {
    starts_at: now - age + apart * (count - 1 - i),
    degrees: 360.0,
    rate: 3600.0,
  })

  circling = Vessel { ..northbound, reported_at: now - age, turns }
  brief = Settings { ..settings, look_ahead: 1m }
  scene = Scene.new([circling, ship(2, 1000.0, 0.0)], [], brief)
  radius = 5.0 / 60.0.to_radians()
  gap = 1000.0 - radius - radius.hypot(50.0) - 20.0
  expect scene.encounters()[0].distance.is_near(gap, tolerance)

  expect scene.chart(each(1, 2), no_change).trials[0].nearest is some(nearest)
    and nearest.distance.is_near(gap, tolerance)
}

test "a ship that slows down holds the line of a long plan" {
  turns = List.filled_by(count, i => Turn { starts_at: now + 6s * i, degrees: 360.0, rate: 3600.0 })
  circling = Vessel { ..northbound, turns }
  scene = Scene.new([circling, ship(2, 1000.0, 0.0)], [], settings)
  radius = 5.0 / 60.0.to_radians()
  gap = 1000.0 - radius - radius.hypot(50.0) - 20.0
  fan = Fan { course_changes: [], speed_changes: [-cruising], turn_rate: 30.0, acceleration: 1.0 }
  expect scene.chart(1, fan).trials[0].nearest is some(nearest)
    and nearest.distance.is_near(gap, most_stray + tolerance)
}
