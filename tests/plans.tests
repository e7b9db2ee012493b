// Plans with very many turns. Time that grew with the square of their number would overrun stet's
// limit on a test.

import harbor { Scene, Settings, Turn, Vessel }
import ./samples { now, settings, ship }

const count = 100_000

test "turns that are all ordered at once don't stall a scene" {
  turns = List.filled(count, Turn { starts_at: now, degrees: 360.0, rate: 3600.0 })
  vessels = [ship(1, 0.0, 0.0), Vessel { ..ship(2, 1000.0, 0.0), turns }]
  expect Scene.new(vessels, [], Settings { ..settings, look_ahead: 168h }) succeeds
}
