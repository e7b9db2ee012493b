import harbor { Edge, Fan, Scene, Suggestion, Vessel }
import ./samples { cruising, edge, now, settings, ship }

const handling = Fan { turn_rate: 30.0, acceleration: 4.0 }
const northbound = ship(1, 0.0, 0.0, 0.0, cruising)

fn suggestion(vessels: [Vessel], edges: [Edge] = [], fan: Fan = handling) -> Suggestion {
  Scene.new(vessels, edges, settings).chart(1, fan).suggestion()
}

// The degrees and knots that are suggested for the northbound ship.
fn change(other: Vessel, edges: [Edge] = [], fan: Fan = handling) -> (F64, F64)? {
  :clear(trial) = suggestion([northbound, other], edges, fan) else return none
  (trial.course_change, trial.speed_change)
}

test "a plan that's clear isn't changed" { expect change(ship(2, 500.0, 2000.0)) == (0.0, 0.0) }

test "she turns to starboard for a vessel dead ahead, unless the bank is there" {
  expect change(ship(2, 0.0, 2000.0)) == (4.0, 0.0)
  expect change(ship(2, 0.0, 2000.0), [edge([(200.0, 0.0), (200.0, 5000.0)])]) == (-4.0, 0.0)
}

test "the weight of a knot decides between turning and slowing" {
  expect change(ship(2, 0.0, 2000.0), [], Fan { ..handling, degrees_per_knot: 0.5 }) == (0.0, -5.0)
}

test "slowing down is preferred to speeding up by as much" {
  crossing = ship(2, 1500.0, 1500.0, 270.0, cruising)
  fan = Fan { ..handling, course_changes: [], speed_changes: [5.0] }
  expect change(crossing, [], fan) == (0.0, 5.0)
  expect change(crossing, [], Fan { ..fan, speed_changes: [5.0, -5.0] }) == (0.0, -5.0)
}

test "nothing is suggested if the margin is lost already" {
  expect suggestion([northbound, ship(2, 0.0, -200.0)]) == :none_clear([])
}

test "any stale position shows in the suggestion, including the ship's own" {
  var vessels = [northbound, ship(2, 9000.0, 0.0)]
  silent = each(0, 1)
  vessels[silent].reported_at = now - 31s
  expect suggestion(vessels) is :clear_but_stale(_, ids) and ids == [silent + 1]
  expect suggestion(vessels, [edge([(0.0, 100.0)])]) == :none_clear([silent + 1])
}
