import harbor { Edge, Fan, Scene, Settings, Suggestion, Vessel }
import random
import ./passes { expect_distance }
import ./samples {
  cruising, edge, full_fan, nimble_fan, northbound, now, own_panamax, panamax, settings, ship,
  trial,
}

fn suggestion(vessels: [Vessel], edges: [Edge] = [], fan: Fan = nimble_fan) -> Suggestion {
  Scene.new(vessels, edges, settings).chart(1, fan).suggestion()
}

// The degrees and knots that are suggested for the northbound ship.
fn change(other: Vessel, edges: [Edge] = [], fan: Fan = nimble_fan) -> (F64, F64)? {
  :clear(trial) = suggestion([northbound, other], edges, fan) else return none
  (trial.course_change, trial.speed_change)
}

test "a plan that's clear isn't changed" { expect change(ship(2, 500.0, 2000.0)) == (0.0, 0.0) }

test "she turns to starboard for a vessel dead ahead, unless the bank is there" {
  expect change(ship(2, 0.0, 2000.0)) == (4.0, 0.0)
  expect change(ship(2, 0.0, 2000.0), [edge([(200.0, 0.0), (200.0, 5000.0)])]) == (-4.0, 0.0)
}

test "the weight of a knot decides between turning and slowing" {
  expect change(ship(2, 0.0, 2000.0), [], Fan { ..nimble_fan, degrees_per_knot: 0.5 })
    == (0.0, -5.0)
}

test "slowing down is preferred to speeding up by as much" {
  crossing = ship(2, 1500.0, 1500.0, 270.0, cruising)
  fan = Fan { ..nimble_fan, course_changes: [], speed_changes: [5.0] }
  expect change(crossing, [], fan) == (0.0, 5.0)
  expect change(crossing, [], Fan { ..fan, speed_changes: [5.0, -5.0] }) == (0.0, -5.0)
}

test "nothing is suggested if the margin is lost already" {
  expect suggestion([northbound, ship(2, 0.0, -200.0)]) == :none_clear([])
}

test "any stale position shows in the suggestion, including the ship's own" {
  var vessels = [northbound, ship(2, 9000.0, 0.0)]
  silent = each(0, 1)
  vessels[silent].reported_at = now - 31s
  expect suggestion(vessels) is :clear_but_stale(_, ids) and ids == [silent + 1]
  expect suggestion(vessels, [edge([(0.0, 100.0)])]) == :none_clear([silent + 1])
}

test "changes that are equal on paper are a tie, and a millionth of a degree isn't" {
  (degrees_per_knot, sizes, degrees, knots) =
    each((1.2, (7.2, 7.2), 6.0, -1.0), (1.199999, (7.199994, 7.199999), 0.0, -6.0))
  vessels = [own_panamax, panamax(2, 1000.0, 1700.0, 270.0, 10.0)]
  chart = Scene.new(vessels, [], Settings { ..settings, margin: 300.0 }).chart(1, Fan {
    ..full_fan,
    course_changes: [6.0],
    speed_changes: [-1.0, -6.0],
    degrees_per_knot,
  })

  clear = chart.trials.filter(tried => tried.is_clear)
  expect clear.map(tried => (tried.course_change, tried.speed_change))
    == [(0.0, -6.0), (6.0, -6.0), (6.0, -1.0)]
  expect chart.suggestion() == :clear(trial(chart, degrees, knots))
  expect (clear[0].change_size, clear[2].change_size) == sizes
  expect_distance(clear[2].nearest, 337.41)
}

test "the slightest change has a size, so no change is still suggested" {
  fan = Fan { ..nimble_fan, course_changes: [0.0000001], speed_changes: [] }
  chart = Scene.new([northbound], [], settings).chart(1, fan)
  expect chart.trials.map(tried => tried.change_size) == [0.0, 0.000001]
  expect chart.suggestion() == :clear(trial(chart, 0.0, 0.0))
}

// The changes and the weight are whole numbers of some small unit, so the size can be worked out
// exactly, in billionths of a degree.
test "a trial's size is the nearest millionth to the one on paper" (seed: u32) {
  var rng = random.new(seed)
  (unit, weight) = ([1, 1000, 100_000_000][rng.below(3)], rng.between(10, 99_999))
  billionths = List.filled_by(6, _ => unit * rng.between(-3600, 3600))
  hundredths = List.filled_by(4, _ => rng.between(-900, 900))
  fan = Fan {
    ..nimble_fan,
    course_changes: billionths.map(count => F64(count) / 1e9),
    speed_changes: hundredths.map(count => F64(count) / 100.0),
    degrees_per_knot: F64(weight) / 1e4,
    turn_back_times: [100s],
  }

  for tried in Scene.new([northbound], [], settings).chart(1, fan).trials {
    course = (tried.course_change.abs() * 1e9).round().to_int() else panic("it's in range")
    speed = (tried.speed_change.abs() * 100.0).round().to_int() else panic("it's in range")
    exact = course + speed * weight * 1000

    // There are two nearest millionths if it's halfway between them.
    nearest = [(exact + 499) / 1000, (exact + 500) / 1000]
    expect nearest.any(count => tried.change_size == F64(max(count, exact.sign())) / 1e6)
  }
}
