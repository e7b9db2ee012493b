// Where the pairs that lie still are listed.

import harbor { Encounter, Scene, Target, Turn, Vessel, tolerance }
import ./samples { now, oncoming, panamax, passage, settings, stale }

const berthed = stale(panamax(4, 2060.0, 0.0))

// Two ships are about to collide, and `fourth` is beside one that's berthed.
fn encounters(fourth: Vessel) -> List<Encounter> {
  passage(others: [oncoming(2, 0.0, 500.0), panamax(3, 2000.0, 0.0), fourth]).encounters()
}

fn swinging(starts_in: Duration, degrees: [F64], rate: F64 = 30.0) -> Vessel {
  turns = degrees.map(angle => Turn { starts_at: now + starts_in, degrees: angle, rate })
  Vessel { ..berthed, turns }
}

fn ids(listed: [Encounter]) -> List<(Int, Int)> {
  listed.map(pair => (pair.first.id, pair.second.id))
}

test "berthed ships come after a collision, though they're inside the margin" {
  found = encounters(berthed)
  expect ids(found) == [(1, 2), (1, 3), (2, 3), (1, 4), (2, 4), (3, 4)]
  for i, meters in [0.0, 1968.0, 1968.0, 2028.0, 2028.0, 28.0] {
    expect found[i].distance.is_near(meters, tolerance)
  }

  expect found[0].margin_lost_in is some(time) and 17.55s <= time <= 17.66s
  expect found[5].margin_lost_in == 0s and found[5].closest_in == 0s
  expect found[5].second == Target { id: 4, is_stale: true }
}

test "a ship that swings at her berth doesn't lie still" {
  found = encounters(swinging(60s, [90.0]))
  expect ids(found)[0] == (3, 4) and found[0].margin_lost_in == 0s
  expect found[0].distance == 0.0 and 92.35s <= found[0].closest_in <= 92.55s
}

test "the least way, or the least turn at either end of the period, keeps a ship from lying still" {
  moving = [
    Vessel { ..berthed, speed: F64.from_bits(1) },
    swinging(10m - 1us, [90.0], 0.001),
    swinging(1us - 1m, [0.001], 0.001),
    swinging(0s, [360.0], 360.0),
  ]

  for fourth in moving { expect ids(encounters(fourth))[0] == (3, 4) }
}

test "a ship lies still if her turn starts as the period ends" {
  expect encounters(swinging(10m, [90.0])) == encounters(berthed)
}

test "a ship lies still if her turns end just now, or cancel, however they round" {
  for n in 1..=60 {
    size = F64(n)
    expect ids(encounters(swinging(-3m, [3.0 * size], size)))[5] == (3, 4)
    expect ids(encounters(swinging(1s, [size, 20.0, -20.0 - size])))[5] == (3, 4)
  }
}

test "pairs that lie still go by distance, inside the margin or not" {
  quay = [panamax(1, 0.0, 0.0), panamax(2, 500.0, 0.0), panamax(3, 560.0, 0.0)]
  found = Scene.new(quay + [panamax(4, 9000.0, 0.0, 0.0, 1.0)], [], settings).encounters()
  expect ids(found) == [(3, 4), (2, 4), (1, 4), (2, 3), (1, 2), (1, 3)]
  expect found[3..].map(pair => pair.margin_lost_in) == [0s, none, none]
}
