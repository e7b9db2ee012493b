import harbor { Encounter, Scene, Settings, Turn, Vessel, tolerance }
import ./samples { cruising, northbound, now, settings, ship }

fn encounters(vessels: [Vessel], margin: F64 = 100.0) -> List<Encounter> {
  Scene.new(vessels, [], Settings { ..settings, margin }).encounters()
}

test "fewer than two vessels have no encounters" {
  expect encounters([]) == [] and encounters([ship(1, 0.0, 0.0)]) == []
}

test "ships that meet in a channel are measured from side to side" {
  // On a UTM grid too, where the coordinates are large.
  (east, north) = each((0.0, 0.0), (600_000.0, 9_000_000.0))
  inbound = ship(2, east, north, 0.0, cruising)
  outbound = ship(1, east + 150.0, north + 2100.0, 180.0, cruising)
  meeting = encounters([inbound, outbound])[0]
  expect (meeting.first.id, meeting.second.id) == (1, 2)
  expect meeting.distance.is_near(130.0, 1e-6)
  expect meeting.closest_in == 200s and meeting.margin_lost_in is none
}

test "a collision has the time of the first touch, and of losing the margin" {
  crash = encounters([ship(1, 0.0, 0.0, 90.0, cruising), ship(2, 1070.0, 0.0)])[0]
  expect crash.distance == 0.0 and 199.9s <= crash.closest_in <= 200s
  expect crash.margin_lost_in is some(time) and 179.9s <= time <= 180s
}

test "hulls that touch don't keep even a margin of 0" {
  expect encounters([ship(1, 0.0, 0.0, 90.0), ship(2, 0.0, 0.0)], 0.0)[0].margin_lost_in == 0s
}

test "ships under way that overlap already touch now" {
  expect encounters([ship(1, -55.0, 0.0, 90.0, cruising), ship(2, 0.0, 0.0)])[0].closest_in == 0s
}

test "ships that are parting, or keeping station, are closest now" {
  ahead = ship(2, 300.0, 400.0, 37.0, each(10.0, 12.0))
  expect encounters([ship(1, 0.0, 0.0, 37.0, 10.0), ahead])[0].closest_in == 0s
}

test "a planned turn to starboard leads to a vessel that the present course misses" {
  // The turn starts 300 m north, and has a radius of 573 m.
  turn = Turn { starts_at: now + 60s, degrees: 90.0, rate: 30.0 }
  anchored = ship(2, 1500.0, 940.0, 90.0)
  expect encounters([northbound, anchored])[0].distance.is_near(1430.0, 1e-6)
  found = encounters([Vessel { ..northbound, turns: [turn] }, anchored])[0]
  expect found.distance.is_near(940.0 - 300.0 - 5.0 / 0.5.to_radians() - 20.0, tolerance)
}

test "a stale vessel is carried forward, and flagged in each of her encounters" {
  silent = Vessel { ..ship(2, 0.0, 1000.0, 0.0, cruising), reported_at: now - 100s }
  found = encounters([ship(1, 0.0, 0.0), silent, ship(3, 0.0, -500.0)])
  expect found.map(pair => (pair.first.is_stale, pair.second.is_stale, pair.distance.round()))
    == [(false, true, 1380.0), (true, false, 1880.0), (false, false, 380.0)]
}

test "losing the margin sooner is more urgent than passing closer" {
  vessels = [
    northbound,
    ship(2, 0.0, 2500.0),                 // She's hit, but late.
    ship(3, 100.0, 1000.0),               // She's passed at 80 m, earlier.
    ship(4, -130.0, 300.0),               // She's passed first, outside the margin.
    ship(5, 9000.0, 0.0, 0.0, cruising),  // These three are too close already.
    ship(6, 9090.0, 0.0, 0.0, cruising),
    ship(7, 9140.0, 0.0, 0.0, cruising),
  ]

  pairs = encounters(vessels).map(pair => (pair.first.id, pair.second.id))
  expect pairs[..6] == [(6, 7), (5, 6), (1, 3), (1, 2), (1, 4), (5, 7)]
}

test "each pair is listed once, however the vessels fill the lanes and the batches" {
  count = each(2, 7, 8, 9, 16, 17, 30, 33, 34, 70)
  found = encounters(List.filled_by(count, id => ship(id, 200.0 * F64(id), 0.0)))
  expect found.size == count * (count - 1) / 2
  expect Set.of(found.map(pair => (pair.first.id, pair.second.id))).size == found.size
  expect found.all(pair => pair.distance == 200.0 * F64(pair.second.id - pair.first.id) - 20.0)
}

test "each pair of many turning ships gets its own distance" {
  turns: List<Turn> = [Turn { starts_at: now + 1m, degrees: 90.0, rate: 30.0 }]
  found = encounters(List.filled_by(70, id => Vessel {
    ..ship(id, 200.0 * F64(id), 0.0, 0.0, cruising),
    turns,
  }))

  expect Set.of(found.map(pair => (pair.first.id, pair.second.id))).size == 70 * 69 / 2

  // They start abreast, and end in line ahead.
  for pair in found {
    gap = 200.0 * F64(pair.second.id - pair.first.id) - 120.0
    expect gap - tolerance <= pair.distance <= gap + 1e-6
    expect (pair.margin_lost_in is none) == (gap > 100.0)
  }
}
