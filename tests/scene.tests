import harbor { Edge, Scene, Settings, Turn, Vessel }
import ./samples { edge, now, settings, ship }

fn refusal(vessels: [Vessel], edges: [Edge] = [], chosen: Settings = settings) -> Text {
  _ = Scene.new(vessels, edges, chosen) catch e { return "{e}" }
  "accepted"
}

test "a position is stale once it's older than the limit" {
  ages = [30s, 30s + 1us, 0s, 500_000h]
  vessels = List.filled_by(4, id => Vessel { ..ship(id, 0.0, 0.0), reported_at: now - ages[id] })
  expect Scene.new(vessels.reversed(), [], settings).stale_ids() == [1, 3]
  expect Scene.new(vessels, [], Settings { ..settings, stale_after: 0s }).stale_ids() == [0, 1, 3]
}

test "an id can't be used twice" {
  vessels = [ship(7, 0.0, 0.0), ship(8, 0.0, 0.0), ship(7, 900.0, 0.0)]
  expect refusal(vessels) == "more than one vessel has the id 7"
}

test "a refusal says what's wrong, and where" {
  early = Vessel { ..ship(7, 0.0, 0.0), reported_at: now + 1us }
  expect refusal([early]) == "vessel 7: reported_at can't be later than now"
  expect refusal([ship(7, 0.0, 0.0, 0.0, -1.0)]) == "vessel 7: speed must be from 0 to 1000 knots"
  expect refusal([ship(7, 0.0, 0.0, F64.nan())]) == "vessel 7: course must be finite"
  expect refusal([], [edge([(0.0, 0.0)]), edge([])]) == "edge 1: points can't be empty"
  expect refusal([], [], Settings { ..settings, stale_after: -1s })
    == "settings: stale_after can't be negative"
  expect refusal([], [], Settings { ..settings, look_ahead: each(0s, 169h) })
    == "settings: look_ahead must be more than 0, and at most a week"
  expect refusal([]) == "accepted"
}

test "a wild number is refused wherever it's given" {
  wild = each(F64.nan(), F64.infinity(), -1e300)
  good = ship(1, 0.0, 0.0)
  vessels = [
    ship(1, wild, 0.0),
    ship(1, 0.0, wild),
    Vessel { ..good, speed: wild },
    Vessel { ..good, length: wild },
    Vessel { ..good, beam: wild },
    Vessel { ..good, turns: [Turn { starts_at: now, degrees: wild, rate: 20.0 }] },
    Vessel { ..good, turns: [Turn { starts_at: now, degrees: 20.0, rate: wild }] },
  ]

  for vessel in vessels {
    expect Scene.new([vessel], [], settings) fails :bad_vessel(1, _)
  }

  expect Scene.new([], [edge([(0.0, 0.0), (wild, 0.0)])], settings) fails :bad_edge(0, _)
  expect Scene.new([], [], Settings { ..settings, margin: wild }) fails :bad_settings(_)
}
