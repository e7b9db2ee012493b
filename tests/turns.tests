// Turns that start at the same moment. The first test's figures are the owner's.

import harbor { Fan, Scene, Turn, Vessel, tolerance }
import random { Rng }
import ./passes { expect_verdict }
import ./samples {
  between, full_fan, no_change, now, panamax, passage, pick, random_edge, random_vessel, settings,
  trial,
}

test "two turns that start together add up at the greater rate, whichever is listed last" {
  slow = Turn { starts_at: now + 60s, degrees: 20.0, rate: 5.0 }
  (fast, idle) = (Turn { ..slow, rate: 30.0 }, Turn { ..slow, degrees: 0.0, rate: 90.0 })
  turns = each<List<Turn>>([slow, fast], [fast, slow], [fast, slow, idle], [idle, slow, fast])
  scene = passage(turns, [panamax(2, 1200.0, 2050.0)])
  expect scene.encounters() is [pair]
    and pair.distance == 0.0
    and 376.335s <= pair.closest_in <= 376.445s
    and pair.margin_lost_in is some(time)
    and 363.735s <= time <= 363.845s

  chart = scene.chart(1, Fan { ..no_change, course_changes: [-4.0, 4.0] })
  expect chart.suggestion() == :clear(trial(chart, 4.0, 0.0))
  for (degrees, meters) in [(-4.0, 77.06), (4.0, 54.23)] {
    expect_verdict(trial(chart, degrees, 0.0), meters)
  }
}

const both_ways = Fan {
  ..full_fan,
  course_changes: [-10.0, 10.0],
  speed_changes: [-3.0, 3.0],
  turn_back_times: [100s],
}

// These have so few times and sizes that they often tie, cancel, or start during another turn.
fn crowded_turns(edit rng: Rng) -> List<Turn> {
  List.filled_by(rng.below(9), _ => Turn {
    starts_at: now + pick(edit rng, [-20s, 0s, 30s]),
    degrees: pick(edit rng, [0.0, 0.1, 10.0, 20.0, -20.0, -30.0, between(edit rng, -90.0, 90.0)]),
    rate: pick(edit rng, [5.0, 30.0, 90.0]),
  })
}

test "the order in which any vessel's turns are listed never changes an answer" (seed: u32) {
  var rng = random.new(seed)
  var vessels = List.filled_by(3, id => Vessel {
    ..random_vessel(edit rng, id, 3000.0),
    turns: crowded_turns(edit rng),
  })

  edges = [random_edge(edit rng, 3000.0)]
  listed = Scene.new(vessels, edges, settings)
  for edit vessel in vessels { rng.shuffle(edit vessel.turns) }
  shuffled = Scene.new(vessels, edges, settings)
  expect shuffled.encounters() == listed.encounters()
  expect shuffled.chart(0, both_ways).trials == listed.chart(0, both_ways).trials
}

test "the order in which turns are listed doesn't change why a plan is refused" {
  too_far = Turn { starts_at: now, degrees: 400.0, rate: 5.0 }
  too_slow = Turn { starts_at: now, degrees: 40.0, rate: 0.0 }
  turns = each<List<Turn>>([too_far, too_slow], [too_slow, too_far])
  expect Scene.new([Vessel { ..panamax(1, 0.0, 0.0), turns }], [], settings) fails :bad_vessel(
    1,
    "a turn must be from -360 to 360 degrees",
  )
}

// Up to five turns that start together and make this one, which is a whole number of tenths of a
// degree. One more is of 0 degrees, and faster than any.
fn parts_of(edit rng: Rng, whole: Turn) -> List<Turn> {
  var parts: List<Turn> = [Turn { ..whole, degrees: 0.0, rate: 3600.0 }]
  var tenths_left = (whole.degrees * 10.0).round()
  for _ in 0..rng.below(5) {
    tenths = F64(rng.between(-500, 500))
    parts.push(Turn { ..whole, degrees: tenths / 10.0, rate: between(edit rng, 1.0, whole.rate) })
    tenths_left -= tenths
  }

  parts.push(Turn {
    ..whole,
    degrees: tenths_left / 10.0,
    rate: between(edit rng, 1.0, whole.rate),
  })

  if parts.find_where(part => part.degrees != 0.0) is some(at) { parts[at].rate = whole.rate }
  parts
}

test "turns that start together are made as one, which has no effect if they cancel" (seed: u32) {
  var rng = random.new(seed)
  turns = [-20s, 0s, 30s].map(time => Turn {
    starts_at: now + time,
    degrees: if rng.chance(0.3) { 0.0 } else { F64(rng.between(-900, 900)) / 10.0 },
    rate: between(edit rng, 5.0, 90.0),
  })

  var parts = turns.flat_map(turn => parts_of(edit rng, turn))
  rng.shuffle(edit parts)
  (turning, other) = (random_vessel(edit rng, 0, 3000.0), random_vessel(edit rng, 1, 3000.0))
  whole = Scene.new([Vessel { ..turning, turns }, other], [], settings)
  split = Scene.new([Vessel { ..turning, turns: parts }, other], [], settings)
  expect split.encounters()[0].distance.is_near(whole.encounters()[0].distance, tolerance)
  for id in [0, 1] {
    expected = whole.chart(id, both_ways).trials
    for i, tried in split.chart(id, both_ways).trials {
      expect tried.nearest is some(nearest)
        and expected[i].nearest is some(wanted)
        and nearest.distance.is_near(wanted.distance, tolerance)
    }
  }
}
