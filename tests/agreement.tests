// Compares the package with the plain version, on small harbors and samples of a busy port.
// test/compare.sh does the same for the built code, on larger ones.

import harbor { Clearance, Encounter, Fan, Hazard, Scene, Settings, Sidestep, Target, Trial }
import random
import /bench/replay/traffic { Port }
import /compare/agreement { Disagreement, Model }
import /compare/plain
import ./passes { fresh_vessel, stale_vessel }
import ./samples {
  between, cruising, full_fan, no_change, now, random_edge, random_vessel, ship, stale,
}

test "encounters agree with the plain version" (seed: u32) {
  set_time_limit(120s)
  var rng = random.new(seed)
  settings = Settings { now, look_ahead: 150s, margin: between(edit rng, 0.0, 200.0) }
  spread = [400.0, 1500.0, 20_000.0][rng.below(3)]
  vessels = List.filled_by(rng.between(2, 11), id => random_vessel(edit rng, id, spread))
  model = Model.new(vessels, [], settings)
  encounters = Scene.new(vessels, [], settings).encounters()
  expect model.check_listing(encounters) succeeds
  for pair in encounters { expect model.check_encounter(pair) succeeds }
}

// The plain version is too slow for all 44,850 pairs, so it gets a sample that favors urgent ones.
test "a busy port's encounters agree with the plain version" {
  set_time_limit(120s)
  (vessels, settings) = (Port.new(300, 1).vessels(200), traffic.settings(200))
  model = Model.new(vessels, [], settings)
  encounters = Scene.new(vessels, [], settings).encounters()
  expect model.check_listing(encounters) succeeds
  for i in 0..=encounters.size.isqrt() { expect model.check_encounter(encounters[i * i]) succeeds }
}

test "a clear trial keeps its margin in the plain version, and a blocked one doesn't" (seed: u32) {
  set_time_limit(120s)
  var rng = random.new(seed)
  settings = Settings { now, look_ahead: 150s, margin: between(edit rng, 0.0, 200.0) }
  spread = [700.0, 1500.0][rng.below(2)]
  vessels = List.filled_by(rng.between(2, 6), id => random_vessel(edit rng, id, spread))
  edges = List.filled_by(rng.below(4), _ => random_edge(edit rng, spread))
  fan = Fan {
    course_changes: List.filled_by(3, _ => between(edit rng, -120.0, 120.0)),
    speed_changes: List.filled_by(2, _ => between(edit rng, -20.0, 10.0)),
    turn_rate: between(edit rng, 10.0, 180.0),
    acceleration: between(edit rng, 1.0, 30.0),
    turn_back_times: [1ms * rng.between(1, 150_000)],
  }

  model = Model.new(vessels, edges, settings)
  chart = Scene.new(vessels, edges, settings).chart(0, fan)
  expect model.check_fits(chart, fan) succeeds
  for trial in chart.trials { expect model.check_trial(trial, fan) succeeds }
}

test "trials agree with the plain version under two margins, and equal ones act as one" (
  seed: u32,
) {
  set_time_limit(120s)
  var rng = random.new(seed)

  // These are far apart, so that many trials have their nearest thing between the two.
  var margins = [between(edit rng, 0.0, 50.0), between(edit rng, 200.0, 1000.0)]
  rng.shuffle(edit margins)
  settings = Settings { now, look_ahead: 150s, margin: margins[0], edge_margin: margins[1] }
  vessels = List.filled_by(rng.between(1, 4), id => random_vessel(edit rng, id, 1000.0))
  edges = List.filled_by(rng.below(4), _ => random_edge(edit rng, 1000.0))
  fan = Fan {
    course_changes: List.filled_by(3, _ => between(edit rng, -120.0, 120.0)),
    speed_changes: [between(edit rng, -20.0, 10.0)],
    turn_rate: between(edit rng, 60.0, 180.0),
    acceleration: between(edit rng, 1.0, 30.0),
    turn_back_times: [1ms * rng.between(1, 150_000)],
  }

  (model, chart) =
    (Model.new(vessels, edges, settings), Scene.new(vessels, edges, settings).chart(0, fan))
  expect model.check_fits(chart, fan) succeeds
  for trial in chart.trials { expect model.check_trial(trial, fan) succeeds }

  alike = [none, some(settings.margin)].map(edge_margin => {
    Scene.new(vessels, edges, Settings { ..settings, edge_margin }).chart(0, fan).trials
  })

  expect alike[0] == alike[1]
}

// Random numbers never give parallel hulls, ties, or a turn that starts just as a window does.
test "a harbor of round numbers agrees with the plain version" (seed: u32) {
  set_time_limit(120s)
  var rng = random.new(seed)
  settings = Settings { now, look_ahead: 150s, margin: 20.0 * F64(rng.below(6)) }
  vessels = List.filled_by(rng.between(2, 6), id => samples.round_vessel(edit rng, id))
  edges = List.filled_by(rng.below(3), _ => samples.round_edge(edit rng))
  fan = Fan {
    course_changes: [-90.0, 45.0],
    speed_changes: [-cruising],
    turn_rate: 90.0,
    acceleration: 2.0 * cruising,
    turn_back_times: [30s * rng.between(1, 4)],
  }

  (scene, model) = (Scene.new(vessels, edges, settings), Model.new(vessels, edges, settings))
  encounters = scene.encounters()
  expect model.check_listing(encounters) succeeds
  for pair in encounters { expect model.check_encounter(pair) succeeds }
  chart = scene.chart(0, fan)
  expect model.check_fits(chart, fan) succeeds
  for trial in chart.trials { expect model.check_trial(trial, fan) succeeds }
}

test "a winding channel's chart agrees with the plain version" {
  set_time_limit(120s)
  busy = Port.new(24, 1)
  (vessels, edges, settings) = (busy.vessels(200), busy.edges(50), traffic.settings(200))
  model = Model.new(vessels, edges, settings)
  trials = Scene.new(vessels, edges, settings).chart(traffic.own_id, full_fan).trials
  expect trials.any(trial => trial.is_clear) and trials.any(trial => not trial.is_clear)
  for i in 0..trials.size by 30 { expect model.check_trial(trials[i], full_fan) succeeds }
}

test "the plain version finds the same gap when it skips the time that can't matter" (seed: u32) {
  var rng = random.new(seed)
  settings = Settings { now, look_ahead: 150s, margin: 0.0 }
  a = plain.voyage(random_vessel(edit rng, 0, 1000.0), settings)
  b = plain.voyage(random_vessel(edit rng, 1, 1000.0), settings)
  gap = plain.least(150.0, time => a.gap(b, time))
  for limit in [gap - 1.0, gap + 0.1, gap + 500.0] {
    found = plain.least_below(limit, a.top_speed() + b.top_speed(), 150.0, time => a.gap(b, time))
    expect found.is_near(min(limit, gap), 1e-3)
  }
}

test "the comparison notices an answer that's slightly wrong" {
  vessels = [ship(0, 0.0, 0.0, 0.0, cruising), ship(1, 90.0, 1000.0), ship(2, 0.0, 2000.0)]
  scene = Scene.new(vessels, [], samples.settings)
  model = Model.new(vessels, [], samples.settings)
  [pass, crash, moored] = scene.encounters() else panic("three vessels make three pairs")
  expect model.check_listing([pass, crash, moored]) succeeds
  for listed in [[crash, pass, moored], [pass, crash, crash]] {
    expect model.check_listing(listed) fails Disagreement { .. }
  }

  wrong = [
    Encounter { ..pass, distance: pass.distance + 0.01 },
    Encounter { ..pass, distance: pass.distance - 0.06 },
    Encounter { ..pass, closest_in: pass.closest_in - 2s },
    Encounter { ..pass, margin_lost_in: none },
    Encounter { ..pass, margin_lost_in: pass.margin_lost_in.map(time => time + 102ms) },
    Encounter { ..pass, second: Target { id: 1, is_stale: true } },
    Encounter { ..crash, closest_in: 376s + 2ms },
    Encounter { ..crash, closest_in: 376s - 102ms },
  ]

  for pair in wrong { expect model.check_encounter(pair) fails Disagreement { .. } }
  trial = scene.chart(0, no_change).trials[0]
  passed = Clearance { hazard: :vessel(pass.second), distance: 70.0, closest_in: pass.closest_in }
  expect model.check_trial(trial, no_change) succeeds
  expect model.check_trial(Trial { ..trial, is_clear: true }, no_change) fails Disagreement { .. }
  expect model.check_trial(Trial { ..trial, nearest: passed }, no_change) fails Disagreement { .. }
}

test "the comparison notices a verdict that goes by the nearest thing alone, or blames it wrongly" {
  vessels = [ship(0, 0.0, 0.0, 0.0, cruising), ship(1, -80.0, 2000.0)]
  (edges, settings) =
    ([samples.edge([(50.0, 1000.0)])], Settings { ..samples.settings, edge_margin: 30.0 })
  trial = Scene.new(vessels, edges, settings).chart(0, no_change).trials[0]
  model = Model.new(vessels, edges, settings)
  expect model.check_trial(trial, no_change) succeeds
  for blocked_by in [none, trial.nearest] {
    wrong = Trial { ..trial, is_clear: blocked_by is none, blocked_by }
    expect model.check_trial(wrong, no_change) fails Disagreement { .. }
  }
}

fn broken_rule(model: Model, trial: Trial) -> Text? {
  model.check_trial(trial, no_change) catch e { return e.rule }
  none
}

test "the comparison notices each way of blaming the wrong thing beyond a stale ship" {
  // She hits the stale ship, and passes the buoy at 40 m and the fresh ships at 60 m and 80 m.
  (silent, near, far) = (stale(ship(1, 0.0, 500.0)), ship(2, -80.0, 2000.0), ship(3, 100.0, 2500.0))
  (vessels, edges) =
    ([ship(0, 0.0, 0.0, 0.0, cruising), silent, near, far], [samples.edge([(50.0, 1000.0)])])
  (edge_margin, hazard, distance, closest_in, rule) = each(
    (30.0, stale_vessel(1), 0.0, 76s, "a stale vessel blocks her only if nothing else does"),
    (30.0, Hazard.edge(0), 40.0, 200s, "nothing that's outside its margin blocks a trial"),
    (30.0, fresh_vessel(3), 80.0, 500s, "a distance promises no more room than there is"),
    (50.0, fresh_vessel(2), 60.0, 400s, "the next nearest blocks her if it can"),
  )

  settings = Settings { ..samples.settings, edge_margin }
  trial = Scene.new(vessels, edges, settings).chart(0, no_change).trials[0]
  model = Model.new(vessels, edges, settings)
  expect model.check_trial(trial, no_change) succeeds
  wrong = Trial { ..trial, blocked_by: Clearance { hazard, distance, closest_in } }
  expect broken_rule(model, wrong) == rule
}

test "the comparison notices a sidestep that's slightly wrong, or one that's missing" {
  vessels = [ship(0, 0.0, 0.0, 0.0, cruising)]
  fan = Fan { course_changes: [10.0], turn_rate: 30.0, acceleration: 1.0, turn_back_times: [60s] }
  chart = Scene.new(vessels, [], samples.settings).chart(0, fan)
  (model, trial) = (Model.new(vessels, [], samples.settings), chart.sidesteps()[0])
  expect model.check_fits(chart, fan) succeeds
  expect model.check_fits(chart, Fan { ..fan, turn_back_times: [20s, 60s] }) fails Disagreement {
    ..,
  }

  expect model.check_trial(trial, fan) succeeds
  step = trial.sidestep else panic("it's a sidestep")
  for sidestep in [
    Sidestep { ..step, back_on_course_in: step.back_on_course_in + 1ms },
    Sidestep { ..step, offset: step.offset + 0.02 },
  ] {
    expect model.check_trial(Trial { ..trial, sidestep }, fan) fails Disagreement { .. }
  }
}
