// What blocks a trial that comes too near a stale vessel. The figures are the owner's.

import harbor { Clearance, Fan, Hazard, Scene, Settings, Target, tolerance }
import random
import ./passes { expect_pass, expect_verdict, fresh_vessel, stale_vessel }
import ./samples {
  between, drawn_row, edge, narrow_settings, no_change, now, oncoming, panamax, passage, pick,
  random_edge, random_vessel, settings, stale, trial,
}

const silent = stale(panamax(2, 0.0, 1000.0))

test "a stale ship doesn't hide a collision with a fresh one beyond her" {
  fan = Fan { ..no_change, course_changes: [-4.0, 2.0, 4.0, 20.0] }
  found = passage(others: [silent, oncoming(3, 0.0, 3000.0)]).chart(1, fan)
  expect drawn_row(found) == "0 kn ?xx?@"
  expect found.trials.all(tried => tried.nearest?.hazard == stale_vessel(2))
  expect found.suggestion() == :clear_but_stale(trial(found, 20.0, 0.0), [2])
  expect trial(found, 0.0, 0.0).blocked_by is some(hit) and 224.085s <= hit.closest_in <= 224.195s
  expect_pass(trial(found, 0.0, 0.0).blocked_by, fresh_vessel(3), 0.0)
  expect_pass(trial(found, 2.0, 0.0).blocked_by, fresh_vessel(3), 16.35)
  for degrees in [-4.0, 4.0] {
    expect_pass(trial(found, degrees, 0.0).blocked_by, stale_vessel(2), 28.71)
  }
}

test "beyond a stale ship, a fresh one and a buoy are each held to their own margin" {
  (margin, edge_margin, mark, blocker, meters) = each(
    (50.0, 30.0, "?", stale_vessel(2), 0.0),
    (100.0, 30.0, "x", fresh_vessel(3), 64.0),
    (50.0, 45.0, "#", Hazard.edge(0), 40.0),
    (100.0, 45.0, "#", Hazard.edge(0), 40.0),
  )

  (others, buoy) = ([silent, oncoming(3, 96.0, 3000.0)], edge([(-56.0, 2000.0)]))
  found =
    passage([], others, [buoy], Settings { ..settings, margin, edge_margin }).chart(1, no_change)
  expect drawn_row(found) == "0 kn {mark}"
  expect_pass(found.trials[0].nearest, stale_vessel(2), 0.0)
  expect_pass(found.trials[0].blocked_by, blocker, meters)
}

test "a sidestep is blamed on a stale ship only if she keeps both margins from the rest" {
  (others, buoy) = ([silent, oncoming(3, 150.0, 3000.0)], edge([(-130.0, 2000.0)]))
  fan = Fan { ..no_change, course_changes: [-8.0, -4.0, 4.0, 8.0], turn_back_times: [120s] }
  found = passage([], others, [buoy], Settings { ..settings, edge_margin: 30.0 }).chart(1, fan)
  expect (drawn_row(found), drawn_row(found, 3)) == ("0 kn ?#?xx", "0 kn #?-xx")
  expect found.suggestion() == :none_clear([2])
  [wide_to_port, to_port, to_starboard, _] = found.sidesteps() else panic("all four fit")
  for tried in [to_port, to_starboard] { expect_pass(tried.nearest, stale_vessel(2), 19.68) }
  expect_pass(to_port.blocked_by, stale_vessel(2), 19.68)
  expect_pass(to_starboard.blocked_by, fresh_vessel(3), 66.32)
  expect_pass(wide_to_port.blocked_by, :edge(0), 10.87)
}

test "the ship's own stale report shows in the suggestion, but marks no trial" {
  vessels = [stale(panamax(1, 0.0, -370.4, 0.0, 12.0)), panamax(2, 60.0, 2000.0)]
  fan = Fan { ..no_change, course_changes: [-4.0, 4.0] }
  found = Scene.new(vessels, [], narrow_settings).chart(1, fan)
  expect drawn_row(found) == "0 kn @xx"
  expect_pass(trial(found, 0.0, 0.0).blocked_by, fresh_vessel(2), 28.0)
  expect_pass(trial(found, 4.0, 0.0).blocked_by, fresh_vessel(2), 38.62)
  expect found.suggestion() == :clear_but_stale(trial(found, -4.0, 0.0), [1])
  expect_verdict(trial(found, -4.0, 0.0), 158.32)
}

test "of two stale ships, the nearer blocks her, and not the first that she passes" {
  others = [stale(panamax(2, 70.0, 1000.0)), stale(panamax(3, -50.0, 2000.0))]
  chosen = Settings { ..narrow_settings, edge_margin: 30.0 }
  found = passage([], others, [edge([(56.0, 3000.0)])], chosen).chart(1, no_change)
  expect drawn_row(found) == "0 kn ?"
  expect_pass(found.trials[0].blocked_by, stale_vessel(3), 18.0)
}

fn is_stale(pass: Clearance?) -> Bool { pass?.hazard is some(:vessel(target)) and target.is_stale }

fn unflagged(pass: Clearance?) -> Clearance? {
  found = try pass
  :vessel(target) = found.hazard else return found
  Clearance { ..found, hazard: :vessel(Target { ..target, is_stale: false }) }
}

test "a trial is blocked as if the stale vessels weren't there, unless only they block it" (
  seed: u32,
) {
  set_time_limit(120s)
  var rng = random.new(seed)
  margins = [between(edit rng, 0.0, 50.0), between(edit rng, 100.0, 600.0)]
  chosen = Settings {
    now,
    look_ahead: 5m,
    margin: pick(edit rng, margins),
    edge_margin: pick(edit rng, margins),
    stale_after: 1s * rng.below(40),
  }

  vessels = List.filled_by(rng.between(2, 9), id => random_vessel(edit rng, id, 1200.0))
  edges = List.filled_by(rng.below(4), _ => random_edge(edit rng, 1200.0))
  fan = Fan {
    ..no_change,
    course_changes: List.filled_by(6, _ => between(edit rng, -90.0, 90.0)),
    speed_changes: [between(edit rng, -20.0, 10.0)],
    turn_rate: 90.0,
    turn_back_times: [1ms * rng.between(1, 150_000)],
  }

  scene = Scene.new(vessels, edges, chosen)
  kept = vessels.filter(vessel => vessel.id == 0 or not scene.stale_ids().has(vessel.id))
  without = Scene.new(kept, edges, chosen).chart(0, fan).trials
  trusting = Scene.new(vessels, edges, Settings { ..chosen, stale_after: 1h }).chart(0, fan).trials
  for i, tried in scene.chart(0, fan).trials {
    // Being stale changes nothing but the blame.
    expect tried.is_clear == trusting[i].is_clear
      and unflagged(tried.nearest) == trusting[i].nearest
    if without[i].blocked_by is some(wanted) {
      expect tried.blocked_by is some(blocker)
        and not is_stale(blocker)
        and blocker.distance.is_near(wanted.distance, tolerance)
    } else {
      expect tried.is_clear or is_stale(tried.blocked_by)
      expect unflagged(tried.blocked_by) == trusting[i].blocked_by
    }
  }
}
