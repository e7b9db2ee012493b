// Turns that start at the same moment. The figures are the owner's.

import harbor { Fan, Scene, Settings, Turn, Vessel, tolerance }
import ./samples { now, panamax, settings, trial }

const handling = Fan { turn_rate: 25.0, acceleration: 1.5 }

test "two turns that start together add up at the greater rate, whichever is listed last" {
  slow = Turn { starts_at: now + 60s, degrees: 20.0, rate: 5.0 }
  (fast, idle) = (Turn { ..slow, rate: 30.0 }, Turn { ..slow, degrees: 0.0, rate: 90.0 })
  turns = each<List<Turn>>([slow, fast], [fast, slow], [fast, slow, idle], [idle, slow, fast])
  vessels = [Vessel { ..panamax(1, 0.0, 0.0, 0.0, 12.0), turns }, panamax(2, 1200.0, 2050.0)]
  scene = Scene.new(vessels, [], Settings { ..settings, margin: 50.0 })
  expect scene.encounters() is [pair]
    and pair.distance == 0.0
    and 376.335s <= pair.closest_in <= 376.445s
    and pair.margin_lost_in is some(time)
    and 363.735s <= time <= 363.845s

  chart = scene.chart(1, Fan { ..handling, course_changes: [-4.0, 4.0], speed_changes: [] })
  expect chart.suggestion() == :clear(trial(chart, 4.0, 0.0))
  for (degrees, meters) in [(-4.0, 77.06), (4.0, 54.23)] {
    expect trial(chart, degrees, 0.0).nearest is some(nearest)
      and meters - tolerance - 0.005 <= nearest.distance <= meters + 0.005
  }
}
