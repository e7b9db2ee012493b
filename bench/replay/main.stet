// Replays a passage through a busy port, second by second, as a review would.
//
//     replay [SECONDS [VESSELS [SEED [TURN_BACKS [EDGE_MARGIN]]]]]
//
// TURN_BACKS is how many turn-back times the fan has, at 30 s, 60 s and so on.

import harbor { Encounter, Fan, Scene, Settings }
import ./traffic { Port, own_id }

const handling = Fan { turn_rate: 25.0, acceleration: 1.5 }

// Sums over every answer, so that none goes unread.
data Totals {
  pairs: Int = 0,
  meters: F64 = 0.0,
  time: Duration = 0s,
  stale: Int = 0,
  margins_lost: Int = 0,
  clear_trials: Int = 0,
  suggestions: Int = 0,
  sidesteps: Int = 0,
  offsets: F64 = 0.0,
}

fn argument(index: Int, default: Int) -> Int {
  args = Env.args()
  text = args.get(index) else return default
  text.to_int() else panic("each argument is a whole number")
}

fn main() {
  seconds = argument(0, 1800)
  busy = Port.new(argument(1, 300), argument(2, 1))
  times = List.filled_by(argument(3, 0), i => 30s * (i + 1))
  fan = Fan { ..handling, turn_back_times: times }
  edge_margin = if Env.args().size > 4 { some(F64(argument(4, 0))) } else { none }
  edges = busy.edges()
  var vessels = busy.vessels(0), totals = Totals {}, spent = [0s; 4]
  for second in 0..seconds {
    busy.update(edit vessels, second)
    settings = Settings { ..traffic.settings(second), edge_margin }
    scene = timed(edit spent[0], () => Scene.new(vessels, edges, settings))
    encounters = timed(edit spent[1], () => scene.encounters())
    totals = timed(edit spent[2], () => totals.plus(encounters))
    chart = timed(edit spent[3], () => scene.chart(own_id, fan))
    totals.clear_trials += chart.trials.count(trial => trial.is_clear)
    totals.suggestions += Int(chart.suggestion() is not :none_clear(_))
    totals.sidesteps += chart.sidesteps().size
    for trial in chart.sidesteps() {
      if trial.sidestep is some(step) { totals.offsets += step.offset.abs() }
    }
  }

  Console.print("{totals}")
  for i, name in ["scene", "encounters", "reading them", "chart"] {
    Console.print("{name}: {spent[i] / seconds} each second")
  }
}

fn timed<T, E>(edit spent: Duration, work: fn() -> T fails E) -> T fails E {
  start = Clock.monotonic()
  answer = work()
  spent += Clock.monotonic() - start
  answer
}

fn Totals.plus(take self, encounters: [Encounter]) -> Totals {
  @pairs += encounters.size
  for pair in encounters {
    @meters += pair.distance
    @time += pair.closest_in
    @stale += Int(pair.first.is_stale | pair.second.is_stale)
    @margins_lost += Int(pair.margin_lost_in is not none)
  }

  self
}
