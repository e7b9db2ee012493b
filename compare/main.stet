// Compares every encounter and every trial with the plain version, for a harbor from each seed.
//
//     compare KIND FIRST_SEED LAST_SEED [EDGE_MARGIN]
//
// KIND is one of those in harbors.stet, or a number of vessels for the replay's port.

import harbor { Scene }
import parallel
import ./agreement { Disagreement, Model }
import ./harbors { Harbor, Kind }

// How many answers of each sort were compared, so that a run which compares none of one shows it.
data Counts {
  pairs: Int = 0,
  margins_lost: Int = 0,
  collisions: Int = 0,
  clear_trials: Int = 0,
  blocked_trials: Int = 0,
  clear_sidesteps: Int = 0,
  blocked_sidesteps: Int = 0,
  // Trials that are blocked though their nearest thing keeps its margin. That takes two margins.
  blocked_from_further_off: Int? = none,
}

fn main() -> u8 {
  args = Env.args()
  [name, first, last, ..] = args else return usage()
  edge_margin = args.get(3)?.to_float()
  if args.size != 3 + Int(edge_margin is not none) { return usage() }
  (some(from), some(to)) = (first.to_int(), last.to_int()) else return usage()
  var counts = Counts { blocked_from_further_off: edge_margin.map(_ => 0) }
  for seed in from..=to {
    var sample = named("{name}", seed) else return usage()
    sample.settings.edge_margin = edge_margin
    compare(sample, edit counts) catch Disagreement(e) {
      Console.print("{name} {seed} breaks the rule that {e.rule}")
      return 1
    }
  }

  Console.print("{name}: {counts}")
  0
}

fn usage() -> u8 {
  Log.line("usage: compare KIND FIRST_SEED LAST_SEED [EDGE_MARGIN]")
  2
}

fn named(name: Str, seed: Int) -> Harbor? {
  if Kind.from_name(name) is some(kind) { return Harbor.random(kind, seed) }
  Harbor.port(seed, try Size.of(try name.to_int()))
}

fn compare(sample: Harbor, edit counts: Counts) {
  // The package answers first, while all the cores are free for it.
  scene = Scene.new(sample.vessels, sample.edges, sample.settings)
  (encounters, chart) = (scene.encounters(), scene.chart(0, sample.fan))
  model = Model.new(sample.vessels, sample.edges, sample.settings)
  model.check_listing(encounters)
  _ = parallel.map(encounters, pair => model.check_encounter(pair) catch e {
    fail Disagreement { rule: "{e.rule}: {pair.first.id} and {pair.second.id}" }
  })

  model.check_fits(chart, sample.fan)
  _ = parallel.map(chart.trials, trial => model.check_trial(trial, sample.fan) catch e {
    until = trial.sidestep.map(step => " until {step.turn_back_in}") else ""
    fail Disagreement {
      rule: "{e.rule}: {trial.course_change} degrees{until}, {trial.speed_change} knots",
    }
  })

  counts.pairs += encounters.size
  counts.margins_lost += encounters.count(pair => pair.margin_lost_in is not none)
  counts.collisions += encounters.count(pair => pair.distance == 0.0)
  counts.clear_trials += chart.trials.count(trial => trial.is_clear)
  counts.blocked_trials += chart.trials.count(trial => not trial.is_clear)
  counts.clear_sidesteps += chart.sidesteps().count(trial => trial.is_clear)
  counts.blocked_sidesteps += chart.sidesteps().count(trial => not trial.is_clear)
  if edit counts.blocked_from_further_off is some(count) {
    count += chart.trials.count(trial => not trial.is_clear and model.keeps_nearest_margin(trial))
  }
}
