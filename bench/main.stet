// Times the package on a harbor 10 km square, in which a third of the vessels have a turn ahead.

import harbor { Edge, Fan, Point, Scene, Settings, Turn, Vessel }
import random { Rng }
import extra/timing

const now = Moment.from_seconds(1_800_000_000)
const settings = Settings { now, look_ahead: 10m, margin: 50.0 }
const fan = Fan { turn_rate: 25.0, acceleration: 1.5 }

fn random_vessel(edit rng: Rng, id: Int) -> Vessel {
  turn = Turn {
    starts_at: now + 1s * rng.below(540),
    degrees: 180.0 * rng.float() - 90.0,
    rate: 30.0,
  }

  length = 15.0 + 300.0 * rng.float().powi(3)
  Vessel {
    id,
    position: Point { east: 10_000.0 * rng.float(), north: 10_000.0 * rng.float() },
    reported_at: now - 1s * rng.below(33),
    course: 360.0 * rng.float(),
    speed: if id == 0 { 12.0 } else { 15.0 * rng.float() },
    length,
    beam: length / 6.0,
    turns: if id % 3 == 0 { [turn] } else { [] },
  }
}

// A winding shore of 250 segments.
fn shore(east: F64) -> Edge {
  Edge {
    points: List.filled_by(251, i => Point {
      east: east + 200.0 * (F64(i) / 9.0).sin(),
      north: 40.0 * F64(i),
    }),
  }
}

fn main() {
  edges = [shore(-300.0), shore(10_300.0)]
  report = timing.run(timing.Options { rounds: 15 }, (edit bench) => {
    for count in [50, 300, 1000] {
      var rng = random.new(count)
      vessels = List.filled_by(count, id => random_vessel(edit rng, id))
      scenes = timing.inputs([Scene.new(vessels, edges, settings)])
      bench.time(
        "encounters, {count} vessels",
        scenes,
        scene => scene.encounters().first()?.distance,
      )
      bench.time("chart, {count} vessels", scenes, scene => scene.chart(0, fan).trials)
    }
  })

  Console.print(report.text())
}
