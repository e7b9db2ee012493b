// Times charts of a channel with detailed banks, among reports that a wrong date or position puts
// far from it. It fails if they make a chart much slower.

import harbor { Chart, Edge, Fan, Point, Scene, Settings, Turn, Vessel, tolerance }
import random { Rng }

const now = Moment.from_seconds(1_800_000_000)
const settings = Settings { now, look_ahead: 10m, margin: 50.0 }

const fan = Fan {
  turn_rate: 25.0,
  acceleration: 1.5,
  turn_back_times: [30s, 60s, 90s, 120s, 150s, 180s],
}

// This leaves room for a busy machine. A search that rules nothing out is hundreds of times slower.
const most_slowdown = 10

const own = Vessel {
  id: 1,
  position: Point { east: 0.0, north: 0.0 },
  reported_at: now,
  course: 0.0,
  speed: 12.0,
  length: 200.0,
  beam: 32.0,
}

data Failure { reason: Text }

fn stray(id: Int, east: F64, north: F64) -> Vessel {
  Vessel { ..own, id, position: Point { east, north }, reported_at: Moment.epoch(), course: 180.0 }
}

fn banks() -> List<Edge> {
  [-400.0, 400.0].map(east => Edge {
    points: List.filled_by(20_001, i => Point { east, north: F64(i - 2000) }),
  })
}

// Her chart, if the best of three tries is about as quick as one with her alone in the channel.
fn quick_chart(name: Str, vessels: [Vessel], chosen: Settings = settings) -> Chart {
  (alone, edges) = (vessels.filter(vessel => vessel.id == own.id), banks())
  for _ in 0..3 {
    (usual, _) = timed(() => Scene.new(alone, edges, chosen).chart(own.id, fan))
    (spent, chart) = timed(() => Scene.new(vessels, edges, chosen).chart(own.id, fan))
    Console.print("{name}: {spent}, against {usual}")
    if spent <= usual * most_slowdown { return chart }
  }

  fail Failure { reason: "{name} is too slow" }
}

fn timed<T, E>(work: fn() -> T fails E) -> (Duration, T) fails E {
  start = Clock.monotonic()
  answer = work()
  (Clock.monotonic() - start, answer)
}

// Checks too that no change is suggested, at this many meters from a bank.
fn check_case(name: Str, vessels: [Vessel], meters: F64) {
  chart = quick_chart(name, vessels)
  is_right = chart.suggestion() is :clear_but_stale(best, _)
    and best.change_size == 0.0
    and best.nearest is some(nearest)
    and nearest.hazard is :edge(_)
    and meters - tolerance - 0.005 <= nearest.distance <= meters + 0.005
  is_steady = vessels.all(vessel => vessel.turns.is_empty())
  if not is_right or (is_steady and chart.trials.size != 3333) {
    fail Failure { reason: "{name} has the wrong chart" }
  }
}

// Her ship, which may be stale and may have a turn, somewhere among up to 40 that are far off. They
// may be a few or most of the traffic, and together or scattered.
fn random_traffic(edit rng: Rng) -> List<Vessel> {
  turns: List<Turn> = [Turn { starts_at: now + 300s, degrees: 4.0, rate: 15.0 }]
  var vessels: List<Vessel> = [Vessel { ..own, reported_at: now - 1s * rng.below(60) }]
  scatter = if rng.chance(0.5) { 0.0 } else { 360.0 }
  for id in 2..=rng.between(2, 41) {
    dated = Vessel { ..stray(id, 100.0, 100.0 * F64(id)), course: 180.0 + scatter * rng.float() }
    misplaced = Vessel { ..dated, position: Point { east: -1e8, north: -1e8 }, reported_at: now }
    vessels.push(if rng.chance(0.7) { dated } else { misplaced })
  }

  for id in 100..100 + rng.below(4) {
    vessels.push(Vessel { ..own, id, position: Point { east: 200.0, north: 20.0 * F64(id) } })
  }

  for edit vessel in vessels {
    if rng.chance(0.3) { vessel.turns = turns }
  }

  rng.shuffle(edit vessels)
  vessels
}

fn main() {
  (second, third) = (stray(2, 100.0, 3000.0), stray(3, -100.0, 5000.0))
  turning = Vessel { ..own, turns: [Turn { starts_at: now + 300s, degrees: 4.0, rate: 15.0 }] }
  check_case("listed second", [own, second], 384.0)
  check_case("listed first", [second, own], 384.0)
  check_case("two of them", [own, second, third], 384.0)
  check_case("with a turn", [turning, second], 251.28)

  // Here many trials pass a bank between the two margins, so the vessels are searched apart.
  convoy = List.filled_by(5000, i => stray(i + 2, 100.0, F64(i)))
  _ = quick_chart("a convoy", convoy + [own], Settings {
    ..settings,
    margin: 500.0,
    edge_margin: 10.0,
  })

  for seed in 1..=12 {
    var rng = random.new(seed)
    _ = quick_chart("seed {seed}", random_traffic(edit rng))
  }
}
