import random

// Passes that are nearer than this lose the margin, and come first unless they lie still.
const least_gap = 3.0

fn ranked(still: [Bool], passes: [Pass]) -> List<Pass> {
  (count, triage) = (still.size, Triage { least_gap, still })
  var planned = batches.plan(count)
  for edit batch in planned {
    own = passes.filter(pass => batch.first <= pass.later < batch.end)
    batch.fill(own.map(pass => pass.distance), own.map(pass => pass.time.float_seconds()), triage)
  }

  found = Ranking.new(count, triage, planned)
  var listed = List<Pass>()
  for part, end in found.ends()[1..] {
    own = found.passes(part)
    order = bands.nearest_first(own.map(pass => pass.distance))
    listed += if part < found.batch_count() { own } else { order.map(i => own[i]) }
    expect listed.size == end
  }

  listed
}

test "the bands together are a stable sort by distance, with still pairs last" (seed: u32) {
  var rng = random.new(seed)
  count = rng.below(70)
  (nearest, spread) =
    ([0.0, least_gap, 300.0, 1e14][rng.below(4)], [0.0, 1e-12, 10.0, 20_000.0, 1e15][rng.below(5)])
  var passes = List<Pass>()
  for later in 0..count {
    for earlier in 0..later {
      distance = if rng.chance(0.2) { F64(rng.below(10)) } else { nearest + spread * rng.float() }
      time = [0s, 168h, 1us * rng.below(900_000_000)][rng.below(3)]
      passes.push(Pass { distance, time, later: u32(later), earlier: u32(earlier) })
    }
  }

  share = [0.0, 0.5, 1.0][rng.below(3)]
  still = List.filled_by(count, _ => rng.chance(share))
  lying = passes.filter(pass => still[pass.later] and still[pass.earlier])
  moving = passes.filter(pass => not (still[pass.later] and still[pass.earlier]))
  expect ranked(still, passes)
    == moving.filter(pass => pass.distance < least_gap)
      + moving.filter(pass => pass.distance >= least_gap).sorted_by(pass => pass.distance)
      + lying.sorted_by(pass => pass.distance)
}
