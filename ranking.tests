import random

// Passes that are exactly this far apart are set aside.
const unwanted = 7.0

fn ranked(count: Size, passes: [Pass]) -> List<Pass> {
  found = Ranking.new(
    count,
    (first, end) => {
      own = passes.filter(pass => first <= pass.later < end)
      (own.map(pass => pass.distance), own.map(pass => pass.time.float_seconds()))
    },
    distance => distance != unwanted,
  )

  aside = List.filled_by(found.batch_count(), batch => found.set_aside(batch))
  expect aside.flatten() == passes.filter(pass => pass.distance == unwanted)
  bands = List.filled_by(band_count - 1, i => {
    var band = List<Pass>()
    found.each_in_band(i + 1, (place, pass) => {
      expect place == band.size
      band.push(pass)
    })

    band
  })

  for i, band in bands { expect band.size == found.band_size(i + 1) }
  bands.flatten()
}

test "the bands together are a stable sort by distance" (seed: u32) {
  var rng = random.new(seed)
  count = rng.below(70)
  (least, spread) =
    ([0.0, 300.0, 1e14][rng.below(3)], [0.0, 1e-12, 10.0, 20_000.0, 1e15][rng.below(5)])
  var passes = List<Pass>()
  for later in 0..count {
    for earlier in 0..later {
      distance = if rng.chance(0.2) { F64(rng.below(10)) } else { least + spread * rng.float() }
      time = [0s, 168h, 1us * rng.below(900_000_000)][rng.below(3)]
      passes.push(Pass { distance, time, later, earlier })
    }
  }

  expect ranked(count, passes)
    == passes.filter(pass => pass.distance != unwanted).sorted_by(pass => pass.distance)
}

test "a batch's pairs fit their bits, for more tracks than any memory could list the pairs of" {
  count = each(0, 1, 2, 300, 5000, 200_000)
  var next = 0
  for batch in plan_batches(count) {
    expect batch.first == next
    expect (batch.end - batch.first) << u64(count).bit_width() <= 1 << pair_bits
    next = batch.end
  }

  expect next == count
}
