import random
import ./fleet { Fleet }
import ./samples { gap_at, least_gap, random_fleet }
import ./solver

// Each interval is tried with a ceiling that's barely above its own least gap, which is the hardest
// case for the error bounds. The strips start after `first` steps.
fn expect_suspected(fleet: Fleet, a: Strip, b: Strip, first: Int, steps: Steps) {
  (a_shape, b_shape) = (fleet.sketches[0].shape, fleet.sketches[1].shape)
  var gaps = Gaps {}
  gaps.measure(a, a_shape, b, b_shape, steps)
  solved = List.filled_by(intervals, k => least_gap(fleet, 0, 1, first + k * steps, steps))
  expect solved.any(gap => gap.distance <= max(F64(gaps.ceiling(a_shape, b_shape)), 0.0))
  for k, gap in solved {
    ceiling = samples.just_above(gap.ceiling)
    found = gaps.suspects(a_shape, b_shape, ceiling, Known { start: false, end: false })

    // If the gap is least at one of its marks, the interval on the other side of that will do.
    expect has(found, k) or [(k, k - 1), (k + 1, k + 1)].any(((mark, neighbor)) => {
      time = fleet.grid.time(first + mark * steps)
      has(found, neighbor) and 0.0 < gap_at(fleet, 0, 1, time) <= gap.ceiling + 1e-5
    })

    // Nothing matters after a first touch.
    if gap.ceiling == 0.0 { break }
  }
}

fn has(found: Intervals, k: Int) -> Bool { k >= 0 and found & bit(k, true) != 0 }

test "an interval is never ruled out if its gap is below the ceiling" (seed: u32) {
  var rng = random.new(seed)
  fleet = random_fleet(edit rng, 2)
  (a, b) = (fleet.sketches[0], fleet.sketches[1])
  expect_suspected(fleet, a.whole(), b.whole(), 0, intervals)
  for window in 0..intervals {
    expect_suspected(fleet, a.window(window), b.window(window), window * intervals, 1)
  }
}

test "in every lane, the closest approach is in a suspect window or at an end" (seed: u32) {
  var rng = random.new(seed)
  fleet = random_fleet(edit rng, marks + 1)
  own = fleet.sketches[marks]
  (ceilings, windows) = suspect_windows(own.whole(), own.shape, fleet.blocks[0])
  for k in 0..marks {
    gaps = List.filled_by(intervals, n => least_gap(fleet, marks, k, n * intervals, intervals))
    least = gaps.map(gap => gap.ceiling).min() else panic("there are windows")
    expect max(F64(ceilings[k]), 0.0) >= least - solver.tolerance
    var kept = min(gap_at(fleet, marks, k, 0.0), gap_at(fleet, marks, k, fleet.grid.horizon))
    for n, gap in gaps {
      if has(windows[k], n) { kept = min(kept, gap.distance) }
    }

    expect kept <= least + 1e-5
  }
}
