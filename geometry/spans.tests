import random { Rng }
import ./samples { between }

fn random_sweep(edit rng: Rng, spread: F64, seconds: F64) -> Sweep {
  angle = between(edit rng, 0.0, 7.0)
  position = vec2(between(edit rng, -spread, spread), between(edit rng, -spread, spread))
  speed = if rng.chance(0.2) { 0.0 } else { between(edit rng, 0.0, 13.0) }
  leg = Leg {
    start: 0.0,
    end: seconds,
    pose: Pose { position, heading: vec2(angle.cos(), angle.sin()) },
    speed,
    acceleration: if rng.chance(0.6) { 0.0 } else { between(edit rng, -speed, 5.0) / seconds },
    turn_rate: if rng.chance(0.4) {
      0.0
    } else {
      between(edit rng, -1.0, 1.0).powi(3) * 1.5 / seconds
    },
  }

  Sweep { half_length: between(edit rng, 0.0, 175.0), leg }
}

test "the gap is never below a span's floor, or the sagging line of either half" (seed: u32) {
  var rng = random.new(seed), rows = [SpanRow.new()], estimates = [EstimateRow.new()]
  for k in 0..lanes {
    (spread, seconds) = ([200.0, 600.0, 9000.0][rng.below(3)], [2.0, 20.0, 200.0][rng.below(3)])
    (a, b) = (random_sweep(edit rng, spread, seconds), random_sweep(edit rng, spread, seconds))
    rows[0].put(k, Span { a, b, radius: 10.0, start: seconds * rng.float() / 2.0, end: seconds })
  }

  estimate(rows, edit estimates)
  for k in 0..lanes {
    (span, found) = (rows[0].get(k), estimates[0])
    expect max(span.sample(found.time[k]).distance - span.radius, 0.0)
      .is_near(found.ceiling[k], 2.0 * tie)
    for half in found.halves(k, span) {
      for i in 0..=40 {
        s = F64(i) / 40.0
        gap = span.sample(half.start + (half.end - half.start) * s).distance
          - span.radius
          + 2.0 * tie
        expect gap >= found.floor[k] and gap >= half.floor
        expect gap
          >= half.start_gap + (half.end_gap - half.start_gap) * s - half.sag * s * (1.0 - s)
      }
    }
  }
}
