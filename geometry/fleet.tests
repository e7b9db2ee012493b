import random
import ./samples { between, fixed }

test "stray reports don't blur the other sketches, wherever they're listed" (seed: u32) {
  var rng = random.new(seed)
  count = rng.between(1, 40)
  var points =
    List.filled_by(count, _ => vec2(between(edit rng, 0.0, 1e4), between(edit rng, 0.0, 1e4)))
  points.grow_by(rng.below(count), vec2(between(edit rng, -1e10, 1e10), 1e10))
  rng.shuffle(edit points)
  fleet = Fleet.new(points.map(point => fixed(point, point, 600.0)), 600.0)
  expect fleet.sketches.count(drawn => drawn.shape.error < 0.05) >= count
}
