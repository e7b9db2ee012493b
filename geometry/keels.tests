const east = vec2(1.0, 0.0)
const north = vec2(0.0, 1.0)

// A keel 20 m long that moves without turning.
data Moving { keel: Keel<F64>, from: Vector, to: Vector }

data Nearest { distance: F64, fraction: F64 }

fn keel(heading: Vector, from: Vector, to: Vector) -> Moving {
  Moving { keel: Keel { heading, half_length: 10.0 }, from, to }
}

fn nearest(a: Moving, b: Moving) -> Nearest {
  (offset, step) = (a.from - b.from, (a.to - a.from) - (b.to - b.from))
  fraction = nearest_fraction(offset, step, a.keel, b.keel)
  Nearest { distance: between(offset + step * fraction, a.keel, b.keel).length(), fraction }
}

// The distance and the fraction for a keel that moves past one lying east and west at the origin.
fn passing(heading: Vector, from: Vector, to: Vector) -> (F64, F64) {
  moored = keel(east, vec2(0.0, 0.0), vec2(0.0, 0.0))
  found = nearest(keel(heading, from, to), moored)
  expect nearest(moored, keel(heading, from, to)) == found
  (found.distance.round_to(9), found.fraction.round_to(9))
}

test "parallel keels are nearest from when they first draw abreast" {
  expect passing(east, vec2(-100.0, 7.0), vec2(100.0, 7.0)) == (7.0, 0.4)
  expect passing(east, vec2(5.0, 7.0), vec2(100.0, 7.0)) == (7.0, 0.0)
}

test "a keel that crosses ahead is nearest when its bow gets there" {
  expect passing(north, vec2(40.0, -50.0), vec2(40.0, 50.0)) == (30.0, 0.4)
}

test "the nearest point can be at either end of the span" {
  expect passing(north, vec2(0.0, -90.0), vec2(0.0, -50.0)) == (40.0, 1.0)
  expect passing(north, vec2(0.0, 50.0), vec2(0.0, 90.0)) == (40.0, 0.0)
  expect passing(east, vec2(23.0, 4.0), vec2(23.0, 4.0)) == (5.0, 0.0)
}

test "keels that pass through each other, or start crossed, touch" {
  expect passing(north, vec2(0.0, -50.0), vec2(0.0, 50.0)) == (0.0, 0.4)
  expect passing(north, vec2(1.0, 1.0), vec2(1.0, 2.0)) == (0.0, 0.0)
}

test "keels in line ahead don't cross, on any heading" {
  for degrees in 0..360 {
    heading = vec2(F64(degrees).to_radians().cos(), F64(degrees).to_radians().sin())
    behind = keel(heading, heading * 3.0, heading * 3.0)
    reciprocal = vec2(F64(degrees + 180).to_radians().cos(), F64(degrees + 180).to_radians().sin())
    ahead = keel(reciprocal, heading * 33.0, heading * 33.0)
    expect nearest(behind, ahead).distance.is_near(10.0, 1e-9)
  }
}
