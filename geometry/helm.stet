// Turns helm orders into the swings that a ship makes. Each order moves the ordered course, and the
// ship swings toward that course at the latest order's rate. So orders may overlap, and she never
// turns faster than one of them asks.

import ./track { Ramp }

// `rate` isn't negative, since `angle` gives the side.
pub data Order { time: F64, angle: F64, rate: F64 }

// Orders that have the same time are given in the order of the list.
pub fn swings(orders: [Order]) -> List<Ramp> {
  by_time = orders.filter(order => order.angle != 0.0).sorted_by(order => order.time)
  var swings = List<Ramp>(), angle_left = 0.0
  for i, order in by_time {
    angle_left += order.angle
    if angle_left == 0.0 or order.rate == 0.0 { continue }
    rate = order.rate.copysign(angle_left)
    steady_at = order.time + angle_left / rate
    if by_time.get(i + 1) is some(next) and next.time < steady_at {
      swings.push(Ramp { start: order.time, end: next.time, rate })
      angle_left -= rate * (next.time - order.time)
    } else {
      swings.push(Ramp { start: order.time, end: steady_at, rate })
      angle_left = 0.0
    }
  }

  swings
}
