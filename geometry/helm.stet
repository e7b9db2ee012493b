// Turns helm orders into the swings that a ship makes. Each order moves the ordered course, and the
// ship swings toward that course at the latest order's rate. So orders may overlap, and she never
// turns faster than one of them asks.

import ./track { Ramp }

// `rate` isn't negative, since `angle` gives the side.
pub data Order { time: F64, angle: F64, rate: F64 }

// Orders that have the same time are given in the order of the list.
pub fn swings(orders: [Order]) -> List<Ramp> {
  if orders.is_sorted_by(order => order.time) and orders.all(order => order.angle != 0.0) {
    return carry_out(orders)
  }

  carry_out(orders.filter(order => order.angle != 0.0).sorted_by(order => order.time))
}

fn carry_out(by_time: [Order]) -> List<Ramp> {
  var swings = List<Ramp>(), angle_left = 0.0
  swings.reserve_exact(by_time.size)
  for i, order in by_time {
    angle_left += order.angle
    if angle_left == 0.0 or order.rate == 0.0 { continue }
    rate = order.rate.copysign(angle_left)
    steady_at = order.time + angle_left / rate
    if by_time.get(i + 1) is some(next) and next.time < steady_at {
      swings.push(Ramp { start: order.time, end: next.time, rate })
      angle_left -= rate * (next.time - order.time)
    } else {
      swings.push(Ramp { start: order.time, end: steady_at, rate })
      angle_left = 0.0
    }
  }

  swings.retain(swing => swing.end > swing.start)
  swings
}

// Moves an order that was planned at a steady `speed`, for a ship that starts at time 0 to change
// to `new_speed`. It's given when she has run the same distance, or never if she stops short. If
// she's slower by then, so is the turn, which keeps its radius.
//
// The speeds may be in any one unit. This works with their ratios and not with distances, which
// would round to 0 for a ship that has all but stopped.
pub fn Order.at_same_place(self, speed: F64, new_speed: F64, change: Ramp) -> Order? {
  if @time <= 0.0 or speed == 0.0 or new_speed == speed { return self }
  ratio = new_speed / speed

  // The time at which the plan has her where the change ends.
  planned_end = (1.0 + ratio) / 2.0 * change.end
  if @time < planned_end {
    // Rounding can take the first square just below 0 as she stops.
    ratio_there = max(speed + 2.0 * change.rate * @time, 0.0).sqrt() / speed.sqrt()
    return @moved(2.0 * @time / (1.0 + ratio_there), ratio_there)
  }

  if new_speed == 0.0 { return none }
  @moved(change.end + (@time - planned_end) / ratio, ratio)
}

fn Order.moved(self, time: F64, speed_ratio: F64) -> Order {
  Order { time, angle: @angle, rate: @rate * min(speed_ratio, 1.0) }
}
