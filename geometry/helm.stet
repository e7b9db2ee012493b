// Turns helm orders into the swings that a ship makes. Each order moves the ordered course, and the
// ship swings toward that course at the latest order's rate. So orders may overlap, and she never
// turns faster than one of them asks.

import ./track { Ramp }

// `rate` isn't negative, since `angle` gives the side.
pub data Order { time: F64, angle: F64, rate: F64 }

// Orders that have the same time are given in the order of the list.
pub fn swings(orders: [Order]) -> List<Ramp> {
  if orders.is_sorted_by(order => order.time) and orders.all(order => order.angle != 0.0) {
    return carry_out(orders)
  }

  carry_out(orders.filter(order => order.angle != 0.0).sorted_by(order => order.time))
}

fn carry_out(by_time: [Order]) -> List<Ramp> {
  var swings = List<Ramp>(), angle_left = 0.0
  swings.reserve_exact(by_time.size)
  for i, order in by_time {
    angle_left += order.angle
    if angle_left == 0.0 or order.rate == 0.0 { continue }
    rate = order.rate.copysign(angle_left)
    steady_at = order.time + angle_left / rate
    if by_time.get(i + 1) is some(next) and next.time < steady_at {
      swings.push(Ramp { start: order.time, end: next.time, rate })
      angle_left -= rate * (next.time - order.time)
    } else {
      swings.push(Ramp { start: order.time, end: steady_at, rate })
      angle_left = 0.0
    }
  }

  swings.retain(swing => swing.end > swing.start)
  swings
}

// Moves an order that was planned at a steady `speed`, for a ship that starts at time 0 to change
// to `new_speed`. It's given when she has run the same distance, or never if she stops short. If
// she's slower by then, so is the turn, which keeps its radius.
pub fn Order.at_same_place(self, speed: F64, new_speed: F64, change: Ramp) -> Order? {
  if @time <= 0.0 or speed == 0.0 or new_speed == speed { return self }
  run = speed * @time
  run_while_changing = (speed + new_speed) / 2.0 * change.end
  if run < run_while_changing {
    // Rounding can take the square just below 0 as she stops.
    speed_there = max(speed * speed + 2.0 * change.rate * run, 0.0).sqrt()
    return @moved(2.0 * run / (speed + speed_there), speed_there / speed)
  }

  if new_speed == 0.0 { return none }
  @moved(change.end + (run - run_while_changing) / new_speed, new_speed / speed)
}

fn Order.moved(self, time: F64, speed_ratio: F64) -> Order {
  Order { time, angle: @angle, rate: @rate * min(speed_ratio, 1.0) }
}
