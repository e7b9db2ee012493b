// Turns helm orders into the swings that a ship makes. Each order moves the ordered course, and the
// ship swings toward that course at the latest order's rate. So orders may overlap, and she never
// turns faster than one of them asks. A trial's course change isn't an order, but goes on top.

import ./floats { greater, lesser }
import ./scratch { with_room }
import ./track { Ramp }

// `rate` isn't negative, since `angle` gives the side.
pub data Order { time: F64, angle: F64, rate: F64 }

// Orders that have the same time are given as one, so their places in the list never matter.
pub fn swings(orders: [Order]) -> List<Ramp> {
  // This is only for speed. Most plans have nothing to sort or merge, and skipping that takes about
  // 5% off the time to make a busy port's scene.
  if are_in_sequence(orders) { return carry_out(orders) }

  // The angle is in the key since a sum's rounding depends on its order.
  by_time = orders.filter(order => order.angle != 0.0).sorted_by(order => (order.time, order.angle))
  carry_out(by_time.chunks_by(order => order.time).filter_map(together => as_one(together)))
}

// Whether each order is for some angle, and is later than the one before.
fn are_in_sequence(orders: [Order]) -> Bool {
  for i, order in orders {
    if order.angle == 0.0 or (i > 0 and order.time <= orders[i - 1].time) { return false }
  }

  true
}

// Their angles add up, and the greatest rate holds. It's none if they cancel, to within what
// rounding can leave, since even a sliver would set the rate of a turn that's under way.
fn as_one(together: [Order]) -> Order? {
  angle = together.sum(order => order.angle)
  rounding = together.sum(order => order.angle.abs()) * F64(together.size) * F64.epsilon()
  if angle.abs() <= rounding { return none }
  Order { ..try together.max_by(order => order.rate), angle }
}

fn carry_out(by_time: [Order]) -> List<Ramp> {
  var swings = List<Ramp>(), angle_left = 0.0
  swings.reserve_exact(by_time.size)
  for i, order in by_time {
    angle_left += order.angle
    if angle_left == 0.0 or order.rate == 0.0 { continue }
    rate = order.rate.copysign(angle_left)
    steady_at = order.time + angle_left / rate
    if by_time.get(i + 1) is some(next) and next.time < steady_at {
      swings.push(Ramp { start: order.time, end: next.time, rate })
      angle_left -= rate * (next.time - order.time)
    } else {
      swings.push(Ramp { start: order.time, end: steady_at, rate })
      angle_left = 0.0
    }
  }

  swings.retain(swing => swing.end > swing.start)
  swings
}

// A course change that has `left` radians to go. `side` is 1 or -1.
data Change { side: F64, left: F64, rate: F64, made_at: F64? = none }

// A change counts as made if it needs no longer than this. Otherwise rounding could leave a sliver
// of one that ends exactly on time, or have that sliver wait out a planned turn.
const half_a_microsecond = 5e-7

// Her swings from time 0 on, if she changes course by `angle` on top of the planned ones.
pub fn with_change(plan: [Ramp], angle: F64, rate: F64) -> List<Ramp> {
  var change = Change.new(angle, rate), swings = with_room<Ramp>(plan.size + 4)
  change.make_between(0.0, F64.infinity(), plan, edit swings)
  swings
}

// Her swings until `horizon`, if she starts at `turn_back` to take that change off again, and when
// she's back on the plan's course. The time is none if either half isn't made in time.
pub fn with_sidestep(
  plan: [Ramp],
  angle: F64,
  rate: F64,
  turn_back: F64,
  horizon: F64,
) -> (List<Ramp>, F64?) {
  var out = Change.new(angle, rate), swings = with_room<Ramp>(plan.size + 4)
  out.make_between(0.0, turn_back, plan, edit swings)
  var back = Change { side: -out.side, left: angle.abs() - out.left, rate }
  back.make_between(turn_back, horizon, plan, edit swings)
  (swings, if out.made_at is none { none } else { back.made_at })
}

inline fn Change.new(angle: F64, rate: F64) -> Change {
  Change { side: 1.0.copysign(angle), left: angle.abs(), rate }
}

// Adds her swings between two times.
inline fn Change.make_between(
  edit self,
  from: F64,
  to: F64,
  plan: [Ramp],
  edit swings: List<Ramp>,
) {
  var time = from
  for planned in plan {
    if planned.end <= from { continue }
    if planned.start > to { break }
    (start, end) = (greater(planned.start, from), lesser(planned.end, to))
    if time < start { @make_during(Ramp { start: time, end: start }, edit swings) }
    @make_during(Ramp { ..planned, start, end }, edit swings)
    if end == to { return }
    time = end
  }

  @make_during(Ramp { start: time, end: to }, edit swings)
}

// Adds her swings for a time in which the plan has one rate of turn, which may be 0.
inline fn Change.make_during(edit self, planned: Ramp, edit swings: List<Ramp>) {
  (spare, together) = @rates(planned.rate)
  var until = planned.start
  if spare > 0.0 {
    done_at = planned.start + @left / spare
    if @made_at is none and done_at <= planned.end + half_a_microsecond { @made_at = done_at }
    until = lesser(done_at, planned.end)
    @left = greater(@left - spare * (planned.end - planned.start), 0.0)
  }

  if planned.start < until { swings.push(Ramp { ..planned, end: until, rate: together }) }
  if until < planned.end and planned.rate != 0.0 { swings.push(Ramp { ..planned, start: until }) }
}

// The rate that a planned one leaves for the change, and her rate of turn with both.
inline fn Change.rates(self, planned: F64) -> (F64, F64) {
  claim if @side.abs() == 1.0 and @rate >= 0.0 and @rate.is_finite() and planned.is_finite() {
    0.0 <= result.0 <= @rate and result.1.abs() <= max(@rate, planned.abs())
  }

  along = planned * @side
  if along >= @rate { return (0.0, planned) }
  if along >= 0.0 { (@rate - along, @rate * @side) } else { (@rate, (@rate + along) * @side) }
}
