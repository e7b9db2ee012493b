// The plain version. It steps each vessel through time and measures the hulls at every step. It
// uses only the package's input types, so that a mistake in the package isn't repeated here.

import harbor { Edge, Fan, Point, Settings, Vessel }

const step = 0.25

// How many seconds `least_below` steps through at a time.
const stretch = 15.0

// A time long after any look-ahead period.
const far_off = 1e6

const knot = 1852.0 / 3600.0

data Order { time: F64, degrees: F64, rate: F64 }

// A time in which the plan turns her at one rate.
data Swing { start: F64, end: F64, rate: F64 }

// By `time`, the plan has turned her by `planned` degrees, and has left `spare` for a course
// change, and `spare_back` for taking it off again.
data Mark { time: F64, planned: F64, spare: F64 = 0.0, spare_back: F64 = 0.0 }

// Times are in seconds from now. There's a position for each step after `start`. A voyage that has
// been altered has a mark for now, for each of its cuts and for any turn-back time. If it
// `is_stepped`, the plan turns her steadily from each mark to the next.
pub data Voyage {
  vessel: Vessel,
  start: F64,
  orders: List<Order>,
  course_change: F64 = 0.0,
  turn_back: F64 = far_off,
  turn_rate: F64 = 0.0,
  speed_change: F64 = 0.0,
  acceleration: F64 = 1.0,
  marks: List<Mark> = [],
  is_stepped: Bool = false,
  positions: List<Point> = [],
}

pub fn voyage(vessel: Vessel, settings: Settings) -> Voyage {
  turns = vessel.turns.filter(turn => turn.degrees != 0.0)
  var orders = List<Order>()
  for starts_at in Set.of(turns.map(turn => turn.starts_at)).keys().sorted() {
    var order = Order { time: (starts_at - settings.now).float_seconds(), degrees: 0.0, rate: 0.0 }
    together = turns.filter(turn => turn.starts_at == starts_at)
    for turn in together {
      order.degrees += turn.degrees
      order.rate = max(order.rate, turn.rate)
    }

    // If turns cancel, what's left is only rounding.
    if together.size == 1 or order.degrees.abs() > 1e-11 { orders.push(order) }
  }

  start = (vessel.reported_at - settings.now).float_seconds()
  Voyage { vessel, start, orders }.sailed(settings)
}

// The same voyage, with a change of course and speed that starts now. If she loses speed in a
// planned turn, `is_stepped` has her follow NOTES.md's steps, and not the exact path. It has no
// positions until it's `sailed`.
pub fn Voyage.altered(
  self,
  degrees: F64,
  knots: F64,
  fan: Fan,
  settings: Settings,
  is_stepped: Bool = false,
  turn_back: Duration? = none,
) -> Voyage {
  vessel = Vessel { ..@vessel, position: @position(0.0), course: @course(0.0).to_degrees() }
  var altered = Voyage {
    vessel,
    start: 0.0,
    orders: [],
    course_change: degrees,
    turn_rate: fan.turn_rate,
    speed_change: knots,
    acceleration: fan.acceleration,
    is_stepped,
  }

  if knots > 0.0 and vessel.speed > 0.0 {
    var free_at = -F64.infinity()
    for Swing { start, end, rate } in @swings() {
      time = if start > 0.0 {
        max(altered.time_to_run(vessel.speed * start), free_at)
      } else {
        start
      }

      altered.orders.push(Order { time, degrees: @planned(end) - @planned(start), rate })
      free_at = time + (end - start)
    }
  } else {
    altered.orders = @orders
  }

  var cuts = altered.cuts(settings.look_ahead.float_seconds())
  if turn_back is some(time) {
    altered.turn_back = time.float_seconds()
    cuts.push(altered.turn_back)
  }

  var mark = Mark { time: 0.0, planned: altered.planned(0.0) }
  altered.marks.push(mark)
  for time in cuts.sorted() {
    if time <= mark.time { continue }
    mark = altered.mark_after(mark, time, altered.planned_here(time))
    altered.marks.push(mark)
  }

  altered
}

// Between two of these times, the plan turns her to one side at most, and its rate stays above
// `turn_rate` or below it. They include the ends of NOTES.md's steps.
fn Voyage.cuts(self, horizon: F64) -> List<F64> {
  if @speed_change >= 0.0 { return @swings().flat_map(swing => [swing.start, swing.end]) }
  (knots, slowed_at) = (@vessel.speed, -60.0 * @speed_change / @acceleration)
  var cuts = List<F64>(), easing = List<Swing>()
  for Swing { start, end, rate } in @swings() {
    (from, to) = (@time_to_run(knots * start), @time_to_run(knots * end))
    cuts.extend([from, to])
    until = min(to, min(slowed_at, horizon))
    if from >= until { continue }
    matched = (60.0 * knots * (1.0 - @turn_rate / rate) / @acceleration).clamp(from, until)
    easing.push(Swing { start: from, end: matched, rate })
    easing.push(Swing { start: matched, end: until, rate })
  }

  meters = easing.sum(part => @run(part.end) - @run(part.start)) * knot
  lag = 0.2 / (2.0 / 3.0 * meters + (@vessel.length + @vessel.beam) / 2.0)
  for Swing { start, end, rate } in easing {
    fall = rate.to_radians() * @acceleration / knots / 3600.0
    count = ((end - start) / (8.0 * lag / fall).sqrt()).ceil().to_int() else panic("it's finite")
    for i in 1..=count { cuts.push(start + (end - start) * F64(i) / F64(count)) }
  }

  cuts
}

// The change gets all of `turn_rate`, less what the plan takes in turning her to the same side.
fn Voyage.mark_after(self, last: Mark, time: F64, planned: F64) -> Mark {
  most = @turn_rate * (time - last.time) / 60.0
  taken = if @course_change > 0.0 { planned - last.planned } else { last.planned - planned }
  if last.time < @turn_back {
    Mark { ..last, time, planned, spare: last.spare + (most - taken).clamp(0.0, most) }
  } else {
    Mark { ..last, time, planned, spare_back: last.spare_back + (most + taken).clamp(0.0, most) }
  }
}

fn Voyage.speed(self, time: F64) -> F64 {
  most = @acceleration * max(time, 0.0) / 60.0
  @vessel.speed + @speed_change.clamp(-most, most)
}

// No point of her keel ever moves faster than this many meters a second.
pub fn Voyage.top_speed(self) -> F64 {
  rate = max(@orders.map(order => order.rate).max() else 0.0, @turn_rate)
  (@vessel.speed + max(@speed_change, 0.0)) * knot + rate.to_radians() / 60.0 * @vessel.length / 2.0
}

// How far she has run since now, in knot-seconds.
fn Voyage.run(self, time: F64) -> F64 {
  changing = min(time, 60.0 * @speed_change.abs() / @acceleration)
  @speed(changing / 2.0) * changing + @speed(time) * (time - changing)
}

// By bisection. It's `far_off` if she never gets that far.
fn Voyage.time_to_run(self, knot_seconds: F64) -> F64 {
  var low = 0.0, high = far_off
  for _ in 0..60 {
    time = (low + high) / 2.0
    if @run(time) < knot_seconds { low = time } else { high = time }
  }

  high
}

pub fn Voyage.sailed(take self, settings: Settings) -> Voyage {
  var position = @vessel.position, time = @start
  while time <= settings.look_ahead.float_seconds() + step {
    @positions.push(position)
    position = @advance(position, time, time + step)
    time += step
  }

  self
}

// How many degrees the plan has turned her since its first order.
fn Voyage.planned(self, time: F64) -> F64 {
  var ordered = 0.0, turned = 0.0
  for i, order in @orders {
    if order.time > time { break }
    ordered += order.degrees
    until = min(time, @orders.get(i + 1)?.time else time)
    most = order.rate * (until - order.time) / 60.0
    turned += (ordered - turned).clamp(-most, most)
  }

  turned
}

// The same, for the place that she has got to by `time` if she has slowed down.
fn Voyage.planned_here(self, time: F64) -> F64 {
  @planned(if @speed_change < 0.0 { @run(time) / @vessel.speed } else { time })
}

fn Voyage.swings(self) -> List<Swing> {
  var swings = List<Swing>(), ordered = 0.0
  for i, order in @orders {
    ordered += order.degrees
    end = order.time + 60.0 * (ordered - @planned(order.time)).abs() / order.rate
    next = @orders.get(i + 1)?.time else end
    swings.push(Swing { start: order.time, end: min(end, next), rate: order.rate })
  }

  swings
}

// Whether she has no speed, and doesn't turn from now until `end`. Under a nanosecond of a swing is
// only rounding.
pub fn Voyage.lies_still(self, end: F64) -> Bool {
  @vessel.speed == 0.0
    and @swings().all(swing => min(swing.end, end) - max(swing.start, 0.0) < 1e-9)
}

fn Voyage.mark_at(self, time: F64) -> Mark {
  passed = @marks.partition_point(mark => mark.time <= time)
  last = @marks.get(passed - 1) else return Mark { time, planned: @planned(time) }
  planned = if @is_stepped and @marks.get(passed) is some(next) {
    last.planned + (next.planned - last.planned) * (time - last.time) / (next.time - last.time)
  } else {
    @planned_here(time)
  }

  @mark_after(last, time, planned)
}

// What the plan has turned her by, and as much of the course change as she has made and still has.
fn Voyage.turned(self, time: F64) -> F64 {
  Mark { planned, spare, spare_back, .. } = @mark_at(time)
  made = @course_change.clamp(-spare, spare)
  planned + made - made.clamp(-spare_back, spare_back)
}

// When she's back on the plan's course, if this is a sidestep that fits. Under 1e-9 degrees of a
// change is only rounding.
pub fn Voyage.back_on_course(self, horizon: F64) -> F64? {
  needed = @course_change.abs() - 1e-9
  Mark { spare, spare_back, .. } = @mark_at(horizon)
  if @course_change == 0.0 or spare < needed or spare_back < needed { return none }
  var low = @turn_back, high = horizon
  for _ in 0..60 {
    time = (low + high) / 2.0
    if @mark_at(time).spare_back < needed { low = time } else { high = time }
  }

  high
}

pub fn Voyage.to_starboard_of(self, other: Voyage, time: F64) -> F64 {
  (here, there, course) = (@position(time), other.position(time), @course(time))
  (here.east - there.east) * course.cos() - (here.north - there.north) * course.sin()
}

fn Voyage.course(self, time: F64) -> F64 {
  (@vessel.course + @turned(time) - @planned(@start)).to_radians()
}

// Simpson's rule.
fn Voyage.advance(self, position: Point, from: F64, to: F64) -> Point {
  var moved = position
  for (time, weight) in [(from, 1.0), ((from + to) / 2.0, 4.0), (to, 1.0)] {
    moved = ahead(moved, @course(time), @speed(time) * knot * (to - from) * weight / 6.0)
  }

  moved
}

fn ahead(point: Point, course: F64, meters: F64) -> Point {
  Point { east: point.east + meters * course.sin(), north: point.north + meters * course.cos() }
}

fn Voyage.position(self, time: F64) -> Point {
  index = ((time - @start) / step).floor().to_int() else panic("the time is finite")
  @advance(@positions[index], @start + F64(index) * step, time)
}

pub fn Voyage.keel(self, time: F64) -> (Point, Point) {
  position = @position(time)
  course = @course(time)
  (ahead(position, course, @vessel.length / 2.0), ahead(position, course, -@vessel.length / 2.0))
}

// The open water between two hulls. It's negative if they overlap.
pub fn Voyage.gap(self, other: Voyage, time: F64) -> F64 {
  between_segments(@keel(time), other.keel(time)) - (@vessel.beam + other.vessel.beam) / 2.0
}

pub fn Voyage.gap_to_edge(self, edge: Edge, time: F64) -> F64 {
  keel = @keel(time)
  var least = F64.infinity()
  for i, point in edge.points {
    least = min(least, between_segments(keel, (edge.points[max(i - 1, 0)], point)))
  }

  least - @vessel.beam / 2.0
}

fn between_segments(one: (Point, Point), other: (Point, Point)) -> F64 {
  ((a, b), (c, d)) = (one, other)
  if side(a, b, c) * side(a, b, d) < 0.0 and side(c, d, a) * side(c, d, b) < 0.0 { return 0.0 }
  min(min(to_segment(a, c, d), to_segment(b, c, d)), min(to_segment(c, a, b), to_segment(d, a, b)))
}

fn side(a: Point, b: Point, point: Point) -> F64 {
  (b.east - a.east) * (point.north - a.north) - (b.north - a.north) * (point.east - a.east)
}

fn to_segment(point: Point, a: Point, b: Point) -> F64 {
  (dx, dy) = (b.east - a.east, b.north - a.north)
  (px, py) = (point.east - a.east, point.north - a.north)
  along = if a == b { 0.0 } else { ((px * dx + py * dy) / (dx * dx + dy * dy)).clamp(0.0, 1.0) }
  (px - along * dx).hypot(py - along * dy)
}

// The least gap from now until `end`. It looks at every step, and then closely around each dip.
pub fn least(end: F64, gap: fn(F64) -> F64) -> F64 {
  count = (end / step).ceil().to_int() else panic("the time is finite")
  gaps = List.filled_by(count + 1, i => gap(min(F64(i) * step, end)))
  var least = F64.infinity()
  for i, here in gaps {
    least = min(least, here)
    is_dip = (i == 0 or here < gaps[i - 1] - 1e-6) and (i == count or here <= gaps[i + 1] + 1e-6)
    if not is_dip { continue }
    var low = max(F64(i - 1) * step, 0.0), high = min(F64(i + 1) * step, end)
    for _ in 0..25 {
      third = (high - low) / 3.0
      if gap(low + third) < gap(high - third) { high -= third } else { low += third }
    }

    least = min(least, gap(low))
  }

  least
}

// The same as `min(limit, least(end, gap))`, for a gap that changes by at most `closing` a second.
// It skips the time in which the gap can't have closed to the limit.
pub fn least_below(limit: F64, closing: F64, end: F64, gap: fn(F64) -> F64) -> F64 {
  if closing == 0.0 { return min(limit, gap(0.0)) }
  var found = limit, time = 0.0
  while time <= end {
    wait = (gap(time) - found) / closing
    if wait > step {
      time += wait
    } else {
      found = min(found, least(min(stretch, end - time), after => gap(time + after)))
      time += stretch
    }
  }

  found
}
