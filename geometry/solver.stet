// Finds closest approaches, for many questions at once.
//
// Spans of time wait in a queue, one in each vector lane, whichever question they're for. Each span
// gives a floor and a ceiling for the gap. While its floor is too far below the question's lowest
// ceiling, or it may hide an earlier contact, its halves go back in the queue.

import ./floats { greater, lesser }
import ./keels { tie }
import ./scratch { with_room }
import ./spans {
  EstimateRow, Half, Span, SpanRow, Sweep, contact_resolution, floor_error, lanes, touching,
}
import ./track { Path }

// How far below the true gap a distance may be.
pub const tolerance = 0.05

// A caller's time is rounded to the nearest one of these.
const microsecond = 1e-6

// A span this short isn't cut. No hull moves a millimeter in it.
const instant = 1e-8

// Every two rounds take at least a sixteenth off a span, so half this many cut a week to an
// instant.
const most_rounds = 2000

// A time this long, in seconds, has hardly been sifted, so a rough test rules out most of its
// spans.
const long_time = 100.0

// Enough spans to keep the vector units busy, and few enough to stay in the fastest cache.
const batch = 8 * lanes

// The gap is at least `distance` in all the spans that are finished with, and the gap to `other` at
// `time` is at most `ceiling`. Once they all are, the two are within the tolerance. If the hulls
// overlap, the distance is 0 and the time is when they first touch.
pub data Approach {
  distance: F64 = F64.infinity(),
  ceiling: F64 = F64.infinity(),
  time: F64 = F64.infinity(),
  other: Size = 0,
}

// A list for each field, so that vectors can fill them and read them.
pub data Approaches {
  distances: List<F64>,
  ceilings: List<F64>,
  times: List<F64>,
  others: List<Size>,
} where distances.size == ceilings.size == times.size == others.size

// Which of the solver's approaches a span is for, and the caller's number for what's approached.
pub data Label { question: Size, other: Size }

// There's an approach for each question.
pub type Solver {
  pub readonly approaches: Approaches,
  waiting: Queue,
  running: Queue,
  estimates: List<EstimateRow>,
}
  claim every label in @waiting.labels { label.question < @approaches.size() }

// There's a label for each span. Any lanes after those hold leftovers.
data Queue {
  labels: List<Label> = with_room(batch),
  rows: List<SpanRow> = with_room(batch / lanes),
} where labels.size <= rows.size * lanes

// It starts from what's already known of each question.
pub fn Solver.new(take approaches: Approaches) -> Solver {
  claim result.size() == old approaches.size()

  Solver { approaches, waiting: Queue {}, running: Queue {}, estimates: with_room(batch / lanes) }
}

pub inline fn Solver.size(self) -> Size { @approaches.size() }

pub fn Approaches.unknown(count: Size) -> Approaches {
  claim result.size() == count

  unknown = Approach {}
  Approaches {
    distances: List.filled(count, unknown.distance),
    ceilings: List.filled(count, unknown.ceiling),
    times: List.filled(count, unknown.time),
    others: List<Size>.filled(count, unknown.other),
  }
}

pub inline fn Approaches.size(self) -> Size { @distances.size }

pub inline fn Approaches.get(self, i: Size) -> Approach {
  proved require i < @size()

  Approach { distance: @distances[i], ceiling: @ceilings[i], time: @times[i], other: @others[i] }
}

pub inline fn Approaches.put(edit self, i: Size, approach: Approach) {
  proved require i < @size()

  (@distances[i], @ceilings[i]) = (approach.distance, approach.ceiling)
  (@times[i], @others[i]) = (approach.time, approach.other)
}

// Has the question take account of the gap between two paths from `start` to `end`.
pub inline fn Solver.add(edit self, label: Label, a: Path, b: Path, start: F64, end: F64) {
  proved require label.question < @size()
  claim @size() == old @size()

  var i = track.leg_at(a.legs, start), j = track.leg_at(b.legs, start), from = start
  while i < a.legs.size and j < b.legs.size {
    decreases (a.legs.size - i) + (b.legs.size - j)

    (a_leg, b_leg) = (a.legs[i], b.legs[j])
    to = lesser(lesser(a_leg.end, b_leg.end), end)
    span = Span {
      a: Sweep { half_length: a.hull.half_length, leg: a_leg },
      b: Sweep { half_length: b.hull.half_length, leg: b_leg },
      radius: a.hull.radius + b.hull.radius,
      start: from,
      end: to,
    }

    if end - start < long_time {
      @waiting.push(label, span)
    } else {
      approach = @approaches.get(label.question)
      if approach.has_touched_by(from) { return }
      if not span.stays_beyond(approach.ceiling) { @waiting.push(label, span) }
    }

    if @waiting.labels.size >= batch { @run_until_below(batch) }
    if to == end { return }
    is_a_first = a_leg.end < b_leg.end
    (i, j, from) = (i + Int(is_a_first | (a_leg.end == to)), j + Int(not is_a_first), to)
  }

  panic("each path lasts to the end")
}

pub fn Solver.finish(take self) -> Approaches {
  claim result.size() == old @size()

  @run_until_below(1)
  @approaches
}

// Works until fewer than `count` spans are waiting.
fn Solver.run_until_below(edit self, count: Size) {
  claim @size() == old @size()

  for _ in 0..most_rounds {
    if @waiting.labels.size < count { return }
    @run()
  }

  panic("each span is settled once it's down to an instant")
}

// One round, which settles or cuts every span that's waiting.
simd fn Solver.run(edit self) {
  claim @size() == old @size()

  swap(edit @waiting, edit @running)
  @waiting.labels.clear()
  row_count = @running.labels.size.ceil_div(lanes)
  while @estimates.size < row_count { @estimates.push(EstimateRow.new()) }
  spans.estimate(@running.rows[..row_count], edit @estimates[..row_count])

  // All the ceilings come down before any span is cut.
  for i, label in @running.labels {
    found = @estimates[i / lanes]
    var approach = @approaches.get(label.question)
    approach.offer(found.ceiling[i % lanes], found.time[i % lanes], label.other)
    @approaches.put(label.question, approach)
  }

  for i, label in @running.labels {
    found = @estimates[i / lanes]
    var approach = @approaches.get(label.question)
    if approach.settle_clear(found.floor[i % lanes]) {
      @approaches.distances[label.question] = approach.distance
      continue
    }

    span = @running.rows[i / lanes].get(i % lanes)
    for half in found.halves(i % lanes, span) {
      start = approach.settle(half, label.other) else continue
      @waiting.push(label, Span { ..span, start, end: half.end })
    }

    @approaches.put(label.question, approach)
  }
}

inline fn Queue.push(edit self, label: Label, span: Span) {
  at = @labels.size
  if at == @rows.size * lanes { @rows.push(SpanRow.new()) }
  @rows[at / lanes].put(at % lanes, span)
  @labels.push(label)
}

// It may not if nothing came within the search's limit.
pub inline fn Approach.names_hazard(self) -> Bool { @time.is_finite() }

// Notes that the gap to `other` is at most `ceiling` at `time`.
inline fn Approach.offer(edit self, ceiling: F64, time: F64, other: Size) {
  is_better = (ceiling < @ceiling - tie) | ((ceiling < @ceiling + tie) & (time < @time))
  @time = if is_better { time } else { @time }
  @other = if is_better { other } else { @other }
  @ceiling = lesser(ceiling, @ceiling)
}

inline fn Approach.has_touched_by(self, time: F64) -> Bool { @ceiling == 0.0 and @time <= time }

// Finishes with a span and returns true, if it has no contact and no pass much closer than the best
// so far.
inline fn Approach.settle_clear(edit self, floor: F64) -> Bool {
  if floor <= floor_error or floor < @ceiling - tolerance { return false }
  @distance = lesser(@distance, floor)
  true
}

// Finishes with as much of a half as it can, and returns the start of any that's left.
inline fn Approach.settle(edit self, half: Half, other: Size) -> F64? {
  if @settle_clear(half.floor) { return none }
  if half.end - half.start <= instant or half.start_gap <= touching {
    if half.floor <= floor_error { @touch(half.start, other) }
    @distance = lesser(@distance, greater(half.floor, 0.0))
    return none
  }

  if half.floor > floor_error { return half.start }

  // Until a contact is certain, the time before it may still hold the closest pass.
  start = if @ceiling == 0.0 { half.earliest_touch() } else { half.start }
  is_brief = half.end - start <= contact_resolution - 2.0 * microsecond
  if is_brief and half.end_gap <= touching { @touch(start, other) }
  if not @has_touched_by(start) { return start }
  @distance = 0.0
  none
}

// Notes a contact at `time` or just after it. It's put a little earlier, so that no rounding makes
// a warning late.
inline fn Approach.touch(edit self, time: F64, other: Size) {
  @offer(0.0, greater(time - microsecond, 0.0), other)
  @distance = 0.0
}
