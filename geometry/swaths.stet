// The water that a hull sweeps in one window, for ruling out 16 hazards at once.

import vectors { Vec2, vec2 }
import ./fleet { Fleet }
import ./floats { cross, dot, greater, stepped }
import ./scope { Scope }
import ./scratch { with_room }
import ./sketch { Block, Interval, Mark, Row, Shape, Strip, intervals, marks, zeros }

type Rough = Vec2<F32>

// A keel whose middle goes steadily from `middle - half_run` to `middle + half_run`. The hazard
// stays within `padding` of it. The heading may be shorter than a unit.
pub data Swath { middle: Rough, half_run: Rough, heading: Rough, half_length: F32, padding: F32 }

// A box that moves in the same way. It reaches `along` each way on its axis, and `across` to each
// side. Anything that comes within `padding` of it is of interest.
pub data Watch {
  middle: Rough,
  half_run: Rough,
  axis: Rough,
  along: F32,
  across: F32,
  padding: F32,
}

// Each swath has a number that the caller chooses.
pub type Swaths { rows: List<SwathRow>, count: Size = 0 } where count <= rows.size * marks

data SwathRow {
  x: Row = zeros,
  y: Row = zeros,
  run_x: Row = zeros,
  run_y: Row = zeros,
  heading_x: Row = zeros,
  heading_y: Row = zeros,
  half_length: Row = zeros,
  padding: Row = zeros,
  numbers: [Size; marks] = [Size(0); marks],
}

inline fn SwathRow.new(block: Block, window: Interval) -> SwathRow {
  var row = SwathRow {}
  (from, to) = (block.poses[window], block.poses[window + 1])
  for k in 0..marks {
    (shape, swing) = (block.shape(k), to.heading(k) - from.heading(k))
    stray = dot(swing, swing).sqrt() * shape.half_length * 0.5 + from.bend[k] * 0.25
    row.put(k, Swath {
      middle: (from.position(k) + to.position(k)) * 0.5,
      half_run: (to.position(k) - from.position(k)) * 0.5,
      heading: stepped(from.heading(k), swing, 0.5),
      half_length: shape.half_length,
      padding: stray + shape.radius + shape.error,
    })
  }

  row
}

// Watches for anything within `range` of a hull, in the window that a strip covers.
pub inline fn Watch.new(strip: Strip, shape: Shape, range: F32) -> Watch {
  (from, to) = (strip.position(0), strip.position(intervals))
  (axis, step) = (strip.heading(marks / 2), (to - from) * (1.0 / F32(intervals)))
  var along = zeros, across = zeros
  for k in 0..marks {
    (stray, heading) =
      (strip.position(k) - stepped(from, step, sketch.counting[k]), strip.heading(k))
    bend = greater(strip.bend[k], strip.bend[(k + intervals) % marks]) * 0.25
    along[k] = -dot(axis, heading).abs().mul_add(shape.half_length, dot(axis, stray).abs() + bend)
    across[k] =
      -cross(axis, heading).abs().mul_add(shape.half_length, cross(axis, stray).abs() + bend)
  }

  Watch {
    middle: (from + to) * 0.5,
    half_run: (to - from) * 0.5,
    axis,
    along: -sketch.least(along)[0],
    across: -sketch.least(across)[0],
    padding: range + shape.radius + shape.error,
  }
}

// One watch that sees all that these do.
pub inline fn Watch.around(watches: [Watch]) -> Watch {
  proved require watches.size > 0

  var all = Watch { ..watches[watches.size / 2], along: 0.0, across: 0.0, padding: 0.0 }
  for watch in watches {
    (offset, run) = (watch.middle - all.middle, watch.half_run - all.half_run)
    (cosine, sine) = (dot(all.axis, watch.axis).abs(), cross(all.axis, watch.axis).abs())
    along = dot(all.axis, offset).abs() + dot(all.axis, run).abs() + watch.padding
    across = cross(all.axis, offset).abs() + cross(all.axis, run).abs() + watch.padding
    all.along = greater(all.along, along + watch.along * cosine + watch.across * sine)
    all.across = greater(all.across, across + watch.along * sine + watch.across * cosine)
  }

  all
}

pub fn Swaths.new(capacity: Size) -> Swaths { Swaths { rows: with_room(capacity.ceil_div(marks)) } }

pub inline fn Swaths.push(edit self, number: Size, swath: Swath) {
  claim every limit: Int {
    if (old self).are_below(limit) and number < limit { @are_below(limit) }
  }

  if @count == @rows.size * marks { @rows.push(SwathRow {}) }
  edit row = @rows[@count / marks]
  row.put(@count % marks, swath)
  row.numbers[@count % marks] = number
  @count += 1
}

// Adds each of a fleet's swaths that the watch may see in a window, if its track is in the scope
// and isn't the one at `own`.
pub inline fn Swaths.add_seen(
  edit self,
  fleet: Fleet,
  own: Int,
  window: Interval,
  watch: Watch,
  scope: Scope,
) {
  claim every limit: Int {
    if (old self).are_below(limit) and fleet.tracks.size <= limit { @are_below(limit) }
  }

  for i, block in fleet.blocks {
    row = SwathRow.new(block, window)
    var seen = row.seen_by(watch)
    while seen != 0 {
      k = seen.trailing_zeros()
      number = i * marks + k
      if number != own and number < fleet.tracks.size and scope.has(fleet.tracks[number]) {
        @push(number, row.get(k))
      }

      seen &= seen - 1
    }
  }
}

pub fn Swaths.clear(edit self) { @count = 0 }

// Whether every swath's number is below the limit.
pub spec fn Swaths.are_below(self, limit: Int) -> Bool {
  limit > 0 and every row in @rows {
    every number in row.numbers { number < limit }
  }
}

// Visits the swaths that the watch may see, in order.
pub inline fn Swaths.each_seen(self, watch: Watch, visit: fn(Size, Swath)) {
  for first in 0..@count by 4 * marks {
    rows = @rows[first / marks..min(first + 4 * marks, @count).ceil_div(marks)]
    var seen: u64 = 0
    for i, row in rows { seen |= row.seen_by(watch) <<% (i * marks) }
    seen &= u64.max_value() >> max(first + 4 * marks - @count, 0)
    while seen != 0 {
      invariant seen < 1 << (rows.size * marks)

      at = seen.trailing_zeros()
      row = rows[at / marks]
      visit(row.numbers[at % marks], row.get(at % marks))
      seen &= seen - 1
    }
  }
}

// Bit k is set unless lane k's keel stays out of range of the box, as seen along its two axes.
inline fn SwathRow.seen_by(self, watch: Watch) -> u64 {
  var seen: u32 = 0
  for k in 0..marks {
    (swath, axis) = (@get(k), watch.axis)
    (offset, run) = (swath.middle - watch.middle, swath.half_run - watch.half_run)
    length = dot(axis, swath.heading).abs().mul_add(swath.half_length, watch.along)
    width = cross(axis, swath.heading).abs().mul_add(swath.half_length, watch.across)
    apart = vec2(
      greater(dot(axis, offset).abs() - dot(axis, run).abs() - length, 0.0),
      greater(cross(axis, offset).abs() - cross(axis, run).abs() - width, 0.0),
    )

    range = swath.padding + watch.padding
    seen |= if dot(apart, apart) <= range * range { u32(1) << k } else { 0 }
  }

  seen
}

inline fn SwathRow.get(self, k: Mark) -> Swath {
  Swath {
    middle: vec2(@x[k], @y[k]),
    half_run: vec2(@run_x[k], @run_y[k]),
    heading: vec2(@heading_x[k], @heading_y[k]),
    half_length: @half_length[k],
    padding: @padding[k],
  }
}

inline fn SwathRow.put(edit self, k: Mark, swath: Swath) {
  (@x[k], @y[k]) = (swath.middle.x, swath.middle.y)
  (@run_x[k], @run_y[k]) = (swath.half_run.x, swath.half_run.y)
  (@heading_x[k], @heading_y[k]) = (swath.heading.x, swath.heading.y)
  (@half_length[k], @padding[k]) = (swath.half_length, swath.padding)
}
