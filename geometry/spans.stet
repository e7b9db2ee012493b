// Bounds the gap between two hulls over a span of time, for eight spans at once.
//
// Each span is measured at its ends, and at a probe where the gap is likely to be least. That's
// exact for steady motion. For any other, `sag` bounds the gap at every instant between two
// measurements, so no pass is brief enough to be missed.

import vectors { vec2 }
import cpu/simd512
import ./floats { dot, greater, lesser, rotated, within }
import ./keels { Keel, tie }
import ./track { Leg, Pose, Vector }

pub const lanes = 8

// How early the time of a contact may be.
pub const contact_resolution = 0.1

// A floor may be this much too high, so one that's no higher doesn't rule out a contact.
pub const floor_error = 2.0 * tie

// Hulls that are measured to be this near count as touching. It's above `floor_error`, so cutting a
// span finely enough always either finds a contact or rules one out.
pub const touching = 2.0 * floor_error

pub type Lane = Int where 0 <= it < lanes
pub type Row = [F64; lanes]

pub const zeros: Row = [0.0; lanes]

// A probe is at least this fraction of a span from each end, so that every cut makes progress.
const least_cut = 1.0 / 16.0

// A keel on one leg of its track.
pub data Sweep { half_length: F64, leg: Leg }

// A time in which each of two keels keeps to one leg. Their hulls touch if they're `radius` apart.
pub data Span { a: Sweep, b: Sweep, radius: F64, start: F64, end: F64 }

// A span's time before or after its probe. At a fraction s of the way through, the gap is at most
// `sag * s * (1 - s)` below the line from `start_gap` to `end_gap`. It's never below `floor`.
pub data Half { start: F64, end: F64, start_gap: F64, end_gap: F64, sag: F64, floor: F64 }

pub type SpanRow { a: SweepRow, b: SweepRow, radius: Row, start: Row, end: Row }

data SweepRow {
  half_length: Row = zeros,
  start: Row = zeros,
  position: VectorRow = VectorRow {},
  heading: VectorRow = VectorRow {},
  speed: Row = zeros,
  acceleration: Row = zeros,
  turn_rate: Row = zeros,
}

pub data VectorRow { x: Row = zeros, y: Row = zeros }

// Two keels at one instant. `offset` is from b's middle to a's. `normal` is the direction from b's
// nearest point to a's, or zero if they cross.
data Sample { offset: Vector, a_heading: Vector, b_heading: Vector, normal: Vector, distance: F64 }

// Throughout a span, the acceleration of any point of keel a, less that of any point of b, is
// within `spread` of `at_start`. Its size is at most `most`.
data Pull { at_start: Vector, spread: F64, most: F64 }

data SampleRow {
  offset: VectorRow = VectorRow {},
  a_heading: VectorRow = VectorRow {},
  b_heading: VectorRow = VectorRow {},
  normal: VectorRow = VectorRow {},
  distance: Row = zeros,
}

// In each lane's span the gap is at least `floor`, and at `time` it's `ceiling`, or 0 if it's less.
pub type EstimateRow {
  pub readonly floor: Row = zeros,
  pub readonly ceiling: Row = zeros,
  pub readonly time: Row = zeros,
  probe: Row = zeros,
  at_start: SampleRow = SampleRow {},
  at_probe: SampleRow = SampleRow {},
  at_end: SampleRow = SampleRow {},
  half_sags: [Row; 2] = [zeros; 2],
  half_floors: [Row; 2] = [zeros; 2],
}

pub fn SpanRow.new() -> SpanRow {
  SpanRow { a: SweepRow {}, b: SweepRow {}, radius: zeros, start: zeros, end: zeros }
}

pub fn EstimateRow.new() -> EstimateRow { EstimateRow {} }

// Each stage has its own loop, which is short enough for the processor to overlap several rows.
pub simd fn estimate(rows: [SpanRow], edit estimates: [EstimateRow]) {
  require estimates.size == rows.size

  simd512.enable()
  for i, row in rows { row.measure(row.start, edit estimates[i].at_start) }
  for i, row in rows { row.measure(row.end, edit estimates[i].at_end) }
  for i, row in rows { estimates[i].place_probes(row) }
  for i, row in rows {
    edit found = estimates[i]
    row.measure(found.probe, edit found.at_probe)
  }

  for i, row in rows { estimates[i].conclude(row) }
}

inline fn SpanRow.measure(self, times: Row, edit samples: SampleRow) {
  for k in 0..lanes { samples.put(k, @get(k).sample(times[k])) }
}

inline fn Span.sample(self, time: F64) -> Sample {
  (a_run, a_heading) = @a.leg.progress(time)
  (b_run, b_heading) = @b.leg.progress(time)
  offset = (@a.leg.pose.position - @b.leg.pose.position) + (a_run - b_run)
  apart = keels.between(offset, @a.keel(a_heading), @b.keel(b_heading))
  distance = dot(apart, apart).sqrt()
  normal = apart * if distance > tie { 1.0 / distance } else { 0.0 }
  Sample { offset, a_heading, b_heading, normal, distance }
}

inline fn EstimateRow.place_probes(edit self, spans: SpanRow) {
  for k in 0..lanes {
    (span, from, to) = (spans.get(k), @at_start.get(k), @at_end.get(k))
    (seconds, step) = (span.end - span.start, to.offset - from.offset)
    pull = span.pull(from)
    (lowest, floor) = dip(from.distance, to.distance, span.sag(pull, from, to, seconds))
    steady = keels.nearest_fraction(
      from.offset,
      step,
      span.a.keel(from.a_heading),
      span.b.keel(from.b_heading),
    )

    // If the span ends in contact, the probe aims just past the first touch.
    closing = greater(from.distance - to.distance, -dot(from.normal, step))
    to_touch = seconds * (from.distance - span.radius) / closing + contact_resolution / 2.0
    ends_apart = to.distance - span.radius > touching
    aim = if ends_apart { seconds * lowest } else { to_touch }
    cut = within(aim, seconds * least_cut, seconds * (1.0 - least_cut))
    @probe[k] = span.start + if span.is_steady() & ends_apart { seconds * steady } else { cut }
    @floor[k] = floor - span.radius
  }
}

inline fn EstimateRow.conclude(edit self, spans: SpanRow) {
  for k in 0..lanes {
    (span, probe) = (spans.get(k), @probe[k])
    (from, middle, to) = (@at_start.get(k), @at_probe.get(k), @at_end.get(k))
    is_exact = span.is_steady() & (to.distance - span.radius > touching)
    floor = if is_exact { middle.distance - span.radius } else { @floor[k] }
    pull = span.pull(from)
    early_sag = span.sag(pull, from, middle, probe - span.start)
    late_sag = span.sag(pull, middle, to, span.end - probe)
    early_floor = greater(dip(from.distance, middle.distance, early_sag).1 - span.radius, floor)
    late_floor = greater(dip(middle.distance, to.distance, late_sag).1 - span.radius, floor)
    (@half_sags[0][k], @half_sags[1][k]) = (early_sag, late_sag)
    (@half_floors[0][k], @half_floors[1][k]) = (early_floor, late_floor)
    @floor[k] = if is_exact { floor } else { lesser(early_floor, late_floor) }

    least = greater(lesser(lesser(from.distance, to.distance), middle.distance), span.radius)
    later = if middle.distance <= least + tie { probe } else { span.end }
    @ceiling[k] = least - span.radius
    @time[k] = if from.distance <= least + tie { span.start } else { later }
  }
}

// At a fraction s of the way between two samples, the distance is at most `sag * s * (1 - s)` below
// the line between theirs.
//
// Let p be the vector between any two points of the keels, and n a blend of the two normals. Then
// |p| >= n.p / |n|, and at each sample n.p is at least the distance. If p moves along its chord, n.p
// sags by the change in n times the change in p. An acceleration of at most A along n adds at most
// A * t^2 / 2. And |n| < 1 between the samples, which gives some of that back.
inline fn Span.sag(self, pull: Pull, from: Sample, to: Sample, seconds: F64) -> F64 {
  swing = to.normal - from.normal
  on_chords = dot(swing, to.offset - from.offset)
    + dot(swing, to.a_heading - from.a_heading).abs() * @a.half_length
    + dot(swing, to.b_heading - from.b_heading).abs() * @b.half_length
  outward = greater(dot(from.normal, pull.at_start), dot(to.normal, pull.at_start))
  acceleration = lesser(outward + pull.spread, pull.most)
  sag = greater((acceleration * 0.5).mul_add(seconds * seconds, on_chords), 0.0)
  least = greater(sag.mul_add(-0.25, lesser(from.distance, to.distance)), 0.0)
  greater((least * -0.5).mul_add(dot(swing, swing), sag), 0.0)
}

inline fn Span.pull(self, from: Sample) -> Pull {
  (a, b) = (@a.pull(from.a_heading, @start, @end), @b.pull(from.b_heading, @start, @end))
  Pull { at_start: a.at_start - b.at_start, spread: a.spread + b.spread, most: a.most + b.most }
}

// The middle's acceleration turns with the hull and changes with her speed, and the other points
// circle the middle.
inline fn Sweep.pull(self, heading: Vector, start: F64, end: F64) -> Pull {
  (rate, most) = (@leg.turn_rate.abs(), @leg.most_acceleration(@half_length, start, end))
  Pull {
    at_start: rotated(vec2(@leg.acceleration, @leg.speed_at(start) * @leg.turn_rate), heading),
    spread: (most + @leg.acceleration.abs()).mul_add(end - start, @half_length * rate) * rate,
    most,
  }
}

// Where a sagging line is lowest, as a fraction, and its height there.
inline fn dip(from: F64, to: F64, sag: F64) -> (F64, F64) {
  slope = to - from - sag
  lowest = within(-0.5 * slope / sag, 0.0, 1.0)
  (lowest, sag.mul_add(lowest, slope).mul_add(lowest, from))
}

pub inline fn EstimateRow.halves(self, k: Lane, span: Span) -> [Half; 2] {
  (probe, probe_gap) = (@probe[k], @at_probe.distance[k] - span.radius)
  early = Half {
    start: span.start,
    end: probe,
    start_gap: @at_start.distance[k] - span.radius,
    end_gap: probe_gap,
    sag: @half_sags[0][k],
    floor: @half_floors[0][k],
  }

  late = Half {
    start: probe,
    end: span.end,
    start_gap: probe_gap,
    end_gap: @at_end.distance[k] - span.radius,
    sag: @half_sags[1][k],
    floor: @half_floors[1][k],
  }

  [early, late]
}

// The hulls, which start apart, don't touch before this time.
pub inline fn Half.earliest_touch(self) -> F64 {
  (room, fall) = (@start_gap - floor_error, @start_gap - @end_gap + @sag)
  root = greater(fall * fall - 4.0 * @sag * room, 0.0).sqrt()
  @start + (@end - @start) * within(2.0 * room / (fall + root), 0.0, 1.0)
}

// Whether the hulls were too far apart as their legs began to come within `gap` by the span's end.
pub inline fn Span.stays_beyond(self, gap: F64) -> Bool {
  offset = @a.leg.pose.position - @b.leg.pose.position
  range = @a.reach(@end) + @b.reach(@end) + @radius + gap + tie
  dot(offset, offset) > range * range
}

inline fn Sweep.reach(self, time: F64) -> F64 {
  @half_length + greater(@leg.speed, @leg.speed_at(time)) * (time - @leg.start)
}

inline fn Span.is_steady(self) -> Bool { @a.leg.is_steady() & @b.leg.is_steady() }

inline fn Sweep.keel(self, heading: Vector) -> Keel<F64> {
  Keel { heading, half_length: @half_length }
}

pub inline fn SpanRow.get(self, k: Lane) -> Span {
  end = @end[k]
  Span { a: @a.get(k, end), b: @b.get(k, end), radius: @radius[k], start: @start[k], end }
}

pub inline fn SpanRow.put(edit self, k: Lane, span: Span) {
  @a.put(k, span.a)
  @b.put(k, span.b)
  (@radius[k], @start[k], @end[k]) = (span.radius, span.start, span.end)
}

inline fn SweepRow.get(self, k: Lane, end: F64) -> Sweep {
  leg = Leg {
    start: @start[k],
    end,
    pose: Pose { position: @position.get(k), heading: @heading.get(k) },
    speed: @speed[k],
    acceleration: @acceleration[k],
    turn_rate: @turn_rate[k],
  }

  Sweep { half_length: @half_length[k], leg }
}

inline fn SweepRow.put(edit self, k: Lane, sweep: Sweep) {
  leg = sweep.leg
  @position.put(k, leg.pose.position)
  @heading.put(k, leg.pose.heading)
  (@half_length[k], @start[k]) = (sweep.half_length, leg.start)
  (@speed[k], @acceleration[k], @turn_rate[k]) = (leg.speed, leg.acceleration, leg.turn_rate)
}

inline fn SampleRow.get(self, k: Lane) -> Sample {
  Sample {
    offset: @offset.get(k),
    a_heading: @a_heading.get(k),
    b_heading: @b_heading.get(k),
    normal: @normal.get(k),
    distance: @distance[k],
  }
}

inline fn SampleRow.put(edit self, k: Lane, sample: Sample) {
  @offset.put(k, sample.offset)
  @a_heading.put(k, sample.a_heading)
  @b_heading.put(k, sample.b_heading)
  @normal.put(k, sample.normal)
  @distance[k] = sample.distance
}

pub inline fn VectorRow.get(self, k: Lane) -> Vector { vec2(@x[k], @y[k]) }

pub inline fn VectorRow.put(edit self, k: Lane, vector: Vector) {
  (@x[k], @y[k]) = (vector.x, vector.y)
}
