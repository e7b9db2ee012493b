// Finds the closest approach of eight tracks at once, one in each vector lane.
//
// Time is cut into spans in which both hulls keep to one leg. keels.nearest is exact for a span of
// steady motion, and `chord_error` bounds how wrong it can be for any other, so each span gives a
// floor and a ceiling for the gap. While a span's floor is too far below the lowest ceiling, it's
// cut into eight slices, which then have a lane each. Nothing is sampled, so no pass is brief
// enough to be missed.

import vectors { vec2 }
import ./floats { greater, lesser }
import ./keels { Sweep, tie }
import ./track { Disk, Hull, Leg, Pose, Track }

// How far below the true gap a distance may be.
pub const tolerance = 0.05

// How early the time of a contact may be.
pub const contact_resolution = 0.1

pub const lanes = 8

type Lane = Int where 0 <= it < lanes
type Row = [F64; lanes]

// The gap between the hulls is never less than `distance`, and at `time` it's within the tolerance
// of it. If they overlap, the distance is 0 and the time is when they first touch. `other` is the
// index of the track that's approached.
pub data Approach { distance: F64, time: F64, other: Int }

// Up to `lanes` tracks side by side. `legs[n]` has the nth leg of each.
pub type Block { legs: List<LegRow> }

data LegRow {
  half_length: Row,
  radius: Row,
  start: Row,
  end: Row,
  x: Row,
  y: Row,
  heading_x: Row,
  heading_y: Row,
  speed: Row,
  acceleration: Row,
  turn_rate: Row,
  disk_velocity_x: Row,
  disk_velocity_y: Row,
  drift: Row,
}

// One of a block's leg rows, against one leg of another track.
data Pairing { row: Int, other: Int, leg: Int }

// A span of time, and a floor under the gap in it.
data Span { start: F64, end: F64, floor: F64 }

// A span in each lane. The floor is infinite in a lane whose two legs have no time in common.
data SpanRow { start: Row, end: Row, floor: Row }

// In each lane's span, the gap is at least `floor`, and at `time` it's at most `ceiling`.
data Estimates { floor: Row, ceiling: Row, time: Row }

// What's known so far. The gap is at least `floor` in all the spans that are finished with, and the
// gap to `other` at `time` is at most `ceiling`.
data Bounds { floor: Row, ceiling: Row, time: Row, other: [Int; lanes] }

const far = F64.infinity()

// Spare lanes repeat the last track, and a short track repeats its last leg.
pub fn Block.new(tracks: [Track]) -> Block {
  require 1 <= tracks.size <= lanes

  var depth: Size = 0
  for track in tracks { depth = max(depth, track.legs.size) }
  Block { legs: List.filled_by(depth, n => LegRow.new(tracks, n)) }
}

fn LegRow.new(tracks: [Track], n: Size) -> LegRow {
  require tracks.size >= 1

  LegRow {
    half_length: gather(tracks, n, (hull, _, _) => hull.half_length),
    radius: gather(tracks, n, (hull, _, _) => hull.radius),
    start: gather(tracks, n, (_, leg, _) => leg.start),
    end: gather(tracks, n, (_, leg, _) => leg.end),
    x: gather(tracks, n, (_, leg, _) => leg.pose.position.x),
    y: gather(tracks, n, (_, leg, _) => leg.pose.position.y),
    heading_x: gather(tracks, n, (_, leg, _) => leg.pose.heading.x),
    heading_y: gather(tracks, n, (_, leg, _) => leg.pose.heading.y),
    speed: gather(tracks, n, (_, leg, _) => leg.speed),
    acceleration: gather(tracks, n, (_, leg, _) => leg.acceleration),
    turn_rate: gather(tracks, n, (_, leg, _) => leg.turn_rate),
    disk_velocity_x: gather(tracks, n, (_, _, disk) => disk.velocity.x),
    disk_velocity_y: gather(tracks, n, (_, _, disk) => disk.velocity.y),
    drift: gather(tracks, n, (_, _, disk) => disk.drift),
  }
}

fn gather(tracks: [Track], n: Size, field: fn(Hull, Leg, Disk) -> F64) -> Row {
  require tracks.size >= 1

  var row = [0.0; lanes]
  for k in 0..lanes {
    track = tracks[min(k, tracks.size - 1)]
    index = min(n, track.legs.size - 1)
    row[k] = field(track.hull, track.legs[index], track.disks[index])
  }

  row
}

inline fn LegRow.hull(self, k: Lane) -> Hull {
  Hull { half_length: @half_length[k], radius: @radius[k] }
}

inline fn LegRow.disk(self, k: Lane) -> Disk {
  Disk { velocity: vec2(@disk_velocity_x[k], @disk_velocity_y[k]), drift: @drift[k] }
}

inline fn LegRow.leg(self, k: Lane) -> Leg {
  Leg {
    start: @start[k],
    end: @end[k],
    pose: Pose { position: vec2(@x[k], @y[k]), heading: vec2(@heading_x[k], @heading_y[k]) },
    speed: @speed[k],
    acceleration: @acceleration[k],
    turn_rate: @turn_rate[k],
  }
}

// Each lane's closest approach to any of `others`, with their hulls grown by `padding` all round.
// If there are no others, the distances are infinite.
pub simd fn Block.approaches(self, others: [Track], padding: F64 = 0.0) -> [Approach; lanes] {
  var bounds = Bounds {
    floor: [far; lanes],
    ceiling: [far; lanes],
    time: [far; lanes],
    other: [0; lanes],
  }

  var pending = Deque<(Lane, Pairing, Span)>()
  (candidates, limit) = @screen(others, padding)
  for (pairing, spans) in candidates {
    if not spans.reaches(limit) { continue }
    (hull, leg) = pairing.other_leg(others, padding)
    estimates = estimate_lanes(@legs[pairing.row], hull, leg, spans)
    for k in 0..lanes {
      bounds.offer(k, estimates.ceiling[k], estimates.time[k], pairing.other)
    }

    for k in 0..lanes {
      span = Span { start: spans.start[k], end: spans.end[k], floor: estimates.floor[k] }
      if not bounds.settle(k, span) { pending.push_back((k, pairing, span)) }
    }
  }

  // Breadth first, so that the ceilings have come down before any span is followed far.
  while pending.pop_front() is some((lane, pairing, span)) {
    if bounds.settle(lane, span) { continue }
    row = @legs[pairing.row]
    (hull, leg) = pairing.other_leg(others, padding)
    slices = span.slices()
    estimates = estimate_slices(row.hull(lane), row.leg(lane), hull, leg, slices)
    for k in 0..lanes {
      bounds.offer(lane, estimates.ceiling[k], estimates.time[k], pairing.other)
    }

    for k in 0..lanes {
      slice = Span { start: slices.start[k], end: slices.end[k], floor: estimates.floor[k] }
      if not bounds.settle(lane, slice) { pending.push_back((lane, pairing, slice)) }
    }
  }

  var found = [Approach { distance: far, time: far, other: 0 }; lanes]
  for k in 0..lanes {
    found[k] = Approach { distance: bounds.floor[k], time: bounds.time[k], other: bounds.other[k] }
  }

  found
}

// A quick first pass, on each leg's disk. Returns the spans that may hold a closest approach, and a
// limit that each lane's least gap doesn't exceed.
inline fn Block.screen(self, others: [Track], padding: F64) -> (List<(Pairing, SpanRow)>, Row) {
  var candidates = List<(Pairing, SpanRow)>(), limit = [far; lanes]
  for other, track in others {
    hull = track.hull
    for leg_index, leg in track.legs {
      disk = track.disks[leg_index]
      for row_index, row in @legs {
        var spans = SpanRow { start: row.start, end: row.end, floor: [far; lanes] }
        for k in 0..lanes {
          (start, end) = (greater(row.start[k], leg.start), lesser(row.end[k], leg.end))
          apart = between_centers(row.leg(k), row.disk(k), leg, disk, start, end)
          gap = if start <= end { apart - row.radius[k] - (hull.radius + padding) } else { far }
          drift = row.drift[k] + (disk.drift + tie)
          spans.start[k] = start
          spans.end[k] = end
          spans.floor[k] = greater(gap - drift - row.half_length[k] - hull.half_length, 0.0)
          limit[k] = lesser(limit[k], greater(gap + drift, 0.0))
        }

        if spans.reaches(limit) {
          candidates.push((Pairing { row: row_index, other, leg: leg_index }, spans))
        }
      }
    }
  }

  (candidates, limit)
}

// The least distance between two disks' centers from `start` to `end`.
inline fn between_centers(a: Leg, a_disk: Disk, b: Leg, b_disk: Disk, start: F64, end: F64) -> F64 {
  offset = (a.pose.position + a_disk.velocity * (start - a.start))
    - (b.pose.position + b_disk.velocity * (start - b.start))
  velocity = a_disk.velocity - b_disk.velocity
  squared_speed = velocity.length_squared()
  closest_after = if squared_speed > 0.0 { -offset.dot(velocity) / squared_speed } else { 0.0 }
  (offset + velocity * lesser(greater(closest_after, 0.0), end - start)).length()
}

inline fn SpanRow.reaches(self, limit: Row) -> Bool {
  var found: u64 = 0
  for k in 0..lanes {
    found |= if @floor[k] <= limit[k] { u64(1) << k } else { 0 }
  }

  found != 0
}

inline fn Pairing.other_leg(self, others: [Track], padding: F64) -> (Hull, Leg) {
  track = others[@other]
  (Hull { ..track.hull, radius: track.hull.radius + padding }, track.legs[@leg])
}

inline fn Span.slices(self) -> SpanRow {
  var slices = SpanRow { start: [0.0; lanes], end: [0.0; lanes], floor: [@floor; lanes] }
  width = (@end - @start) / F64(lanes)
  for k in 0..lanes {
    slices.start[k] = @start + width * F64(k)
    slices.end[k] = @start + width * F64(k + 1)
  }

  slices
}

// Notes that a lane's gap to `other` is at most `ceiling` at `time`.
inline fn Bounds.offer(edit self, k: Lane, ceiling: F64, time: F64, other: Int) {
  is_better = (ceiling < @ceiling[k] - tie) | ((ceiling < @ceiling[k] + tie) & (time < @time[k]))
  @time[k] = if is_better { time } else { @time[k] }
  @other[k] = if is_better { other } else { @other[k] }
  @ceiling[k] = lesser(ceiling, @ceiling[k])
}

// Finishes with a span and returns true, unless it may hide a closer pass or an earlier contact
// than the lane's best so far.
inline fn Bounds.settle(edit self, k: Lane, span: Span) -> Bool {
  may_be_closer = span.floor < @ceiling[k] - tolerance
  may_touch_sooner =
    span.floor == 0.0 and span.start < @time[k] and span.end - span.start > contact_resolution
  if may_be_closer or may_touch_sooner { return false }
  @floor[k] = lesser(@floor[k], span.floor)
  true
}

simd fn estimate_lanes(row: LegRow, hull: Hull, leg: Leg, spans: SpanRow) -> Estimates {
  estimate(k => (row.hull(k), row.leg(k)), hull, leg, spans)
}

simd fn estimate_slices(
  own_hull: Hull,
  own_leg: Leg,
  hull: Hull,
  leg: Leg,
  slices: SpanRow,
) -> Estimates {
  estimate(_ => (own_hull, own_leg), hull, leg, slices)
}

inline fn estimate(
  own: fn(Lane) -> (Hull, Leg),
  hull: Hull,
  leg: Leg,
  spans: SpanRow,
) -> Estimates {
  var found = Estimates { floor: [far; lanes], ceiling: [far; lanes], time: [far; lanes] }
  for k in 0..lanes {
    (start, end) = (spans.start[k], spans.end[k])
    (own_hull, own_leg) = own(k)
    nearest = keels.nearest(sweep(own_hull, own_leg, start, end), sweep(hull, leg, start, end))
    gap = nearest.distance - own_hull.radius - hull.radius
    error = chord_error(own_hull, own_leg, hull, leg, start, end)
    found.floor[k] = greater(gap - error, spans.floor[k])
    found.ceiling[k] = if start <= end { greater(gap + error, 0.0) } else { far }

    // A contact's time is rounded down, so that a warning is never late.
    pins_contact = (gap + error <= 0.0) & (end - start <= contact_resolution)
    found.time[k] = if pins_contact { start } else { start + (end - start) * nearest.fraction }
  }

  found
}

inline fn sweep(hull: Hull, leg: Leg, start: F64, end: F64) -> Sweep {
  Sweep { half_length: hull.half_length, from: leg.pose_at(start), to: leg.pose_at(end) }
}

// How far an end of either keel can stray from its chord, in the other hull's frame. A point whose
// acceleration is at most A strays by at most A * t^2 / 8. In a frame that turns at a steady rate
// w, a point at range r that moves at v seems to accelerate by up to 2 * w * v + w^2 * r more.
inline fn chord_error(a_hull: Hull, a: Leg, b_hull: Hull, b: Leg, start: F64, end: F64) -> F64 {
  seconds = end - start
  (a_speed, a_acceleration) = keel_end_limits(a_hull, a)
  (b_speed, b_acceleration) = keel_end_limits(b_hull, b)
  speed = a_speed + b_speed
  offset = a.pose_at(start).position - b.pose_at(start).position
  range = offset.length() + a_hull.half_length + b_hull.half_length + speed * seconds
  rate = greater(a.turn_rate.abs(), b.turn_rate.abs())
  acceleration = a_acceleration + b_acceleration + rate * (2.0 * speed + rate * range)
  acceleration * seconds * seconds * 0.125
}

// The most speed and acceleration that an end of the keel has on a leg.
inline fn keel_end_limits(hull: Hull, leg: Leg) -> (F64, F64) {
  rate = leg.turn_rate.abs()
  speed = greater(leg.speed.abs(), leg.speed_at(leg.end)) + hull.half_length * rate
  (speed, leg.acceleration.abs() + speed * rate)
}
