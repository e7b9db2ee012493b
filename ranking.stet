// Sorts passes by distance, in two stages that can each be shared among threads. Each batch of
// passes is split into bands of distance, and then each band is gathered from the batches and
// sorted. Both go by the bits of the distance, and keep ties in order.
//
// Threads write into a list that the caller made, and return none of their own. Memory that one
// thread allocates and another frees is slow to be used again, and tripled a replay's peak.

import parallel
import sorted/numbers

// How the track at `later` passes an earlier one. The distance isn't negative.
pub data Pass { distance: F64 = 0.0, time: Duration = 0s, later: u32 = 0, earlier: u32 = 0 }

// A pass for each pair of some tracks. Each batch has `room` for as many as the largest.
pub type Ranking { passes: List<Packed>, batches: List<Batch>, room: Size }

// The pairs of each track from `first` up to `end` with those before it.
pub data Rows { first: Size, end: Size }

// In the batch's part of the passes, band n is from `starts[n]` up to `starts[n + 1]`.
data Batch { rows: Rows, starts: [u32; band_count + 2] = [u32(0); band_count + 2] }

// Above `pair_bits`, `code` has the time in microseconds, which takes 40 bits for a week. Below, it
// has the pair's place in its batch.
data Packed { distance: F64 = 0.0, code: u64 = 0 }

const pair_bits = 24

// Band 0 has the passes that are set aside. After it, there are eight bands for each doubling of a
// distance plus `key_offset` meters, and the last has everything that's further.
pub const band_count = 126
const key_offset = 256.0
const band_shift = 49

pub type Band = Int where 0 <= it < band_count

// `search` returns an item for each pair in some rows, by the later track and then the earlier.
// `measure` gives an item's distance and time. It's set aside unless its distance `is_ranked`.
pub inline fn Ranking.new<T>(
  track_count: Size,
  search: pure fn(Rows) -> List<T>,
  measure: pure fn(T) -> (F64, Duration),
  is_ranked: pure fn(F64) -> Bool,
) -> Ranking {
  bounds = batch_bounds(track_count)
  var batches = List.filled_by(bounds.size - 1, i => Batch {
    rows: Rows { first: bounds[i], end: bounds[i + 1] },
  })

  room = batches.map(batch => batch.rows.pair_count()).max() else 0
  var passes = List.filled(room * batches.size, Packed {})
  parallel.each_index(batches.size, i => {
    edit part = passes.chunk(i, room)
    edit batch = batches[i]
    batch.fill(search(batch.rows), measure, is_ranked, edit part)
  })

  Ranking { passes, batches, room }
}

pub fn Ranking.batch_count(self) -> Size { @batches.size }

pub fn Ranking.set_aside(self, batch: Int) -> List<Pass> {
  rows = @batches[batch].rows
  @band(batch, 0).map(packed => rows.unpack(packed))
}

pub fn Ranking.set_aside_count(self, batch: Int) -> Size { @band(batch, 0).size }

pub fn Ranking.band_size(self, band: Band) -> Int {
  @batches.sum(batch => Int(batch.starts[band + 1]) - batch.starts[band])
}

// Visits the passes in a band, nearest first, with their places in that order.
//
// What's sorted is a 32-bit key for each, which has its index, and above that as much of its
// distance as fits. The few whose keys don't tell them apart are then sorted by their distances.
pub inline fn Ranking.each_in_band(self, band: Band, visit: fn(Int, Pass)) {
  count = @band_size(band)
  index_bits = u64(count).bit_width()
  var passes = List<Pass>(), keys = List<u32>()
  passes.reserve_exact(count)
  keys.reserve_exact(count)
  for number, batch in @batches {
    (found, first) = (@band(number, band), passes.size)
    for packed in found { passes.push(batch.rows.unpack(packed)) }
    for i, packed in found {
      keys.push((slot_of(packed.distance, 32 - index_bits) << index_bits) | u32(first + i))
    }
  }

  numbers.sort_u32s(edit keys)
  index_mask = (u32(1) << index_bits) - 1
  var start: Size = 0
  for end in 1..=keys.size {
    if end < keys.size and keys[end] ^ keys[start] <= index_mask { continue }
    if end - start > 1 {
      keys[start..end].sort_by(key => passes[key & index_mask].distance)
    }

    start = end
  }

  for place, key in keys { visit(place, passes[key & index_mask]) }
}

// Where to cut this many tracks into batches, from 0 to `count`. There are enough to keep several
// threads busy, and each is small enough for a core's cache and for `pair_bits`.
fn batch_bounds(count: Size) -> List<Size> {
  wanted = (pairs_among(count) / 32).clamp(512, 16_384)
  var bounds: List<Size> = [0], pairs = 0
  for later in 0..count {
    pairs += later
    if pairs >= wanted or later == count - 1 {
      bounds.push(later + 1)
      pairs = 0
    }
  }

  bounds
}

simd fn Batch.fill<T>(
  edit self,
  found: [T],
  measure: pure fn(T) -> (F64, Duration),
  is_ranked: pure fn(F64) -> Bool,
  edit passes: [Packed],
) {
  require (@rows.end - @rows.first) << @rows.earlier_bits() <= 1 << pair_bits

  rows = @rows
  bands = found.map(item => if is_ranked(measure(item).0) { band_of(measure(item).0) } else { 0 })

  // Each count starts two places up, so that using it as a cursor leaves the next band's start.
  var starts = [u32(0); band_count + 2]
  for band in bands { starts[Int(band) + 2] += 1 }
  for at in 1..starts.size { starts[at] += starts[at - 1] }
  var at: Size = 0
  for later in rows.first..rows.end {
    (row, row_bands) = (u64((later - rows.first) << rows.earlier_bits()), bands[at..at + later])
    for earlier, item in found[at..at + later] {
      (distance, time) = measure(item)
      edit cursor = starts[Int(row_bands[earlier]) + 1]
      passes[cursor] = Packed {
        distance,
        code: (u64(time.micros()) << pair_bits) | row | u64(earlier),
      }

      cursor += 1
    }

    at += later
  }

  @starts = starts
}

inline fn Ranking.band(self, batch: Int, band: Band) -> [Packed] {
  starts = @batches[batch].starts
  @passes.chunk(batch, @room)[starts[band]..starts[band + 1]]
}

inline fn Rows.pair_count(self) -> Int { pairs_among(@end) - pairs_among(@first) }

inline fn Rows.earlier_bits(self) -> Int { u64(@end).bit_width() }

inline fn Rows.unpack(self, packed: Packed) -> Pass {
  pair = u32(packed.code & ((1 << pair_bits) - 1))
  Pass {
    distance: packed.distance,
    time: Duration.checked_from_micros(Int(packed.code >> pair_bits)) else panic("40 bits fit"),
    later: u32(@first) + (pair >> @earlier_bits()),
    earlier: pair & ((u32(1) << @earlier_bits()) - 1),
  }
}

inline fn pairs_among(count: Size) -> Int { count * (count - 1) / 2 }

// A greater distance never has a lesser key.
inline fn key_of(distance: F64) -> u64 {
  min((distance + key_offset).bits() - key_offset.bits(), ((band_count - 1) << band_shift) - 1)
}

inline fn band_of(distance: F64) -> u8 { u8(key_of(distance) >> band_shift) + 1 }

inline fn slot_of(distance: F64, bits: Int) -> u32 {
  u32((key_of(distance) & ((1 << band_shift) - 1)) >> (band_shift - bits))
}
