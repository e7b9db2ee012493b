// Sorts passes by distance, in two stages that can each be shared among threads. Each batch of
// passes is split into bands of distance, and then each band is gathered from the batches and
// sorted. Both are counting sorts on the bits of the distance, and keep ties in order.
//
// Threads write into a list that the caller made, and return none of their own. Memory that one
// thread allocates and another frees is slow to be used again, and tripled a replay's peak.

import parallel

// How the track at `later` passes an earlier one. The distance isn't negative.
pub data Pass { distance: F64 = 0.0, time: Duration = 0s, later: u32 = 0, earlier: u32 = 0 }

// A pass for each pair of some tracks.
pub type Ranking { passes: List<Packed>, batches: List<Batch> }

// The pairs of each track from `first` up to `end` with those before it.
pub data Rows { first: Size, end: Size }

// In the batch's part of the passes, band n is from `starts[n]` up to `starts[n + 1]`.
data Batch { rows: Rows, starts: [u32; band_count + 2] }

// Above `pair_bits`, `code` has the time in microseconds, which takes 40 bits for a week. Below, it
// has the pair's place in its batch.
data Packed { distance: F64 = 0.0, code: u64 = 0 }

const pair_bits = 24

// Band 0 has the passes that are set aside. After it, there are eight bands for each doubling of a
// distance plus `key_offset` meters, and the last has everything that's further.
pub const band_count = 126
const key_offset = 256.0
const band_shift = 49

pub type Band = Int where 0 <= it < band_count

// More passes than this in one slot would make an insertion sort slow.
const crowded = 32

// `search` returns an item for each pair in some rows, by the later track and then the earlier.
// `measure` gives an item's distance and time. It's set aside unless its distance `is_ranked`.
pub inline fn Ranking.new<T>(
  track_count: Size,
  search: pure fn(Rows) -> List<T>,
  measure: pure fn(T) -> (F64, Duration),
  is_ranked: pure fn(F64) -> Bool,
) -> Ranking {
  bounds = batch_bounds(track_count)
  var passes = List.filled(pairs_among(track_count), Packed {})
  batches = parallel.map_parts(
    edit passes,
    bounds.map(count => pairs_among(count)),
    (i, edit part) => {
      rows = Rows { first: bounds[i], end: bounds[i + 1] }
      Batch.new(rows, search(rows), measure, is_ranked, edit part)
    },
  )

  Ranking { passes, batches }
}

pub fn Ranking.batch_count(self) -> Size { @batches.size }

pub fn Ranking.set_aside(self, batch: Int) -> List<Pass> {
  rows = @batches[batch].rows
  @band(@batches[batch], 0).map(packed => rows.unpack(packed))
}

pub fn Ranking.set_aside_count(self, batch: Int) -> Size { @band(@batches[batch], 0).size }

pub fn Ranking.band_size(self, band: Band) -> Int {
  @batches.sum(batch => Int(batch.starts[band + 1]) - batch.starts[band])
}

// All the passes in a band, nearest first.
pub simd fn Ranking.sorted_band(self, band: Band) -> List<Pass> {
  count = @band_size(band)
  slot_bits = u64(count).bit_width()
  var slots = List.filled(count, u32(0)), at: Size = 0
  for batch in @batches {
    passes = @band(batch, band)
    edit own = slots[at..at + passes.size]
    for i, packed in passes { own[i] = slot_of(packed.distance, slot_bits) }
    at += passes.size
  }

  var cursors = List.filled(1 << slot_bits, u32(0))
  for slot in slots { cursors[slot] += 1 }
  is_crowded = cursors.any(size => size > crowded)
  var total: u32 = 0
  for edit cursor in cursors { (cursor, total) = (total, total + cursor) }
  var sorted = List.filled(count, Pass {})
  at = 0
  for batch in @batches {
    passes = @band(batch, band)
    for i, slot in slots[at..at + passes.size] {
      edit cursor = cursors[slot]
      sorted[cursor] = batch.rows.unpack(passes[i])
      cursor += 1
    }

    at += passes.size
  }

  if is_crowded { sorted.sort_by(pass => pass.distance) } else { insertion_sort(edit sorted) }
  sorted
}

// Where to cut this many tracks into batches, from 0 to `count`. There are enough to keep several
// threads busy, and each is small enough for a core's cache and for `pair_bits`.
fn batch_bounds(count: Size) -> List<Size> {
  wanted = (pairs_among(count) / 16).clamp(512, 16_384)
  var bounds: List<Size> = [0], pairs = 0
  for later in 0..count {
    pairs += later
    if pairs >= wanted or later == count - 1 {
      bounds.push(later + 1)
      pairs = 0
    }
  }

  bounds
}

simd fn Batch.new<T>(
  rows: Rows,
  found: [T],
  measure: pure fn(T) -> (F64, Duration),
  is_ranked: pure fn(F64) -> Bool,
  edit passes: [Packed],
) -> Batch {
  require found.size == passes.size,
    (rows.end - rows.first) << rows.earlier_bits() <= 1 << pair_bits

  bands = found.map(item => if is_ranked(measure(item).0) { band_of(measure(item).0) } else { 0 })

  // Each count starts two places up, so that using it as a cursor leaves the next band's start.
  var starts = [u32(0); band_count + 2]
  for band in bands { starts[Int(band) + 2] += 1 }
  for at in 1..starts.size { starts[at] += starts[at - 1] }
  var at: Size = 0
  for later in rows.first..rows.end {
    (row, row_bands) = (u64((later - rows.first) << rows.earlier_bits()), bands[at..at + later])
    for earlier, item in found[at..at + later] {
      (distance, time) = measure(item)
      edit cursor = starts[Int(row_bands[earlier]) + 1]
      passes[cursor] = Packed {
        distance,
        code: (u64(time.micros()) << pair_bits) | row | u64(earlier),
      }

      cursor += 1
    }

    at += later
  }

  Batch { rows, starts }
}

inline fn insertion_sort(edit passes: [Pass]) {
  for i in 1..passes.size {
    if passes[i - 1].distance <= passes[i].distance { continue }
    pass = passes[i]
    var at = i
    while at > 0 and passes[at - 1].distance > pass.distance {
      passes[at] = passes[at - 1]
      at -= 1
    }

    passes[at] = pass
  }
}

inline fn Ranking.band(self, batch: Batch, band: Band) -> [Packed] {
  @passes[pairs_among(batch.rows.first)..][batch.starts[band]..batch.starts[band + 1]]
}

inline fn Rows.earlier_bits(self) -> Int { u64(@end).bit_width() }

inline fn Rows.unpack(self, packed: Packed) -> Pass {
  pair = u32(packed.code & ((1 << pair_bits) - 1))
  Pass {
    distance: packed.distance,
    time: Duration.checked_from_micros(Int(packed.code >> pair_bits)) else panic("40 bits fit"),
    later: u32(@first) + (pair >> @earlier_bits()),
    earlier: pair & ((u32(1) << @earlier_bits()) - 1),
  }
}

inline fn pairs_among(count: Size) -> Int { count * (count - 1) / 2 }

// A greater distance never has a lesser key.
inline fn key_of(distance: F64) -> u64 {
  min((distance + key_offset).bits() - key_offset.bits(), ((band_count - 1) << band_shift) - 1)
}

inline fn band_of(distance: F64) -> u8 { u8(key_of(distance) >> band_shift) + 1 }

inline fn slot_of(distance: F64, bits: Int) -> u32 {
  u32((key_of(distance) & ((1 << band_shift) - 1)) >> (band_shift - bits))
}
