// Sorts passes by distance, in two stages that can each be shared among threads. Each batch of
// passes is split into bands of distance, and then each band is gathered from the batches and
// sorted. Both are counting sorts on the bits of the distance, and keep ties in order.

// How the track at `later` passes an earlier one. The distance isn't negative.
pub data Pass { distance: F64 = 0.0, time: Duration = 0s, later: u32 = 0, earlier: u32 = 0 }

// The passes of the tracks from `first` on. Band n is from `starts[n]` up to `starts[n + 1]`.
pub type Batch { first: Size, earlier_bits: Int, starts: List<u32>, passes: List<Packed> }

// Above `pair_bits`, `code` has the time in microseconds, which takes 40 bits for a week.
data Packed { distance: F64 = 0.0, code: u64 = 0 }

const pair_bits = 24

// There are eight bands for each doubling of a distance plus this many meters.
const key_offset = 256.0
const band_shift = 49

// More passes than this in one slot would make an insertion sort slow.
const crowded = 32

// Where to cut this many tracks into batches, from 0 to `count`. There are enough to keep several
// threads busy, and each is small enough for a core's cache and for `pair_bits`.
pub fn batch_bounds(count: Size) -> List<Size> {
  wanted = (count * count / 32).clamp(512, 16_384)
  var bounds: List<Size> = [0], pairs = 0
  for later in 0..count {
    pairs += later
    if pairs >= wanted or later == count - 1 {
      bounds.push(later + 1)
      pairs = 0
    }
  }

  bounds
}

// `found` has an item for each track from `first` up to `end` with each track before it, in that
// order. Those with no distance are left out.
pub inline fn Batch.new<T>(
  first: Size,
  end: Size,
  found: [T],
  distance_of: fn(T) -> F64?,
  time_of: fn(T) -> Duration,
) -> Batch {
  earlier_bits = u64(end).bit_width()
  if (end - first) << earlier_bits > 1 << pair_bits { panic("batch_bounds keeps batches small") }

  // Each count starts two places up, so that using it as a cursor leaves the next band's start.
  var starts: List<u32> = [0, 0]
  for item in found {
    at = band_of(distance_of(item) else continue) + 2
    if at >= starts.size { starts.grow_to(at + 1, 0) }
    starts[at] += 1
  }

  for at in 1..starts.size { starts[at] += starts[at - 1] }
  var passes = List.filled(starts.pop() else 0, Packed {}), row: Size = 0
  for later in first..end {
    for earlier, item in found[row..row + later] {
      distance = distance_of(item) else continue
      pair = ((later - first) << earlier_bits) + earlier
      edit cursor = starts[band_of(distance) + 1]
      passes[cursor] = Packed {
        distance,
        code: (u64(time_of(item).micros()) << pair_bits) | u64(pair),
      }

      cursor += 1
    }

    row += later
  }

  Batch { first, earlier_bits, starts, passes }
}

// How many passes the batches have in each band.
pub fn band_sizes(batches: [Batch]) -> List<Size> {
  count = batches.map(batch => batch.starts.size - 1).max() else 0
  List.filled_by(count, band => batches.sum(batch => batch.band(band).size))
}

// All the passes in a band, nearest first.
pub simd fn sorted_band(batches: [Batch], band: Int) -> List<Pass> {
  count = batches.sum(batch => batch.band(band).size)
  slot_bits = u64(count).bit_width()
  var cursors = List.filled(1 << slot_bits, 0)
  for batch in batches {
    for packed in batch.band(band) { cursors[slot_of(packed.distance, slot_bits)] += 1 }
  }

  var total = 0, fullest = 0
  for edit cursor in cursors {
    (cursor, total, fullest) = (total, total + cursor, max(fullest, cursor))
  }

  var passes = List.filled(count, Pass {})
  for batch in batches {
    for packed in batch.band(band) {
      edit cursor = cursors[slot_of(packed.distance, slot_bits)]
      passes[cursor] = batch.unpack(packed)
      cursor += 1
    }
  }

  if fullest > crowded {
    passes.sort_by(pass => pass.distance)
  } else {
    insertion_sort(edit passes)
  }

  passes
}

inline fn insertion_sort(edit passes: [Pass]) {
  for i in 1..passes.size {
    if passes[i - 1].distance <= passes[i].distance { continue }
    pass = passes[i]
    var at = i
    while at > 0 and passes[at - 1].distance > pass.distance {
      passes[at] = passes[at - 1]
      at -= 1
    }

    passes[at] = pass
  }
}

inline fn Batch.band(self, band: Int) -> [Packed] {
  if band + 1 < @starts.size { @passes[@starts[band]..@starts[band + 1]] } else { @passes[..0] }
}

inline fn Batch.unpack(self, packed: Packed) -> Pass {
  pair = u32(packed.code & ((1 << pair_bits) - 1))
  Pass {
    distance: packed.distance,
    time: 1us * Int(packed.code >> pair_bits),
    later: u32(@first) + (pair >> @earlier_bits),
    earlier: pair & ((u32(1) << @earlier_bits) - 1),
  }
}

// A greater distance never has a lesser key.
inline fn key_of(distance: F64) -> u64 { (distance + key_offset).bits() - key_offset.bits() }

inline fn band_of(distance: F64) -> Int { Int(key_of(distance) >> band_shift) }

inline fn slot_of(distance: F64, bits: Int) -> Int {
  Int((key_of(distance) & ((1 << band_shift) - 1)) >> (band_shift - bits))
}
