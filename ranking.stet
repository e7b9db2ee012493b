// Sorts passes by distance, in two stages that can each be shared among threads. Each batch of
// passes is split into bands of distance, and then each band is gathered from the batches and
// sorted. Both are counting sorts on the bits of the distance, and keep ties in order.

// How the track at `later` passes an earlier one. The distance isn't negative.
pub data Pass { distance: F64, time: Duration, later: Size, earlier: Size }

type Bits = Int where 0 <= it <= pair_bits

// The passes of the tracks from `first` on. Band n is from `starts[n]` up to `starts[n + 1]`.
pub type Batch { first: Size, earlier_bits: Bits, starts: List<u32>, passes: List<Packed> }

// Above `pair_bits`, `code` has the time in microseconds, which takes 40 bits for a week.
data Packed { distance: F64 = 0.0, code: u64 = 0 }

// Where a pass is kept.
pub data Place { batch: u32 = 0, index: u32 = 0 }

data Entry { distance: F64 = 0.0, place: Place = Place {} }

const pair_bits = 24

// There are eight bands for each doubling of a distance plus this many meters.
const key_offset = 256.0
const band_shift = 49

// More passes than this in one slot would make an insertion sort slow.
const crowded = 32

// Where to cut this many tracks into batches, from 0 to `count`. There are enough to keep several
// threads busy, and each is small enough for a core's cache and for `pair_bits`.
pub fn batch_bounds(count: Size) -> List<Size> {
  wanted = (count * count / 32).clamp(512, 16_384)
  var bounds: List<Size> = [0], pairs = 0
  for later in 0..count {
    pairs += later
    if pairs >= wanted or later == count - 1 {
      bounds.push(later + 1)
      pairs = 0
    }
  }

  bounds
}

// `found` has an item for each track from `first` up to `end` with each track before it, in that
// order. `measure` gets each one and its later track, and returns its distance and time, or none
// to leave it out.
pub inline fn Batch.new<T>(
  first: Size,
  end: Size,
  found: [T],
  measure: fn(Size, T) -> (F64, Duration)?,
) -> Batch {
  earlier_bits = u64(end).bit_width()
  if (end - first) << earlier_bits > 1 << pair_bits { panic("batch_bounds keeps batches small") }

  var unsorted = List.filled(found.size, Packed {}), count: Size = 0, row: Size = 0
  for later in first..end {
    for earlier, item in found[row..row + later] {
      (distance, time) = measure(later, item) else continue
      pair = ((later - first) << earlier_bits) | earlier
      unsorted[count] = Packed { distance, code: (u64(time.micros()) << pair_bits) | u64(pair) }
      count += 1
    }

    row += later
  }

  // Each count starts two places up, so that using it as a cursor leaves the next band's start.
  bands = unsorted[..count].map(packed => band_of(packed.distance))
  var starts = List.filled(Int(bands.max() else 0) + 3, u32(0))
  for band in bands { starts[Int(band) + 2] += 1 }
  for at in 1..starts.size { starts[at] += starts[at - 1] }
  starts.pop()
  var passes = List.filled(count, Packed {})
  for i, band in bands {
    edit cursor = starts[Int(band) + 1]
    passes[cursor] = unsorted[i]
    cursor += 1
  }

  Batch { first, earlier_bits, starts, passes }
}

// How many passes the batches have in each band.
pub fn band_sizes(batches: [Batch]) -> List<Size> {
  count = batches.map(batch => batch.starts.size - 1).max() else 0
  List.filled_by(count, band => batches.sum(batch => batch.band(band).size))
}

// The places of all the passes in a band, nearest first.
pub simd fn sorted_band(batches: [Batch], band: Int) -> List<Place> {
  count = batches.sum(batch => batch.band(band).size)
  slot_bits = u64(count).bit_width() + 1
  var slots = List<u32>()
  slots.reserve_exact(count)
  for batch in batches {
    for packed in batch.band(band) { slots.push(slot_of(packed.distance, slot_bits)) }
  }

  var cursors = List.filled(1 << slot_bits, u32(0))
  for slot in slots { cursors[slot] += 1 }
  is_crowded = (cursors.max() else 0) > crowded
  var total: u32 = 0
  for edit cursor in cursors { (cursor, total) = (total, total + cursor) }
  var entries = List.filled(count, Entry {}), at: Size = 0
  for number, batch in batches {
    passes = batch.band(band)
    start = batch.starts.get(band) else continue
    for i, slot in slots[at..at + passes.size] {
      edit cursor = cursors[slot]
      entries[cursor] = Entry {
        distance: passes[i].distance,
        place: Place { batch: u32(number), index: u32(start + i) },
      }

      cursor += 1
    }

    at += passes.size
  }

  if is_crowded { entries.sort_by(entry => entry.distance) } else { insertion_sort(edit entries) }
  entries.map(entry => entry.place)
}

inline fn insertion_sort(edit entries: [Entry]) {
  for i in 1..entries.size {
    if entries[i - 1].distance <= entries[i].distance { continue }
    entry = entries[i]
    var at = i
    while at > 0 and entries[at - 1].distance > entry.distance {
      entries[at] = entries[at - 1]
      at -= 1
    }

    entries[at] = entry
  }
}

// Visits the passes in order, given the result of `sorted_band` for each band.
pub inline fn each_pass(batches: [Batch], bands: [List<Place>], visit: fn(Pass)) {
  for band, places in bands {
    // Other cores wrote these. Asking for them all at once is faster than waiting for each.
    for batch in batches {
      passes = batch.band(band)
      for i in 0..passes.size by 4 { passes.prefetch(i) }
    }

    for place in places {
      batch = batches[place.batch]
      visit(batch.unpack(batch.passes[place.index]))
    }
  }
}

inline fn Batch.band(self, band: Int) -> [Packed] {
  if band + 1 < @starts.size { @passes[@starts[band]..@starts[band + 1]] } else { @passes[..0] }
}

inline fn Batch.unpack(self, packed: Packed) -> Pass {
  pair = Int(packed.code & ((1 << pair_bits) - 1))
  Pass {
    distance: packed.distance,
    time: 1us * Int(packed.code >> pair_bits),
    later: @first + (pair >> @earlier_bits),
    earlier: pair & ((1 << @earlier_bits) - 1),
  }
}

// A greater distance never has a lesser key.
inline fn key_of(distance: F64) -> u64 { (distance + key_offset).bits() - key_offset.bits() }

inline fn band_of(distance: F64) -> u16 { u16(key_of(distance) >> band_shift) }

inline fn slot_of(distance: F64, bits: Int) -> u32 {
  u32((key_of(distance) & ((1 << band_shift) - 1)) >> (band_shift - bits))
}
