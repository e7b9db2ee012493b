// Sorts passes by distance, in two stages that can each be shared among threads. Each batch of
// passes is split into bands of distance, and then each band is gathered from the batches and
// sorted. Both go by the bits of the distance, and keep ties in order.
//
// Threads write into lists that the caller made, and return none of their own. Memory that one
// thread allocates and another frees is slow to be used again, and tripled a replay's peak.

import cpu/simd512
import sorted/numbers
import ./geometry/scratch { with_room }

// How the track at `later` passes an earlier one.
pub data Pass { distance: F64, time: Duration, later: Size, earlier: Size }

// A pass for each pair of some tracks, whose indexes fit in `track_bits`.
pub type Ranking { batches: List<Batch>, track_bits: Bits }

// The passes of each track from `first` up to `end` with those before it. Band n is from
// `starts[n]` up to `starts[n + 1]`.
//
// Above `pair_bits`, a pass's code has its time in microseconds, which takes 40 bits for a week.
// Below, it has the later track's place in the batch, and then the earlier track in `track_bits`.
data Batch {
  first: Size,
  end: Size,
  starts: [u32; band_count + 2] = [u32(0); band_count + 2],
  distances: List<F64> = [],
  codes: List<u64> = [],
}

const pair_bits = 24

type Bits = Int where 0 <= it <= pair_bits

// Band 0 has the passes that are set aside. After it, there are eight bands for each doubling of a
// distance plus `key_offset` meters, and the last has everything that's further.
pub const band_count = 126
const key_offset = 256.0
const band_shift = 49

pub type Band = Int where 0 <= it < band_count

// `search(first, end)` returns the distances of a batch's pairs and their times in seconds, by the
// later track and then the earlier. Neither is negative. A pass is set aside unless its distance
// `is_ranked`.
pub inline fn Ranking.new(
  track_count: Size,
  search: pure fn(Size, Size) -> (List<F64>, List<F64>),
  is_ranked: pure fn(F64) -> Bool,
) -> Ranking {
  var batches = plan_batches(track_count)
  for edit batch in batches {
    count = pairs_among(batch.end) - pairs_among(batch.first)
    batch.distances.reserve_exact(count)
    batch.codes.reserve_exact(count)
  }

  track_bits = u64(track_count).bit_width()
  batches.parallel_each((_, edit batch) => {
    (distances, times) = search(batch.first, batch.end)
    batch.split(bands_of(distances, is_ranked), distances, batch.encode(times, track_bits))
  })

  Ranking { batches, track_bits }
}

pub fn Ranking.batch_count(self) -> Size { @batches.size }

pub fn Ranking.set_aside(self, number: Size) -> List<Pass> {
  batch = @batches[number]
  List.filled_by(@set_aside_count(number), i => {
    code = batch.codes[i]
    @decode(batch.distances[i], code, @first_pair(batch) + pair_of(code))
  })
}

pub fn Ranking.set_aside_count(self, number: Size) -> Size { @batches[number].starts[1] }

pub fn Ranking.band_size(self, band: Band) -> Int {
  @batches.sum(batch => Int(batch.starts[band + 1]) - batch.starts[band])
}

// Visits the passes in a band, nearest first, with their places in that order.
//
// What's sorted is a 32-bit key for each, which has its index, and above that as much of its
// distance as fits. The few whose keys don't tell them apart are then sorted by their distances.
pub inline fn Ranking.each_in_band(self, band: Band, visit: fn(Int, Pass)) {
  count = @band_size(band)
  index_bits = u64(count).bit_width()
  var distances = with_room<F64>(count), codes = with_room<u64>(count)
  var pairs = with_room<u64>(count), keys = with_room<u32>(count)
  for batch in @batches {
    (start, end, first_pair) = (batch.starts[band], batch.starts[band + 1], @first_pair(batch))
    distances.extend(batch.distances[start..end])
    codes.extend(batch.codes[start..end])
    for code in batch.codes[start..end] { pairs.push(first_pair + pair_of(code)) }
  }

  index_mask = u32((1 << index_bits) - 1)
  for i, distance in distances { keys.push((within_band(distance) & ~index_mask) | u32(i)) }
  numbers.sort_u32s(edit keys)
  var start: Size = 0
  while start + 1 < keys.size {
    var end = start + 1
    while end < keys.size and keys[end] ^ keys[start] <= index_mask { end += 1 }
    if end - start > 1 { keys[start..end].sort_by(key => distances[key & index_mask]) }
    start = end
  }

  for place, key in keys {
    i = key & index_mask
    visit(place, @decode(distances[i], codes[i], pairs[i]))
  }
}

// There are enough batches to keep several threads busy, and each is small enough for a core's
// cache and for `pair_bits`.
fn plan_batches(track_count: Size) -> List<Batch> {
  most_pairs = (pairs_among(track_count) / 32).clamp(512, 16_384)
  most_tracks = (1 << pair_bits) >> u64(track_count).bit_width()
  var batches = List<Batch>(), first: Size = 0
  for end in 1..=track_count {
    is_full = pairs_among(end) - pairs_among(first) >= most_pairs or end - first == most_tracks
    if is_full or end == track_count {
      batches.push(Batch { first, end })
      first = end
    }
  }

  batches
}

simd fn bands_of(distances: [F64], is_ranked: pure fn(F64) -> Bool) -> List<u8> {
  simd512.enable()
  var bands = List.filled(distances.size, u8(0))
  for i, distance in distances {
    band = u8(key_of(distance) >> band_shift) + 1
    bands[i] = if is_ranked(distance) { band } else { 0 }
  }

  bands
}

simd fn Batch.encode(self, times: [F64], track_bits: Bits) -> List<u64> {
  simd512.enable()
  var codes = List.filled(times.size, u64(0)), at: Size = 0
  for later in @first..@end {
    place = u64(later - @first) << track_bits
    edit row = codes[at..at + later]
    for earlier, time in times[at..at + later] {
      row[earlier] = (micros(time) << pair_bits) | place | u64(earlier)
    }

    at += later
  }

  codes
}

// A counting sort by band. Each count starts two places up, so that using it as a cursor leaves the
// next band's start.
fn Batch.split(edit self, bands: [u8], distances: [F64], codes: [u64]) {
  require distances.size == bands.size, codes.size == bands.size

  @distances.grow_to(bands.size, 0.0)
  @codes.grow_to(bands.size, 0)
  var starts = [u32(0); band_count + 2]
  for band in bands { starts[Int(band) + 2] += 1 }
  for at in 1..starts.size { starts[at] += starts[at - 1] }
  for i, band in bands {
    edit cursor = starts[Int(band) + 1]
    (@distances[cursor], @codes[cursor]) = (distances[i], codes[i])
    cursor += 1
  }

  @starts = starts
}

// A pair is the later track, and then the earlier in `track_bits`. The pair in a code is
// relative to this one.
inline fn Ranking.first_pair(self, batch: Batch) -> u64 { u64(batch.first) << @track_bits }

inline fn pair_of(code: u64) -> u64 { code & ((1 << pair_bits) - 1) }

inline fn Ranking.decode(self, distance: F64, code: u64, pair: u64) -> Pass {
  Pass {
    distance,
    time: Duration.checked_from_micros(Int(code >> pair_bits)) else panic("40 bits fit"),
    later: Int(pair >> @track_bits),
    earlier: Int(pair & ((u64(1) << @track_bits) - 1)),
  }
}

// Floats from 2^52 up are whole numbers, so adding that rounds one into the low bits. Unlike
// `Duration.from_float_seconds`, this vectorizes.
inline fn micros(seconds: F64) -> u64 {
  (seconds * 1e6 + F64(1 << 52)).bits() - F64(1 << 52).bits()
}

pub inline fn pairs_among(count: Size) -> Int { count * (count - 1) / 2 }

// A greater distance never has a lesser key.
inline fn key_of(distance: F64) -> u64 {
  min((distance + key_offset).bits() - key_offset.bits(), ((band_count - 1) << band_shift) - 1)
}

// The 32 bits of the key that follow its band.
inline fn within_band(distance: F64) -> u32 {
  u32((key_of(distance) & ((1 << band_shift) - 1)) >> (band_shift - 32))
}
