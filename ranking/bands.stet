// Orders distances by their bits: first into bands, and then within one.

import cpu/simd512
import sorted/numbers

// Band 0 has the distances that are set aside. After it, there are eight bands for each doubling of
// a distance plus `key_offset` meters, and the last has everything that's further.
pub const band_count = 126
const key_offset = 256.0
const band_shift = 49

pub type Band = u8 where it < band_count

// A distance is set aside unless it's at least `least`, which isn't negative.
pub inline fn band_of(distance: F64, least: F64) -> Band {
  if distance >= least { u8(key_of(distance) >> band_shift) + 1 } else { 0 }
}

pub simd fn bands_of(distances: [F64], least: F64) -> List<Band> {
  simd512.enable()
  var bands = List<Band>.filled(distances.size, 0)
  for i, distance in distances { bands[i] = band_of(distance, least) }
  bands
}

// The indexes of some distances that are all in one band, nearest first.
//
// What's sorted is a 32-bit key for each, which has its index, and above that as much of its
// distance as fits. The few whose keys don't tell them apart are then sorted by their distances.
pub simd fn nearest_first(distances: [F64]) -> List<u32> {
  simd512.enable()
  count = u32.of(distances.size) else panic("no memory could list so many encounters")
  index_mask = u32((1 << count.bit_width()) - 1)
  var keys = List.filled(distances.size, u32(0))
  for i, distance in distances { keys[i] = (within_band(distance) & ~index_mask) | u32(i) }
  numbers.sort_u32s(edit keys)
  var start: Size = 0
  while start + 1 < keys.size {
    var end = start + 1
    while end < keys.size and keys[end] ^ keys[start] <= index_mask { end += 1 }
    if end - start > 1 { keys[start..end].sort_by(key => distances[key & index_mask]) }
    start = end
  }

  for edit key in keys { key &= index_mask }
  keys
}

// A greater distance never has a lesser key.
inline fn key_of(distance: F64) -> u64 {
  min((distance + key_offset).bits() -% key_offset.bits(), ((band_count - 1) << band_shift) - 1)
}

// The 32 bits of the key that follow its band.
inline fn within_band(distance: F64) -> u32 {
  u32((key_of(distance) & ((1 << band_shift) - 1)) >> (band_shift - 32))
}
