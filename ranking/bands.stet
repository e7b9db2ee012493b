// Orders distances by their bits: first into bands, and then within one.

import cpu/simd512
import sorted/numbers

// Band 0 has the pairs that lose the margin. After it, there are eight bands for each doubling of
// a distance plus `key_offset` meters, and the last has everything that's further. The same bands
// then follow again, for the pairs that lie still.
const distance_bands = 125
pub const first_still_band = 1 + distance_bands
pub const band_count = first_still_band + distance_bands
const key_offset = 256.0
const band_shift = 49

pub type Band = u8 where it < band_count

// A pair loses the margin if its distance is below `least_gap`, which isn't negative. But one that
// lies still is never in the losing band.
pub inline fn band_of(distance: F64, lies_still: Bool, least_gap: F64) -> Band {
  step = u8(key_of(distance) >> band_shift)
  if lies_still { step + first_still_band } else if distance >= least_gap { step + 1 } else { 0 }
}

pub simd fn bands_of(distances: [F64], still: [Bool], least_gap: F64) -> List<Band> {
  proved require still.size == distances.size
  claim result.size == distances.size
  claim every i, distance in distances {
    distance >= 0.0 and result[i] == band_of(distance, still[i], least_gap)
  }

  simd512.enable()
  if distances.count(distance => not (distance >= 0.0)) > 0 { panic("a distance is at least 0") }
  var bands = List<Band>.filled(distances.size, 0)
  for i, distance in distances { bands[i] = band_of(distance, still[i], least_gap) }
  bands
}

// A band's distances are all less than those of any later one for the same kind of pair.
pub proof fn bands_are_in_order(a: F64, b: F64, lies_still: Bool, least_gap: F64) {
  claim if a >= 0.0
      and b >= 0.0
      and 0 < band_of(a, lies_still, least_gap) < band_of(b, lies_still, least_gap) {
    a < b
  }

  key_keeps_order(b, a)
}

pub spec fn is_in_band(distance: F64, band: Int) -> Bool {
  first = if band < first_still_band { 1 } else { first_still_band }
  distance >= 0.0 and (key_of(distance) >> band_shift) + first == band
}

// The indexes of some distances that are all in one band, nearest first.
//
// What's sorted is a 32-bit key for each, which has its index, and above that as much of its
// distance as fits. The few whose keys don't tell them apart are then sorted by their distances.
pub simd fn nearest_first(distances: [F64]) -> List<u32> {
  proved require any band in 1..band_count {
    every distance in distances { is_in_band(distance, band) }
  }

  claim result.size == distances.size and result.all_distinct(i => i)
  claim every i in result { i < distances.size }
  claim every i in 0..result.size {
    every j in 0..i { distances[result[j]] <= distances[result[i]] }
  }

  simd512.enable()
  mask = index_mask(u32.of(distances.size) else panic("no memory could list so many encounters"))
  var keys = keys_of(distances, mask)
  numbers.sort_u32s(edit keys)
  prove keys.all_distinct(key => key & mask)

  proof sorted_keys(keys, distances, mask)
  sort_ties(edit keys, distances, mask)
  spec tied = keys
  for at, edit key in keys {
    invariant every i in 0..keys.size {
      keys[i] == if i < at { tied[i] & mask } else { tied[i] }
    }

    key &= mask
  }

  keys
}

// Enough low bits for any index below `count`.
inline fn index_mask(count: u32) -> u32 {
  claim is_mask(result) and count <= result

  u32((1 << count.bit_width()) - 1)
}

inline fn keys_of(distances: [F64], mask: u32) -> List<u32> {
  proved require is_mask(mask) and distances.size <= mask
  claim result.size == distances.size
  claim every i, key in result { key & mask == i and is_key(key, distances, mask) }

  var keys = List.filled(distances.size, u32(0))
  for i, distance in distances { keys[i] = with_index(within_band(distance), u32(i), mask) }

  keys
}

inline fn with_index(high: u32, index: u32, mask: u32) -> u32 {
  claim if is_mask(mask) and index <= mask {
    result & mask == index and rough(result, mask) == rough(high, mask)
  }

  (high & ~mask) | index
}

// Sorts each run of keys that differ only in their indexes.
inline fn sort_ties(edit keys: [u32], distances: [F64], mask: u32) {
  proved require are_roughly_sorted(keys, distances, mask)
  claim is_permutation(keys, old keys)
  claim every key in keys { key & mask < distances.size }
  claim are_nearest(keys, keys.size, distances, mask)

  var start: Size = 0
  while start + 1 < keys.size {
    invariant are_roughly_sorted(keys, distances, mask)
    invariant are_nearest(keys, start, distances, mask)

    var end = start + 1
    while end < keys.size and rough(keys[end], mask) == rough(keys[start], mask) {
      invariant every i in start..end { rough(keys[i], mask) == rough(keys[start], mask) }

      end += 1
    }

    prove every i in end..keys.size { rough(keys[start], mask) < rough(keys[i], mask) }
    if end - start > 1 { sort_run(edit keys, start, end, distances, mask) }
    start = end
  }
}

inline fn sort_run(edit keys: [u32], start: Size, end: Size, distances: [F64], mask: u32) {
  proved require start <= end <= keys.size
  proved require every key in keys { key & mask < distances.size and distances[key & mask] >= 0.0 }
  claim is_permutation(keys, old keys)
  claim every i in 0..keys.size { start <= i < end or keys[i] == (old keys)[i] }
  claim every i in start..end {
    any j in start..end { keys[i] == (old keys)[j] }
  }

  claim every i in start..end {
    every j in start..i { distances[keys[j] & mask] <= distances[keys[i] & mask] }
  }

  keys[start..end].sort_by(key => distances.get(key & mask) else panic("a sort makes up no keys"))
}

// The part of a key that comes from its distance.
inline fn rough(key: u32, mask: u32) -> u32 { key | mask }

// A greater distance never has a lesser key.
inline fn key_of(distance: F64) -> u64 {
  min((distance + key_offset).bits() -% key_offset.bits(), (distance_bands << band_shift) - 1)
}

// The 32 bits of the key that follow its band.
inline fn within_band(distance: F64) -> u32 {
  u32((key_of(distance) & ((1 << band_shift) - 1)) >> (band_shift - 32))
}

spec fn is_mask(mask: u32) -> Bool { mask & (mask +% 1) == 0 }

spec fn is_key(key: u32, distances: [F64], mask: u32) -> Bool {
  key & mask < distances.size
    and rough(key, mask) == rough(within_band(distances[key & mask]), mask)
}

// The keys' rough parts are in order, and a lesser one always stands for a lesser distance.
spec fn are_roughly_sorted(keys: [u32], distances: [F64], mask: u32) -> Bool {
  (every key in keys { key & mask < distances.size and distances[key & mask] >= 0.0 })
    and (every i in 0..keys.size {
      every j in 0..i { rough(keys[j], mask) <= rough(keys[i], mask) }
    })
    and every a in keys {
      every b in keys {
        rough(a, mask) >= rough(b, mask) or distances[a & mask] < distances[b & mask]
      }
    }
}

// Each of the first `count` keys is at least as near as all that follow it.
spec fn are_nearest(keys: [u32], count: Int, distances: [F64], mask: u32) -> Bool {
  require every key in keys { key & mask < distances.size }

  every i in 0..keys.size {
    every j in 0..min(i, count) { distances[keys[j] & mask] <= distances[keys[i] & mask] }
  }
}

proof fn sorted_keys(keys: [u32], distances: [F64], mask: u32) {
  require any band in 1..band_count {
    every distance in distances { is_in_band(distance, band) }
  }

  require is_mask(mask), every key in keys { is_key(key, distances, mask) }
  require every i in 0..keys.size {
    every j in 0..i { keys[j] <= keys[i] }
  }

  claim are_roughly_sorted(keys, distances, mask)

  prove every a in keys {
    every b in keys {
      rough(a, mask) >= rough(b, mask) or distances[a & mask] < distances[b & mask]
    }
  } by {
    within_band_keeps_order(distances[b & mask], distances[a & mask])
    rough_keeps_order(within_band(distances[b & mask]), within_band(distances[a & mask]), mask)
  }
}

proof fn rough_keeps_order(a: u32, b: u32, mask: u32) {
  claim if is_mask(mask) and a <= b { rough(a, mask) <= rough(b, mask) }
}

proof fn key_keeps_order(a: F64, b: F64) {
  claim if 0.0 <= a <= b { key_of(a) <= key_of(b) }

  if 0.0 <= a <= b {
    prove key_offset <= a + key_offset <= b + key_offset

    // Positive floats are in the same order as their bits.
    prove key_offset.bits() <= (a + key_offset).bits() <= (b + key_offset).bits()
  }
}

proof fn within_band_keeps_order(a: F64, b: F64) {
  claim if 0.0 <= a <= b and key_of(a) >> band_shift == key_of(b) >> band_shift {
    within_band(a) <= within_band(b)
  }

  key_keeps_order(a, b)
}
