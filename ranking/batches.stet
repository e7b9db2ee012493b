// The passes of a few tracks with all those before them, packed and split into bands.

import cpu/simd512
import /geometry/scratch { with_room }
import ./bands { Band, band_count }

// A pass's code has the earlier track in its low `track_bits`, and then the later one's place in
// the batch. Above `pair_bits` it has its time in microseconds, which takes 40 bits for a week.
const track_bits = 18
const pair_bits = 24
const most_tracks = 1 << (pair_bits - track_bits)

// A list of this many tracks' encounters would take two terabytes.
pub type TrackCount = Int where 0 <= it <= 1 << track_bits

// How the track at `later` passes an earlier one.
pub data Pass { distance: F64, time: Duration, later: u32, earlier: u32 }

// The passes of each track from `first` up to `end` with those before it. Band n is from
// `starts[n]` up to `starts[n + 1]`.
pub type Batch {
  pub readonly first: TrackCount,
  pub readonly end: TrackCount,
  pub readonly starts: [u32; band_count + 1] = [u32(0); band_count + 1],
  distances: List<F64>,
  codes: List<u64>,
}

// There are enough batches to keep several threads busy, and each is small enough for a core's
// cache and for `pair_bits`.
pub fn plan(track_count: TrackCount) -> List<Batch> {
  most_pairs = (pairs_among(track_count) / 32).clamp(512, 16_384)
  var batches = List<Batch>(), first: TrackCount = 0
  for end in 1..track_count + 1 {
    count = pairs_among(end) - pairs_among(first)
    if count >= most_pairs or end - first == most_tracks or end == track_count {
      batches.push(Batch { first, end, distances: with_room(count), codes: with_room(count) })
      first = end
    }
  }

  batches
}

// Takes the pairs' distances and their times in seconds, by the later track and then the earlier.
// It's a counting sort by band.
pub fn Batch.fill(edit self, distances: [F64], times: [F64], least: F64) {
  (wanted, codes) = (bands.bands_of(distances, least), encode(@first, @end, times))
  @starts = starts_of(wanted)
  @distances.grow_to(distances.size, 0.0)
  @codes.grow_to(distances.size, 0)
  var cursors = copy @starts
  for i, band in wanted {
    edit cursor = cursors[band]
    (@distances[cursor], @codes[cursor]) = (distances[i], codes[i])
    cursor += 1
  }
}

pub inline fn Batch.add_band(self, band: Band, edit passes: List<Pass>) {
  for at in @starts[band]..@starts[band + 1] { passes.push(@pass(at)) }
}

pub inline fn pairs_among(count: TrackCount) -> Int { count * (count - 1) / 2 }

fn starts_of(wanted: [Band]) -> [u32; band_count + 1] {
  var starts = [u32(0); band_count + 1]
  for band in wanted { starts[band + 1] += 1 }
  for at in 1..starts.size { starts[at] += starts[at - 1] }
  starts
}

simd fn encode(first: TrackCount, end: TrackCount, times: [F64]) -> List<u64> {
  simd512.enable()
  var codes = List.filled(times.size, u64(0)), at: Size = 0
  for later in first..end {
    place = u64(later - first) << track_bits
    edit row = codes[at..at + later]
    for earlier, time in times[at..at + later] {
      row[earlier] = (micros(time) << pair_bits) | place | u64(earlier)
    }

    at += later
  }

  codes
}

inline fn Batch.pass(self, at: Size) -> Pass {
  code = @codes[at]
  Pass {
    distance: @distances[at],
    time: 1us * Int(code >> pair_bits),
    later: u32(@first) + u32((code % (1 << pair_bits)) >> track_bits),
    earlier: u32(code % (1 << track_bits)),
  }
}

// Floats from 2^52 up are whole numbers, so adding that rounds one into the low bits. Unlike
// `Duration.from_float_seconds`, this vectorizes.
inline fn micros(seconds: F64) -> u64 {
  (seconds * 1e6 + F64(1 << 52)).bits() - F64(1 << 52).bits()
}
