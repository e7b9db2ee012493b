// The passes of a few tracks with all those before them, packed and split into bands.

import cpu/simd512
import ../geometry/scratch { with_room }
import ./bands { Band, band_count }
import ./counting { below, origin, place, seen, sorts_by_band }

// A pass's code has the earlier track in its low `track_bits`, and then the later one's place in
// the batch. Above `pair_bits` it has its time in microseconds, which takes 40 bits for a week.
const track_bits = 18
const pair_bits = 24
const most_seconds = 1e6
const most_rows = 1 << (pair_bits - track_bits)

// A list of this many tracks' encounters would take two terabytes.
pub const max_tracks = 1 << track_bits

pub type TrackCount = Int where 0 <= it <= max_tracks

// How the track at `later` passes an earlier one.
pub data Pass { distance: F64, time: Duration, later: u32, earlier: u32 }

// What decides a pass's band: the least distance that keeps the margin, and whether each track lies
// still.
pub data Triage { least_gap: F64, still: List<Bool> }

// The passes of each track from `first` up to `end` with those before it. Band n is from
// `starts[n]` up to `starts[n + 1]`.
pub type Batch {
  pub readonly first: TrackCount,
  pub readonly end: TrackCount,
  pub readonly starts: [u32; band_count + 1] = [u32(0); band_count + 1],
  distances: List<F64>,
  codes: List<u64>,
}
  claim @first < @end <= @first + most_rows

// There are enough batches to keep several threads busy, and each is small enough for a core's
// cache and for `pair_bits`.
pub fn plan(track_count: TrackCount) -> List<Batch> {
  claim cover(result, track_count)

  most_pairs = (pairs_among(track_count) / 32).clamp(512, 16_384)
  var batches = List<Batch>(), first: TrackCount = 0
  for end in 1..track_count + 1 {
    // The batches so far reach up to `first`, where the next one starts.
    invariant cover(batches, first) and first < end <= first + most_rows

    count = pairs_among(end) - pairs_among(first)
    if count >= most_pairs or end - first == most_rows or end == track_count {
      batches.push(Batch { first, end, distances: with_room(count), codes: with_room(count) })
      first = end
    }
  }

  batches
}

// Takes the pairs' distances and their times in seconds, by the later track and then the earlier.
pub fn Batch.fill(edit self, distances: [F64], times: [F64], triage: Triage) {
  proved require @end <= triage.still.size
  require distances.size == pairs_among(@end) - pairs_among(@first), times.size == distances.size
  claim @first == old @first and @end == old @end and @is_filled(triage)

  codes = encode(@first, @end, times)
  wanted = triage.bands(@first, codes, distances)
  @starts = starts_of(wanted)
  @distances.clear()
  @codes.clear()
  @distances.grow_to(distances.size, 0.0)
  @codes.grow_to(distances.size, 0)
  var cursors = copy @starts
  proof sorts_by_band(wanted)
  for i, band in wanted {
    invariant @distances.size == wanted.size and @codes.size == wanted.size
    invariant every b in 0..band_count { cursors[b] == below(wanted, b) + seen(wanted, i, b) }
    invariant every j in 0..i {
      identical(@distances[place(wanted, j)], distances[j]) and @codes[place(wanted, j)] == codes[j]
    }

    at = cursors[band]
    prove at == place(wanted, i)
    (@distances[at], @codes[at], cursors[band]) = (distances[i], codes[i], at + 1)
  }

  prove every at in 0..wanted.size {
    identical(@distances[at], distances[origin(wanted, at)])
      and @codes[at] == codes[origin(wanted, at)]
  }
}

// The band of each pass in a batch that starts at the track `first`.
fn Triage.bands(self, first: TrackCount, codes: [u64], distances: [F64]) -> List<Band> {
  proved require distances.size == codes.size
  proved require every code in codes { earlier_of(code) < first + row_of(code) < @still.size }
  claim result.size == codes.size
  claim every i, code in codes {
    @puts_in(result[i], distances[i], first + row_of(code), earlier_of(code))
  }

  still = codes.map(code => @still[first + row_of(code)] and @still[earlier_of(code)])
  bands.bands_of(distances, still, @least_gap)
}

pub inline fn Batch.add_band(self, band: Band, edit passes: List<Pass>) {
  proved require @has_starts()
  claim passes.size == old passes.size + @starts[band + 1] - @starts[band]
  claim every i, was in old passes { identical(passes[i], was) }
  claim every i in old passes.size..passes.size {
    @holds(@starts[band] + i - old passes.size, passes[i])
  }

  for at in Int(@starts[band])..Int(@starts[band + 1]) {
    code = @codes[at]
    passes.push(Pass {
      distance: @distances[at],
      time: 1us * Int(code >> pair_bits),
      later: u32(@first + row_of(code)),
      earlier: u32(earlier_of(code)),
    })
  }
}

pub inline fn pairs_among(count: TrackCount) -> Int {
  claim 2 * result == count * (count - 1) and 0 <= result <= 1 << 35

  count * (count - 1) / 2
}

fn starts_of(wanted: [Band]) -> [u32; band_count + 1] {
  proved require wanted.size <= 1 << pair_bits
  claim every band in 0..band_count + 1 { result[band] == below(wanted, band) }

  var starts = [u32(0); band_count + 1]
  for i, band in wanted {
    invariant starts[0] == 0
      and every b in 1..band_count + 1 { starts[b] == seen(wanted, i, b - 1) }

    starts[band + 1] += 1
  }

  for at in 1..band_count + 1 {
    invariant every b in 0..band_count + 1 {
      starts[b] == if b < at { below(wanted, b) } else { seen(wanted, wanted.size, b - 1) }
    }

    starts[at] += starts[at - 1]
  }

  starts
}

simd fn encode(first: TrackCount, end: TrackCount, times: [F64]) -> List<u64> {
  proved require first < end <= first + most_rows
  proved require times.size == pairs_among(end) - pairs_among(first)
  claim result.size == times.size <= 1 << pair_bits and are_pairs(result, result.size, first, end)

  simd512.enable()
  if times.count(time => not ((time >= 0.0) & (time < most_seconds))) > 0 {
    panic("an approach is within the look-ahead period")
  }

  var codes = List.filled(times.size, u64(0)), at: Size = 0
  for later in first..end {
    invariant codes.size == times.size and at == pairs_among(later) - pairs_among(first)
    invariant at <= (later - first) << track_bits and are_pairs(codes, at, first, later)

    encode_row(later - first, times[at..at + later], edit codes[at..at + later])
    at += later
  }

  codes
}

inline fn encode_row(row: Size, times: [F64], edit codes: [u64]) {
  proved require row < most_rows and codes.size == times.size <= 1 << track_bits
  claim every earlier, code in codes { row_of(code) == row and earlier_of(code) == earlier }

  for earlier, time in times {
    codes[earlier] = code_of(micros(time), u64(row), u64(earlier))
  }
}

inline fn code_of(time: u64, row: u64, earlier: u64) -> u64 {
  claim if row < most_rows and earlier < 1 << track_bits {
    row_of(result) == row and earlier_of(result) == earlier
  }

  (time <<% pair_bits) | (row <<% track_bits) | earlier
}

inline fn row_of(code: u64) -> Int { Int((code >> track_bits) & (most_rows - 1)) }

inline fn earlier_of(code: u64) -> Int { Int(code & ((1 << track_bits) - 1)) }

// Floats from 2^52 up are whole numbers, so adding that rounds one into the low bits. Unlike
// `Duration.from_float_seconds`, this vectorizes.
inline fn micros(seconds: F64) -> u64 { (seconds * 1e6 + F64(1 << 52)).bits() }

// The claims above are written in these terms.

// The batches follow each other, from the first track up to `end`.
pub spec fn cover(batches: [Batch], end: Int) -> Bool {
  end == if batches.is_empty() { 0 } else { batches[batches.size - 1].end }
    and every i, batch in batches {
      batch.first == if i == 0 { 0 } else { batches[i - 1].end }
    }
}

pub spec fn Triage.lies_still(self, later: Int, earlier: Int) -> Bool {
  0 <= earlier < later < @still.size and @still[later] and @still[earlier]
}

pub spec fn Triage.puts_in(self, band: Int, distance: F64, later: Int, earlier: Int) -> Bool {
  distance >= 0.0 and bands.band_of(distance, @lies_still(later, earlier), @least_gap) == band
}

// The batch has each of its pairs once, in the band where it belongs.
pub spec fn Batch.is_filled(self, triage: Triage) -> Bool {
  opaque

  @has_starts()
    and @codes.size == pairs_among(@end) - pairs_among(@first)
    and are_pairs(@codes, @codes.size, @first, @end)
    and every band in 0..band_count {
      every at in Int(@starts[band])..Int(@starts[band + 1]) {
        triage.puts_in(band, @distances[at], @first + row_of(@codes[at]), earlier_of(@codes[at]))
      }
    }
}

pub spec fn Batch.has_starts(self) -> Bool {
  @starts[0] == 0
    and @starts[band_count] == @codes.size
    and @distances.size == @codes.size
    and every band in 0..band_count { @starts[band] <= @starts[band + 1] <= @codes.size }
}

pub spec fn Batch.has(self, band: Int, pass: Pass) -> Bool {
  0 <= band < band_count
    and any at in Int(@starts[band])..Int(@starts[band + 1]) { @holds(at, pass) }
}

pub spec fn Pass.is_same_pair(self, other: Pass) -> Bool {
  @later == other.later and @earlier == other.earlier
}

// Whether this is the pass that's stored at `at`, apart from its time.
pub spec fn Batch.holds(self, at: Int, pass: Pass) -> Bool {
  0 <= at < min(@codes.size, @distances.size)
    and identical(pass.distance, @distances[at])
    and pass.later == @first + row_of(@codes[at])
    and pass.earlier == earlier_of(@codes[at])
}

// The first `count` codes are for different pairs, whose later tracks are from `first` up to `end`.
spec fn are_pairs(codes: [u64], count: Int, first: Int, end: Int) -> Bool {
  count <= codes.size
    and (every i in 0..count { earlier_of(codes[i]) < first + row_of(codes[i]) < end })
    and every i in 0..count {
      every j in 0..i {
        row_of(codes[i]) != row_of(codes[j]) or earlier_of(codes[i]) != earlier_of(codes[j])
      }
    }
}
