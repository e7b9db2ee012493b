// Sorts passes by distance, in two stages that can each be shared among threads. Each batch of
// passes is split into bands of distance, and then each band is gathered from the batches and
// sorted. Both go by the bits of the distance, and keep ties in order.
//
// Threads write into lists that the caller made, and return none of their own. Memory that one
// thread allocates and another frees is slow to be used again, and tripled a replay's peak.

import /geometry/scratch { with_room }
import ./bands { Band, band_count }
import ./batches { Batch, Pass, TrackCount }

// A pass for each pair of some tracks, in parts. There's first a part for each batch, with its
// passes that are nearer than `least`, and then one for each band of the others.
pub type Ranking {
  pub readonly track_count: TrackCount,
  pub readonly least: F64,
  batches: List<Batch>,
}

// `search(first, end)` returns the distances of a batch's pairs and their times in seconds, by the
// later track and then the earlier.
pub inline fn Ranking.new(
  track_count: TrackCount,
  least: F64,
  search: pure fn(Size, Size) -> (List<F64>, List<F64>),
) -> Ranking {
  var planned = batches.plan(track_count)
  planned.parallel_each((_, edit batch) => {
    (distances, times) = search(batch.first, batch.end)
    batch.fill(distances, times, least)
  })

  Ranking { track_count, least, batches: planned }
}

pub fn Ranking.batch_count(self) -> Size { @batches.size }

// In a list of all the passes, part n goes from `ends[n]` up to `ends[n + 1]`.
pub fn Ranking.ends(self) -> List<Int> {
  var ends = with_room<Int>(@batches.size + band_count), total = 0
  for batch in @batches {
    ends.push(total)
    total += batch.starts[1]
  }

  for band in 1..band_count + 1 { ends.push(count_below(@batches, band)) }
  ends
}

// A part's passes, in no particular order.
pub inline fn Ranking.passes(self, part: Size) -> List<Pass> {
  if part < @batches.size {
    gather(@batches[part..part + 1], 0)
  } else {
    gather(@batches, u8(part - @batches.size + 1))
  }
}

inline fn count_below(from: [Batch], band: Int) -> Int {
  from.sum(batch => Int(batch.starts[band]))
}

simd fn gather(from: [Batch], band: Band) -> List<Pass> {
  var passes = with_room<Pass>(count_below(from, band + 1) - count_below(from, band))
  for batch in from { batch.add_band(band, edit passes) }
  passes
}
