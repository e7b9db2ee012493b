// Divides the passes of some filled batches into parts that can each be listed by one thread, and
// says where each part goes in the whole list. It sorts nothing. batches.stet has already split the
// passes into bands of distance, and listing.stet has bands.stet sort each band that's gathered
// here.
//
// Threads write into lists that the caller made, and return none of their own. Memory that one
// thread allocates and another frees is slow to be used again, and tripled a replay's peak.

import ../geometry/scratch { with_room }
import ./bands { Band, band_count, first_still_band }
import ./batches { Batch, Pass, TrackCount, Triage, cover, pairs_among }

// A pass for each pair of some tracks, in parts. There's first a part for each batch, with its
// passes that lose the margin, and then one for each band of the others.
pub type Ranking {
  pub readonly track_count: TrackCount,
  pub readonly triage: Triage,
  batches: List<Batch>,
}
  claim cover(@batches, @track_count) and are_filled(@batches, @triage)

// The batches are those of `batches.plan`, once they've been filled.
pub fn Ranking.new(
  track_count: TrackCount,
  take triage: Triage,
  take filled: List<Batch>,
) -> Ranking {
  proved require cover(filled, track_count) and are_filled(filled, triage)
  claim result.track_count == track_count and identical(result.triage, old triage)

  Ranking { track_count, triage, batches: filled }
}

pub fn Ranking.batch_count(self) -> Size { @batches.size }

// In a list of all the passes, part n goes from `ends[n]` up to `ends[n + 1]`.
pub fn Ranking.ends(self) -> List<Int> {
  claim @are_ends(result)

  var ends = with_room<Int>(@batches.size + band_count), total = 0
  proof counts_fit(@batches, @triage, @track_count)
  for at, batch in @batches {
    invariant ends.size == at and every part in 0..at { ends[part] == @start(part) }
    invariant total == below(@batches[..at], 1) and 0 <= total <= at << 32

    ends.push(total)
    total += batch.starts[1]
  }

  for band in 1..band_count + 1 {
    invariant ends.size == @batches.size + band - 1

    ends.push(count_below(@batches, band))
  }

  prove every part in 1..ends.size {
    0 <= @start(part - 1) <= @start(part) <= pairs_among(@track_count)
  } by {
    parts_follow(self, part - 1)
  }

  ends
}

// A part's passes, in no particular order.
pub inline fn Ranking.passes(self, part: Size) -> List<Pass> {
  proved require part < @part_count()
  claim result.size == @start(part + 1) - @start(part) and are_different(result)
  claim every pass in result { @has(part, pass) }
  claim every pass in result { pass.earlier < pass.later < @track_count }
  claim every pass in result { @suits(part, pass) }

  proof counts_fit(@batches, @triage, @track_count)
  proof batches_are_apart(@batches, @track_count)
  if part < @batches.size {
    gather(@batches[part..part + 1], 0, proof_only(@triage))
  } else {
    gather(@batches, u8(part - @batches.size + 1), proof_only(@triage))
  }
}

inline fn count_below(from: [Batch], band: Int) -> Int {
  proved require 0 <= band <= band_count and from.size <= batches.max_tracks
  claim result == below(from, band) and result >= 0

  var total = 0
  for batch in from { total += batch.starts[band] }

  total
}

simd fn gather(from: [Batch], band: Band, triage: ProofOnly<Triage>) -> List<Pass> {
  proved require are_filled(from, triage) and are_apart(from) and from.size <= batches.max_tracks
  claim result.size == below(from, band + 1) - below(from, band) and are_different(result)
  claim every pass in result {
    any batch in from { batch.has(band, pass) }
  }

  var passes = with_room<Pass>(count_below(from, band + 1) - count_below(from, band))
  for at, batch in from {
    invariant every pass in passes {
      any i in 0..at { from[i].has(band, pass) }
    }

    // Those so far are for earlier tracks than this batch's, so it repeats none of them.
    invariant every pass in passes { at > 0 and pass.later < from[at - 1].end }

    batch.add_band(band, edit passes)
  }

  passes
}

// No pair is in two parts, and the parts of each section but the first are in order of distance.
pub proof fn parts_are_in_order(ranked: Ranking, early: Int, a: Pass, late: Int, b: Pass) {
  require early < late, ranked.has(early, a), ranked.has(late, b)
  claim not a.is_same_pair(b)
  claim if ranked.section(early) == ranked.section(late) and ranked.section(late) is not :losing {
    a.distance < b.distance
  }

  batches_are_apart(ranked.batches, ranked.track_count)
  prove ranked.suits(early, a) and ranked.suits(late, b)
  bands.bands_are_in_order(
    a.distance,
    b.distance,
    ranked.section(late) is :still,
    ranked.triage.least_gap,
  )
}

// The claims above are written in these terms.

pub spec fn Ranking.part_count(self) -> Int { @batches.size + band_count - 1 }

pub spec fn Ranking.band(self, part: Int) -> Int { max(part - @batches.size + 1, 0) }

// The pairs that lose the margin, those that keep it, and apart from both, those that lie still.
pub type Section = losing | keeping | still

pub spec fn Ranking.section(self, part: Int) -> Section {
  if part < @batches.size {
    :losing
  } else if @band(part) < first_still_band {
    :keeping
  } else {
    :still
  }
}

pub spec fn Ranking.suits(self, part: Int, pass: Pass) -> Bool {
  @triage.puts_in(@band(part), pass.distance, pass.later, pass.earlier)
}

pub spec fn Ranking.has(self, part: Int, pass: Pass) -> Bool {
  opaque

  if 0 <= part < @batches.size { return @batches[part].has(0, pass) }
  part >= 0 and any batch in @batches { batch.has(@band(part), pass) }
}

// How many passes are in the parts before this one.
pub spec fn Ranking.start(self, part: Int) -> Int {
  require 0 <= part <= @part_count()

  if part < @batches.size { below(@batches[..part], 1) } else { below(@batches, @band(part)) }
}

pub spec fn Ranking.are_ends(self, ends: [Int]) -> Bool {
  ends.size == @part_count() + 1
    and ends[0] == 0
    and ends[@part_count()] == pairs_among(@track_count)
    and (every part, end in ends { end == @start(part) })
    and every part in 1..ends.size {
      0 <= ends[part - 1] <= ends[part] <= pairs_among(@track_count)
    }
}

pub spec fn are_different(passes: [Pass]) -> Bool {
  every i in 0..passes.size {
    every j in 0..i { not passes[i].is_same_pair(passes[j]) }
  }
}

// How many passes are in the bands before this one.
spec fn below(from: [Batch], band: Int) -> Int {
  from.sum(batch => Int(batch.starts.get(band) else 0))
}

pub spec fn are_filled(from: [Batch], triage: Triage) -> Bool {
  every batch in from { batch.is_filled(triage) }
}

spec fn are_apart(from: [Batch]) -> Bool {
  every i in 0..from.size {
    every j in 0..i { from[j].end <= from[i].first }
  }
}

proof fn batches_are_apart(from: [Batch], end: Int) {
  require cover(from, end)
  decreases from.size
  claim are_apart(from) and from.size <= end and every batch in from { batch.end <= end }

  if from.size > 0 {
    batches_are_apart(from[..from.size - 1], from[from.size - 1].first)
  }
}

proof fn counts_fit(from: [Batch], triage: Triage, end: TrackCount) {
  require cover(from, end), are_filled(from, triage)
  decreases from.size
  claim from.size <= end and below(from, band_count) == pairs_among(end)

  if from.size > 0 {
    counts_fit(from[..from.size - 1], triage, from[from.size - 1].first)
  }
}

proof fn bands_follow(from: [Batch], triage: Triage, band: Int) {
  require are_filled(from, triage), 0 <= band < band_count
  decreases from.size
  claim 0 <= below(from, band) <= below(from, band + 1) <= below(from, band_count)

  if from.size > 0 { bands_follow(from[..from.size - 1], triage, band) }
}

proof fn parts_follow(ranked: Ranking, part: Int) {
  require 0 <= part < ranked.part_count()
  claim 0 <= ranked.start(part) <= ranked.start(part + 1) <= pairs_among(ranked.track_count)

  counts_fit(ranked.batches, ranked.triage, ranked.track_count)
  bands_follow(ranked.batches, ranked.triage, max(ranked.band(part), 1))
  if part < ranked.batches.size { batches_follow(ranked.batches, part) }
}

proof fn batches_follow(from: [Batch], at: Int) {
  require 0 <= at < from.size
  claim 0 <= below(from[..at], 1) <= below(from[..at + 1], 1) <= below(from, 1)
}
