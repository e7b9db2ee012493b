// Finds the closest approach of each pair of tracks.
//
// Two steady tracks have a closed form. Any other pair is measured now and at the horizon, and then
// sifted, first by windows and then by steps. Only the few steps that are left go to the solver.

import cpu/simd512
import ./fleet { Fleet }
import ./floats { dot, greater, lesser, stepped }
import ./keels { Keel, tie }
import ./scratch { with_room }
import ./sieve { Gaps, Intervals, Known }
import ./sketch { Strip, intervals, marks }
import ./solver { Approach, Approaches, Label, Solver }
import ./spans { Lane, Row, VectorRow, lanes, zeros }
import ./track { Hull, Track, Vector }

// How many pairs are sifted together. Each stage has its own loop over them, which is short enough
// for the processor to overlap several pairs, and has no branch that's hard to predict.
const batch_size = 4 * marks

// A hull at the start and at the end of the look-ahead period, in which she moves by `run`.
data Ends { hull: Hull, position: Vector, run: Vector, first_heading: Vector, last_heading: Vector }

data EndsRow {
  half_length: Row = zeros,
  radius: Row = zeros,
  position: VectorRow = VectorRow {},
  run: VectorRow = VectorRow {},
  first_heading: VectorRow = VectorRow {},
  last_heading: VectorRow = VectorRow {},
}

// The first `steady_count` tracks are steady.
pub type Pairs { fleet: read Fleet, ends: List<EndsRow>, steady_count: Size }
  where fleet.tracks.size <= ends.size * lanes

// Two tracks' indexes, and when they're closest.
pub data Closest { later: Size, earlier: Size, time: F64 }

type Place = u32 where it < batch_size
type Window = u32 where it < intervals

// Some intervals for the pair at this place in a batch. If they're steps, they're in `window`.
data Suspect { place: Place = 0, window: Window = 0, intervals: Intervals = 0 }

// The pairs of the track at `later`, whose hull is grown by `padding`, with `size` of those from
// `earlier` on. The solver's questions about them start at `question`.
data Batch { later: Size, padding: F64 = 0.0, earlier: Size, size: Size = 1, question: Size }
  where 0 < size <= batch_size, earlier + size <= later

// Scratch space. `own` has the later track's strip for each window, and `ceilings` has an item for
// each place in the batch. `others` and `gaps` have one for each suspect window.
data Sifter {
  own: [Strip; intervals] = [Strip {}; intervals],
  ceilings: [F32; batch_size] = [F32(0); batch_size],
  windows: List<Suspect> = with_room(batch_size * intervals + 1),
  window_count: Size = 0,
  others: List<Strip> = with_room(3 * batch_size),
  gaps: List<Gaps> = with_room(3 * batch_size),
  steps: List<Suspect> = with_room(3 * batch_size),
}

pub fn Pairs.new(fleet: Fleet) -> Pairs {
  claim result.track_count() == fleet.tracks.size

  var ends = List.filled(fleet.tracks.size.ceil_div(lanes), EndsRow {})
  for i, track in fleet.tracks { ends[i / lanes].put(i % lanes, Ends.new(track)) }
  steady_count = fleet.tracks.find_where(track => not track.is_steady()) else fleet.tracks.size
  Pairs { fleet, ends, steady_count }
}

pub inline fn Pairs.track_count(self) -> Size { @fleet.tracks.size }

// How each track from `first` up to `end` passes each one before it, in that order.
pub simd fn Pairs.approaches(self, first: Size, end: Size) -> Approaches {
  proved require first <= end <= min(@track_count(), 1 << 24)
  claim 2 * result.size() == end * (end - 1) - first * (first - 1)

  simd512.enable()
  var known = Approaches.unknown(pairs_between(first, end))
  for later in first..end {
    @measure_ends(later, edit known, pairs_between(first, later))
  }

  var search = Solver.new(known), sifter = Sifter {}
  for later in first..end {
    if later < @steady_count {
      @add_collisions(later, edit search, pairs_between(first, later))
    } else {
      sifter.sift_row(@fleet, later, edit search, pairs_between(first, later))
    }
  }

  search.finish()
}

// How many pairs have their later track from `first` up to `end`.
inline fn pairs_between(first: Size, end: Size) -> Size {
  proved require first <= end <= 1 << 24
  claim 2 * result == end * (end - 1) - first * (first - 1)

  end * (end - 1) / 2 - first * (first - 1) / 2
}

// All that's left to find for a steady track is its first touch of those that it collides with.
inline fn Pairs.add_collisions(self, later: Size, edit search: Solver, base: Size) {
  proved require later < @track_count() and base + later <= search.size()
  claim search.size() == old search.size()

  for earlier in 0..later {
    if search.approaches.distances[base + earlier] > spans.floor_error { continue }
    (own, other) = (@fleet.tracks[later].path(), @fleet.tracks[earlier].path())
    label = Label { question: base + earlier, other: earlier }
    search.add(label, own, other, 0.0, @fleet.grid.horizon)
  }
}

// Sifts the pairs of one track with all those before it.
inline fn Sifter.sift_row(edit self, fleet: Fleet, later: Size, edit search: Solver, base: Size) {
  proved require later < fleet.tracks.size and base + later <= search.size()
  claim search.size() == old search.size()

  own = fleet.sketches[later]
  whole = own.whole()
  for window in 0..intervals { @own[window] = own.window(window) }
  for earlier in 0..later by batch_size {
    batch = Batch {
      later,
      earlier,
      size: min(later - earlier, batch_size),
      question: base + earlier,
    }

    @find_windows(fleet, batch, whole)
    @sift(fleet, batch, edit search)
  }
}

// When each pair first comes within `margin`, or when they're closest if they never quite do.
// That's when a hull that has been grown by the margin first touches the other.
pub simd fn Pairs.times_within(self, margin: F64, passes: [Closest]) -> List<F64> {
  proved require every pass in passes { pass.earlier < pass.later < @track_count() }
  claim result.size == passes.size

  var known = Approaches.unknown(passes.size)
  for question, Closest { later, earlier, time } in passes {
    is_within = first_gap(@ends_of(later), @ends_of(earlier)) <= margin
    known.put(question, Approach { ceiling: 0.0, time: if is_within { 0.0 } else { time } })
  }

  var search = Solver.new(known), sifter = Sifter {}
  for question, Closest { later, earlier, .. } in passes {
    if search.approaches.times[question] == 0.0 { continue }
    batch = Batch { later, padding: margin, earlier, question }
    sifter.find_one_pairs_windows(@fleet, batch)
    sifter.sift(@fleet, batch, edit search)
  }

  search.finish().times
}

// Notes all that the tracks' ends tell about one's approach to each before it, from `base` on.
inline fn Pairs.measure_ends(self, later: Size, edit approaches: Approaches, base: Size) {
  proved require later < @track_count() and base + later <= approaches.size()
  claim approaches.size() == old approaches.size()

  (own, horizon) = (@ends_of(later), @fleet.grid.horizon)
  edit distances = approaches.distances[base..base + later]
  edit times = approaches.times[base..base + later]
  for index, row in @ends[..later.ceil_div(lanes)] {
    var gaps = zeros, seconds = zeros
    if later < @steady_count {
      for k in 0..lanes {
        (gaps[k], seconds[k]) = steady_approach(own, row.get(k), horizon)
      }
    } else {
      for k in 0..lanes { (gaps[k], seconds[k]) = nearer_end(own, row.get(k), horizon) }
    }

    at = index * lanes
    if at + lanes <= later {
      distances[at..at + lanes].copy_from(gaps)
      times[at..at + lanes].copy_from(seconds)
    } else {
      for k in 0..later - at { (distances[at + k], times[at + k]) = (gaps[k], seconds[k]) }
    }
  }

  approaches.ceilings[base..base + later].copy_from(distances)
}

// The least gap between two steady hulls, and its time.
inline fn steady_approach(a: Ends, b: Ends, horizon: F64) -> (F64, F64) {
  (offset, step) = (a.position - b.position, a.run - b.run)
  (a_keel, b_keel) = (a.keel(a.first_heading), b.keel(b.first_heading))
  fraction = keels.nearest_fraction(offset, step, a_keel, b_keel)
  (gap(a, b, keels.between(stepped(offset, step, fraction), a_keel, b_keel)), fraction * horizon)
}

inline fn nearer_end(a: Ends, b: Ends, horizon: F64) -> (F64, F64) {
  offset = (a.position - b.position) + (a.run - b.run)
  first = first_gap(a, b)
  last = gap(a, b, keels.between(offset, a.keel(a.last_heading), b.keel(b.last_heading)))
  (lesser(first, last), if last < first - tie { horizon } else { 0.0 })
}

inline fn first_gap(a: Ends, b: Ends) -> F64 {
  gap(
    a,
    b,
    keels.between(a.position - b.position, a.keel(a.first_heading), b.keel(b.first_heading)),
  )
}

inline fn gap(a: Ends, b: Ends, between_keels: Vector) -> F64 {
  greater(dot(between_keels, between_keels).sqrt() - (a.hull.radius + b.hull.radius), 0.0)
}

// Lists the pairs that have suspect windows. `whole` is the later track's strip.
simd fn Sifter.find_windows(edit self, fleet: Fleet, batch: Batch, whole: Strip) {
  proved require batch.later < fleet.tracks.size
  claim @has_windows(batch)

  simd512.enable()
  (shape, size) = (fleet.sketches[batch.later].shape, batch.size)
  var found = [Intervals(0); batch_size]
  for at in 0..size by marks {
    (ceilings, windows) =
      sieve.suspect_windows(whole, shape, fleet.blocks[(batch.earlier + at) / marks])
    @ceilings[at..at + marks].copy_from(ceilings)
    found[at..at + marks].copy_from(windows)
  }

  @windows.grow_to(size * intervals + 1, Suspect {})
  var count: Size = 0
  for place, windows in found[..size] {
    @windows[count] = Suspect { place: u32(place), intervals: windows }
    count += Int(windows != 0)
  }

  @window_count = count
}

// Does the same for a batch of one, and draws just the later track's strips that it needs.
simd fn Sifter.find_one_pairs_windows(edit self, fleet: Fleet, batch: Batch) {
  proved require batch.later < fleet.tracks.size
  claim @has_windows(batch)

  simd512.enable()
  (own, other) = (fleet.sketches[batch.later], fleet.sketches[batch.earlier])
  shape = own.shape.grown(batch.padding)
  var gaps = Gaps {}
  gaps.measure(own.whole(), shape, other.whole(), other.shape, intervals)
  @ceilings[0] = gaps.ceiling(shape, other.shape)
  var windows = gaps.suspects(shape, other.shape, @ceilings[0], Known { start: true, end: true })
  @windows.grow_to(intervals + 1, Suspect {})
  (@windows[0], @window_count) = (Suspect { intervals: windows }, Int(windows != 0))
  while windows != 0 {
    @own[windows.trailing_zeros()] = own.window(windows.trailing_zeros())
    windows &= windows - 1
  }
}

// Gives the solver the suspect steps of the listed pairs' suspect windows.
simd fn Sifter.sift(edit self, fleet: Fleet, batch: Batch, edit search: Solver) {
  proved require batch.later < fleet.tracks.size and batch.question + batch.size <= search.size()
  proved require @has_windows(batch)
  claim search.size() == old search.size()

  simd512.enable()
  count = @split_windows(proof_only(batch))
  @others.grow_to(count, Strip {})
  @gaps.grow_to(count, Gaps {})
  @steps.grow_to(count, Suspect {})
  (windows, sketches) = (@windows[..count], fleet.sketches[batch.earlier..])
  edit others = @others[..count]
  edit gaps = @gaps[..count]
  edit steps = @steps[..count]
  shape = fleet.sketches[batch.later].shape.grown(batch.padding)
  for i, suspect in windows { others[i] = sketches[suspect.place].window(suspect.window) }
  for i, Suspect { place, window, .. } in windows {
    gaps[i].measure(@own[window], shape, others[i], sketches[place].shape, 1)
  }

  for i, Suspect { place, .. } in windows {
    @ceilings[place] = lesser(@ceilings[place], gaps[i].ceiling(shape, sketches[place].shape))
  }

  var found: Size = 0
  for i, Suspect { place, window, .. } in windows {
    invariant found <= i and every k in 0..found { steps[k].place < batch.size }

    known = Known { start: window == 0, end: window == intervals - 1 }
    suspects = gaps[i].suspects(shape, sketches[place].shape, @ceilings[place], known)
    steps[found] = Suspect { place, window, intervals: suspects }
    found += Int(suspects != 0)
  }

  for Suspect { place, window, intervals: suspects } in steps[..found] {
    own = fleet.path(batch.later, window).grown(batch.padding)
    label = Label { question: batch.question + place, other: batch.earlier + place }
    (start, end) = sieve.extent(suspects, window, fleet.grid)
    search.add(label, own, fleet.path(label.other, window), start, end)
  }
}

// Each listed pair keeps its first window, and puts any others at the end of the list. Returns how
// many there are in all.
inline fn Sifter.split_windows(edit self, batch: ProofOnly<Batch>) -> Size {
  proved require @has_windows(batch)
  claim are_suspects(@windows, result, batch)

  edit listed = @windows[..]
  var next: Size = 0, count = @window_count
  while next < count {
    invariant next <= count and are_suspects(listed, count, batch)
    invariant next + listed[next..count].sum(suspect => windows_left(suspect)) < listed.size

    prove listed[next..count].sum(suspect => windows_left(suspect)) >= count - next
    Suspect { place, intervals: windows, .. } = listed[next]
    listed[next].window = u32(windows.trailing_zeros())
    rest = windows & (windows - 1)
    listed[count] = Suspect { place, intervals: rest }
    count += Int(rest != 0)
    next += 1
  }

  count
}

// There's room for every window of each listed pair.
spec fn Sifter.has_windows(self, batch: Batch) -> Bool {
  @window_count * intervals < @windows.size and are_suspects(@windows, @window_count, batch)
}

spec fn are_suspects(listed: [Suspect], count: Int, batch: Batch) -> Bool {
  count <= listed.size
    and every i in 0..count { listed[i].place < batch.size and listed[i].intervals != 0 }
}

// From a pair's first suspect window on.
spec fn windows_left(suspect: Suspect) -> Int {
  max(intervals - suspect.intervals.trailing_zeros(), 1)
}

simd fn Ends.new(track: Track) -> Ends {
  (first, last) = (track.legs[0].pose, track.legs[track.legs.size - 1])
  (last_run, last_heading) = last.progress(last.end)
  run = (last.pose.position - first.position) + last_run
  Ends {
    hull: track.hull,
    position: first.position,
    run,
    first_heading: first.heading,
    last_heading,
  }
}

inline fn Ends.keel(self, heading: Vector) -> Keel<F64> {
  Keel { heading, half_length: @hull.half_length }
}

inline fn Pairs.ends_of(self, index: Size) -> Ends { @ends[index / lanes].get(index % lanes) }

inline fn EndsRow.get(self, k: Lane) -> Ends {
  Ends {
    hull: Hull { half_length: @half_length[k], radius: @radius[k] },
    position: @position.get(k),
    run: @run.get(k),
    first_heading: @first_heading.get(k),
    last_heading: @last_heading.get(k),
  }
}

fn EndsRow.put(edit self, k: Lane, ends: Ends) {
  (@half_length[k], @radius[k]) = (ends.hull.half_length, ends.hull.radius)
  @position.put(k, ends.position)
  @run.put(k, ends.run)
  @first_heading.put(k, ends.first_heading)
  @last_heading.put(k, ends.last_heading)
}
