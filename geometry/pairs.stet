// Finds the closest approach of each pair of tracks.
//
// Two steady tracks have a closed form. Any other pair is measured now and at the horizon, and then
// sifted, first by windows and then by steps. Only the few steps that are left go to the solver.

import cpu/simd512
import ./fleet { Fleet }
import ./floats { dot, greater, lesser, stepped }
import ./keels { Keel, tie }
import ./sieve { Gaps, Intervals, Known }
import ./sketch { intervals }
import ./solver { Approach, Label, Solver }
import ./spans { Lane, Row, VectorRow, lanes, zeros }
import ./track { Hull, Path, Track, Vector }

// How many pairs are sifted together. Each stage has its own loop over them, which is short enough
// for the processor to overlap several pairs, and has no branch that's hard to predict.
const batch = 64

// A hull at the start and at the end of the look-ahead period, in which she moves by `run`.
data Ends { hull: Hull, position: Vector, run: Vector, first_heading: Vector, last_heading: Vector }

data EndsRow {
  half_length: Row = zeros,
  radius: Row = zeros,
  position: VectorRow = VectorRow {},
  run: VectorRow = VectorRow {},
  first_heading: VectorRow = VectorRow {},
  last_heading: VectorRow = VectorRow {},
}

// The first `steady_count` tracks are steady.
pub type Pairs { fleet: read Fleet, ends: List<EndsRow>, steady_count: Size }

// Two tracks' indexes, and the number of the solver's question about them.
data Pair { later: u32, earlier: u32, question: Int }

// Some intervals for the pair at this place in a batch. If they're steps, they're in `window`.
data Suspect { place: u32 = 0, window: u32 = 0, intervals: Intervals = 0 }

// Scratch space for one batch.
data Sifter {
  gaps: List<Gaps> = [],
  ceilings: [F32; batch] = [F32(0); batch],
  suspects: List<Suspect> = [],
}

pub fn Pairs.new(fleet: Fleet) -> Pairs {
  var ends = List.filled(fleet.tracks.size.ceil_div(lanes), EndsRow {})
  for i, track in fleet.tracks { ends[i / lanes].put(i % lanes, Ends.new(track)) }
  steady_count = fleet.tracks.find_where(track => not track.is_steady()) else fleet.tracks.size
  Pairs { fleet, ends, steady_count }
}

// How each track from `first` up to `end` passes each one before it, in that order.
pub simd fn Pairs.approaches(self, first: Size, end: Size) -> List<Approach> {
  simd512.enable()
  var search = Solver.new(), sifter = Sifter {}, waiting = List<Pair>()
  search.approaches.reserve_exact((end - first) * (first + end - 1) / 2)
  for later in first..end {
    base = search.approaches.size
    @open_questions(later, edit search.approaches)
    if later < @steady_count {
      // All that's left to find is the first touch of those that collide.
      for earlier in 0..later {
        if search.approaches[base + earlier].distance > 0.0 { continue }
        (own, other) = (@fleet.tracks[later].path(), @fleet.tracks[earlier].path())
        search.add(
          Label { question: base + earlier, other: earlier },
          own,
          other,
          0.0,
          @fleet.grid.horizon,
        )
      }

      continue
    }

    waiting.clear()
    for earlier in 0..later {
      waiting.push(Pair { later: u32(later), earlier: u32(earlier), question: base + earlier })
    }

    for group in waiting.chunks(batch) { sifter.sift(@fleet, group, 0.0, edit search) }
  }

  search.finish()
  search.approaches
}

// When each pair of tracks, whose closest approach is given, first comes within `margin`. That's
// when a hull that has been grown by the margin first touches the other.
pub simd fn Pairs.times_within(self, margin: F64, passes: [(Size, Approach)]) -> List<F64> {
  var search = Solver.new(), sifter = Sifter {}, waiting = List<Pair>()
  for question, (later, closest) in passes {
    gap_now = first_gap(@ends_of(later), @ends_of(closest.other))
    (gap, time) = if gap_now <= margin { (gap_now, 0.0) } else { (closest.ceiling, closest.time) }
    search.approaches.push(Approach { ceiling: greater(gap - margin, 0.0), time })
    if gap_now > margin {
      waiting.push(Pair { later: u32(later), earlier: u32(closest.other), question })
    }
  }

  for group in waiting.chunks(batch) { sifter.sift(@fleet, group, margin, edit search) }
  search.finish()
  List.filled_by(passes.size, i => lesser(search.approaches[i].time, passes[i].1.time))
}

// Adds an approach for each earlier track, with all that their ends tell about it.
inline fn Pairs.open_questions(self, later: Size, edit approaches: List<Approach>) {
  (own, horizon) = (@ends_of(later), @fleet.grid.horizon)
  for index, row in @ends[..later.ceil_div(lanes)] {
    var gaps = zeros, fractions = zeros
    if later < @steady_count {
      for k in 0..lanes { (gaps[k], fractions[k]) = steady_approach(own, row.get(k)) }
    } else {
      for k in 0..lanes { (gaps[k], fractions[k]) = nearer_end(own, row.get(k)) }
    }

    for k in 0..min(later - index * lanes, lanes) {
      (time, other) = (fractions[k] * horizon, index * lanes + k)
      approaches.push(Approach { distance: gaps[k], ceiling: gaps[k], time, other })
    }
  }
}

// The least gap between two steady hulls, and how far through the period it is.
inline fn steady_approach(a: Ends, b: Ends) -> (F64, F64) {
  (offset, step) = (a.position - b.position, a.run - b.run)
  (a_keel, b_keel) = (a.keel(a.first_heading), b.keel(b.first_heading))
  fraction = keels.nearest_fraction(offset, step, a_keel, b_keel)
  (gap(a, b, keels.between(stepped(offset, step, fraction), a_keel, b_keel)), fraction)
}

inline fn nearer_end(a: Ends, b: Ends) -> (F64, F64) {
  offset = (a.position - b.position) + (a.run - b.run)
  first = first_gap(a, b)
  last = gap(a, b, keels.between(offset, a.keel(a.last_heading), b.keel(b.last_heading)))
  (lesser(first, last), if last < first - tie { 1.0 } else { 0.0 })
}

inline fn first_gap(a: Ends, b: Ends) -> F64 {
  gap(
    a,
    b,
    keels.between(a.position - b.position, a.keel(a.first_heading), b.keel(b.first_heading)),
  )
}

inline fn gap(a: Ends, b: Ends, between_keels: Vector) -> F64 {
  greater(dot(between_keels, between_keels).sqrt() - (a.hull.radius + b.hull.radius), 0.0)
}

// Gives the solver the steps in which each pair may be closer than it is at either end, with the
// later hull grown by `padding`.
simd fn Sifter.sift(edit self, fleet: Fleet, pairs: [Pair], padding: F64, edit search: Solver) {
  require pairs.size <= batch

  simd512.enable()
  @suspects.grow_to(pairs.size * intervals + 1, Suspect {})
  window_count = @find_windows(fleet, pairs, padding)
  count = @find_steps(fleet, pairs, padding, window_count)
  for suspect in @suspects[..count] {
    pair = pairs[suspect.place]
    (own, other) = (fleet.tracks[pair.later], fleet.tracks[pair.earlier])
    grown = Path { hull: Hull { ..own.hull, radius: own.hull.radius + padding }, legs: own.legs }
    (start, end) = sieve.extent(suspect.intervals, suspect.window, fleet.grid)
    search.add(
      Label { question: pair.question, other: pair.earlier },
      grown,
      other.path(),
      start,
      end,
    )
  }
}

// Lists each suspect window by itself, and returns how many there are.
inline fn Sifter.find_windows(edit self, fleet: Fleet, pairs: [Pair], padding: F64) -> Size {
  @gaps.grow_to(pairs.size, Gaps {})
  for place, pair in pairs {
    (a, b) = (fleet.sketches[pair.later], fleet.sketches[pair.earlier])
    @gaps[place].measure(a.whole, a.shape, b.whole, b.shape, intervals)
  }

  for place, pair in pairs {
    (a, b) = (fleet.sketches[pair.later].shape.grown(padding), fleet.sketches[pair.earlier].shape)
    @ceilings[place] = @gaps[place].ceiling(a, b)
  }

  var count: Size = 0
  for place, pair in pairs {
    (a, b) = (fleet.sketches[pair.later].shape.grown(padding), fleet.sketches[pair.earlier].shape)
    windows = @gaps[place].suspects(a, b, @ceilings[place], Known { start: true, end: true })
    @suspects[count] = Suspect { place: u32(place), intervals: windows }
    count += Int(windows != 0)
  }

  // Each keeps its first window, and puts any others at the end of the list.
  var next: Size = 0
  while next < count {
    Suspect { place, intervals: windows, .. } = @suspects[next]
    @suspects[next].window = u32(windows.trailing_zeros())
    others = windows & (windows - 1)
    @suspects[count] = Suspect { place, intervals: others }
    count += Int(others != 0)
    next += 1
  }

  count
}

// Replaces the suspect windows with their suspect steps, and returns how many have any.
inline fn Sifter.find_steps(
  edit self,
  fleet: Fleet,
  pairs: [Pair],
  padding: F64,
  windows: Size,
) -> Size {
  @gaps.grow_to(windows, Gaps {})
  for i, suspect in @suspects[..windows] {
    pair = pairs[suspect.place]
    (a, b) = (fleet.sketches[pair.later], fleet.sketches[pair.earlier])
    edit gaps = @gaps[i]
    a.with_window(suspect.window, a_strip => {
      b.with_window(suspect.window, b_strip => gaps.measure(a_strip, a.shape, b_strip, b.shape, 1))
    })
  }

  for i, suspect in @suspects[..windows] {
    pair = pairs[suspect.place]
    (a, b) = (fleet.sketches[pair.later].shape.grown(padding), fleet.sketches[pair.earlier].shape)
    @ceilings[suspect.place] = lesser(@ceilings[suspect.place], @gaps[i].ceiling(a, b))
  }

  var count: Size = 0
  for i in 0..windows {
    Suspect { place, window, .. } = @suspects[i]
    pair = pairs[place]
    (a, b) = (fleet.sketches[pair.later].shape.grown(padding), fleet.sketches[pair.earlier].shape)
    steps =
      @gaps[i].suspects(a, b, @ceilings[place], Known { start: true, end: window == intervals - 1 })
    @suspects[count] = Suspect { place, window, intervals: steps }
    count += Int(steps != 0)
  }

  count
}

simd fn Ends.new(track: Track) -> Ends {
  (first, last) = (track.legs[0].pose, track.legs[track.legs.size - 1])
  (last_run, last_heading) = last.progress(last.end)
  run = (last.pose.position - first.position) + last_run
  Ends {
    hull: track.hull,
    position: first.position,
    run,
    first_heading: first.heading,
    last_heading,
  }
}

inline fn Ends.keel(self, heading: Vector) -> Keel<F64> {
  Keel { heading, half_length: @hull.half_length }
}

inline fn Pairs.ends_of(self, index: Size) -> Ends { @ends[index / lanes].get(index % lanes) }

inline fn EndsRow.get(self, k: Lane) -> Ends {
  Ends {
    hull: Hull { half_length: @half_length[k], radius: @radius[k] },
    position: @position.get(k),
    run: @run.get(k),
    first_heading: @first_heading.get(k),
    last_heading: @last_heading.get(k),
  }
}

fn EndsRow.put(edit self, k: Lane, ends: Ends) {
  (@half_length[k], @radius[k]) = (ends.hull.half_length, ends.hull.radius)
  @position.put(k, ends.position)
  @run.put(k, ends.run)
  @first_heading.put(k, ends.first_heading)
  @last_heading.put(k, ends.last_heading)
}
