// When each pair of vessels will be closest.

part of harbor

pub data Encounter {
  // `first` has the lower id.
  first: Target,
  second: Target,
  // The least open water between the two hulls in the look-ahead period, or 0 if they touch.
  distance: F64,
  // How long from now that is. For hulls that touch, it's the first touch.
  closest_in: Duration,
  // When they first come within the margin, which is 0s if they already are, or none if they don't.
  margin_lost_in: Duration?,
}

const nobody = Target { id: 0, is_stale: false }

const blank = Encounter {
  first: nobody,
  second: nobody,
  distance: 0.0,
  closest_in: 0s,
  margin_lost_in: none,
}

// Every pair of vessels, once. Those that lose the margin come first, by how soon they do. Ties,
// and the pairs that keep it, go by distance.
pub fn Scene.encounters(self) -> List<Encounter> {
  tested claim every pair in result { pair.is_among(@plots) }
  tested claim has_no_repeats(result) and 2 * result.size == @plots.size * (@plots.size - 1)
  tested claim is_by_urgency(result)

  count = TrackCount.of(@plots.size) else panic("no memory could list so many encounters")

  // The list is filled with blanks while the search runs, so that threads can then write its parts.
  var encounters = with_room<Encounter>(pairs_among(count))
  all_pairs = Pairs.new(@fleet)
  targets = @plots.map(plot => plot.target)
  (ranked, _) = parallel.both_complete(
    () => @rank(count, all_pairs),
    () => encounters.grow_to(pairs_among(count), blank),
  )

  // A few vessels' list isn't worth waking a thread for.
  ends = ranked.ends()
  if ranked.batch_count() > 1 {
    parallel.parts(edit encounters, ends, (part, edit listed) => {
      list(ranked, part, all_pairs, targets, edit listed)
    })
  } else {
    for part in 0..ends.size - 1 {
      list(ranked, part, all_pairs, targets, edit encounters[ends[part]..ends[part + 1]])
    }
  }

  sort_by_urgency(edit encounters[..ends[ranked.batch_count()]])
  encounters
}

fn Scene.rank(self, count: TrackCount, all_pairs: Pairs) -> Ranking {
  Ranking.new(count, @settings.least_gap(), (first, end) => {
    Approaches { distances, times, .. } = all_pairs.approaches(first, end)
    (distances, times)
  })
}

// Fills in one part of the list.
inline fn list(
  ranked: Ranking,
  part: Size,
  all_pairs: Pairs,
  targets: [Target],
  edit listed: [Encounter],
) {
  if listed.is_empty() { return }
  if part < ranked.batch_count() {
    list_losing(ranked.passes(part), all_pairs, ranked.least, targets, edit listed)
  } else {
    list_keeping(ranked.passes(part), targets, edit listed)
  }
}

fn list_losing(
  passes: [Pass],
  all_pairs: Pairs,
  least_gap: F64,
  targets: [Target],
  edit listed: [Encounter],
) {
  closest = passes.map(pass => Closest {
    later: pass.later,
    earlier: pass.earlier,
    time: pass.time.float_seconds(),
  })

  for i, time in all_pairs.times_within(least_gap, closest) {
    listed[i] = Encounter { ..Encounter.new(passes[i], targets), margin_lost_in: duration(time) }
  }
}

simd fn list_keeping(passes: [Pass], targets: [Target], edit listed: [Encounter]) {
  for place, i in bands.nearest_first(passes.map(pass => pass.distance)) {
    listed[place] = Encounter.new(passes[i], targets)
  }
}

// An encounter that keeps the margin.
inline fn Encounter.new(pass: Pass, targets: [Target]) -> Encounter {
  spec a = targets[pass.earlier]
  spec b = targets[pass.later]

  claim if a.id != b.id { result.is_between(a, b) }

  is_in_order = targets[pass.earlier].id < targets[pass.later].id
  first = if is_in_order { pass.earlier } else { pass.later }
  second = if is_in_order { pass.later } else { pass.earlier }
  Encounter {
    first: targets[first],
    second: targets[second],
    distance: pass.distance,
    closest_in: pass.time,
    margin_lost_in: none,
  }
}

// Two stable sorts, with the key that matters most last.
fn sort_by_urgency(edit encounters: [Encounter]) {
  claim is_permutation(encounters, old encounters) and is_by_urgency(encounters)

  encounters.sort_by(encounter => encounter.distance)
  encounters.sort_by_int(encounter => encounter.margin_lost_in?.micros() else Int.max_value())
}

// The claims above are written in these terms. Targets are compared with their stale flags.

spec fn Encounter.is_between(self, a: Target, b: Target) -> Bool {
  @first.id < @second.id and ((@first == a and @second == b) or (@first == b and @second == a))
}

spec fn Encounter.is_among(self, plots: [Plot]) -> Bool {
  @first.id < @second.id
    and (any plot in plots { plot.target == @first })
    and any plot in plots { plot.target == @second }
}

spec fn has_no_repeats(listed: [Encounter]) -> Bool {
  every i in 0..listed.size {
    every j in 0..i {
      listed[i].first.id != listed[j].first.id or listed[i].second.id != listed[j].second.id
    }
  }
}

// Whatever is listed before a pair that loses the margin loses it too, and no later.
spec fn is_by_urgency(listed: [Encounter]) -> Bool {
  every i in 0..listed.size {
    every j in 0..i {
      if listed[i].margin_lost_in is some(time) {
        listed[j].margin_lost_in is some(sooner) and sooner <= time
      }
    }
  }
}
