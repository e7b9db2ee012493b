// When each pair of vessels will be closest.

part of harbor

pub data Encounter {
  // `first` has the lower id.
  first: Target,
  second: Target,
  // The least open water between the two hulls in the look-ahead period, or 0 if they touch.
  distance: F64,
  // How long from now that is. For hulls that touch, it's the first touch.
  closest_in: Duration,
  // When they first come within the margin, which is 0s if they already are, or none if they don't.
  margin_lost_in: Duration?,
}

// Every pair of vessels, once. Those that lose the margin come first, by how soon they do. Ties,
// and the pairs that keep it, go by distance.
pub fn Scene.encounters(self) -> List<Encounter> {
  tested claim every pair in result { pair.is_among(@plots) }
  tested claim has_no_repeats(result) and 2 * result.size == @plots.size * (@plots.size - 1)
  tested claim is_by_urgency(result)

  all_pairs = Pairs.new(@fleet)
  targets = @plots.map(plot => plot.target)
  bounds = ranking.batch_bounds(targets.size)
  searched = parallel.filled_by(
    bounds.size - 1,
    i => search_batch(all_pairs, bounds[i], bounds[i + 1], targets, @settings),
  )
  var urgent = List<Encounter>(), batches = List<Batch>()
  for (losing, keeping) in take searched {
    urgent.append(losing)
    batches.push(keeping)
  }

  // The urgent pairs are sorted as one more job, beside the bands.
  sizes = ranking.band_sizes(batches)
  (_, bands) = parallel.both_complete(
    () => sort_by_urgency(edit urgent),
    () => parallel.filled_by(sizes.size, band => ranking.sorted_band(batches, band)),
  )

  // The caller's own thread writes the list, which is then in its cache.
  urgent.reserve_exact(sizes.sum())
  ranking.each_pass(batches, bands, pass => urgent.push(Encounter.new(pass, targets)))
  urgent
}

// How each vessel from `first` up to `end` passes those before her: the encounters that lose the
// margin, and the passes that keep it.
simd fn search_batch(
  all_pairs: Pairs,
  first: Size,
  end: Size,
  targets: [Target],
  settings: Settings,
) -> (List<Encounter>, Batch) {
  var losing = List<(Size, Approach)>()
  keeping = Batch.new(first, end, all_pairs.approaches(first, end), (later, approach) => {
    if settings.keeps_margin(approach.distance) {
      return (approach.distance, duration(approach.time))
    }

    losing.push((later, approach))
    none
  })

  times = all_pairs.times_within(settings.margin + rounding_allowance, losing)
  urgent = List.filled_by(losing.size, i => {
    (later, Approach { distance, time, other, .. }) = losing[i]
    pass = Pass { distance, time: duration(time), later, earlier: other }
    Encounter { ..Encounter.new(pass, targets), margin_lost_in: duration(times[i]) }
  })

  (urgent, keeping)
}

// An encounter that keeps the margin.
inline fn Encounter.new(pass: Pass, targets: [Target]) -> Encounter {
  spec a = targets[pass.earlier]
  spec b = targets[pass.later]

  claim if a.id != b.id { result.is_between(a, b) }

  is_in_order = targets[pass.earlier].id < targets[pass.later].id
  first = if is_in_order { pass.earlier } else { pass.later }
  second = if is_in_order { pass.later } else { pass.earlier }
  Encounter {
    first: targets[first],
    second: targets[second],
    distance: pass.distance,
    closest_in: pass.time,
    margin_lost_in: none,
  }
}

// Two stable sorts, with the key that matters most last.
fn sort_by_urgency(edit encounters: [Encounter]) {
  claim is_permutation(encounters, old encounters) and is_by_urgency(encounters)

  encounters.sort_by(encounter => encounter.distance)
  encounters.sort_by_int(encounter => encounter.margin_lost_in?.micros() else Int.max_value())
}

// The claims above are written in these terms. Targets are compared with their stale flags.

spec fn Encounter.is_between(self, a: Target, b: Target) -> Bool {
  @first.id < @second.id and ((@first == a and @second == b) or (@first == b and @second == a))
}

spec fn Encounter.is_among(self, plots: [Plot]) -> Bool {
  @first.id < @second.id
    and (any plot in plots { plot.target == @first })
    and any plot in plots { plot.target == @second }
}

spec fn has_no_repeats(listed: [Encounter]) -> Bool {
  every i in 0..listed.size {
    every j in 0..i {
      listed[i].first.id != listed[j].first.id or listed[i].second.id != listed[j].second.id
    }
  }
}

// Whatever is listed before a pair that loses the margin loses it too, and no later.
spec fn is_by_urgency(listed: [Encounter]) -> Bool {
  every i in 0..listed.size {
    every j in 0..i {
      if listed[i].margin_lost_in is some(time) {
        listed[j].margin_lost_in is some(sooner) and sooner <= time
      }
    }
  }
}
