// When each pair of vessels will be closest.

part of harbor

pub data Encounter {
  // `first` has the lower id.
  first: Target,
  second: Target,
  // The least open water between the two hulls in the look-ahead period, or 0 if they touch.
  distance: F64,
  // How long from now that is. For hulls that touch, it's the first touch.
  closest_in: Duration,
  // When they first come within the margin, which is 0s if they already are, or none if they don't.
  margin_lost_in: Duration?,
}

const nobody = Target { id: 0, is_stale: false }

const blank = Encounter {
  first: nobody,
  second: nobody,
  distance: 0.0,
  closest_in: 0s,
  margin_lost_in: none,
}

// Every pair of vessels, once. Those that lose the margin come first, by how soon they do. Ties,
// and the pairs that keep it, go by distance. But pairs that lie still come last, nearest first,
// even if they're inside the margin. Those have a speed of 0, and no turn in the look-ahead period.
pub fn Scene.encounters(self) -> List<Encounter> {
  // With no repeats, a list of this size has every pair.
  claim every pair in result { pair.is_among(@plots) }
  claim has_no_repeats(result) and 2 * result.size == @plots.size * (@plots.size - 1)
  claim is_by_urgency(result, @plots)
  claim every pair in result {
    is_verdict(pair.margin_lost_in is none, pair.distance, @settings.margin)
  }

  count = TrackCount.of(@plots.size) else panic("no memory could list so many encounters")

  // The list is filled with blanks while the search runs, so that threads can then write its parts.
  var encounters = with_room<Encounter>(pairs_among(count))
  all_pairs = Pairs.new(@fleet)
  (ranked, _) = parallel.both_complete(
    () => @rank(count, all_pairs),
    () => encounters.grow_to(pairs_among(count), blank),
  )

  ends = ranked.ends()
  list_all(ranked, ends, all_pairs, @plots, edit encounters)
  proof parts_make_a_list(encounters, ranked, ends, @plots)
  prove every pair in encounters {
    is_verdict(pair.margin_lost_in is none, pair.distance, @settings.margin)
  }

  sort_by_urgency(edit encounters, ends[ranked.batch_count()], proof_only(@plots))
  encounters
}

fn Scene.rank(self, count: TrackCount, all_pairs: Pairs) -> Ranking {
  proved require all_pairs.track_count() == count == @plots.size
  claim is_for(result, @plots)
    and identical(result.triage.least_gap, least_gap_for(@settings.margin))

  triage = Triage {
    least_gap: least_gap_for(@settings.margin),
    still: @plots.map(plot => plot.lies_still),
  }

  var planned = batches.plan(count)
  planned.parallel_each((at, edit batch) => {
    invariant batches.cover(planned, count) and every i in 0..at { planned[i].is_filled(triage) }

    found = all_pairs.approaches(batch.first, batch.end)
    batch.fill(found.distances, found.times, triage)
  })

  Ranking.new(count, triage, planned)
}

// Only the first section is out of order.
fn sort_by_urgency(edit listed: [Encounter], losing_count: Size, plots: ProofOnly<List<Plot>>) {
  proved require losing_count <= listed.size and are_in_step(listed, plots)
  proved require every i, pair in listed { pair.is_losing(plots) == (i < losing_count) }
  claim is_permutation(listed, old listed) and has_no_repeats(listed)
  claim is_by_urgency(listed, plots)

  prove has_no_repeats(listed)
  sort_losing(edit listed[..losing_count])
}

// Two stable sorts, with the key that matters most last.
fn sort_losing(edit losing: [Encounter]) {
  proved require every pair in losing { pair.margin_lost_in is not none }
  claim every pair in losing { pair.margin_lost_in is not none }
  claim is_permutation(losing, old losing) and is_soonest_first(losing)

  losing.sort_by(pair => pair.distance)
  losing.sort_by_int(pair => pair.margin_lost_in?.micros() else Int.max_value())
}

// The claims above are written in these terms. Targets are compared with their stale flags.

spec fn Encounter.is_among(self, plots: [Plot]) -> Bool {
  @first.id < @second.id
    and (any plot in plots { plot.target == @first })
    and any plot in plots { plot.target == @second }
}

spec fn has_no_repeats(listed: [Encounter]) -> Bool {
  every i in 0..listed.size {
    every j in 0..i {
      listed[i].first.id != listed[j].first.id or listed[i].second.id != listed[j].second.id
    }
  }
}

spec fn is_by_urgency(listed: [Encounter], plots: [Plot]) -> Bool {
  every i in 0..listed.size {
    every j in 0..i { listed[j].goes_before(listed[i], plots) }
  }
}

spec fn Encounter.goes_before(self, next: Encounter, plots: [Plot]) -> Bool {
  match (@lies_still(plots), next.lies_still(plots)) {
    (false, false) => @is_as_urgent_as(next)
    (false, true) => true
    (true, false) => false
    (true, true) => @distance <= next.distance
  }
}

spec fn Encounter.lies_still(self, plots: [Plot]) -> Bool {
  is_still(@first.id, plots) and is_still(@second.id, plots)
}

spec fn is_still(id: Int, plots: [Plot]) -> Bool {
  opaque

  any plot in plots { plot.target.id == id and plot.lies_still }
}

spec fn Encounter.is_losing(self, plots: [Plot]) -> Bool {
  @margin_lost_in is not none and not @lies_still(plots)
}

spec fn is_soonest_first(listed: [Encounter]) -> Bool {
  every i in 0..listed.size {
    every j in 0..i { listed[j].is_as_urgent_as(listed[i]) }
  }
}

spec fn Encounter.is_as_urgent_as(self, other: Encounter) -> Bool {
  match (@margin_lost_in, other.margin_lost_in) {
    (some(time), some(later)) =>
      time < later or (time == later and not (@distance > other.distance))
    (some(_), none) => true
    (none, some(_)) => false
    (none, none) => @distance <= other.distance
  }
}
