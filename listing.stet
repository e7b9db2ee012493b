// Turns a ranking's passes into encounters, a part at a time.

part of harbor

// Fills in the whole list. Its first section, of pairs that lose the margin, isn't in order yet.
fn list_all(
  ranked: Ranking,
  ends: [Int],
  all_pairs: Pairs,
  plots: [Plot],
  edit listed: [Encounter],
) {
  proved require all_pairs.track_count() == plots.size
  proved require is_for(ranked, plots) and ranked.are_ends(ends)
  proved require listed.size == pairs_among(ranked.track_count)
  claim are_parts(listed, ranked, ends, ranked.part_count(), plots)

  // A few vessels' list isn't worth waking a thread for.
  if ranked.batch_count() <= 1 {
    for part in 0..ends.size - 1 {
      invariant are_parts(listed, ranked, ends, part, plots)

      list_part(ranked, part, all_pairs, plots, edit listed[ends[part]..ends[part + 1]])
    }

    return
  }

  parallel.parts(edit listed, ends, (part, edit stretch) => {
    invariant are_parts(listed, ranked, ends, part, plots)

    list_part(ranked, part, all_pairs, plots, edit stretch)
  })
}

fn list_part(
  ranked: Ranking,
  part: Size,
  all_pairs: Pairs,
  plots: [Plot],
  edit listed: [Encounter],
) {
  proved require all_pairs.track_count() == plots.size
  proved require is_for(ranked, plots) and part < ranked.part_count()
  proved require listed.size == ranked.start(part + 1) - ranked.start(part)
  claim are_in_step(listed, plots) and every pair in listed { pair.is_from(ranked, part, plots) }

  if listed.is_empty() { return }
  passes = ranked.passes(part)
  proof ids_tell_who_is_still(plots)
  if part < ranked.batch_count() {
    list_losing(passes, all_pairs, ranked.triage.least_gap, plots, edit listed)
  } else {
    prove every pass in passes { bands.is_in_band(pass.distance, ranked.band(part)) }
    list_band(passes, ranked.triage.least_gap, plots, edit listed)
  }
}

fn list_losing(
  passes: [Pass],
  all_pairs: Pairs,
  least_gap: F64,
  plots: [Plot],
  edit listed: [Encounter],
) {
  proved require all_pairs.track_count() == plots.size
  proved require can_list(passes, plots) and listed.size == passes.size
  claim every i, pair in listed {
    pair.shows(passes[i], plots) and pair.margin_lost_in is not none
  }

  claim has_no_repeats(listed)

  closest = passes.map(pass => Closest {
    later: pass.later,
    earlier: pass.earlier,
    time: pass.time.float_seconds(),
  })

  times = all_pairs.times_within(least_gap, closest)
  for at, pass in passes { listed[at] = Encounter.new(pass, duration(times[at]), plots) }
}

simd fn list_band(passes: [Pass], least_gap: F64, plots: [Plot], edit listed: [Encounter]) {
  proved require can_list(passes, plots) and listed.size == passes.size
  proved require any band in 1..bands.band_count {
    every pass in passes { bands.is_in_band(pass.distance, band) }
  }

  claim every pair in listed {
    (pair.margin_lost_in is none) == (pair.distance >= least_gap)
      and any pass in passes { pair.shows(pass, plots) }
  }

  claim has_no_repeats(listed)
  claim every i in 0..listed.size {
    every j in 0..i { listed[j].distance <= listed[i].distance }
  }

  order = bands.nearest_first(passes.map(pass => pass.distance))
  for at, index in order {
    // Any pair here that's inside the margin lies still, so it's inside already.
    margin_lost_in = if passes[index].distance >= least_gap { none } else { some(0s) }
    listed[at] = Encounter.new(passes[index], margin_lost_in, plots)
  }
}

inline fn Encounter.new(pass: Pass, margin_lost_in: Duration?, plots: [Plot]) -> Encounter {
  proved require pass.earlier < pass.later < plots.size
  claim result.margin_lost_in == margin_lost_in
  claim if plots[pass.earlier].target.id != plots[pass.later].target.id {
    result.shows(pass, plots)
  }

  is_in_order = plots[pass.earlier].target.id < plots[pass.later].target.id
  first = if is_in_order { pass.earlier } else { pass.later }
  second = if is_in_order { pass.later } else { pass.earlier }
  Encounter {
    first: plots[first].target,
    second: plots[second].target,
    distance: pass.distance,
    closest_in: pass.time,
    margin_lost_in,
  }
}

// The claims above are written in these terms.

spec fn is_for(ranked: Ranking, plots: [Plot]) -> Bool {
  ranked.track_count == plots.size == ranked.triage.still.size
    and plots.all_distinct(plot => plot.target.id)
    and every i, plot in plots { ranked.triage.still[i] == plot.lies_still }
}

spec fn can_list(passes: [Pass], plots: [Plot]) -> Bool {
  ranking.are_different(passes)
    and plots.all_distinct(plot => plot.target.id)
    and every pass in passes { pass.earlier < pass.later < plots.size }
}

spec fn Encounter.shows(self, pass: Pass, plots: [Plot]) -> Bool {
  pass.earlier < pass.later < plots.size
    and @is_between(plots[pass.earlier].target, plots[pass.later].target)
    and identical(@distance, pass.distance)
}

spec fn Encounter.is_between(self, a: Target, b: Target) -> Bool {
  @first.id < @second.id and ((@first == a and @second == b) or (@first == b and @second == a))
}

spec fn Encounter.is_from(self, ranked: Ranking, part: Int, plots: [Plot]) -> Bool {
  opaque

  @is_losing(plots) == (ranked.section(part) is :losing)
    and @lies_still(plots) == (ranked.section(part) is :still)
    and (@margin_lost_in is none) == (@distance >= ranked.triage.least_gap)
    and any pass: Pass { ranked.has(part, pass) and @shows(pass, plots) }
}

// They're different pairs, and they're in order unless this one is in the first section.
spec fn Encounter.may_precede(self, next: Encounter, plots: [Plot]) -> Bool {
  opaque

  (@first.id != next.first.id or @second.id != next.second.id)
    and (@is_losing(plots) or @goes_before(next, plots))
}

spec fn are_in_step(listed: [Encounter], plots: [Plot]) -> Bool {
  every i in 0..listed.size {
    every j in 0..i { listed[j].may_precede(listed[i], plots) }
  }
}

// Each of the first `count` parts has been filled in.
spec fn are_parts(
  listed: [Encounter],
  ranked: Ranking,
  ends: [Int],
  count: Int,
  plots: [Plot],
) -> Bool {
  count < ends.size and every part in 0..count {
    every i in max(ends[part], 0)..min(ends[part + 1], listed.size) {
      listed[i].is_from(ranked, part, plots)
        and every j in max(ends[part], 0)..i { listed[j].may_precede(listed[i], plots) }
    }
  }
}

proof fn ids_tell_who_is_still(plots: [Plot]) {
  require plots.all_distinct(plot => plot.target.id)
  claim every plot in plots { is_still(plot.target.id, plots) == plot.lies_still }
}

proof fn parts_make_a_list(listed: [Encounter], ranked: Ranking, ends: [Int], plots: [Plot]) {
  require is_for(ranked, plots), ranked.are_ends(ends), listed.size == ends[ranked.part_count()]
  require are_parts(listed, ranked, ends, ranked.part_count(), plots)
  claim every i, pair in listed {
    pair.is_losing(plots) == (i < ends[ranked.batch_count()])
      and (pair.margin_lost_in is none) == (pair.distance >= ranked.triage.least_gap)
      and pair.is_among(plots)
  }

  claim are_in_step(listed, plots)

  ends_rise(ranked, ends)
  prove every i, pair in listed { pair.is_from(ranked, part_at(ends, i), plots) }
  prove every i in 0..listed.size {
    every j in 0..i { listed[j].may_precede(listed[i], plots) }
  } by {
    if part_at(ends, j) < part_at(ends, i) {
      parts_are_in_step(ranked, part_at(ends, j), listed[j], part_at(ends, i), listed[i], plots)
    }
  }
}

// The part that has the encounter at this index.
spec fn part_at(ends: [Int], index: Int) -> Int {
  decreases ends.size
  claim if ends.size > 0 and ends[0] <= index < ends[ends.size - 1] {
    0 <= result < ends.size - 1 and ends[result] <= index < ends[result + 1]
  }

  last = ends.size - 2
  if last <= 0 or ends[last] <= index { last } else { part_at(ends[..last + 1], index) }
}

proof fn ends_rise(ranked: Ranking, ends: [Int]) {
  require ranked.are_ends(ends)
  claim every i in 0..ends.size {
    every j in 0..i { ends[j] <= ends[i] }
  }
}

proof fn parts_are_in_step(
  ranked: Ranking,
  early: Int,
  a: Encounter,
  late: Int,
  b: Encounter,
  plots: [Plot],
) {
  require is_for(ranked, plots), early < late
  require a.is_from(ranked, early, plots), b.is_from(ranked, late, plots)
  claim a.may_precede(b, plots)

  prove every one: Pass {
    every other: Pass {
      if ranked.has(early, one) and ranked.has(late, other) {
        not one.is_same_pair(other)
          and (early < ranked.batch_count()
            or ranked.section(early) != ranked.section(late)
            or one.distance < other.distance)
      }
    }
  } by {
    ranking.parts_are_in_order(ranked, early, one, late, other)
  }
}
