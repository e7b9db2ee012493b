// Turns a ranking's passes into encounters, a part at a time.

part of harbor

// Fills in the whole list. Those that lose the margin come first, but aren't in order yet.
fn list_all(
  ranked: Ranking,
  ends: [Int],
  all_pairs: Pairs,
  targets: [Target],
  edit listed: [Encounter],
) {
  proved require all_pairs.track_count() == targets.size
  proved require is_for(ranked, targets) and ranked.are_ends(ends)
  proved require listed.size == pairs_among(ranked.track_count)
  claim are_parts(listed, ranked, ends, ranked.part_count(), targets)

  // A few vessels' list isn't worth waking a thread for.
  if ranked.batch_count() <= 1 {
    for part in 0..ends.size - 1 {
      invariant are_parts(listed, ranked, ends, part, targets)

      list_part(ranked, part, all_pairs, targets, edit listed[ends[part]..ends[part + 1]])
    }

    return
  }

  parallel.parts(edit listed, ends, (part, edit stretch) => {
    invariant are_parts(listed, ranked, ends, part, targets)

    list_part(ranked, part, all_pairs, targets, edit stretch)
  })
}

fn list_part(
  ranked: Ranking,
  part: Size,
  all_pairs: Pairs,
  targets: [Target],
  edit listed: [Encounter],
) {
  proved require all_pairs.track_count() == targets.size
  proved require is_for(ranked, targets) and part < ranked.part_count()
  proved require listed.size == ranked.start(part + 1) - ranked.start(part)
  claim are_in_step(listed) and every pair in listed { pair.is_from(ranked, part, targets) }

  if listed.is_empty() { return }
  passes = ranked.passes(part)
  if part < ranked.batch_count() {
    list_losing(passes, all_pairs, ranked.least, targets, edit listed)
  } else {
    prove every pass in passes { bands.is_in_band(pass.distance, ranked.band(part)) }
    list_keeping(passes, targets, edit listed)
  }
}

fn list_losing(
  passes: [Pass],
  all_pairs: Pairs,
  least_gap: F64,
  targets: [Target],
  edit listed: [Encounter],
) {
  proved require all_pairs.track_count() == targets.size
  proved require can_list(passes, targets) and listed.size == passes.size
  claim every i, pair in listed {
    pair.shows(passes[i], targets) and pair.margin_lost_in is not none
  }

  claim are_in_step(listed)

  closest = passes.map(pass => Closest {
    later: pass.later,
    earlier: pass.earlier,
    time: pass.time.float_seconds(),
  })

  times = all_pairs.times_within(least_gap, closest)
  for at, pass in passes {
    invariant every i in 0..at {
      listed[i].shows(passes[i], targets) and listed[i].margin_lost_in is not none
    }

    listed[at] = Encounter { ..Encounter.new(pass, targets), margin_lost_in: duration(times[at]) }
  }
}

simd fn list_keeping(passes: [Pass], targets: [Target], edit listed: [Encounter]) {
  proved require can_list(passes, targets) and listed.size == passes.size
  proved require any band in 1..bands.band_count {
    every pass in passes { bands.is_in_band(pass.distance, band) }
  }

  claim every pair in listed {
    pair.margin_lost_in is none and any pass in passes { pair.shows(pass, targets) }
  }

  claim are_in_step(listed)

  order = bands.nearest_first(passes.map(pass => pass.distance))
  for at, index in order { listed[at] = Encounter.new(passes[index], targets) }
}

// An encounter that keeps the margin.
inline fn Encounter.new(pass: Pass, targets: [Target]) -> Encounter {
  proved require pass.earlier < pass.later < targets.size
  claim result.margin_lost_in is none
  claim if targets[pass.earlier].id != targets[pass.later].id { result.shows(pass, targets) }

  is_in_order = targets[pass.earlier].id < targets[pass.later].id
  first = if is_in_order { pass.earlier } else { pass.later }
  second = if is_in_order { pass.later } else { pass.earlier }
  Encounter {
    first: targets[first],
    second: targets[second],
    distance: pass.distance,
    closest_in: pass.time,
    margin_lost_in: none,
  }
}

// The claims above are written in these terms.

spec fn is_for(ranked: Ranking, targets: [Target]) -> Bool {
  ranked.track_count == targets.size
    and ranked.least >= 0.0
    and targets.all_distinct(target => target.id)
}

spec fn can_list(passes: [Pass], targets: [Target]) -> Bool {
  ranking.are_different(passes)
    and targets.all_distinct(target => target.id)
    and every pass in passes { pass.earlier < pass.later < targets.size }
}

spec fn Encounter.shows(self, pass: Pass, targets: [Target]) -> Bool {
  pass.earlier < pass.later < targets.size
    and @is_between(targets[pass.earlier], targets[pass.later])
    and identical(@distance, pass.distance)
}

spec fn Encounter.is_between(self, a: Target, b: Target) -> Bool {
  @first.id < @second.id and ((@first == a and @second == b) or (@first == b and @second == a))
}

spec fn Encounter.is_from(self, ranked: Ranking, part: Int, targets: [Target]) -> Bool {
  opaque

  (@margin_lost_in is none) == (part >= ranked.batch_count())
    and (@margin_lost_in is none) == (@distance >= ranked.least)
    and any pass: Pass { ranked.has(part, pass) and @shows(pass, targets) }
}

// They're different pairs, and if both keep the margin then this one isn't the further.
spec fn Encounter.may_precede(self, next: Encounter) -> Bool {
  opaque

  (@first.id != next.first.id or @second.id != next.second.id)
    and (@margin_lost_in is not none
      or (next.margin_lost_in is none and @distance <= next.distance))
}

spec fn are_in_step(listed: [Encounter]) -> Bool {
  every i in 0..listed.size {
    every j in 0..i { listed[j].may_precede(listed[i]) }
  }
}

// Each of the first `count` parts has been filled in.
spec fn are_parts(
  listed: [Encounter],
  ranked: Ranking,
  ends: [Int],
  count: Int,
  targets: [Target],
) -> Bool {
  count < ends.size and every part in 0..count {
    every i in max(ends[part], 0)..min(ends[part + 1], listed.size) {
      listed[i].is_from(ranked, part, targets)
        and every j in max(ends[part], 0)..i { listed[j].may_precede(listed[i]) }
    }
  }
}

proof fn parts_make_a_list(listed: [Encounter], ranked: Ranking, ends: [Int], targets: [Target]) {
  require is_for(ranked, targets), ranked.are_ends(ends), listed.size == ends[ranked.part_count()]
  require are_parts(listed, ranked, ends, ranked.part_count(), targets)
  claim every i, pair in listed {
    (pair.margin_lost_in is none) == (i >= ends[ranked.batch_count()])
      and (pair.margin_lost_in is none) == (pair.distance >= ranked.least)
      and pair.first.id < pair.second.id
      and targets.has(pair.first)
      and targets.has(pair.second)
  }

  claim are_in_step(listed)

  ends_rise(ranked, ends)
  prove every i, pair in listed { pair.is_from(ranked, part_at(ends, i), targets) }
  prove every i in 0..listed.size {
    every j in 0..i { listed[j].may_precede(listed[i]) }
  } by {
    if part_at(ends, j) < part_at(ends, i) {
      parts_are_in_step(ranked, part_at(ends, j), listed[j], part_at(ends, i), listed[i], targets)
    }
  }
}

// The part that has the encounter at this index.
spec fn part_at(ends: [Int], index: Int) -> Int {
  decreases ends.size
  claim if ends.size > 0 and ends[0] <= index < ends[ends.size - 1] {
    0 <= result < ends.size - 1 and ends[result] <= index < ends[result + 1]
  }

  last = ends.size - 2
  if last <= 0 or ends[last] <= index { last } else { part_at(ends[..last + 1], index) }
}

proof fn ends_rise(ranked: Ranking, ends: [Int]) {
  require ranked.are_ends(ends)
  claim every i in 0..ends.size {
    every j in 0..i { ends[j] <= ends[i] }
  }
}

proof fn parts_are_in_step(
  ranked: Ranking,
  early: Int,
  a: Encounter,
  late: Int,
  b: Encounter,
  targets: [Target],
) {
  require is_for(ranked, targets), early < late
  require a.is_from(ranked, early, targets), b.is_from(ranked, late, targets)
  claim a.may_precede(b)

  prove every one: Pass {
    every other: Pass {
      if ranked.has(early, one) and ranked.has(late, other) {
        not one.is_same_pair(other)
          and (early < ranked.batch_count() or one.distance < other.distance)
      }
    }
  } by {
    ranking.parts_are_in_order(ranked, early, one, late, other)
  }
}
