// When each pair of vessels will be closest.

part of harbor

pub data Encounter {
  // `first` has the lower id.
  first: Target,
  second: Target,
  // The least open water between the two hulls in the look-ahead period, or 0 if they touch.
  distance: F64,
  // How long from now that is. For hulls that touch, it's the first touch.
  closest_in: Duration,
  // When they first come within the margin, which is 0s if they already are, or none if they don't.
  margin_lost_in: Duration?,
}

// Every pair of vessels, once. Those that lose the margin come first, by how soon they do. Ties,
// and the pairs that keep it, go by distance.
pub fn Scene.encounters(self) -> List<Encounter> {
  tested claim every pair in result { pair.is_among(@plots) }
  tested claim has_no_repeats(result) and 2 * result.size == @plots.size * (@plots.size - 1)
  tested claim is_by_urgency(result)

  all_pairs = Pairs.new(@fleet)
  var encounters = List<Encounter>()
  for later, plot in @plots {
    invariant has_no_repeats(encounters) and 2 * encounters.size == later * (later - 1)

    // No pair so far has this vessel in it, so the pairs that she adds are all new.
    invariant every pair in encounters { pair.is_among(@plots[..later]) }

    spec before = encounters.size
    for earlier, pass in passes(all_pairs, later, @settings) {
      invariant encounters.size == before + earlier and has_no_repeats(encounters)
      invariant every i in 0..before { encounters[i].is_among(@plots[..later]) }
      invariant every i in before..encounters.size {
        encounters[i].is_between(@plots[i - before].target, plot.target)
      }

      encounters.push(Encounter.new(@plots[earlier].target, plot.target, pass))
    }
  }

  sort_by_urgency(edit encounters)
  encounters
}

// An encounter's numbers, with its times in seconds.
data Pass { distance: F64, closest_at: F64, margin_lost_at: F64? }

// How the track at `later` passes each one before it.
fn passes(all_pairs: Pairs, later: Size, settings: Settings) -> List<Pass> {
  tested claim result.size == later

  closest = all_pairs.approaches(later, later + 1)
  var passes = closest.map(found => Pass {
    distance: found.distance,
    closest_at: found.time,
    margin_lost_at: none,
  })

  lost =
    closest.filter(found => not settings.keeps_margin(found.distance)).map(found => (later, found))
  for i, time in all_pairs.times_within(settings.margin + rounding_allowance, lost) {
    passes[lost[i].1.other].margin_lost_at = time
  }

  passes
}

fn Encounter.new(a: Target, b: Target, pass: Pass) -> Encounter {
  claim if a.id != b.id { result.is_between(a, b) }

  Encounter {
    first: if a.id < b.id { a } else { b },
    second: if a.id < b.id { b } else { a },
    distance: pass.distance,
    closest_in: duration(pass.closest_at),
    margin_lost_in: pass.margin_lost_at.map(time => duration(time)),
  }
}

// Two stable sorts, with the key that matters most last.
fn sort_by_urgency(edit encounters: List<Encounter>) {
  claim is_permutation(encounters, old encounters) and is_by_urgency(encounters)

  encounters.sort_by(encounter => encounter.distance)
  encounters.sort_by_int(encounter => encounter.margin_lost_in?.micros() else Int.max_value())
}

// The claims above are written in these terms. Targets are compared with their stale flags.

spec fn Encounter.is_between(self, a: Target, b: Target) -> Bool {
  @first.id < @second.id and ((@first == a and @second == b) or (@first == b and @second == a))
}

spec fn Encounter.is_among(self, plots: [Plot]) -> Bool {
  @first.id < @second.id
    and (any plot in plots { plot.target == @first })
    and any plot in plots { plot.target == @second }
}

spec fn has_no_repeats(listed: [Encounter]) -> Bool {
  every i in 0..listed.size {
    every j in 0..i {
      listed[i].first.id != listed[j].first.id or listed[i].second.id != listed[j].second.id
    }
  }
}

// Whatever is listed before a pair that loses the margin loses it too, and no later.
spec fn is_by_urgency(listed: [Encounter]) -> Bool {
  every i in 0..listed.size {
    every j in 0..i {
      if listed[i].margin_lost_in is some(time) {
        listed[j].margin_lost_in is some(sooner) and sooner <= time
      }
    }
  }
}
