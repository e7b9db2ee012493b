// Checks the trial that would be suggested, without the first search's 32-bit stage or its answers.

part of harbor

// Searches again for the trial that would be suggested. If that search finds her nearer to
// something than its margin, its answer stands, and the next smallest change is tried. The two can
// differ within the tolerance, so that isn't a sign of a bug.
fn Steering.confirm_suggestion(self, shore: Shore, edit trials: [Trial]) {
  claim if smallest_clear(trials) is some(best) { @is_confirmed(shore, best) }

  claim every i, was in old trials {
    trials[i].is_same_as(was)
      and (not @scene.is_judged(was, @fan) or @scene.is_judged(trials[i], @fan))
  }

  for rounds_left in reverse 0..trials.size {
    invariant trials.count(trial => trial.is_clear) <= rounds_left

    at = find_smallest_clear(trials) else return
    trials[at] = @rejudge(shore, trials[at])
    if trials[at].is_clear { return }
  }
}

// A clear trial's verdict, after blocking.stet's queries are made afresh.
fn Steering.rejudge(self, shore: Shore, trial: Trial) -> Trial {
  claim result.is_same_as(trial)
  claim not @scene.is_judged(trial, @fan) or @scene.is_judged(result, @fan)
  claim if result.is_clear { identical(result, trial) and @is_confirmed(shore, trial) }

  var verdict = trial
  for query in Query.all {
    scope = query.scope(@scene.settings) else continue
    if not verdict.needs(query) { continue }
    approach = @search_again(shore, trial, scope)

    // This search looks no further than the scope's margin, so she stays clear by distance alone.
    if verdict.is_clear and keeps_margin(approach.distance, @scene.settings.margin_for(scope)) {
      continue
    }

    verdict = @scene.weigh(verdict, approach, shore)
    if verdict.is_clear {
      panic("a search that finds a margin lost names a hazard in its scope")
    }
  }

  verdict
}

fn Steering.search_again(self, shore: Shore, trial: Trial, scope: Scope) -> Approach {
  motions = @motions([trial])
  limit = @scene.settings.margin_for(scope) + 2.0 * tolerance
  recheck.nearest(@scene.fleet.tracks, shore.segments, scope, @own, motions[0], @horizon(), limit)
}

// The claims above are written in these terms.

// A second search that looked at the vessels found them all beyond the margin, and one that looked
// at the edges found them all beyond the edge margin. It has to be beyond, since a collision is
// at 0.
spec fn Steering.is_confirmed(self, shore: Shore, trial: Trial) -> Bool {
  (margin, edge_margin) =
    (@scene.settings.margin, @scene.settings.edge_margin else @scene.settings.margin)
  nearest = @search_again(shore, trial, :everything).distance
  (nearest > margin or @search_again(shore, trial, :vessels).distance > margin)
    and (nearest > edge_margin or @search_again(shore, trial, :edges).distance > edge_margin)
}
