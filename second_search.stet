// Checks the trial that would be suggested, without the first search's 32-bit stage or its answers.

part of harbor

// Searches again for the trial that would be suggested. If that search finds her nearer to
// something than its margin, its answer stands, and the next smallest change is tried. The two can
// differ within the tolerance, so that isn't a sign of a bug.
fn Steering.confirm_suggestion(self, shore: Shore, edit trials: [Trial]) {
  claim if smallest_clear(trials) is some(best) { @is_confirmed(shore, best) }

  claim every i, was in old trials {
    trials[i].is_same_as(was)
      and (not @scene.is_judged(was, @fan) or @scene.is_judged(trials[i], @fan))
  }

  for rounds_left in reverse 0..trials.size {
    invariant trials.count(trial => trial.is_clear) <= rounds_left

    at = find_smallest_clear(trials) else return
    blocker = @missed_blocker(shore, trials[at]) else return
    proof stays_judged(@scene, trials[at], blocker, @fan)
    var blocked = trials[at].blocked(blocker)
    if blocker.hazard.is_stale() {
      for scope in @scene.settings.fresh_scopes() {
        blocked = @scene.blamed(blocked, @search_again(shore, blocked, scope), shore)
      }
    }

    trials[at] = blocked
  }
}

// A second search that looked at the vessels found them all beyond the margin, and one that looked
// at the edges found them all beyond the edge margin. It has to be beyond, since a collision is
// at 0.
spec fn Steering.is_confirmed(self, shore: Shore, trial: Trial) -> Bool {
  (margin, edge_margin) =
    (@scene.settings.margin, @scene.settings.edge_margin else @scene.settings.margin)
  nearest = @search_again(shore, trial, :everything).distance
  (nearest > margin or @search_again(shore, trial, :vessels).distance > margin)
    and (nearest > edge_margin or @search_again(shore, trial, :edges).distance > edge_margin)
}

// Holds everything to the narrower margin, and then one kind of hazard to any wider one.
fn Steering.missed_blocker(self, shore: Shore, trial: Trial) -> Clearance? {
  claim if result is some(blocker) {
    @scene.is_too_near(blocker)
  } else {
    @is_confirmed(shore, trial)
  }

  var approach = @search_again(shore, trial, :everything)
  if keeps_margin(approach.distance, @scene.settings.margin_for(:everything)) {
    wider = try @scene.settings.wider_scope()
    approach = @search_again(shore, trial, wider)
    if keeps_margin(approach.distance, @scene.settings.margin_for(wider)) { return none }
  }

  blocker = @scene.settings.too_near(@scene.clearance(approach, shore))
  blocker else panic("a search that finds a margin lost names a hazard in its scope")
}

fn Steering.search_again(self, shore: Shore, trial: Trial, scope: Scope) -> Approach {
  motions = @motions([trial])
  limit = @scene.settings.margin_for(scope) + 2.0 * tolerance
  recheck.nearest(@scene.fleet.tracks, shore.segments, scope, @own, motions[0], @horizon(), limit)
}
