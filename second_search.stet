// Checks the trial that would be suggested, without the first search's 32-bit stage or its answers.

part of harbor

// Searches again for the trial that would be suggested. If that search finds her nearer to
// something than its margin, its answer stands, and the next smallest change is tried. The two can
// differ within the tolerance, so that isn't a sign of a bug.
fn Scene.confirm_suggestion(self, own: Size, fan: Fan, shore: Shore, edit trials: [Trial]) {
  proved require own < @plots.size
  claim if smallest_clear(trials) is some(best) { @is_confirmed(own, fan, shore, best) }

  claim every i, was in old trials {
    trials[i].is_for(was.course_change, was.speed_change, was.sidestep)
      and (not @is_judged(was, fan) or @is_judged(trials[i], fan))
  }

  for rounds_left in reverse 0..trials.size {
    invariant trials.count(trial => trial.is_clear) <= rounds_left

    at = find_smallest_clear(trials) else return
    blocker = @missed_blocker(own, fan, shore, trials[at]) else return
    proof stays_judged(self, trials[at], blocker, fan)
    var blocked = trials[at].blocked(blocker)
    if blocker.hazard.is_stale() {
      for scope in @settings.fresh_scopes() {
        blocked = @blamed(blocked, @search_again(own, fan, shore, blocked, scope), shore)
      }
    }

    trials[at] = blocked
  }
}

// A second search that looked at the vessels found them all beyond the margin, and one that looked
// at the edges found them all beyond the edge margin. It has to be beyond, since a collision is
// at 0.
spec fn Scene.is_confirmed(self, own: Size, fan: Fan, shore: Shore, trial: Trial) -> Bool {
  if own >= @plots.size { return false }
  (margin, edge_margin) = (@settings.margin, @settings.edge_margin else @settings.margin)
  nearest = @search_again(own, fan, shore, trial, :everything).distance
  (nearest > margin or @search_again(own, fan, shore, trial, :vessels).distance > margin)
    and (nearest > edge_margin
      or @search_again(own, fan, shore, trial, :edges).distance > edge_margin)
}

// Holds everything to the narrower margin, and then one kind of hazard to any wider one.
fn Scene.missed_blocker(self, own: Size, fan: Fan, shore: Shore, trial: Trial) -> Clearance? {
  proved require own < @plots.size
  claim if result is some(blocker) {
    @is_too_near(blocker)
  } else {
    @is_confirmed(own, fan, shore, trial)
  }

  var approach = @search_again(own, fan, shore, trial, :everything)
  if keeps_margin(approach.distance, @settings.margin_for(:everything)) {
    wider = try @settings.wider_scope()
    approach = @search_again(own, fan, shore, trial, wider)
    if keeps_margin(approach.distance, @settings.margin_for(wider)) { return none }
  }

  blocker = @settings.too_near(@clearance(approach, shore))
  blocker else panic("a search that finds a margin lost names a hazard in its scope")
}

fn Scene.search_again(
  self,
  own: Size,
  fan: Fan,
  shore: Shore,
  trial: Trial,
  scope: Scope,
) -> Approach {
  proved require own < @plots.size

  turn_back = trial.sidestep?.turn_back_in
  motions = @motions(own, [trial.course_change], trial.speed_change, fan, turn_back)
  limit = @settings.margin_for(scope) + 2.0 * tolerance
  recheck.nearest(@fleet.tracks, shore.segments, scope, own, motions[0], @fleet.grid.horizon, limit)
}
