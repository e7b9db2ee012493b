// A stale vessel is what blocks a trial only if nothing else does. So where one would be, further
// searches look past her.

part of harbor

// What those searches look at, in turn, until one finds something that's too near.
fn Settings.fresh_scopes(self) -> List<Scope> {
  wider = @wider_scope() else return [:all_but_stale]
  [:all_but_stale, if wider is :vessels { :fresh_vessels } else { wider }]
}

fn Hazard.is_stale(self) -> Bool { self is :vessel(target) and target.is_stale }

// The trial, blamed on what a search that left out the stale vessels found, if that's called for.
fn Scene.blamed(self, trial: Trial, fresh: Approach, shore: Shore) -> Trial {
  claim identical(result, Trial { ..trial, blocked_by: result.blocked_by })
  claim every fan: Fan { not @is_judged(trial, fan) or @is_judged(result, fan) }

  blocker = trial.blocked_by else return trial
  Trial { ..trial, blocked_by: @look_past(blocker, fresh, shore) }
}

// What the search found, if that's too near and the blocker is stale. Otherwise the blocker.
fn Scene.look_past(self, blocker: Clearance, fresh: Approach, shore: Shore) -> Clearance {
  if not (blocker.hazard.is_stale() and fresh.names_hazard()) { return blocker }

  // Searches can differ within the tolerance, but the earlier one has shown that nothing nearer
  // than the blocker is too near.
  distance = greater(fresh.distance, blocker.distance)
  other = @settings.too_near(@clearance(Approach { ..fresh, distance }, shore)) else return blocker
  if other.hazard.is_stale() { panic("a search names a hazard in its scope") }
  other
}

// Searches can differ within the tolerance, so what blocks her may turn out to be the nearest.
fn Trial.blocked(self, blocker: Clearance) -> Trial {
  is_further = @nearest is some(known) and known.distance < blocker.distance
  nearest = if is_further { @nearest } else { some(blocker) }
  Trial { ..self, nearest, is_clear: false, blocked_by: blocker }
}
