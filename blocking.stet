// What blocks a trial, and the order in which that's sought.
//
// A trial is blocked by its nearest thing, if that's inside its own margin. Otherwise it's blocked
// by the nearest thing of the kind that has the wider margin, if that's inside it. If either gives
// a stale vessel, both are tried again without the stale vessels, and she's named only if that
// finds nothing.
//
// The first search and the second each make these queries in order, skipping any that the trial
// doesn't need, and have each answer weighed here.

part of harbor

table Query        | skips_stale: Bool {
  nearest          | false
  wider_kind       | false
  fresh_nearest    | true
  fresh_wider_kind | true
}

// What a query looks at. With equal margins, there's no wider kind to ask about.
fn Query.scope(self, settings: Settings) -> Scope? {
  wider = settings.wider_scope()
  match self {
    :nearest => :everything
    :wider_kind => wider
    :fresh_nearest => :fresh_vessels_and_edges
    :fresh_wider_kind => if wider == :vessels { :fresh_vessels } else { wider }
  }
}

// Whether the query could still change what blocks the trial.
fn Trial.needs(self, query: Query) -> Bool {
  if query.skips_stale { @stale_blocker() is not none } else { @is_clear }
}

fn Trial.stale_blocker(self) -> Clearance? {
  blocker = try @blocked_by
  if blocker.hazard.is_stale() { blocker } else { none }
}

// Fills in an unjudged trial, from the answer to the first query.
fn Scene.judge(self, trial: Trial, fan: Fan, approach: Approach, shore: Shore) -> Trial {
  claim result.is_same_as(trial) and @is_judged(result, fan)

  nearest = @clearance(approach, shore)
  is_blocked = nearest is some(found) and @settings.is_too_near(found)
  Trial {
    ..trial,
    change_size: fan.size_of(trial.course_change, trial.speed_change),
    nearest,
    is_clear: not is_blocked,
    blocked_by: if is_blocked { nearest } else { none },
  }
}

// The verdict on a judged trial, once it has the answer to a query that it needs.
fn Scene.weigh(self, trial: Trial, approach: Approach, shore: Shore) -> Trial {
  claim result.is_same_as(trial) and (trial.is_clear or not result.is_clear)
  claim every fan: Fan { not @is_judged(trial, fan) or @is_judged(result, fan) }

  if not approach.names_hazard() { return trial }
  found = @clearance(approach, shore) else return trial
  if trial.nearest is some(nearest) {
    proof gaps_ascend(margin_from(found.hazard, @settings), margin_from(nearest.hazard, @settings))
  }

  if trial.is_clear { return trial.block_if_too_near(found, @settings) }
  trial.shift_blame_if_too_near(found, @settings)
}

fn Trial.block_if_too_near(self, found: Clearance, settings: Settings) -> Trial {
  if not settings.is_too_near(found) { return self }

  // Answers can differ within the tolerance, so what blocks her may turn out to be the nearest.
  is_further = @nearest is some(known) and known.distance < found.distance
  nearest = if is_further { @nearest } else { some(found) }
  Trial { ..self, nearest, is_clear: false, blocked_by: found }
}

fn Trial.shift_blame_if_too_near(self, found: Clearance, settings: Settings) -> Trial {
  stale = @stale_blocker() else return self

  // Whatever this answer says, the earlier ones have shown that nothing nearer than the stale
  // vessel is too near.
  fresh = Clearance { ..found, distance: greater(found.distance, stale.distance) }
  if not settings.is_too_near(fresh) { return self }
  if fresh.hazard.is_stale() { panic("a search names a hazard in its scope") }
  Trial { ..self, blocked_by: fresh }
}

fn Hazard.is_stale(self) -> Bool { self is :vessel(target) and target.is_stale }
