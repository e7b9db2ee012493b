// The terms in which the claims about a chart's trials are written. None of this is built.

part of harbor

spec fn is_grid(trials: [Trial], courses: [F64], speeds: [F64]) -> Bool {
  trials.size == speeds.size * courses.size and every row, speed in speeds {
    every column, course in courses {
      trials[row * courses.size + column].is_for(course, speed, none)
    }
  }
}

spec fn Trial.is_for(self, course_change: F64, speed_change: F64, sidestep: Sidestep?) -> Bool {
  identical(@course_change, course_change)
    and identical(@speed_change, speed_change)
    and identical(@sidestep, sidestep)
}

spec fn Trial.is_same_as(self, other: Trial) -> Bool {
  @is_for(other.course_change, other.speed_change, other.sidestep)
}

// Only a ship that's alone has nothing nearest, and she's clear.
spec fn Scene.is_judged(self, trial: Trial, fan: Fan) -> Bool {
  opaque

  is_alone = @plots.size == 1 and @edges.is_empty()
  trial.is_sized(fan) and trial.is_clear == (trial.blocked_by is none) and match trial.nearest {
    none => is_alone and trial.is_clear
    some(nearest) =>
      not is_alone and @is_flagged(nearest.hazard) and @explains(trial.blocked_by, nearest)
  }
}

// The size is a whole number of millionths, and only no change has none.
spec fn Trial.is_sized(self, fan: Fan) -> Bool {
  if @course_change == 0.0 and @speed_change == 0.0 { return @change_size == 0.0 }
  millionths = ((@course_change.abs() + @speed_change.abs() * fan.degrees_per_knot) * 1e6).round()
  identical(@change_size, if millionths < 1.0 { 0.000001 } else { millionths / 1e6 })
}

// What blocks a trial is inside its own margin. If that isn't the nearest thing, then the nearest
// keeps its margin, which is the narrower one, or else it's a stale vessel, and the blocker isn't.
spec fn Scene.explains(self, blocked_by: Clearance?, nearest: Clearance) -> Bool {
  margin = margin_from(nearest.hazard, @settings)
  is_kept = keeps_margin(nearest.distance, margin) and is_verdict(true, nearest.distance, margin)
  blocker = blocked_by else return is_kept
  lost = margin_from(blocker.hazard, @settings)
  looks_past = nearest.hazard.is_stale()
    and not blocker.hazard.is_stale()
    and is_verdict(false, nearest.distance, margin)
    and not (blocker.distance < nearest.distance)
  @is_flagged(blocker.hazard)
    and is_verdict(false, blocker.distance, lost)
    and (identical(blocker, nearest)
      or (is_kept and nearest.distance < blocker.distance and margin < lost)
      or looks_past)
}

spec fn margin_from(hazard: Hazard, settings: Settings) -> F64 {
  if hazard is :edge(_) and settings.edge_margin is some(given) { given } else { settings.margin }
}

// A vessel that's named has her own stale flag.
spec fn Scene.is_flagged(self, hazard: Hazard) -> Bool {
  :vessel(target) = hazard else return true
  any plot in @plots { plot.target == target }
}
