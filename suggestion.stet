// Picks the smallest change that keeps the margin.

part of harbor

// Advice that rests on stale positions is a case of its own, so that a caller can't overlook it.
// Each list has the ids of the stale vessels.
pub type Suggestion = clear(Trial) | clear_but_stale(Trial, List<Int>) | none_clear(List<Int>)

// The clear trial with the least `change_size`, which is no change if the plan is clear already. A
// tie goes to the one that's furthest to starboard, and then to the slower.
pub fn Chart.suggestion(self) -> Suggestion {
  claim match result {
    :clear(best) => is_smallest_clear(best, @trials) and @stale_ids.is_empty()
    :clear_but_stale(best, ids) => is_smallest_clear(best, @trials) and ids == @stale_ids
    :none_clear(ids) => ids == @stale_ids and every trial in @trials { not trial.is_clear }
  }

  best = smallest_clear(@trials) else return :none_clear(@stale_ids)
  if @stale_ids.is_empty() { :clear(best) } else { :clear_but_stale(best, @stale_ids) }
}

spec fn is_smallest_clear(best: Trial, trials: [Trial]) -> Bool {
  best.is_clear and (any trial in trials { identical(trial, best) }) and every trial in trials {
    not (trial.is_clear and trial.change_size < best.change_size)
  }
}

fn smallest_clear(trials: [Trial]) -> Trial? {
  var best: Trial? = none
  for trial in trials {
    if not trial.is_clear { continue }
    if best is some(other) and not trial.is_better_than(other) { continue }
    best = trial
  }

  best
}

fn Trial.is_better_than(self, other: Trial) -> Bool {
  if @change_size != other.change_size { return @change_size < other.change_size }
  if @course_change != other.course_change { return @course_change > other.course_change }
  @speed_change < other.speed_change
}
