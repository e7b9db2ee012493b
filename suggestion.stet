// Picks the smallest change that keeps the margin.

part of harbor

// Advice that rests on stale positions is a case of its own, so that a caller can't overlook it.
// Each list has the ids of the stale vessels.
pub type Suggestion = clear(Trial) | clear_but_stale(Trial, List<Int>) | none_clear(List<Int>)

// The clear trial with the least `change_size`, which is no change if the plan is clear already. A
// tie goes to the one that's furthest to starboard, then to the slower, and then to the earliest
// turn-back time, with the lasting trial last. Its `sidestep` says which kind it is.
pub fn Chart.suggestion(self) -> Suggestion {
  claim match result {
    :clear(best) => is_smallest_clear(best, @trials) and @stale_ids.is_empty()
    :clear_but_stale(best, ids) =>
      is_smallest_clear(best, @trials) and ids == @stale_ids and not ids.is_empty()
    :none_clear(ids) => ids == @stale_ids and every trial in @trials { not trial.is_clear }
  }

  // It's the trial that `Scene.chart` has confirmed.
  claim if result is :clear(best) | :clear_but_stale(best, _) {
    smallest_clear(@trials) is some(confirmed) and identical(best, confirmed)
  }

  best = smallest_clear(@trials) else return :none_clear(@stale_ids)
  if @stale_ids.is_empty() { :clear(best) } else { :clear_but_stale(best, @stale_ids) }
}

spec fn is_smallest_clear(best: Trial, trials: [Trial]) -> Bool {
  best.is_clear
    and (any trial in trials { identical(trial, best) })
    and every trial in trials { not (trial.is_clear and comes_before(trial, best)) }
}

spec fn comes_before(a: Trial, b: Trial) -> Bool {
  turns_back_first = match (a.sidestep, b.sidestep) {
    (none, _) => false
    (some(_), none) => true
    (some(one), some(other)) => one.turn_back_in < other.turn_back_in
  }

  wins_tie = a.course_change > b.course_change
    or (a.course_change == b.course_change and a.speed_change < b.speed_change)
    or (a.course_change == b.course_change
      and a.speed_change == b.speed_change
      and turns_back_first)
  a.change_size < b.change_size or (a.change_size == b.change_size and wins_tie)
}

fn smallest_clear(trials: [Trial]) -> Trial? { trials[try find_smallest_clear(trials)] }

fn find_smallest_clear(trials: [Trial]) -> Size? {
  claim if result is some(at) { at < trials.size and trials[at].is_clear }

  var best: Size? = none
  for at, trial in trials {
    if not trial.is_clear { continue }
    if best is some(other) and not trial.is_better_than(trials[other]) { continue }
    best = at
  }

  best
}

fn Trial.is_better_than(self, other: Trial) -> Bool {
  if @change_size != other.change_size { return @change_size < other.change_size }
  if @course_change != other.course_change { return @course_change > other.course_change }
  if @speed_change != other.speed_change { return @speed_change < other.speed_change }
  time = @sidestep?.turn_back_in else return false
  other_time = other.sidestep?.turn_back_in else return true
  time < other_time
}
