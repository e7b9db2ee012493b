// Judges every trial of a chart, a group at a time, with the 32-bit stage to rule hazards out.

part of harbor

// How many trials of one row are searched together.
const group_size = 64

// All the hazards, those that have a wider margin than the rest, if any do, and those of each
// search that looks past a stale vessel.
data Lookout { all: Hazards, wider: Hazards? = none, fresh: List<Hazards> = [] }

// A trial's closest approach to each of those. All but the first are only sought if they're needed,
// and `fresh` is from the last such search that was.
data Findings {
  nearest: Approach = Approach {},
  wider: Approach = Approach {},
  fresh: Approach = Approach {},
}

fn Steering.judge_all(self, shore: Shore, edit trials: [Trial]) {
  proved require every trial in trials { trial.is_sized(@fan) }
  claim every i, was in old trials {
    trials[i].is_same_as(was) and @scene.is_judged(trials[i], @fan)
  }

  centered = @scene.fleet.centered_on(@own)
  lookout = @scene.lookout(centered else @scene.fleet, @own, shore)
  parallel.parts(edit trials, group_bounds(trials), (_, edit group) => {
    @judge_group(lookout, shore, edit group)
  })
}

// Group n is from `result[n]` up to `result[n + 1]`. Its trials differ only in their course
// changes.
fn group_bounds(trials: [Trial]) -> List<Int> {
  var bounds: List<Int> = [0], start = 0
  for end in 1..trials.size + 1 {
    if end == trials.size
        or end - start == group_size
        or not trials[end].shares_row(trials[start]) {
      bounds.push(end)
      start = end
    }
  }

  bounds
}

fn Trial.shares_row(self, other: Trial) -> Bool {
  @speed_change == other.speed_change and @sidestep?.turn_back_in == other.sidestep?.turn_back_in
}

fn Steering.judge_group(self, lookout: Lookout, shore: Shore, edit group: [Trial]) {
  found = @scene.search_group(lookout, shore, @motions(group))
  for k, edit trial in group {
    trial =
      @scene.trial(trial.course_change, trial.speed_change, trial.sidestep, @fan, found[k], shore)
  }
}

// `traffic` has the scene's tracks.
fn Scene.lookout(self, traffic: Fleet, own: Size, shore: Shore) -> Lookout {
  proved require own < traffic.tracks.size

  var lookout = Lookout { all: Hazards.new(traffic, own, shore.segments, :everything) }

  // The further searches are only for what's too near.
  limit = @settings.widest_margin() + 2.0 * tolerance
  if @settings.wider_scope() is some(scope) and @has_hazards(scope) {
    lookout.wider = Hazards.new(traffic, own, shore.segments, scope, limit)
  }

  if @plots.any(plot => plot.target.is_stale) {
    for scope in @settings.fresh_scopes() {
      lookout.fresh.push(Hazards.new(traffic, own, shore.segments, scope, limit))
    }
  }

  lookout
}

// It's an array, since a list would be freed by another thread, and be slow to be used again.
inline fn Scene.search_group(
  self,
  lookout: Lookout,
  shore: Shore,
  motions: [Motion],
) -> [Findings; group_size] {
  proved require 0 < motions.size <= group_size

  approaches = lookout.all.approaches(motions)
  var found = [Findings {}; group_size]
  for k in 0..motions.size { found[k].nearest = approaches.get(k) }

  if lookout.wider is some(wider) {
    further = search_some(wider, motions, k => @leaves_doubt(found[k].nearest, shore))
    for (k, approach) in further { found[k].wider = approach }
  }

  for fresh in lookout.fresh {
    further = search_some(fresh, motions, k => @blames_stale(found[k], shore))
    for (k, approach) in further { found[k].fresh = approach }
  }

  found
}

// The index and the closest approach of each motion that's in doubt.
inline fn search_some(
  hazards: Hazards,
  motions: [Motion],
  is_in_doubt: fn(Size) -> Bool,
) -> List<(Size, Approach)> {
  var doubtful = List<Size>()
  for k in 0..motions.size {
    if is_in_doubt(k) { doubtful.push(k) }
  }

  if doubtful.is_empty() { return [] }
  further = hazards.approaches(doubtful.map(k => motions[k]))
  List.filled_by(doubtful.size, i => (doubtful[i], further.get(i)))
}

// Whether the nearest thing keeps its margin, while something further off may not keep a wider one.
fn Scene.leaves_doubt(self, nearest: Approach, shore: Shore) -> Bool {
  @settings.too_near(@clearance(nearest, shore)) is none
    and not keeps_margin(nearest.distance, @settings.widest_margin())
}

// Whether all that's been found to be too near is a stale vessel.
fn Scene.blames_stale(self, found: Findings, shore: Shore) -> Bool {
  @blocker(found, shore) is some(blocker)
    and @look_past(blocker, found.fresh, shore).hazard.is_stale()
}

// What's too near, whether it's stale or not.
fn Scene.blocker(self, found: Findings, shore: Shore) -> Clearance? {
  if @settings.too_near(@clearance(found.nearest, shore)) is some(nearest) { return nearest }
  if found.wider.names_hazard() { @settings.too_near(@clearance(found.wider, shore)) } else { none }
}

fn Scene.trial(
  self,
  course_change: F64,
  speed_change: F64,
  sidestep: Sidestep?,
  fan: Fan,
  found: Findings,
  shore: Shore,
) -> Trial {
  claim result.is_for(course_change, speed_change, sidestep) and @is_judged(result, fan)

  change_size = fan.size_of(course_change, speed_change)
  nearest = @clearance(found.nearest, shore)
  tried = Trial { course_change, speed_change, change_size, nearest, is_clear: true, sidestep }
  blocker = @blocker(found, shore) else return tried
  proof stays_judged(self, tried, blocker, fan)
  @blamed(tried.blocked(blocker), found.fresh, shore)
}
