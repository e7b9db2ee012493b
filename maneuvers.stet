// Tests a fan of course and speed changes for one ship.

part of harbor

// `edge` holds an index into the edges that the scene was given.
pub type Hazard = vessel(Target) | edge(Int)

// Something that a trial passes, how near she comes to it, and when.
pub data Clearance { hazard: Hazard, distance: F64, closest_in: Duration }

pub data Trial {
  course_change: F64,
  speed_change: F64,
  // The two changes together, in degrees, by the fan's `degrees_per_knot`, to the nearest
  // millionth. Only no change has the size 0.
  change_size: F64,
  // If she hits anything, it's the first thing hit. It's none if she's alone, with no edges.
  nearest: Clearance?,
  // Whether she keeps the margin from every vessel, and the edge margin from every edge, throughout
  // the look-ahead period.
  is_clear: Bool,
  // This is none for a lasting trial, in which she doesn't turn back.
  sidestep: Sidestep? = none,
  // What she comes too near, or none if she's clear. It's the nearest thing, unless that keeps its
  // margin and something further off doesn't keep a wider one. But it's a stale vessel only if
  // nothing else is too near, and is otherwise chosen as if the stale vessels weren't there.
  blocked_by: Clearance? = none,
}

// `trials` has a row of lasting trials for each speed change, and in each row a trial for each
// course change. Any sidesteps follow those. The lists of changes and times are in ascending order.
pub type Chart {
  pub readonly course_changes: List<F64>,
  pub readonly speed_changes: List<F64>,
  pub readonly turn_back_times: List<Duration>,
  pub readonly trials: List<Trial>,
  // The whole chart rests on these vessels' stale positions, which may include the ship's own.
  pub readonly stale_ids: List<Int>,
} where trials.size >= speed_changes.size * course_changes.size

// Every segment of every edge, and where in that list each edge ends.
data Shore { segments: List<Segment>, edge_ends: List<Size> }

// All the hazards, those that have a wider margin than the rest, if any do, and those of each
// search that looks past a stale vessel.
data Lookout { all: Hazards, wider: Hazards? = none, fresh: List<Hazards> = [] }

// A trial's closest approach to each of those. All but the first are only sought if they're needed,
// and `fresh` is from the last such search that was.
data Findings {
  nearest: Approach = Approach {},
  wider: Approach = Approach {},
  fresh: Approach = Approach {},
}

// How many trials of one speed are searched together.
const group_size = 64

// Tries each maneuver for the ship that has this id. It starts now, and the other vessels keep to
// their plans.
pub fn Scene.chart(self, id: Int, fan: Fan) -> Chart fails Problem {
  claim if succeeds { are_stale_ids(result.stale_ids, @plots) }

  // The chart has the fan's changes and no others, and a trial for each course at each speed.
  claim if succeeds {
    any own in @plots {
      own.target.id == id and fan.has_axes(result.course_changes, result.speed_changes, own.knots)
    }
  }

  claim if succeeds {
    lasting = result.trials[..result.trials.size - result.sidesteps().size]
    is_grid(lasting, result.course_changes, result.speed_changes)
  }

  // After those it has the sidesteps that fit, each once and in order, and nothing else.
  claim if succeeds {
    fan.has_times(result.turn_back_times) and are_in_order(result.sidesteps())
  }

  claim if succeeds {
    (times, speeds, courses) = (result.turn_back_times, result.speed_changes, result.course_changes)
    any index, own in @plots {
      own.target.id == id and @are_sidesteps(result.sidesteps(), index, fan, times, speeds, courses)
    }
  }

  // Each of them changes her course, and reports her back on it within the look-ahead period.
  claim if succeeds {
    every trial in result.sidesteps() {
      trial.sidestep is some(step)
        and step.back_on_course_in <= @settings.look_ahead
        and trial.course_change != 0.0
    }
  }

  claim if succeeds {
    every trial in result.trials { @is_judged(trial, fan) }
  }

  // The trial that it suggests has passed a second search, which has no 32-bit stage.
  claim if succeeds and smallest_clear(result.trials) is some(best) {
    any index, own in @plots {
      own.target.id == id and @is_confirmed(index, fan, @shore(), best)
    }
  }

  index = @plots.find_where(plot => plot.target.id == id) else fail :unknown_id(id)
  (course_changes, speed_changes) = fan.axes(@plots[index].knots)
  shore = @shore()
  centered = @fleet.centered_on(index)
  lookout = @lookout(centered else @fleet, index, shore)
  count = speed_changes.size.checked_mul(course_changes.size) else out_of_memory()
  groups_in_row = course_changes.size.ceil_div(group_size)
  groups = parallel.filled_by(speed_changes.size * groups_in_row, i => {
    courses = course_changes.chunk_up_to(i % groups_in_row, group_size)
    @search_group(lookout, shore, @motions(index, courses, speed_changes[i / groups_in_row], fan))
  })

  var trials = List<Trial>()
  trials.reserve_exact(count)
  for row, speed_change in speed_changes {
    for column, course_change in course_changes {
      invariant is_grid(trials[..trials.size - column], course_changes, speed_changes[..row])
      invariant every k in 0..column {
        trials[trials.size - column + k].is_for(course_changes[k], speed_change, none)
      }

      invariant every trial in trials { @is_judged(trial, fan) }

      found = groups[row * groups_in_row + column / group_size][column % group_size]
      trials.push(@trial(course_change, speed_change, none, fan, found, shore))
    }
  }

  times = fan.sorted_times()
  sidesteps = @sidesteps(index, fan, shore, lookout, times, speed_changes, course_changes)
  trials.extend(sidesteps)
  @confirm_suggestion(index, fan, shore, edit trials)
  proof same_sidesteps(
    self,
    sidesteps,
    trials[count..],
    index,
    fan,
    times,
    speed_changes,
    course_changes,
  )
  Chart { course_changes, speed_changes, turn_back_times: times, trials, stale_ids: @stale_ids() }
}

// `traffic` has the scene's tracks.
fn Scene.lookout(self, traffic: Fleet, own: Size, shore: Shore) -> Lookout {
  proved require own < traffic.tracks.size

  var lookout = Lookout { all: Hazards.new(traffic, own, shore.segments, :everything) }

  // The further searches are only for what's too near.
  limit = @settings.widest_margin() + 2.0 * tolerance
  if @settings.wider_scope() is some(scope) and @has_hazards(scope) {
    lookout.wider = Hazards.new(traffic, own, shore.segments, scope, limit)
  }

  if @plots.any(plot => plot.target.is_stale) {
    for scope in @settings.fresh_scopes() {
      lookout.fresh.push(Hazards.new(traffic, own, shore.segments, scope, limit))
    }
  }

  lookout
}

// It's an array, since a list would be freed by another thread, and be slow to be used again.
inline fn Scene.search_group(
  self,
  lookout: Lookout,
  shore: Shore,
  motions: [Motion],
) -> [Findings; group_size] {
  proved require 0 < motions.size <= group_size

  approaches = lookout.all.approaches(motions)
  var found = [Findings {}; group_size]
  for k in 0..motions.size { found[k].nearest = approaches.get(k) }

  if lookout.wider is some(wider) {
    further = search_some(wider, motions, k => @leaves_doubt(found[k].nearest, shore))
    for (k, approach) in further { found[k].wider = approach }
  }

  for fresh in lookout.fresh {
    further = search_some(fresh, motions, k => @blames_stale(found[k], shore))
    for (k, approach) in further { found[k].fresh = approach }
  }

  found
}

// The index and the closest approach of each motion that's in doubt.
inline fn search_some(
  hazards: Hazards,
  motions: [Motion],
  is_in_doubt: fn(Size) -> Bool,
) -> List<(Size, Approach)> {
  var doubtful = List<Size>()
  for k in 0..motions.size {
    if is_in_doubt(k) { doubtful.push(k) }
  }

  if doubtful.is_empty() { return [] }
  further = hazards.approaches(doubtful.map(k => motions[k]))
  List.filled_by(doubtful.size, i => (doubtful[i], further.get(i)))
}

// Whether the nearest thing keeps its margin, while something further off may not keep a wider one.
fn Scene.leaves_doubt(self, nearest: Approach, shore: Shore) -> Bool {
  @settings.too_near(@clearance(nearest, shore)) is none
    and not keeps_margin(nearest.distance, @settings.widest_margin())
}

// Whether all that's been found to be too near is a stale vessel.
fn Scene.blames_stale(self, found: Findings, shore: Shore) -> Bool {
  @blocker(found, shore) is some(blocker)
    and @look_past(blocker, found.fresh, shore).hazard.is_stale()
}

// What's too near, whether it's stale or not.
fn Scene.blocker(self, found: Findings, shore: Shore) -> Clearance? {
  if @settings.too_near(@clearance(found.nearest, shore)) is some(nearest) { return nearest }
  if found.wider.names_hazard() { @settings.too_near(@clearance(found.wider, shore)) } else { none }
}

fn Scene.trial(
  self,
  course_change: F64,
  speed_change: F64,
  sidestep: Sidestep?,
  fan: Fan,
  found: Findings,
  shore: Shore,
) -> Trial {
  claim result.is_for(course_change, speed_change, sidestep) and @is_judged(result, fan)

  change_size = fan.size_of(course_change, speed_change)
  nearest = @clearance(found.nearest, shore)
  tried = Trial { course_change, speed_change, change_size, nearest, is_clear: true, sidestep }
  blocker = @blocker(found, shore) else return tried
  proof stays_judged(self, tried, blocker, fan)
  @blamed(tried.blocked(blocker), found.fresh, shore)
}

// It's rounded so that changes which are equal on paper tie, however their floats add up.
fn Fan.size_of(self, degrees: F64, knots: F64) -> F64 {
  // Nothing ties with no change, or it could be suggested in place of a plan that's clear.
  claim (result < 0.000001) == (degrees == 0.0 and knots == 0.0)

  if degrees == 0.0 and knots == 0.0 { return 0.0 }
  millionths = ((degrees.abs() + knots.abs() * @degrees_per_knot) * 1e6).round()
  if millionths < 1.0 { 0.000001 } else { millionths / 1e6 }
}

// Searches can differ within the tolerance, so what blocks her may turn out to be the nearest.
fn Trial.blocked(self, blocker: Clearance) -> Trial {
  is_further = @nearest is some(known) and known.distance < blocker.distance
  nearest = if is_further { @nearest } else { some(blocker) }
  Trial { ..self, nearest, is_clear: false, blocked_by: blocker }
}

// The course changes and the speed changes to try, for a ship that's making `knots`.
fn Fan.axes(self, knots: F64) -> (List<F64>, List<F64>) {
  proved require knots >= 0.0
  claim if succeeds { @has_axes(result.0, result.1, knots) }

  @validate()
  (axis(@course_changes), axis(@speed_changes.map(change => max(change, -knots))))
}

fn axis(changes: [F64]) -> List<F64> {
  proved require every change in changes { not change.is_nan() }
  claim is_axis(result, changes)

  var axis = changes.filter(change => change != 0.0)
  axis.push(0.0)
  axis.sort()
  prove axis.has(0.0) and every change in changes { axis.has(change) }
  prove every change in axis { change == 0.0 or changes.has(change) }
  axis.dedup()
  axis
}

// One of the vessels is the ship herself.
fn Scene.has_hazards(self, scope: Scope) -> Bool {
  (scope.has_vessels and @plots.size != 1) or (scope.has_edges and not @edges.is_empty())
}

fn Scene.clearance(self, approach: Approach, shore: Shore) -> Clearance? {
  if not @has_hazards(:everything) { return none }
  hazard = if @plots.get(approach.other) is some(plot) {
    Hazard.vessel(plot.target)
  } else {
    Hazard.edge(shore.edge_ends.partition_point(end => end <= approach.other - @plots.size))
  }

  Clearance { hazard, distance: approach.distance, closest_in: duration(approach.time) }
}

fn Scene.shore(self) -> Shore {
  var segments = List<Segment>(), ends = List<Size>()
  for edge in @edges {
    segments.reserve(edge.points.size)

    // An edge of one point is one segment, of no length.
    last = edge.points.size - 1
    for i in 0..max(last, 1) {
      segments.push(Segment {
        from: edge.points[i].vector(),
        to: edge.points[min(i + 1, last)].vector(),
      })
    }

    ends.push(segments.size)
  }

  Shore { segments, edge_ends: ends }
}

// The motion of the ship at `own` after each course change, with one change of speed.
fn Scene.motions(
  self,
  own: Size,
  course_changes: [F64],
  knots: F64,
  fan: Fan,
  turn_back: Duration? = none,
) -> List<Motion> {
  proved require own < @plots.size
  claim result.size == course_changes.size

  planned = @at_speed(own, knots, fan, turn_back)
  if turn_back is some(time) {
    return course_changes.map(degrees => @steer_sidestep(planned, degrees, fan, time).0)
  }

  turn_rate = helm_rate(fan.turn_rate)
  course_changes.map(degrees => {
    Motion { ..planned, swings: helm.with_change(planned.swings, helm_angle(degrees), turn_rate) }
  })
}

// Her motion with a change of speed alone. If that has steps, none spans `turn_back`.
fn Scene.at_speed(self, own: Size, knots: F64, fan: Fan, turn_back: Duration?) -> Motion {
  proved require own < @plots.size

  (plot, hull, present) = (@plots[own], @fleet.tracks[own].hull, @fleet.tracks[own].legs[0])
  (new_knots, turn_rate) = (plot.knots + knots, helm_rate(fan.turn_rate))
  in_knots = Ramp {
    end: knots.abs() / fan.acceleration * 60.0,
    rate: fan.acceleration.copysign(knots) / 60.0,
  }

  swings = if knots < 0.0 {
    slowed = Slowing { speed: present.speed, ratio: new_knots / plot.knots, end: in_knots.end }
    cut = turn_back.map(time => time.float_seconds())
    slowed.swings(plot.swings, hull, turn_rate, cut, @fleet.grid.horizon)
  } else {
    helm.sped_up(plot.swings, plot.knots, new_knots, in_knots)
  }

  speed_change = Ramp { ..in_knots, rate: in_knots.rate * meters_per_second_per_knot }
  Motion { pose: present.pose, speed: present.speed, swings, speed_change }
}

// The claims above are written in these terms.

spec fn Fan.has_axes(self, courses: [F64], speeds: [F64], knots: F64) -> Bool {
  is_axis(courses, @course_changes)
    and is_axis(speeds, @speed_changes.map(change => max(change, -knots)))
}

// These changes and 0, each once, in ascending order.
spec fn is_axis(listed: [F64], changes: [F64]) -> Bool {
  listed.has(0.0)
    and (every change in changes { listed.has(change) })
    and (every change in listed { change == 0.0 or changes.has(change) })
    and every i in 1..listed.size { listed[i - 1] < listed[i] }
}

spec fn is_grid(trials: [Trial], courses: [F64], speeds: [F64]) -> Bool {
  trials.size == speeds.size * courses.size and every row, speed in speeds {
    every column, course in courses {
      trials[row * courses.size + column].is_for(course, speed, none)
    }
  }
}

spec fn Trial.is_for(self, course_change: F64, speed_change: F64, sidestep: Sidestep?) -> Bool {
  identical(@course_change, course_change)
    and identical(@speed_change, speed_change)
    and identical(@sidestep, sidestep)
}

// Only a ship that's alone has nothing nearest, and she's clear.
spec fn Scene.is_judged(self, trial: Trial, fan: Fan) -> Bool {
  opaque

  is_alone = @plots.size == 1 and @edges.is_empty()
  trial.is_sized(fan) and trial.is_clear == (trial.blocked_by is none) and match trial.nearest {
    none => is_alone and trial.is_clear
    some(nearest) =>
      not is_alone and @is_flagged(nearest.hazard) and @explains(trial.blocked_by, nearest)
  }
}

// The size is a whole number of millionths, and only no change has none.
spec fn Trial.is_sized(self, fan: Fan) -> Bool {
  if @course_change == 0.0 and @speed_change == 0.0 { return @change_size == 0.0 }
  millionths = ((@course_change.abs() + @speed_change.abs() * fan.degrees_per_knot) * 1e6).round()
  identical(@change_size, if millionths < 1.0 { 0.000001 } else { millionths / 1e6 })
}

// What blocks a trial is inside its own margin. If that isn't the nearest thing, then the nearest
// keeps its margin, which is the narrower one, or else it's a stale vessel, and the blocker isn't.
spec fn Scene.explains(self, blocked_by: Clearance?, nearest: Clearance) -> Bool {
  margin = margin_from(nearest.hazard, @settings)
  is_kept = keeps_margin(nearest.distance, margin) and is_verdict(true, nearest.distance, margin)
  blocker = blocked_by else return is_kept
  lost = margin_from(blocker.hazard, @settings)
  looks_past = nearest.hazard.is_stale()
    and not blocker.hazard.is_stale()
    and is_verdict(false, nearest.distance, margin)
    and not (blocker.distance < nearest.distance)
  @is_flagged(blocker.hazard)
    and is_verdict(false, blocker.distance, lost)
    and (identical(blocker, nearest)
      or (is_kept and nearest.distance < blocker.distance and margin < lost)
      or looks_past)
}

spec fn margin_from(hazard: Hazard, settings: Settings) -> F64 {
  if hazard is :edge(_) and settings.edge_margin is some(given) { given } else { settings.margin }
}

// A vessel that's named has her own stale flag.
spec fn Scene.is_flagged(self, hazard: Hazard) -> Bool {
  :vessel(target) = hazard else return true
  any plot in @plots { plot.target == target }
}

spec fn Scene.is_too_near(self, pass: Clearance) -> Bool {
  @has_hazards(:everything)
    and @is_flagged(pass.hazard)
    and not keeps_margin(pass.distance, margin_from(pass.hazard, @settings))
}

// Anything that's too near can block a trial that was clear.
proof fn stays_judged(scene: Scene, trial: Trial, blocker: Clearance, fan: Fan) {
  require trial.is_clear and scene.is_too_near(blocker)
  claim if scene.is_judged(trial, fan) { scene.is_judged(trial.blocked(blocker), fan) }

  if trial.nearest is some(nearest) {
    gaps_ascend(
      margin_from(blocker.hazard, scene.settings),
      margin_from(nearest.hazard, scene.settings),
    )
  }
}
