// Checks the package's answers against the plain version.

import harbor {
  Chart, Clearance, Edge, Encounter, Fan, Hazard, Settings, Sidestep, Target, Trial, Vessel,
}
import ./plain { Voyage }

// These are README.md's and NOTES.md's figures, and aren't taken from the package.
const tolerance = 0.05
const contact_resolution = 0.1

// The plain version's own error.
const slack = 0.005

pub data Disagreement { rule: Text }

// The plain version's view of a scene. Each vessel's id is her index.
pub type Model { voyages: List<Voyage>, edges: List<Edge>, settings: Settings }

pub fn Model.new(vessels: [Vessel], edges: [Edge], settings: Settings) -> Model {
  Model { voyages: vessels.map(vessel => plain.voyage(vessel, settings)), edges, settings }
}

// Checks the list as a whole, but not what it says of each pair.
pub fn Model.check_listing(self, encounters: [Encounter]) fails Disagreement {
  (count, ids) = (@voyages.size, encounters.map(pair => (pair.first.id, pair.second.id)))
  check(ids.all(((first, second)) => 0 <= first < second < count), "a pair is two of the vessels")
  check(ids.size == count * (count - 1) / 2, "every pair is listed")
  check(Set.of(ids).size == ids.size, "no pair is listed twice")
  never_lost = @settings.look_ahead + 1s
  still = @voyages.map(voyage => voyage.lies_still(@settings.look_ahead.float_seconds()))
  urgency = encounters.map(pair => {
    lies_still = still[pair.first.id] and still[pair.second.id]
    lost_in = if lies_still { never_lost } else { pair.margin_lost_in else never_lost }
    (lies_still, lost_in, pair.distance)
  })

  check(urgency.is_sorted(), "the most urgent pair is first")
}

pub fn Model.check_encounter(self, pair: Encounter) fails Disagreement {
  for target in [pair.first, pair.second] {
    check(target == @target(target.id), "a vessel is flagged just if she's stale")
  }

  (own, other, margin) = (@voyages[pair.first.id], Hazard.vessel(pair.second), @settings.margin)
  gap = @check_closest(own, [other], other, pair.distance, pair.closest_in)
  lost = pair.margin_lost_in else return check(gap >= margin - slack, "a lost margin is reported")
  check(@reaches(own, other, margin + tolerance, lost), "the margin is lost at its time")
  check(@keeps(own, [other], margin, lost), "the time of losing the margin isn't late")
}

// Checks which sidesteps the first vessel's chart has, but not what it says of each.
pub fn Model.check_fits(self, chart: Chart, fan: Fan) fails Disagreement {
  var fitting = List<(Duration?, F64, F64)>()
  for time in Set.of(fan.turn_back_times).keys().sorted() {
    for knots in chart.speed_changes {
      for degrees in chart.course_changes {
        own = @altered(degrees, knots, fan, time)
        if own.back_on_course(@settings.look_ahead.float_seconds()) is none { continue }
        fitting.push((time, knots, degrees))
      }
    }
  }

  charted = chart.sidesteps().map(trial => {
    (trial.sidestep?.turn_back_in, trial.speed_change, trial.course_change)
  })

  check(charted == fitting, "a chart has just the sidesteps that fit, in order")
}

// The trial is for the first of the vessels.
pub fn Model.check_trial(self, trial: Trial, fan: Fan) fails Disagreement {
  turn_back = trial.sidestep?.turn_back_in
  own = @altered(trial.course_change, trial.speed_change, fan, turn_back).sailed(@settings)
  if trial.sidestep is some(step) {
    @check_sidestep(step, own, @altered(0.0, trial.speed_change, fan, turn_back).sailed(@settings))
  }

  hazards = List.filled_by(@edges.size, index => Hazard.edge(index))
    + @voyages[1..].map(other => Hazard.vessel(@target(other.vessel.id)))
  nearest = trial.nearest else return check(hazards.is_empty(), "a trial has something nearest")
  gap = @check_nearest(own, hazards, nearest)
  check(trial.is_clear == (trial.blocked_by is none), "a trial is clear unless something blocks it")
  blocker = trial.blocked_by else return @check_margins_kept(own, hazards, nearest.hazard, gap)
  blamable = @check_stale_blame(own, hazards, blocker.hazard)
  if blocker == nearest { return @check_margin_lost(blocker.hazard, gap) }
  if blamable.has(nearest.hazard) {
    check(gap >= @margin_from(nearest.hazard) - slack, "the nearest thing blocks her if it can")
  }

  @check_further_blocker(own, blamable, blocker)
}

// Whether the distance that's reported for the nearest thing is surely outside its margin.
pub fn Model.keeps_nearest_margin(self, trial: Trial) -> Bool {
  trial.nearest is some(nearest) and nearest.distance > @margin_from(nearest.hazard) + slack
}

// The rule of the nearest thing: no hazard comes nearer. This returns the true gap.
fn Model.check_nearest(self, own: Voyage, hazards: [Hazard], nearest: Clearance) -> F64 {
  check(hazards.has(nearest.hazard), "the nearest thing is one of the others, with her flag")
  @check_closest(own, hazards, nearest.hazard, nearest.distance, nearest.closest_in)
}

// The rule of stale vessels: one is blamed only if nothing else can be. This returns the hazards
// from which the blocker had to be chosen.
fn Model.check_stale_blame(self, own: Voyage, hazards: [Hazard], blocker: Hazard) -> List<Hazard> {
  not_stale = hazards.filter(hazard => not is_stale(hazard))
  if not is_stale(blocker) { return not_stale }
  for hazard in not_stale {
    check(@keeps_margin(own, hazard), "a stale vessel blocks her only if nothing else does")
  }

  hazards
}

// The rule of the two margins, for a clear trial: each hazard keeps its own. None is nearer than
// `gap`, so only one with a wider margin than the nearest's may have to be measured.
fn Model.check_margins_kept(self, own: Voyage, hazards: [Hazard], nearest: Hazard, gap: F64) {
  for hazard in hazards {
    margin = @margin_from(hazard)
    is_kept =
      gap >= margin - slack or (margin > @margin_from(nearest) and @keeps_margin(own, hazard))
    check(is_kept, "a clear trial keeps each thing's margin")
  }
}

// The rule of the two margins, for any blocker: it's inside its own.
fn Model.check_margin_lost(self, blocker: Hazard, gap: F64) {
  is_inside = gap < @margin_from(blocker) + tolerance + slack
  check(is_inside, "nothing that's outside its margin blocks a trial")
}

// The rule of the two margins, for a blocker that isn't the nearest thing: whatever is nearer has
// the other margin, and keeps it. A touch keeps neither, so a blocker that's hit is the first hit.
fn Model.check_further_blocker(self, own: Voyage, hazards: [Hazard], blocker: Clearance) {
  margin = @margin_from(blocker.hazard)
  no_nearer = hazards.filter(hazard => blocker.distance == 0.0 or @margin_from(hazard) == margin)
  check(no_nearer.has(blocker.hazard), "what blocks her is one of the others, with her flag")
  gap = @check_closest(own, no_nearer, blocker.hazard, blocker.distance, blocker.closest_in)
  @check_margin_lost(blocker.hazard, gap)
  for hazard in hazards.filter(hazard => not no_nearer.has(hazard)) {
    level = min(gap - tolerance, @margin_from(hazard))
    check(
      @keeps(own, [hazard], level, @settings.look_ahead),
      "the next nearest blocks her if it can",
    )
  }
}

fn Model.keeps_margin(self, own: Voyage, hazard: Hazard) -> Bool {
  @keeps(own, [hazard], @margin_from(hazard), @settings.look_ahead)
}

fn is_stale(hazard: Hazard) -> Bool { hazard is :vessel(target) and target.is_stale }

fn Model.margin_from(self, hazard: Hazard) -> F64 {
  match hazard {
    :vessel(_) => @settings.margin
    :edge(_) => @settings.edge_margin else @settings.margin
  }
}

fn Model.altered(self, degrees: F64, knots: F64, fan: Fan, turn_back: Duration?) -> Voyage {
  @voyages[0].altered(degrees, knots, fan, @settings, is_stepped: true, turn_back: turn_back)
}

// `planned` has her speed change alone.
fn Model.check_sidestep(self, step: Sidestep, own: Voyage, planned: Voyage) {
  horizon = @settings.look_ahead.float_seconds()
  time = own.back_on_course(horizon) else fail Disagreement { rule: "a sidestep fits" }
  check(step.back_on_course_in.float_seconds().is_near(time, 1e-4), "she's back at her time")

  // This isn't at the reported time, which is rounded. After days on another course, the last half
  // microsecond of her turn moves the offset by centimeters.
  check(step.offset.is_near(own.to_starboard_of(planned, time), 2.0 * slack), "she has her offset")
}

// Checks a closest approach to any of the hazards, and returns the true gap.
fn Model.check_closest(
  self,
  own: Voyage,
  hazards: [Hazard],
  nearest: Hazard,
  distance: F64,
  time: Duration,
) -> F64 {
  // A touch that's confirmed is as close as she can come.
  if distance == 0.0 {
    check(@reaches(own, nearest, 0.0, time), "the hulls touch at their time")
    check(@keeps(own, hazards, 0.0, time), "the time of a first touch isn't late")
    return 0.0
  }

  // The plain search can miss a dip that's briefer than its step, so it starts from its own
  // measurement at the reported time.
  gap = @least(own, hazards, @gap(own, nearest, time.float_seconds()), @settings.look_ahead)
  check(0.0 < distance <= gap + slack, "a distance promises no more room than there is")
  check(distance >= gap - tolerance - slack, "a distance is within the tolerance")
  check(@reaches(own, nearest, distance + tolerance, time), "the hulls are closest at their time")
  gap
}

// Whether the gap is down to `level` at `time`, or just after it.
fn Model.reaches(self, own: Voyage, hazard: Hazard, level: F64, time: Duration) -> Bool {
  from = time.float_seconds()
  0s <= time <= @settings.look_ahead
    and plain.least(contact_resolution, after => @gap(own, hazard, from + after)) <= level + slack
}

// Whether no gap is below `level` until `time`.
fn Model.keeps(self, own: Voyage, hazards: [Hazard], level: F64, time: Duration) -> Bool {
  time == 0s or @least(own, hazards, level, time) >= level - slack
}

// The least gap to any of the hazards until `end`, or `limit` if that's less.
fn Model.least(self, own: Voyage, hazards: [Hazard], limit: F64, end: Duration) -> F64 {
  var least = limit
  for hazard in hazards {
    closing = own.top_speed()
      + if hazard is :vessel(target) { @voyages[target.id].top_speed() } else { 0.0 }
    least = plain.least_below(least, closing, end.float_seconds(), time => @gap(own, hazard, time))
  }

  least
}

fn Model.gap(self, own: Voyage, hazard: Hazard, time: F64) -> F64 {
  match hazard {
    :vessel(target) => own.gap(@voyages[target.id], time)
    :edge(index) => own.gap_to_edge(@edges[index], time)
  }
}

fn Model.target(self, id: Int) -> Target {
  Target { id, is_stale: @voyages[id].start < -@settings.stale_after.float_seconds() }
}

fn check(holds: Bool, rule: Str) {
  if not holds { fail Disagreement { rule } }
}
