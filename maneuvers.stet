// Tests a fan of course and speed changes for one ship.

part of harbor

// `edge` holds an index into the edges that the scene was given.
pub type Hazard = vessel(Target) | edge(Int)

// What a trial comes nearest to, how near, and when. If she hits anything, it's the first thing
// hit.
pub data Clearance { hazard: Hazard, distance: F64, closest_in: Duration }

pub data Trial {
  course_change: F64,
  speed_change: F64,
  // The two changes together, in degrees, by the fan's `degrees_per_knot`.
  change_size: F64,
  // This is none if the ship is alone, with no edges.
  nearest: Clearance?,
  // Whether she keeps the margin from everything, throughout the look-ahead period.
  is_clear: Bool,
}

// A row of trials for each speed change, and in each row a trial for each course change. Both lists
// of changes are in ascending order.
pub type Chart {
  pub readonly course_changes: List<F64>,
  pub readonly speed_changes: List<F64>,
  pub readonly trials: List<Trial>,
  // The whole chart rests on these vessels' stale positions, which may include the ship's own.
  pub readonly stale_ids: List<Int>,
}

// Tries each maneuver for the ship that has this id. It starts now, and the other vessels keep to
// their plans.
pub fn Scene.chart(self, id: Int, fan: Fan) -> Chart fails Problem {
  claim if succeeds {
    every plot in @plots {
      if plot.target.is_stale { result.stale_ids.has(plot.target.id) }
    }
  }

  claim if succeeds {
    every trial in result.trials { trial.respects(@settings.margin) }
  }

  index = @plots.find_where(plot => plot.target.id == id) else fail :unknown_id(id)
  (own, planned) = (@plots[index], @fleet.tracks[index])
  fan.validate()
  course_changes = axis(fan.course_changes)
  speed_changes = axis(fan.speed_changes.map(change => max(change, -own.knots)))
  maneuvers = speed_changes.flat_map(knots => course_changes.map(degrees => (degrees, knots)))
  (hazards, hazard_tracks) = @hazards_to(id)
  horizon = @settings.look_ahead.float_seconds()
  var trials = List<Trial>()
  for batch in maneuvers.chunks(lanes) {
    invariant every trial in trials { trial.respects(@settings.margin) }

    tracks = batch.map(((degrees, knots)) => own.trial_track(planned, degrees, knots, fan, horizon))
    approaches = Block.new(tracks).approaches(hazard_tracks)
    for k, (course_change, speed_change) in batch {
      nearest: Clearance? = if hazards.is_empty() {
        none
      } else {
        clearance(approaches[k], hazards)
      }

      is_clear = @settings.keeps_margin(approaches[k].distance)
      change_size = course_change.abs() + speed_change.abs() * fan.degrees_per_knot
      trials.push(Trial { course_change, speed_change, change_size, nearest, is_clear })
    }
  }

  Chart { course_changes, speed_changes, trials, stale_ids: @stale_ids() }
}

spec fn Trial.respects(self, margin: F64) -> Bool {
  if @is_clear and @nearest is some(nearest) { nearest.distance >= margin } else { true }
}

fn axis(changes: [F64]) -> List<F64> {
  var axis = changes.filter(change => change != 0.0)
  axis.push(0.0)
  axis.sort()
  axis.dedup()
  axis
}

fn clearance(approach: search.Approach, hazards: [Hazard]) -> Clearance {
  Clearance {
    hazard: hazards[approach.other],
    distance: approach.distance,
    closest_in: duration(approach.time),
  }
}

// Every other vessel and every segment of an edge, and their tracks in the same order.
fn Scene.hazards_to(self, id: Int) -> (List<Hazard>, List<Track>) {
  var hazards = List<Hazard>(), tracks = List<Track>()
  for i, plot in @plots {
    if plot.target.id == id { continue }
    hazards.push(:vessel(plot.target))
    tracks.push(@fleet.tracks[i])
  }

  horizon = @settings.look_ahead.float_seconds()
  for index, edge in @edges {
    // An edge of one point is one segment, of no length.
    last = edge.points.size - 1
    for i in 0..max(last, 1) {
      hazards.push(:edge(index))
      tracks.push(
        Track.of_segment(edge.points[i].vector(), edge.points[min(i + 1, last)].vector(), horizon)
      )
    }
  }

  (hazards, tracks)
}

// The course change is one more helm order, on top of those that were planned.
fn Plot.trial_track(
  self,
  planned: Track,
  degrees: F64,
  knots: F64,
  fan: Fan,
  horizon: F64,
) -> Track {
  present = planned.legs[0]
  speed_change = Ramp {
    end: knots.abs() / fan.acceleration * 60.0,
    rate: fan.acceleration.copysign(knots) * meters_per_second_per_knot / 60.0,
  }

  new_speed = (@knots + knots) * meters_per_second_per_knot
  var orders =
    @orders.filter_map(order => order.at_same_place(present.speed, new_speed, speed_change))
  orders.push(helm_order(0.0, degrees, fan.turn_rate))
  motion = Motion {
    pose: present.pose,
    speed: present.speed,
    swings: helm.swings(orders),
    speed_change,
  }

  Track.of_motion(planned.hull, motion, horizon)
}
