// Tests a fan of course and speed changes for one ship.

part of harbor

// `edge` holds an index into the edges that the scene was given.
pub type Hazard = vessel(Target) | edge(Int)

// What a trial comes nearest to, how near, and when. If she hits anything, it's the first thing
// hit.
pub data Clearance { hazard: Hazard, distance: F64, closest_in: Duration }

pub data Trial {
  course_change: F64,
  speed_change: F64,
  // The two changes together, in degrees, by the fan's `degrees_per_knot`.
  change_size: F64,
  // This is none if the ship is alone, with no edges.
  nearest: Clearance?,
  // Whether she keeps the margin from everything, throughout the look-ahead period.
  is_clear: Bool,
}

// A row of trials for each speed change, and in each row a trial for each course change. Both lists
// of changes are in ascending order.
pub type Chart {
  pub readonly course_changes: List<F64>,
  pub readonly speed_changes: List<F64>,
  pub readonly trials: List<Trial>,
  // The whole chart rests on these vessels' stale positions, which may include the ship's own.
  pub readonly stale_ids: List<Int>,
}

// How many trials of one speed are searched together.
const group_size = 64

// Tries each maneuver for the ship that has this id. It starts now, and the other vessels keep to
// their plans.
pub fn Scene.chart(self, id: Int, fan: Fan) -> Chart fails Problem {
  claim if succeeds {
    every plot in @plots {
      if plot.target.is_stale { result.stale_ids.has(plot.target.id) }
    }
  }

  claim if succeeds {
    every trial in result.trials { trial.respects(@settings.margin) }
  }

  index = @plots.find_where(plot => plot.target.id == id) else fail :unknown_id(id)
  (own, planned) = (@plots[index], @fleet.tracks[index])
  fan.validate()
  course_changes = axis(fan.course_changes)
  speed_changes = axis(fan.speed_changes.map(change => max(change, -own.knots)))
  (segments, edge_ends) = @segments()
  hazards = Hazards.new(@fleet, index, segments)
  groups_in_row = course_changes.size.ceil_div(group_size)
  groups = parallel.filled_by(speed_changes.size * groups_in_row, i => {
    courses = course_changes.chunk_up_to(i % groups_in_row, group_size)
    motions = own.motions(planned.legs[0], courses, speed_changes[i / groups_in_row], fan)
    approaches = hazards.approaches(motions)

    // An array, since a list would be freed by another thread, and be slow to be used again.
    var found = [Approach {}; group_size]
    for k in 0..courses.size { found[k] = approaches.get(k) }
    found
  })

  var trials = List<Trial>()
  trials.reserve_exact(course_changes.size * speed_changes.size)
  for row, speed_change in speed_changes {
    invariant every trial in trials { trial.respects(@settings.margin) }

    for column, course_change in course_changes {
      approach = groups[row * groups_in_row + column / group_size][column % group_size]
      nearest = @clearance(approach, edge_ends)
      is_clear = @settings.keeps_margin(approach.distance)
      change_size = course_change.abs() + speed_change.abs() * fan.degrees_per_knot
      trials.push(Trial { course_change, speed_change, change_size, nearest, is_clear })
    }
  }

  Chart { course_changes, speed_changes, trials, stale_ids: @stale_ids() }
}

spec fn Trial.respects(self, margin: F64) -> Bool {
  if @is_clear and @nearest is some(nearest) { nearest.distance >= margin } else { true }
}

fn axis(changes: [F64]) -> List<F64> {
  var axis = changes.filter(change => change != 0.0)
  axis.push(0.0)
  axis.sort()
  axis.dedup()
  axis
}

// `edge_ends` is the second result of `segments`.
fn Scene.clearance(self, approach: Approach, edge_ends: [Size]) -> Clearance? {
  if @plots.size == 1 and @edges.is_empty() { return none }
  hazard = if @plots.get(approach.other) is some(plot) {
    Hazard.vessel(plot.target)
  } else {
    Hazard.edge(edge_ends.partition_point(end => end <= approach.other - @plots.size))
  }

  Clearance { hazard, distance: approach.distance, closest_in: duration(approach.time) }
}

// Every segment of every edge, and where in that list each edge ends.
fn Scene.segments(self) -> (List<Segment>, List<Size>) {
  var segments = List<Segment>(), ends = List<Size>()
  segments.reserve_exact(@edges.sum(edge => edge.points.size))
  for edge in @edges {
    // An edge of one point is one segment, of no length.
    last = edge.points.size - 1
    for i in 0..max(last, 1) {
      segments.push(Segment {
        from: edge.points[i].vector(),
        to: edge.points[min(i + 1, last)].vector(),
      })
    }

    ends.push(segments.size)
  }

  (segments, ends)
}

// Her motion after each course change, with one change of speed. A course change is one more helm
// order, on top of those that were planned.
fn Plot.motions(self, present: Leg, course_changes: [F64], knots: F64, fan: Fan) -> List<Motion> {
  speed_change = Ramp {
    end: knots.abs() / fan.acceleration * 60.0,
    rate: fan.acceleration.copysign(knots) * meters_per_second_per_knot / 60.0,
  }

  new_speed = (@knots + knots) * meters_per_second_per_knot
  var orders =
    @orders.filter_map(order => order.at_same_place(present.speed, new_speed, speed_change))
  orders.sort_by(order => order.time)
  place = orders.partition_point(order => order.time <= 0.0)
  orders.insert(place, helm_order(0.0, 0.0, fan.turn_rate))
  course_changes.map(degrees => {
    orders[place] = helm_order(0.0, degrees, fan.turn_rate)
    Motion { pose: present.pose, speed: present.speed, swings: helm.swings(orders), speed_change }
  })
}
