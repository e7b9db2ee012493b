// Tests a fan of course and speed changes for one ship.

part of harbor

// `edge` holds an index into the edges that the scene was given.
pub type Hazard = vessel(Target) | edge(Int)

// Something that a trial passes, how near she comes to it, and when.
pub data Clearance { hazard: Hazard, distance: F64, closest_in: Duration }

pub data Trial {
  course_change: F64,
  speed_change: F64,
  // The two changes together, in degrees, by the fan's `degrees_per_knot`, to the nearest
  // millionth. Only no change has the size 0.
  change_size: F64,
  // If she hits anything, it's the first thing hit. It's none if she's alone, with no edges.
  nearest: Clearance?,
  // Whether she keeps the margin from every vessel, and the edge margin from every edge, throughout
  // the look-ahead period.
  is_clear: Bool,
  // This is none for a lasting trial, in which she doesn't turn back.
  sidestep: Sidestep? = none,
  // What she comes too near, or none if she's clear. It's the nearest thing, unless that keeps its
  // margin and something further off doesn't keep a wider one. But it's a stale vessel only if
  // nothing else is too near, and is otherwise chosen as if the stale vessels weren't there.
  blocked_by: Clearance? = none,
}

// `trials` has a row of lasting trials for each speed change, and in each row a trial for each
// course change. Any sidesteps follow those. The lists of changes and times are in ascending order.
pub type Chart {
  pub readonly course_changes: List<F64>,
  pub readonly speed_changes: List<F64>,
  pub readonly turn_back_times: List<Duration>,
  pub readonly trials: List<Trial>,
  // The whole chart rests on these vessels' stale positions, which may include the ship's own.
  pub readonly stale_ids: List<Int>,
} where trials.size >= speed_changes.size * course_changes.size

// Tries each maneuver for the ship that has this id. It starts now, and the other vessels keep to
// their plans.
pub fn Scene.chart(self, id: Int, fan: Fan) -> Chart fails Problem {
  claim if succeeds { are_stale_ids(result.stale_ids, @plots) }

  // The chart has the fan's changes and no others, and a trial for each course at each speed.
  claim if succeeds {
    any own in @plots {
      own.target.id == id and fan.has_axes(result.course_changes, result.speed_changes, own.knots)
    }
  }

  claim if succeeds {
    lasting = result.trials[..result.trials.size - result.sidesteps().size]
    is_grid(lasting, result.course_changes, result.speed_changes)
  }

  // After those it has the sidesteps that fit, each once and in order, and nothing else.
  claim if succeeds {
    fan.has_times(result.turn_back_times) and are_in_order(result.sidesteps())
  }

  claim if succeeds {
    (times, speeds, courses) = (result.turn_back_times, result.speed_changes, result.course_changes)
    any index, own in @plots {
      own.target.id == id
        and Steering { scene: self, own: index, fan }.are_sidesteps(
          result.sidesteps(),
          times,
          speeds,
          courses,
        )
    }
  }

  // Each of them changes her course, and reports her back on it within the look-ahead period.
  claim if succeeds {
    every trial in result.sidesteps() {
      trial.sidestep is some(step)
        and step.back_on_course_in <= @settings.look_ahead
        and trial.course_change != 0.0
    }
  }

  claim if succeeds {
    every trial in result.trials { @is_judged(trial, fan) }
  }

  // The trial that it suggests has passed a second search, which has no 32-bit stage.
  claim if succeeds and smallest_clear(result.trials) is some(best) {
    any index, own in @plots {
      own.target.id == id and Steering { scene: self, own: index, fan }.is_confirmed(@shore(), best)
    }
  }

  own = @plots.find_where(plot => plot.target.id == id) else fail :unknown_id(id)
  (courses, speeds) = fan.axes(@plots[own].knots)
  (steering, shore, times) = (Steering { scene: self, own, fan }, @shore(), fan.sorted_times())
  centered = @fleet.centered_on(own)
  lookout = @lookout(centered else @fleet, own, shore)
  var trials = steering.lasting_trials(lookout, speeds, courses)
  sidesteps = steering.sidesteps(lookout, times, speeds, courses)
  lasting_count = trials.size
  trials.extend(sidesteps)
  steering.confirm_suggestion(shore, edit trials)
  proof same_sidesteps(steering, sidesteps, trials[lasting_count..], times, speeds, courses)
  Chart {
    course_changes: courses,
    speed_changes: speeds,
    turn_back_times: times,
    trials,
    stale_ids: @stale_ids(),
  }
}

// Tries each course change at each speed, with a row for each speed.
fn Steering.lasting_trials(self, lookout: Lookout, speeds: [F64], courses: [F64]) -> List<Trial> {
  proved require courses.size > 0
  claim is_grid(result, courses, speeds) and every trial in result { @scene.is_judged(trial, @fan) }

  var trials = unjudged_grid(speeds, courses)
  trials.parallel_chunks(courses.size, (_, edit row) => @judge_row(lookout, edit row))
  trials
}

fn unjudged_grid(speeds: [F64], courses: [F64]) -> List<Trial> {
  claim is_grid(result, courses, speeds)

  var trials = with_room<Trial>(speeds.size.checked_mul(courses.size) else out_of_memory())
  for row, knots in speeds {
    for column, degrees in courses {
      invariant is_grid(trials[..trials.size - column], courses, speeds[..row])

      trials.push(Trial.unjudged(degrees, knots, none))
    }
  }

  trials
}

// A trial that says only which maneuver it is, until a search has judged it.
fn Trial.unjudged(course_change: F64, speed_change: F64, sidestep: Sidestep?) -> Trial {
  Trial { course_change, speed_change, change_size: 0.0, nearest: none, is_clear: false, sidestep }
}
