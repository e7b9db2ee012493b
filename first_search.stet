// Judges every trial of a chart, a group at a time, with the 32-bit stage to rule hazards out.

part of harbor

// How many trials of one row are searched together.
const group_size = 64

// All that a chart's trials are judged against. It has the hazards for the first query, and for
// each later one that could find anything.
data Lookout { shore: read Shore, all: Hazards, later: List<(Query, Hazards)> }

// `traffic` has the scene's tracks.
fn Scene.lookout(self, traffic: Fleet, own: Size, shore: Shore) -> Lookout {
  proved require own < traffic.tracks.size

  // The later queries are only for what's too near.
  limit = @settings.widest_margin() + 2.0 * tolerance
  has_stale = @plots.any(plot => plot.target.is_stale)
  var later = List<(Query, Hazards)>()
  for query in Query.all[1..] {
    scope = query.scope(@settings) else continue
    if @has_hazards(scope) and (has_stale or not query.skips_stale) {
      later.push((query, Hazards.new(traffic, own, shore.segments, scope, limit)))
    }
  }

  Lookout { shore, all: Hazards.new(traffic, own, shore.segments, :everything), later }
}

// The trials of a row differ only in their course changes.
fn Steering.judge_row(self, lookout: Lookout, edit row: [Trial]) {
  claim every i, was in old row { row[i].is_same_as(was) and @scene.is_judged(row[i], @fan) }

  row.parallel_chunks(group_size, (_, edit group) => @judge_group(lookout, edit group))
}

fn Steering.judge_group(self, lookout: Lookout, edit group: [Trial]) {
  proved require group.size > 0
  claim every i, was in old group {
    group[i].is_same_as(was) and @scene.is_judged(group[i], @fan)
  }

  motions = @motions(group)
  nearest = lookout.all.approaches(motions)
  for k, edit trial in group {
    trial = @scene.judge(trial, @fan, nearest.get(k), lookout.shore)
  }

  // Nothing can be too near if the nearest thing keeps the widest margin.
  widest = @scene.settings.widest_margin()
  for (query, hazards) in lookout.later {
    var asking = List<Size>()
    for k, trial in group {
      if trial.needs(query) and not keeps_margin(nearest.get(k).distance, widest) { asking.push(k) }
    }

    if asking.is_empty() { continue }
    answers = hazards.approaches(asking.map(k => motions[k]))
    for i, k in asking {
      group[k] = @scene.weigh(group[k], answers.get(i), lookout.shore)
    }
  }
}
