// The edges as the segments that a search takes, and which hazard a search's answer names.

part of harbor

// Every segment of every edge, and where in that list each edge ends.
data Shore { segments: List<Segment>, edge_ends: List<Size> }

// One of the vessels is the ship herself.
fn Scene.has_hazards(self, scope: Scope) -> Bool {
  (scope.has_vessels and @plots.size != 1) or (scope.has_edges and not @edges.is_empty())
}

fn Scene.clearance(self, approach: Approach, shore: Shore) -> Clearance? {
  if not @has_hazards(:everything) { return none }
  hazard = if @plots.get(approach.other) is some(plot) {
    Hazard.vessel(plot.target)
  } else {
    Hazard.edge(shore.edge_ends.partition_point(end => end <= approach.other - @plots.size))
  }

  Clearance { hazard, distance: approach.distance, closest_in: duration(approach.time) }
}

fn Scene.shore(self) -> Shore {
  var segments = List<Segment>(), ends = List<Size>()
  for edge in @edges {
    segments.reserve(edge.points.size)

    // An edge of one point is one segment, of no length.
    last = edge.points.size - 1
    for i in 0..max(last, 1) {
      segments.push(Segment {
        from: edge.points[i].vector(),
        to: edge.points[min(i + 1, last)].vector(),
      })
    }

    ends.push(segments.size)
  }

  Shore { segments, edge_ends: ends }
}
