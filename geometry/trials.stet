// Finds what each of one hull's trial motions comes nearest to, among a fleet and fixed segments.
//
// The trials go forward together, a window at a time, and each stops once she has surely hit
// something. Swaths rule out most hazards, first for all the trials and then for each. The rest are
// sifted by steps, and only the steps that are left go to the solver.

import vectors { Vec2, vec2 }
import cpu/simd512
import ./fleet { Fleet }
import ./floats { dot, greater, lesser, stepped, within }
import ./scope { Scope }
import ./scratch { with_room }
import ./sieve { Gaps, Intervals }
import ./sketch { Grid, Interval, RoughLeg, Shape, Strip, intervals, marks }
import ./solver { Approaches, Label, Solver }
import ./swaths { Swath, Swaths, Watch }
import ./track { Hull, Leg, Motion, Path, Pose, Segment, Vector }

// About how many sightings are sifted together.
const batch = 64

// A hazard's number is its index in the fleet. The segments' numbers follow those.
pub type Hazards {
  fleet: read Fleet,
  own: Size,
  scope: Scope,
  segments: [Segment],
  posts: List<Post>,
  fixed: Swaths,
  // No wider gap matters, since it's the limit, or the hull is this near to something at time 0.
  first_ceiling: F64,
}
  claim @own < @fleet.tracks.size and @posts.size == @segments.size
  claim @fixed.are_below(@fleet.tracks.size + @segments.size)

// A segment's sketch.
data Post { position: Vec2<F32>, heading: Vec2<F32>, shape: Shape }

// A trial that hasn't surely hit anything yet. At one of the marks so far, her gap to something is
// at most `ceiling`, unless that's the limit. `leg` is her latest, and those from `first_leg` up to
// `end_leg` in the search's list cover the present window.
data Runner {
  question: Size,
  ceiling: F32,
  shape: Shape,
  leg: Leg,
  first_leg: Size = 0,
  end_leg: Size = 0,
}

// A hazard that the runner at `place` may come near in the present window, and in which steps.
data Sighting { place: Size, hazard: Size, steps: Intervals = 0 }

// `strips` and `watches` have an item for each runner, and `others` and `gaps` for each sighting.
data Search {
  hull: Hull,
  solver: Solver,
  runners: List<Runner>,
  legs: List<Leg>,
  rough_legs: List<RoughLeg>,
  strips: List<Strip>,
  watches: List<Watch>,
  nearby: Swaths = Swaths.new(2 * batch),
  sightings: List<Sighting> = with_room(2 * batch),
  others: List<Strip> = with_room(2 * batch),
  gaps: List<Gaps> = with_room(2 * batch),
  suspects: List<Sighting> = with_room(2 * batch),
}

// Everything in the scope but the track at `own`. If nothing comes within `limit` of a motion, its
// approach may name any hazard, or none.
pub simd fn Hazards.new(
  fleet: Fleet,
  own: Size,
  all_segments: [Segment],
  scope: Scope,
  limit: F64 = F64.infinity(),
) -> Hazards {
  proved require own < fleet.tracks.size

  segments = if scope.has_edges { all_segments } else { all_segments[..0] }
  (hull, pose) = (fleet.tracks[own].hull, fleet.tracks[own].legs[0].pose)
  var least = F64.infinity()
  for number, other in fleet.tracks {
    if scope.has(other) and number != own {
      least = lesser(least, squared_range(hull, pose, other.legs[0].pose.position))
    }
  }

  var posts = with_room<Post>(segments.size), fixed = Swaths.new(segments.size)
  for i, segment in segments {
    least = lesser(least, squared_range(hull, pose, segment.from))
    post = Post.new(segment, fleet.grid)
    posts.push(post)
    fixed.push(fleet.tracks.size + i, post.swath())
  }

  // This is rounded up by more than a 32-bit float can take off.
  first_ceiling = lesser(least.sqrt(), limit + hull.radius) * (1.0 + 1e-6) - hull.radius
  Hazards { fleet, own, scope, segments, posts, fixed, first_ceiling }
}

// From the keel to a point.
inline fn squared_range(hull: Hull, pose: Pose, point: Vector) -> F64 {
  offset = point - pose.position
  along = within(dot(offset, pose.heading), -hull.half_length, hull.half_length)
  stepped(offset, pose.heading, -along).length_squared()
}

// The motions all start as the hull's own track does. It's fastest if they stay near each other. If
// there are no hazards, the distances are infinite.
pub simd fn Hazards.approaches(self, motions: [Motion]) -> Approaches {
  proved require motions.size > 0
  claim result.size() == motions.size

  simd512.enable()
  (grid, hull) = (@fleet.grid, @fleet.tracks[@own].hull)
  var search = Search {
    hull,
    solver: Solver.new(Approaches.unknown(motions.size)),
    runners: with_room(motions.size),
    legs: with_room(3 * motions.size),
    rough_legs: with_room(3 * motions.size),
    strips: with_room(motions.size),
    watches: with_room(motions.size),
  }

  for question, motion in motions {
    invariant search.is_for(self, motions.size)
      and search.runners.size == question
      and search.sightings.is_empty()

    shape = Shape.new(hull, motion.pose.position, motion.top_speed(), motion.top_turn_rate(), grid)
    ceiling = F32(@first_ceiling) + shape.error
    search.runners.push(Runner { question, ceiling, shape, leg: motion.first_leg(grid.horizon) })
  }

  for window in 0..intervals {
    invariant search.is_for(self, motions.size)
      and search.runners.size > 0
      and search.sightings.is_empty()

    search.advance(motions, grid, window)
    search.look_around(self, window)
    search.runners.retain(runner => runner.ceiling >= 0.0)
    if search.runners.is_empty() { break }
  }

  search.solver.finish()
}

// Follows each runner through a window.
simd fn Search.advance(edit self, motions: [Motion], grid: Grid, window: Interval) {
  proved require every runner in @runners { runner.question < motions.size }
  claim every runner in @runners { runner.question < motions.size }
  claim @runners.size == old @runners.size and @has_advanced()

  simd512.enable()
  end = grid.time((window + 1) * intervals)
  @legs.clear()
  for place, edit runner in @runners {
    invariant every i in 0..place { @runners[i].first_leg <= @runners[i].end_leg <= @legs.size }

    runner.first_leg = @legs.size
    @legs.push(runner.leg)
    motions[runner.question].follow(edit runner.leg, end, grid.horizon, leg => @legs.push(leg))
    runner.end_leg = @legs.size
  }

  @rough_legs.clear()
  var last_rate = 0.0
  for leg in @legs {
    // A runner's first leg has begun by the first mark, so the rate before it doesn't matter.
    @rough_legs.push(RoughLeg.new(@hull, leg, replace(edit last_rate, leg.turn_rate), grid))
  }

  @strips.grow_to(@runners.size, Strip {})
  for place, runner in @runners {
    @strips[place] = Strip.of_window(@rough_legs[runner.first_leg..runner.end_leg], window)
  }

  @watches.clear()
  for place, runner in @runners {
    @watches.push(Watch.new(@strips[place], runner.shape, greater(runner.ceiling, 0.0)))
  }
}

simd fn Search.look_around(edit self, hazards: Hazards, window: Interval) {
  proved require @can_sift(hazards) and @runners.size > 0
  claim @is_for(hazards, old @solver.size()) and @sightings.is_empty()

  simd512.enable()
  all = Watch.around(@watches)
  @nearby.clear()
  if hazards.scope.has_vessels {
    @nearby.add_seen(hazards.fleet, hazards.own, window, all, hazards.scope)
  }

  hazards.fixed.each_seen(all, (number, swath) => @nearby.push(number, swath))
  for place in 0..@watches.size {
    @nearby.each_seen(@watches[place], (number, _) => {
      @sightings.push(Sighting { place, hazard: number })
    })

    if @sightings.size >= batch { @sift(hazards, window) }
  }

  @sift(hazards, window)
}

// Lowers the runners' ceilings by what they've sighted, and gives the solver the suspect steps.
simd fn Search.sift(edit self, hazards: Hazards, window: Interval) {
  proved require @can_sift(hazards)
  claim @can_sift(hazards) and @solver.size() == old @solver.size() and @sightings.is_empty()

  simd512.enable()
  @others.grow_to(@sightings.size, Strip {})
  @gaps.grow_to(@sightings.size, Gaps {})
  @suspects.grow_to(@sightings.size, Sighting { place: 0, hazard: 0 })
  for i, sighting in @sightings { @others[i] = hazards.strip(sighting.hazard, window) }
  for i, Sighting { place, hazard, .. } in @sightings {
    @gaps[i].measure(@strips[place], @runners[place].shape, @others[i], hazards.shape(hazard), 1)
  }

  for i, sighting in @sightings {
    edit runner = @runners[sighting.place]
    ceiling = @gaps[i].ceiling(runner.shape, hazards.shape(sighting.hazard))
    runner.ceiling = lesser(runner.ceiling, ceiling)
  }

  var count: Size = 0
  for i, Sighting { place, hazard, .. } in @sightings {
    invariant count <= i
    invariant every k in 0..count {
      @suspects[k].place < @runners.size and @suspects[k].hazard < hazards.count()
    }

    runner = @runners[place]
    known = sieve.Known { start: window > 0, end: false }
    steps = @gaps[i].suspects(runner.shape, hazards.shape(hazard), runner.ceiling, known)
    @suspects[count] = Sighting { place, hazard, steps }
    count += Int(steps != 0)
  }

  for sighting in @suspects[..count] {
    runner = @runners[sighting.place]
    own = Path { hull: @hull, legs: @legs[runner.first_leg..runner.end_leg] }
    label = Label { question: runner.question, other: sighting.hazard }
    (start, end) = sieve.extent(sighting.steps, window, hazards.fleet.grid)
    hazards.with_path(sighting.hazard, window, other => @solver.add(label, own, other, start, end))
  }

  @sightings.clear()
}

inline fn Hazards.shape(self, number: Size) -> Shape {
  proved require number < @count()

  @fleet.sketches.get(number)?.shape else @posts[number - @fleet.tracks.size].shape
}

inline fn Hazards.strip(self, number: Size, window: Interval) -> Strip {
  proved require number < @count()

  if @fleet.sketches.get(number) is some(vessel) { return vessel.window(window) }
  Post { position, heading, .. } = @posts[number - @fleet.tracks.size]
  Strip {
    x: [position.x; marks],
    y: [position.y; marks],
    heading_x: [heading.x; marks],
    heading_y: [heading.y; marks],
  }
}

inline fn Hazards.with_path(self, number: Size, window: Interval, use: fn(Path)) {
  if number < @fleet.tracks.size { return use(@fleet.path(number, window)) }
  @segments[number - @fleet.tracks.size].with_path(@fleet.grid.horizon, use)
}

inline fn Post.new(segment: Segment, grid: Grid) -> Post {
  (hull, pose) = segment.at_rest()
  Post {
    position: (pose.position - grid.origin).to_f32(),
    heading: pose.heading.to_f32(),
    shape: Shape.new(hull, pose.position, 0.0, 0.0, grid),
  }
}

inline fn Post.swath(self) -> Swath {
  Swath {
    middle: @position,
    half_run: vec2(0.0, 0.0),
    heading: @heading,
    half_length: @shape.half_length,
    padding: @shape.error,
  }
}

// The claims above are written in these terms.

spec fn Hazards.count(self) -> Int { @fleet.tracks.size + @segments.size }

spec fn Search.is_for(self, hazards: Hazards, trial_count: Int) -> Bool {
  @solver.size() == trial_count
    and @nearby.are_below(hazards.count())
    and every runner in @runners { runner.question < trial_count }
}

// Each runner has her legs, strip and watch for the present window.
spec fn Search.has_advanced(self) -> Bool {
  @rough_legs.size == @legs.size
    and @watches.size == @runners.size <= @strips.size
    and every runner in @runners { runner.first_leg <= runner.end_leg <= @legs.size }
}

spec fn Search.can_sift(self, hazards: Hazards) -> Bool {
  @is_for(hazards, @solver.size())
    and @has_advanced()
    and every seen in @sightings { seen.place < @runners.size and seen.hazard < hazards.count() }
}
